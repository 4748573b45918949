import ./calendar { Calendar, Period }
import ./samples { job, with_crew_of_two }

test "jobs run side by side while there's enough for them" {
  model = with_crew_of_two([job(3, 1), job(2, 1), job(4, 1)])
  expect generate(model, [0, 1, 2]).starts == [0, 0, 2]
  expect generate(model, [2, 0, 1]).starts == [0, 3, 0]
  expect model.finish([0, 3, 0]) == 5
}

test "a job that's placed later can fill an earlier gap" {
  model = with_crew_of_two([job(3, 1), job(2, 2, [0]), job(3, 1)])
  expect generate(model, [0, 1, 2]).starts == [0, 3, 0]
}

test "a start has to suit the calendar and the resource at once" {
  shifts = Calendar([Period { from: 0, to: 4 }, Period { from: 6, to: 10 }])
  model = with_crew_of_two([job(3, 2), Job { ..job(2, 1), calendar: shifts }])
  expect generate(model, [0, 1]).starts == [0, 6]
}

test "a job may end on the horizon, and no later" {
  jobs: List<Job> = [job(3, 2), job(3, 2)]
  expect generate(with_crew_of_two(jobs, 6), [0, 1]).starts == [0, 3]
  expect generate(with_crew_of_two(jobs, 5), [0, 1]) fails Stuck { job: 1 }
}

test "a schedule's plan has its finish, and what it leaves free" {
  model = with_crew_of_two([job(3, 1), job(2, 2, [0]), job(3, 1)])
  expect plan_of(model, [2, 0, 1], [0, 3, 0]) == generate(model, [0, 1, 2])
}
