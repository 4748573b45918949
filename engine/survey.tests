import /tests/helpers/common { period }
import ./samples { job, with_crew_of_two }

// Advances until the job could move there.
fn first_start(edit survey: Survey, free: Profile, vacancies: [Vacancy], now: Time) -> Time {
  calendar = with_crew_of_two([]).calendar
  var start: Time = 0
  loop {
    next = survey.advance(calendar, [free], vacancies, start, now)
    if next == start { return start }
    start = next
  }
}

fn blank(of: Job) -> Survey { of_each_shape([of]).0[0] }

test "jobs share a survey if only their predecessors and calendars differ" {
  due = Job { ..job(3, 1, [0]), calendar: Calendar([period(5, 9)]) }
  expect of_each_shape([job(3, 1), job(3, 2), due, Job { ..job(3, 1), lead: 1 }]).1 == [0, 1, 0, 2]
}

test "a blocked start isn't looked at again, until there's a vacancy that it would use" {
  var survey = blank(job(3, 1)), crew = Profile(0)
  crew.set(period(10, 12), 1)
  expect first_start(edit survey, crew, [], 50) == 50

  crew.set(period(12, 13), 1)
  expect first_start(edit survey, crew, [], 50) == 50
  expect first_start(edit survey, crew, [Vacancy { resource: 0, period: period(12, 13) }], 50) == 10
}

test "a job may move partly into its own place, where another one of its shape was blocked" {
  var survey = blank(job(3, 1)), crew = Profile(0)
  crew.set(period(19, 20), 1)
  expect first_start(edit survey, crew, [], 50) == 50
  expect first_start(edit survey, crew, [], 20) == 19
}

test "after many vacancies, a survey starts afresh" {
  var survey = blank(job(3, 1)), crew = Profile(0)
  expect first_start(edit survey, crew, [], 50) == 50

  crew.set(period(10, 13), 1)
  elsewhere = List.filled(survey.max_backlog + 1, Vacancy { resource: 0, period: period(70, 71) })
  expect first_start(edit survey, crew, elsewhere, 50) == 10
}
