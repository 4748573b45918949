import ./samples { job, with_crew_of_two }

test "a shift moves each job around the others" {
  model = with_crew_of_two([job(3, 2), job(3, 2), job(2, 2)])
  expect shift(model, [0, 1, 2], [2, 10, 20]) == [0, 3, 6]
}

test "only the jobs that may move do, and around the others" {
  model = with_crew_of_two([job(3, 2), job(3, 2), job(2, 2)])
  expect settled(model, [2, 10, 20], [true, true, true]) == [0, 3, 6]
  expect settled(model, [2, 10, 20], [false, true, true]) == [2, 5, 0]
}
