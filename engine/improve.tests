import ./samples { job, with_crew_of_two }

test "the passes close a gap that a poor order left" {
  model = with_crew_of_two([job(2, 1), job(2, 1), job(4, 1)])
  first = serial.generate(model, [0, 1, 2])
  expect first.finish == 6
  expect shorten(model, first, 0, 0).starts == first.starts

  improved = shorten(model, first, 0, 1)
  expect improved.finish == 4 and improved.starts == [2, 0, 0]
}

test "a backward pass ends each job as late as it can" {
  model = with_crew_of_two([job(5, 1), job(1, 1), job(2, 1, [1])])
  plan = serial.generate(model, [0, 1, 2])
  expect plan.starts == [0, 0, 1]

  // These say how long before the finish each job ends.
  (mirror, was) = mirroring.into(model, plan.starts, plan.finish)
  expect backward_pass(mirror, was) == [0, 2, 0]
}
