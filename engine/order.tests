import ./samples { job, with_crew_of_two }

test "a job comes after its predecessors, wherever they're listed" {
  model = with_crew_of_two([job(1, 1, [2]), job(1, 1), job(1, 1, [1, 1])])
  expect by_precedence(model) == [1, 2, 0]
  expect by_key(model, [0, 1, 2]) == [1, 2, 0]
}

test "the least key goes first, once its predecessors have gone" {
  model = with_crew_of_two([job(1, 1), job(1, 1), job(1, 1, [0]), job(1, 1)])
  expect by_key(model, [5, 7, 0, 5]) == [0, 2, 3, 1]
}

test "a cycle is reported in the order of its precedences, without the jobs that only wait for it" {
  model = with_crew_of_two([job(1, 1, [1]), job(1, 1, [3]), job(1, 1, [1]), job(1, 1, [2])])
  expect by_precedence(model) fails Cycle { jobs: [2, 3, 1] }
  expect by_precedence(with_crew_of_two([job(1, 1, [0])])) fails Cycle { jobs: [0] }
}

test "a promoted job takes all that it waits for with it" {
  model = with_crew_of_two([job(1, 1), job(1, 1), job(1, 1, [1]), job(1, 1), job(1, 1, [2])])
  expect promoted(model, [0, 1, 2, 3, 4], 4) == [1, 2, 4, 0, 3]
}
