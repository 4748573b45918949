import ./samples { job, with_crew_of_two }

fn window(earliest: Time, latest: Time) -> Window { Window { earliest, latest } }

test "jobs are in one part if they could hold a resource at the same time" {
  model = with_crew_of_two([job(2, 1), job(2, 1), job(2, 1), job(2, 1)])
  windows = [window(0, 8), window(1, 2), window(9, 9), window(11, 20)]
  expect split(model, [3, 2, 1, 0], windows) == [[3], [2, 1, 0]]
}

test "unattended time only joins jobs if what they share is kept" {
  is_kept = each(false, true)
  bake = Job { ..job(1, 1), trail: 9, needs: [Need { resource: 0, amount: 1, is_kept }] }
  found = split(with_crew_of_two([bake, job(1, 1)]), [0, 1], [window(0, 0), window(5, 5)])
  expect found.size == if is_kept { 1 } else { 2 }
}

test "a job is in the same part as its predecessors, and still waits for them there" {
  model = with_crew_of_two([job(1, 1), job(2, 1, [2]), job(3, 1)])
  expect split(model, [2, 0, 1], [window(5, 5), window(9, 9), window(0, 0)]) == [[2, 1], [0]]
  expect alone(model, [2, 1]) == with_crew_of_two([job(3, 1), job(2, 1, [0])])
}
