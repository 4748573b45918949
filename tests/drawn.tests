// Draws projects that are crowded enough for their constraints to collide.

import random { Rng }
import scheduler { Demand, Exception, Period, Project, Resource, Task, Time, always }

// The project has no cycle and no mistake, but may have no schedule. A task's id is its position.
pub fn project(seed: u64, max_tasks: Size) -> Project<Int> {
  var rng = random.new(seed)
  count = 1 + rng.below(max_tasks)
  horizon = count + 2 + rng.below(count + 3)
  resources = ["crew", "crane"].map(name => resource(edit rng, name, horizon))

  // Predecessors may be listed before or after the tasks that wait for them.
  var ranks = List.filled_by(count, id => id), tasks = List<Task<Int>>()
  rng.shuffle(edit ranks)
  for id in 0..count {
    var after = List<Int>(), demands = List<Demand>()
    for other in 0..count {
      if ranks[other] < ranks[id] and rng.below(count) == 0 { after.push(other) }
    }

    for each in resources {
      if rng.below(4) > 0 {
        demands.push(Demand { resource: each.name, amount: rng.below(4) })
      }
    }

    working_time = if rng.below(count + 1) == 0 { calendar(edit rng, horizon) } else { always }
    tasks.push(Task { id, duration: rng.below(4), after, demands, working_time })
  }

  working_time = if rng.below(3) == 0 { calendar(edit rng, horizon) } else { always }
  Project { horizon, tasks, resources, working_time }
}

fn resource(edit rng: Rng, name: Str, horizon: Time) -> Resource {
  exceptions = List.filled_by(rng.below(3), _ => {
    Exception { period: period(edit rng, horizon, 4), capacity: rng.below(6) }
  })

  Resource { name, capacity: 3 + rng.below(2), exceptions }
}

fn calendar(edit rng: Rng, horizon: Time) -> List<Period> {
  List.filled_by(2 + rng.below(4), _ => period(edit rng, horizon, horizon))
}

fn period(edit rng: Rng, horizon: Time, max_length: Time) -> Period {
  from = max(0, rng.below(horizon + 2) - 2)
  Period { from, to: from + rng.below(max_length + 1) }
}
