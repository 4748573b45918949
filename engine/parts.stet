// Splits a model into parts that can't affect each other.

import graph
import ./calendar { Time }
import ./model { Job, Link, Model, Need }
import ./order { is_order, max_jobs }
import ./profile { Profile }
import ./window { Window, are_within_horizon }

// Some of a model's jobs, as a model of their own. `indexes` has the number that each has in the
// whole model.
pub data Part { model: Model, windows: List<Window>, indexes: List<Size> }

// Each job has a window and an index, and is numbered after its predecessors.
pub spec fn Part.is_well_formed(self) -> Bool {
  are_within_horizon(@model, @windows)
    and @indexes.size == @model.jobs.size
    and every number, job in @model.jobs {
      every before in job.predecessors { before.job < number }
    }
}

internal fn Part.new(whole: Model, windows: [Window], indexes: [Size]) -> Part {
  proved require are_within_horizon(whole, windows)
  proved require every index in indexes { index < whole.jobs.size }
  claim result.is_well_formed() and result.indexes == indexes

  Part { model: alone(whole, indexes), windows: indexes.map(index => windows[index]), indexes }
}

// Returns the part's own numbers, in the order that its jobs were given. Each stage begins with it.
pub fn Part.first_order(self) -> List<Size> {
  List.filled_by(@indexes.size, number => Size(number))
}

// Returns the jobs of each part, as the order has them. Two jobs are in one part if one waits for
// the other, or if their windows would let them hold a resource at the same time.
internal fn split(model: Model, order: [Size], windows: [Window]) -> List<List<Size>> {
  proved require is_order(model, order) and are_within_horizon(model, windows)
  proved require model.jobs.size <= max_jobs
  claim never panics
  claim terminates
  claim every jobs in result {
    every job in jobs { job < model.jobs.size }
  }

  var joined = graph.UnionFind.new()
  for index, job in model.jobs {
    for before in job.predecessors { _ = joined.union(index, before.job) }
  }

  // Going by earliest start, it's enough to compare a job with the one that could hold on longest.
  var longest = List<(Size, Time)?>.filled(model.capacities.size, none)
  by_earliest = order.sorted_by(index => windows[index].earliest)
  prove every index in by_earliest { index < model.jobs.size } by { prove order.has(index) }
  for index in by_earliest {
    invariant every each in longest {
      if each is some((other, _)) { other < model.jobs.size }
    }

    job = model.jobs[index]
    for need in job.needs {
      until = windows[index].held_until(job, need)
      if longest[need.resource] is some((other, others_until)) {
        if windows[index].earliest < others_until { _ = joined.union(index, other) }
        if until <= others_until { continue }
      }

      longest[need.resource] = (index, until)
    }
  }

  labels = joined.labels(model.jobs.size)
  order.group_by(index => labels[index]).values()
}

// Returns a model of just these jobs, numbered from 0 as they're given. Each keeps the predecessors
// that are given before it.
fn alone(model: Model, indexes: [Size]) -> Model {
  proved require every index in indexes { index < model.jobs.size }
  claim never panics
  claim terminates
  claim result.horizon == model.horizon and result.jobs.size == indexes.size
  claim every number, job in result.jobs {
    job.length() == model.jobs[indexes[number]].length()
      and every before in job.predecessors { before.job < number }
  }

  var numbers = Map<Size, Size>(), jobs = List<Job>()
  var is_needed = List.filled(model.capacities.size, false)
  for number, index in indexes {
    invariant jobs.size == number and every _, given in numbers { given < number }
    invariant every at, each in jobs {
      each.length() == model.jobs[indexes[at]].length()
        and each.needs == model.jobs[indexes[at]].needs
        and every before in each.predecessors { before.job < at }
    }

    job = model.jobs[index]
    predecessors = job.predecessors.filter_map(before => {
      Link { job: try numbers.get(before.job), wait: before.wait }
    })

    jobs.push(Job { ..job, predecessors })
    numbers[index] = number
    for need in job.needs { is_needed[need.resource] = true }
  }

  // Every attempt copies the capacities, which may be large.
  capacities = List.filled_by(model.capacities.size, resource => {
    if is_needed[resource] { copy model.capacities[resource] } else { Profile(0) }
  })

  Model { horizon: model.horizon, calendar: model.calendar, capacities, jobs }
}
