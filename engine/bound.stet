// What can be said of every schedule, without searching for one.

import ./calendar { Time }
import ./model { Job, Model, demand }
import ./serial { earliest_fit, fits, has_room, ready_time }

// Even with every resource to itself, this job has no start after its predecessors.
pub data NoRoom { job: Size }

// Returns the earliest start that each job could have, if it had every resource to itself. The
// order has to name every job, after its predecessors.
pub fn earliest_starts(model: Model, order: [Size]) -> List<Time> fails NoRoom {
  claim if succeeds { result.size == model.jobs.size }
  claim every starts: List<Time> {
    if model.is_valid(starts) {
      succeeds and every index, start in starts { result[index] <= start }
    }
  }

  var earliest = List<Time?>.filled(model.jobs.size, none)
  for index in order {
    invariant earliest.size == model.jobs.size
    invariant every starts: List<Time> {
      if model.is_valid(starts) { is_no_later(earliest, starts) }
    }

    job = model.jobs[index]
    ready = ready_time(model, earliest, job)
    found = earliest_fit(model, model.capacities, job, ready)
    prove every starts: List<Time> {
      if model.is_valid(starts) { found is some(start) and start <= starts[index] }
    } by {
      fits_alone(model, starts, index)
      prove is_no_later(earliest, starts)
      prove ready <= starts[index]
    }

    earliest[index] = found else fail NoRoom { job: index }
  }

  earliest.map(start => start else panic("the order leaves out a job"))
}

spec fn is_no_later(earliest: [Time?], starts: [Time]) -> Bool {
  earliest.size == starts.size and every index, start in starts {
    if earliest[index] is some(time) { time <= start }
  }
}

// A job that fits among the others would also fit without them.
proof fn fits_alone(model: Model, starts: [Time], index: Size) {
  require model.is_valid(starts), index < model.jobs.size

  spec job = model.jobs[index]
  claim fits(model, model.capacities, job, starts[index])

  prove every need in job.needs {
    every time in starts[index]..starts[index] + job.duration {
      need.amount <= model.capacities[need.resource].level(time)
    }
  } by {
    prove need.amount <= demand(job.needs, need.resource)
    load_has_use(model, starts, index, need.resource, time)
  }
}

proof fn load_has_use(model: Model, starts: [Time], index: Size, resource: Size, time: Int) {
  require starts.size == model.jobs.size, index < model.jobs.size
  claim model.jobs[index].use(starts[index], resource, time) <= model.load(starts, resource, time)

  sum_without(
    range_list(0, starts.size),
    index,
    each => model.jobs[each].use(starts.get(each), resource, time),
  )
}
