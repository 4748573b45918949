// What can be said of every schedule, without searching for one.

import ./calendar { Time, has_unit }
import ./model { Job, Model, Need, demand, flipping_keeps_times, kept }
import ./order { is_order }
import ./profile { Profile }
import ./serial { first_start, fits, has_room, is_no_later, is_ready, is_valid_so_far }

// Even with every resource to itself, this job has no start after its predecessors.
pub data NoRoom { job: Size }

// The jobs need more of this resource, in all, than it supplies within the horizon.
pub data Overloaded { resource: Size }

// A resource has two workloads. What's held during durations has to be supplied in working time,
// and all that's held has to be supplied around the clock.
type Counted = attended | all

// No resource can supply this much, since a level and the horizon are each less than 2^63. Counting
// no further keeps a workload within an i128, and changes no answer.
const beyond_any_supply: i128 = 1 << 126

// Returns a time that no valid schedule finishes before. It only fails if there's no such schedule.
internal fn lower_bound(model: Model, order: [Size]) -> Time fails NoRoom | Overloaded {
  proved require is_order(model, order)
  claim never panics
  claim terminates
  claim if succeeds { has_room_alone(model) }
  claim if fails NoRoom(no_room) { no_room.job < model.jobs.size }
  claim if fails Overloaded(overloaded) { overloaded.resource < model.capacities.size }
  claim every starts: List<Time>, finish: Time {
    if model.is_valid(starts) and model.ends_by(starts, finish) { succeeds and result <= finish }
  }

  claim if fails {
    every starts: List<Time> { not model.is_valid(starts) }
  }

  prove every starts: List<Time> {
    if model.is_valid(starts) { is_valid_alone(model, starts) }
  } by {
    prove every index, job in model.jobs { fits(model, model.capacities, job, starts[index]) } by {
      fits_alone(model, starts, index)
    }
  }

  by_chains = model.finish(earliest_starts(model, order))
  max(by_chains, time_for_workloads(model))
}

// Returns the earliest start that each job could have, if it had every resource to itself. The
// order has to name every job, after its predecessors.
internal fn earliest_starts(model: Model, order: [Size]) -> List<Time> fails NoRoom {
  proved require is_order(model, order)
  claim never panics
  claim terminates
  claim if succeeds { is_valid_alone(model, result) }
  claim if fails no_room { no_room.job < model.jobs.size }
  claim every starts: List<Time> {
    if is_valid_alone(model, starts) {
      succeeds and every index, start in starts { result[index] <= start }
    }
  }

  var earliest = List<Time?>.filled(model.jobs.size, none)
  for index in order {
    invariant is_valid_so_far(model, earliest)
    invariant every job, start in earliest {
      if start is some(time) { fits(model, model.capacities, model.jobs[job], time) }
    }

    invariant every starts: List<Time> {
      if is_valid_alone(model, starts) { is_no_later(earliest, starts) }
    }

    job = model.jobs[index]
    found = first_start(model, earliest, model.capacities, job)
    prove every starts: List<Time> {
      if is_valid_alone(model, starts) { found is some(start) and start <= starts[index] }
    } by {
      // A valid schedule's predecessors end no sooner than these, so its start was a candidate.
      prove is_ready(model, earliest, job, starts[index])
    }

    earliest[index] = found else fail NoRoom { job: index }
  }

  earliest.map(start => start else panic("the order leaves out a job"))
}

// Returns the time by which every resource could have supplied both of its workloads.
fn time_for_workloads(model: Model) -> Time fails Overloaded {
  proved require every job in model.jobs { job.length() <= model.horizon }
  claim if fails overloaded { overloaded.resource < model.capacities.size }
  claim every starts: List<Time>, finish: Time {
    if model.is_valid(starts) and model.ends_by(starts, finish) { succeeds and result <= finish }
  }

  attended = workloads(model, :attended)
  all = workloads(model, :all)
  var latest: Time = 0
  for resource, capacity in model.capacities {
    latest = max(latest, time_for(model, resource, :all, capacity, all[resource]))

    // If nothing holds the resource unattended, its capacity was closed in the breaks already.
    if attended[resource] == all[resource] { continue }
    var in_working_time = copy capacity
    in_working_time.close_in_breaks(model.calendar)
    proof attended_load_is_in_working_time(model, resource, in_working_time)
    latest = max(latest, time_for(model, resource, :attended, in_working_time, attended[resource]))
  }

  latest
}

// Returns the time by which a capacity could have supplied one workload of a resource.
fn time_for(model: Model, resource: Size, counted: Counted, capacity: Profile, work: i128) -> Time
    fails Overloaded {
  proved require work <= workload(model.jobs, resource, counted)
  proved require can_carry(model, capacity, resource, counted)
  claim if fails overloaded { overloaded.resource == resource }
  claim every starts: List<Time>, finish: Time {
    if model.is_valid(starts) and model.ends_by(starts, finish) { succeeds and result <= finish }
  }

  found = capacity.time_to_supply(work, model.horizon)
  prove every starts: List<Time>, finish: Time {
    if model.is_valid(starts) and model.ends_by(starts, finish) {
      found is some(time) and time <= finish
    }
  } by {
    work_is_supplied(model, starts, resource, counted, capacity, min(finish, model.horizon))
  }

  found else fail Overloaded { resource }
}

// Returns the total of each amount times how long it's held, for each resource.
fn workloads(model: Model, counted: Counted) -> List<i128> {
  proved require every job in model.jobs { job.length() <= model.horizon }
  claim result.size == model.capacities.size
  claim every resource, work in result { work <= workload(model.jobs, resource, counted) }

  var totals = List.filled(model.capacities.size, i128(0))
  for index, job in model.jobs {
    invariant every work in totals { 0 <= work <= beyond_any_supply }
    invariant every resource, work in totals {
      work <= workload(model.jobs[..index], resource, counted)
    }

    for at, need in job.needs {
      invariant every resource, work in totals {
        work
          <= workload(model.jobs[..index], resource, counted)
            + work_of(job, job.needs[..at], resource, counted)
      }

      time = if counted is :all { job.hold_time(need) } else { job.duration }
      total = totals[need.resource] + i128(time) * need.amount
      totals[need.resource] = min(total, beyond_any_supply)
    }
  }

  totals
}

spec fn workload(jobs: [Job], resource: Int, counted: Counted) -> Int {
  jobs.sum(job => work_of(job, job.needs, resource, counted))
}

spec fn work_of(job: Job, needs: [Need], resource: Int, counted: Counted) -> Int {
  job.duration * demand(needs, resource)
    + if counted is :all { (job.lead + job.trail) * kept(needs, resource) } else { 0 }
}

spec fn counted_use(job: Job, start: Time?, resource: Int, time: Int, counted: Counted) -> Int {
  is_counted = counted is :all or (start is some(from) and job.is_attended(from, time))
  if is_counted { job.use(start, resource, time) } else { 0 }
}

// In every valid schedule, what's counted of a resource's load stays within this capacity.
spec fn can_carry(model: Model, capacity: Profile, resource: Int, counted: Counted) -> Bool {
  every starts: List<Time> {
    if model.is_valid(starts) {
      every time in 0..model.horizon {
        load_of_first(model, starts, resource, time, counted, model.jobs.size)
          <= capacity.level(time)
      }
    }
  }
}

// The starts would be valid if each job had every resource to itself.
pub spec fn is_valid_alone(model: Model, starts: [Time]) -> Bool {
  model.keeps_precedences(starts)
    and every index, job in model.jobs { fits(model, model.capacities, job, starts[index]) }
}

pub spec fn has_room_alone(model: Model) -> Bool {
  any starts: List<Time> { is_valid_alone(model, starts) }
}

// Jobs that have room going forward have room going backward.
pub proof fn mirror_has_room(mirror: Model, model: Model) {
  require mirror.horizon == model.horizon,
    mirror.is_mirror_of(model, model.horizon),
    has_room_alone(model)
  claim has_room_alone(mirror)

  prove every starts: List<Time> {
    if is_valid_alone(model, starts) { has_room_alone(mirror) }
  } by {
    flipping_keeps_room(mirror, model, starts)
  }
}

proof fn flipping_keeps_room(mirror: Model, model: Model, starts: [Time]) {
  require mirror.horizon == model.horizon,
    mirror.is_mirror_of(model, model.horizon),
    is_valid_alone(model, starts)

  spec flipped = model.flipped(starts, model.horizon)
  claim is_valid_alone(mirror, flipped)
}

// A job that fits among the others would also fit without them.
proof fn fits_alone(model: Model, starts: [Time], index: Size) {
  require model.is_valid(starts), index < model.jobs.size

  spec job = model.jobs[index]
  claim fits(model, model.capacities, job, starts[index])

  prove every need in job.needs {
    every time: Time {
      if job.holds(need, starts[index], time) {
        need.amount <= model.capacities[need.resource].level(time)
      }
    }
  } by {
    load_has_use(model, starts, index, need.resource, time)
  }
}

proof fn load_has_use(model: Model, starts: [Time], index: Size, resource: Size, time: Int) {
  require starts.size == model.jobs.size, index < model.jobs.size
  claim model.jobs[index].use(starts[index], resource, time) <= model.load(starts, resource, time)

  sum_without(
    range_list(0, starts.size),
    index,
    each => model.jobs[each].use(starts.get(each), resource, time),
  )
}

proof fn attended_load_is_in_working_time(model: Model, resource: Size, closed: Profile) {
  require resource < model.capacities.size
  require every time in 0..model.horizon {
    if has_unit(model.calendar.periods, time) {
      closed.level(time) == model.capacities[resource].level(time)
    }
  }

  claim can_carry(model, closed, resource, :attended)

  prove every starts: List<Time>, time: Time {
    if model.is_valid(starts) and time < model.horizon {
      load_of_first(model, starts, resource, time, :attended, model.jobs.size) <= closed.level(time)
    }
  } by {
    if model.is_valid(starts) {
      prove load_of_first(model, starts, resource, time, :attended, model.jobs.size)
        <= model.load(starts, resource, time)
    }
  }
}

// Adding up a resource's use job by job gives its workload. Adding it up time by time gives the
// same total, and at each time it's within the capacity.
proof fn work_is_supplied(
  model: Model,
  starts: [Time],
  resource: Size,
  counted: Counted,
  capacity: Profile,
  end: Time,
) {
  require model.ends_by(starts, end)
  require every time in 0..end {
    load_of_first(model, starts, resource, time, counted, model.jobs.size) <= capacity.level(time)
  }

  claim workload(model.jobs, resource, counted) <= capacity.supply(end)

  first_jobs_add_up(model, starts, resource, counted, end, model.jobs.size)

  // This is where the capacity comes in.
  sum_le(
    range_list(0, end),
    time => load_of_first(model, starts, resource, time, counted, model.jobs.size),
    time => capacity.level(time),
  )
}

spec fn load_of_first(
  model: Model,
  starts: [Time],
  resource: Int,
  time: Int,
  counted: Counted,
  count: Int,
) -> Int {
  range_list(0, min(count, model.jobs.size))
    .sum(index => counted_use(model.jobs[index], starts.get(index), resource, time, counted))
}

proof fn first_jobs_add_up(
  model: Model,
  starts: [Time],
  resource: Size,
  counted: Counted,
  end: Time,
  count: Size,
) {
  require model.ends_by(starts, end), count <= model.jobs.size
  claim workload(model.jobs[..count], resource, counted)
    == range_list(0, end).sum(time => load_of_first(model, starts, resource, time, counted, count))

  if count > 0 {
    spec last = count - 1
    first_jobs_add_up(model, starts, resource, counted, end, last)
    spec job = model.jobs[last]
    all_use_adds_up(job, starts[last], resource, counted, end)
    prove every time in range_list(0, end) {
      load_of_first(model, starts, resource, time, counted, count)
        == load_of_first(model, starts, resource, time, counted, last)
          + counted_use(job, starts[last], resource, time, counted)
    }
  }
}

proof fn all_use_adds_up(job: Job, start: Time, resource: Size, counted: Counted, end: Time) {
  require start + job.length() <= end
  claim range_list(0, end).sum(time => counted_use(job, start, resource, time, counted))
    == work_of(job, job.needs, resource, counted)

  use_adds_up(job, start, resource, counted, end)
}

proof fn use_adds_up(job: Job, start: Time, resource: Size, counted: Counted, end: Time) {
  spec attended = min(max(end - start - job.lead, 0), job.duration)
  spec unattended = min(max(end - start, 0), job.length()) - attended
  claim range_list(0, end).sum(time => counted_use(job, start, resource, time, counted))
    == attended * demand(job.needs, resource)
      + if counted is :all { unattended * kept(job.needs, resource) } else { 0 }

  if end > 0 { use_adds_up(job, start, resource, counted, end - 1) }
}
