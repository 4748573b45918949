// Serial schedule generation, which places one job at a time and never moves it again.

part proofs/serial

import ./calendar { Period, Time }
import ./model { Job, Model, Need, use_is_of_one_need }
import ./order { is_by_start, is_order }
import ./profile { Profile }

// There was nowhere left to put this job.
pub data Stuck { job: Size }

// A schedule, and what it leaves free of each resource.
pub data Plan { starts: List<Time>, finish: Time, free: List<Profile> }

pub spec fn Plan.is_sound(self, model: Model) -> Bool {
  model.is_valid(@starts)
    and model.finishes_at(@starts, @finish)
    and @free.size == model.capacities.size
    and every resource, capacity in model.capacities {
      every time: Time {
        @free[resource].level(time) == capacity.level(time) - model.load(@starts, resource, time)
      }
    }
}

// Rule 6. Each job of the order has the first start that it could have beside those before it.
pub spec fn is_serial(model: Model, order: [Size], placed: [Time?]) -> Bool {
  every at, index in order {
    index < placed.size
      and placed[index] is some(start)
      and is_earliest(model, among(placed, order[..at]), index, start)
  }
}

// The starts are what serial generation gives for some order.
pub spec fn is_generated(model: Model, starts: [Time]) -> Bool {
  starts.size == model.jobs.size and any order: List<Size> {
    is_order(model, order) and is_serial(model, order, as_placed(starts))
  }
}

pub spec fn is_earliest(model: Model, placed: [Time?], index: Size, start: Time) -> Bool {
  can_start(model, placed, index, start)
    and every earlier in 0..start { not can_start(model, placed, index, earlier) }
}

// Whether a job could start at a time, beside those that are placed, and break no constraint.
pub spec fn can_start(model: Model, placed: [Time?], index: Size, start: Time) -> Bool {
  if index >= model.jobs.size or placed.size != model.jobs.size { return false }
  job = model.jobs[index]
  model.is_in_working_time(job, start)
    and is_ready(model, placed, job, start)
    and every resource, capacity in model.capacities {
      every time: Time {
        placed_load(model, placed, resource, time) + job.use(start, resource, time)
          <= capacity.level(time)
      }
    }
}

// Each of the job's predecessors is placed, and has ended for as long as the job has to wait.
pub spec fn is_ready(model: Model, placed: [Time?], job: Job, start: Int) -> Bool {
  placed.size == model.jobs.size and every before in job.predecessors {
    before.job < placed.size
      and placed[before.job] is some(earlier)
      and earlier + model.jobs[before.job].length() + before.wait <= start
  }
}

// Once the jobs before this one are placed serially, it has no start at all.
pub spec fn is_crowded_out(model: Model, order: [Size], job: Size) -> Bool {
  any at, index in order {
    index == job and any placed: List<Time?> { is_stuck_at(model, order, at, placed) }
  }
}

spec fn is_stuck_at(model: Model, order: [Size], at: Size, placed: [Time?]) -> Bool {
  at < order.size
    and placed.size == model.jobs.size
    and is_serial(model, order[..at], placed)
    and placed == among(placed, order[..at])
    and every start: Time { not can_start(model, placed, order[at], start) }
}

// The starts of just these jobs.
pub spec fn among(placed: [Time?], jobs: [Size]) -> [Time?] {
  claim result.size == placed.size
  claim every job, start in result {
    start == if is_listed(jobs, job) { placed[job] } else { none }
  }

  range_list(0, placed.size).map(job => if is_listed(jobs, job) { placed[job] } else { none })
}

// `has` needs the job to fit in 64 bits, which an importer's proof can't show of a position.
spec fn is_listed(jobs: [Size], job: Int) -> Bool {
  any each in jobs { each == job }
}

pub spec fn as_placed(starts: [Time]) -> [Time?] {
  claim result.size == starts.size and every job, start in starts { result[job] == start }

  range_list(0, starts.size).map(job => starts.get(job))
}

// Starts each job as early as the jobs before it allow. The order has to name every job once, after
// its predecessors.
internal fn generate(model: Model, order: [Size]) -> Plan fails Stuck {
  proved require is_order(model, order)
  claim never panics
  claim terminates
  claim if succeeds { result.is_sound(model) }
  claim if succeeds { is_serial(model, order, as_placed(result.starts)) }
  claim if fails stuck { is_crowded_out(model, order, stuck.job) }

  // Given the jobs in the order that a valid schedule starts them, it delays none of them. That
  // isn't so of a job with a lead, whose duration may move into the old place of a later job.
  claim every was: List<Time> {
    if model.runs_forward() and model.is_valid(was) and is_by_start(order, was) {
      succeeds and every index, start in was { result.starts[index] <= start }
    }
  }

  var placed = List<Time?>.filled(model.jobs.size, none), free = copy model.capacities
  for at, index in order {
    invariant every job, start in placed { (start is not none) == order[..at].has(job) }
    invariant is_serial(model, order[..at], placed)
    invariant placed.size == model.jobs.size
    invariant is_valid_so_far(model, placed)
    invariant is_left_over(model, placed, free)
    invariant every was: List<Time> {
      if model.runs_forward() and model.is_valid(was) and is_by_start(order, was) {
        is_no_later(placed, was)
      }
    }

    if placed[index] is not none { panic("the order has a job twice") }
    job = model.jobs[index]
    prove every time: Time {
      can_start(model, placed, index, time)
        == (is_ready(model, placed, job, time) and fits(model, free, job, time))
    } by {
      if model.is_in_working_time(job, time) { fits_what_is_left(model, placed, free, index, time) }
    }

    prove every was: List<Time> {
      if model.runs_forward() and model.is_valid(was) and is_by_start(order, was) {
        can_start(model, placed, index, was[index])
      }
    } by {
      old_place_is_free(model, placed, was, index)
    }

    start = first_start(model, placed, free, job) else {
      prove is_stuck_at(model, order, at, placed)
      fail Stuck { job: index }
    }

    proof stays_serial(model, order, at, placed, start)
    reserve(edit free, job, start)
    proof placing_adds_use(model, placed, index, start)
    placed[index] = start
  }

  starts = placed.map(start => start else panic("the order leaves out a job"))
  proof loads_agree(model, placed, starts)
  prove as_placed(starts) == placed
  Plan { starts, finish: model.finish(starts), free }
}

// Works out the finish of a valid schedule, and what it leaves free.
internal fn plan_of(model: Model, order: [Size], starts: [Time]) -> Plan {
  proved require is_order(model, order) and model.is_valid(starts)
  claim never panics
  claim terminates
  claim result.starts == starts and result.is_sound(model)

  spec var placed = List<Time?>.filled(model.jobs.size, none)
  var free = copy model.capacities
  for at, index in order {
    invariant placed.size == model.jobs.size and every job, start in placed {
      start == if order[..at].has(job) { starts[job] } else { none }
    }

    proof fits_among_fewer(model, placed, starts, index)
    proof fits_what_is_left(model, placed, free, index, starts[index])
    reserve(edit free, model.jobs[index], starts[index])
    proof placing_adds_use(model, placed, index, starts[index])
    spec placed = placed.with_item_at(index, starts[index])
  }

  proof loads_agree(model, placed, starts)
  Plan { starts, finish: model.finish(starts), free }
}

// Returns the first start that follows a job's predecessors, and suits the calendars and what's
// free.
internal fn first_start(model: Model, placed: [Time?], free: [Profile], job: Job) -> Time? {
  proved require follows_placed(model, placed, job)
  proved require every need in job.needs { need.resource < free.size }
  claim if result is some(start) {
    is_ready(model, placed, job, start) and fits(model, free, job, start)
  }

  claim every other: Time {
    if is_ready(model, placed, job, other) and fits(model, free, job, other) {
      result is some(start) and start <= other
    }
  }

  earliest_fit(model, free, job, try ready_time(model, placed, job))
}

// Returns the time at which the last of a job's waits is over, unless that's beyond every time.
internal fn ready_time(model: Model, placed: [Time?], job: Job) -> Time? {
  proved require follows_placed(model, placed, job)
  claim every time: Time {
    is_ready(model, placed, job, time) == (result is some(ready) and ready <= time)
  }

  var ready = 0
  for before in job.predecessors {
    start = placed[before.job] else panic("the order has a job before its predecessor")
    end = model.jobs[before.job].end(start)
    ready = max(ready, try end.checked_add(before.wait))
  }

  ready
}

// Each of the job's predecessors is placed, and ends within the horizon.
spec fn follows_placed(model: Model, placed: [Time?], job: Job) -> Bool {
  placed.size == model.jobs.size and every before in job.predecessors {
    before.job < placed.size
      and placed[before.job] is some(start)
      and start + model.jobs[before.job].length() <= model.horizon
  }
}

// Returns the first start, at or after `ready`, that suits the calendars and what's free.
internal fn earliest_fit(model: Model, free: [Profile], job: Job, ready: Time) -> Time? {
  proved require every need in job.needs { need.resource < free.size }
  claim if result is some(start) { start >= ready and fits(model, free, job, start) }
  claim every other: Time {
    if other >= ready and fits(model, free, job, other) { result is some(start) and start <= other }
  }

  last = try job.start_for(model.horizon)

  // Each constraint pushes the start to the next time that it accepts, until they all agree.
  var start = ready
  while start <= last {
    invariant start >= ready
    invariant every other: Time {
      if other >= ready and fits(model, free, job, other) { start <= other }
    }

    decreases model.horizon - start

    tried = start
    start = (try model.calendar.earliest_start(start + job.lead, job.duration)) - job.lead
    start = (try job.calendar.earliest_start(start + job.lead, job.duration)) - job.lead
    for at, need in job.needs {
      invariant start >= tried

      invariant if start == tried {
        model.is_in_working_time(job, start) and has_room(free, job, job.needs[..at], start)
      }

      if start > last { return none }
      offset = job.hold_offset(need)
      ahead = Period { from: start + offset, to: model.horizon }
      start = free[need.resource].earliest_start(ahead, job.hold_time(need), need.amount) - offset
    }

    if start == tried { return start }
  }

  none
}

// Takes what a job needs out of what's free.
internal fn reserve(edit free: List<Profile>, job: Job, start: Time) {
  proved require has_room(free, job, job.needs, start)
  proved require start + job.length() <= Int.max_value()
  proved require every j, need in job.needs {
    every i in 0..j { job.needs[i].resource != need.resource }
  }

  claim free.size == old free.size
  claim every resource, profile in free {
    every time: Time {
      profile.level(time) == (old free)[resource].level(time) - job.use(start, resource, time)
    }
  }

  for at, need in job.needs {
    invariant every resource, profile in free {
      every time: Time {
        profile.level(time)
          == (old free)[resource].level(time)
            - if is_among(job.needs[..at], resource) { job.use(start, resource, time) } else { 0 }
      }
    }

    free[need.resource].reserve(job.hold(need, start), need.amount)
  }
}

pub spec fn is_among(needs: [Need], resource: Int) -> Bool {
  any need in needs { need.resource == resource }
}

pub spec fn fits(model: Model, free: [Profile], job: Job, start: Int) -> Bool {
  model.is_in_working_time(job, start) and has_room(free, job, job.needs, start)
}

// Each of these needs is free for as long as the job would hold it.
pub spec fn has_room(free: [Profile], job: Job, needs: [Need], start: Int) -> Bool {
  every need in needs {
    need.resource < free.size
      and if need.is_kept {
        free[need.resource].has_room(start, job.length(), need.amount)
      } else {
        free[need.resource].has_room(start + job.lead, job.duration, need.amount)
      }
  }
}

pub spec fn is_valid_so_far(model: Model, placed: [Time?]) -> Bool {
  placed.size == model.jobs.size and every index, job in model.jobs {
    if placed[index] is some(start) {
      model.is_in_working_time(job, start) and is_ready(model, placed, job, start)
    }
  }
}

// What's free is the capacity, less what the placed jobs use. A level can't be negative, so this
// also says that nothing is overbooked.
pub spec fn is_left_over(model: Model, placed: [Time?], free: [Profile]) -> Bool {
  free.size == model.capacities.size and every resource, capacity in model.capacities {
    every time: Time {
      free[resource].level(time)
        == capacity.level(time) - placed_load(model, placed, resource, time)
    }
  }
}

pub spec fn placed_load(model: Model, placed: [Time?], resource: Int, time: Int) -> Int {
  range_list(0, min(model.jobs.size, placed.size))
    .sum(index => model.jobs[index].use(placed[index], resource, time))
}

pub spec fn is_no_later(earliest: [Time?], starts: [Time]) -> Bool {
  earliest.size == starts.size and every index, start in starts {
    if earliest[index] is some(time) { time <= start }
  }
}
