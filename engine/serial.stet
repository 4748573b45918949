// Serial schedule generation, which places one job at a time and never moves it again.

import ./calendar { Period, Time }
import ./model { Job, Model, Need, demand }
import ./profile { Profile }

// There was nowhere left to put this job.
pub data Stuck { job: Size }

// A schedule, and what it leaves free of each resource.
pub data Plan { starts: List<Time>, finish: Time, free: List<Profile> }

pub spec fn Plan.is_sound(self, model: Model) -> Bool {
  model.is_valid(@starts)
    and model.finishes_at(@starts, @finish)
    and @free.size == model.capacities.size
    and every resource, capacity in model.capacities {
      every time: Time {
        @free[resource].level(time) == capacity.level(time) - model.load(@starts, resource, time)
      }
    }
}

// Starts each job as early as the jobs before it allow. The order has to name every job once, after
// its predecessors.
pub fn generate(model: Model, order: [Size]) -> Plan fails Stuck {
  claim if succeeds { result.is_sound(model) }

  var placed = List<Time?>.filled(model.jobs.size, none), free = copy model.capacities
  for index in order {
    invariant placed.size == model.jobs.size
    invariant is_valid_so_far(model, placed)
    invariant is_left_over(model, placed, free)

    if placed[index] is not none { panic("the order has a job twice") }
    job = model.jobs[index]
    ready = ready_time(model, placed, job)
    start = earliest_fit(model, free, job, ready) else fail Stuck { job: index }
    reserve(edit free, job, start)
    proof placing_adds_use(model, placed, index, start)
    placed[index] = start
  }

  starts = placed.map(start => start else panic("the order leaves out a job"))
  proof loads_agree(model, placed, starts)
  Plan { starts, finish: model.finish(starts), free }
}

// Returns the time at which the last of a job's predecessors ends.
pub fn ready_time(model: Model, placed: [Time?], job: Job) -> Time {
  claim every before in job.predecessors {
    placed[before] is some(start) and start + model.jobs[before].duration <= result
  }

  claim result == 0 or any before in job.predecessors {
    placed[before] is some(start) and start + model.jobs[before].duration == result
  }

  var ready = 0
  for before in job.predecessors {
    start = placed[before] else panic("the order has a job before its predecessor")
    ready = max(ready, start + model.jobs[before].duration)
  }

  ready
}

// Returns the first start, at or after `ready`, that suits the calendars and what's free.
pub fn earliest_fit(model: Model, free: [Profile], job: Job, ready: Time) -> Time? {
  proved require every need in job.needs { need.resource < free.size }
  claim if result is some(start) { start >= ready and fits(model, free, job, start) }
  claim every other: Time {
    if other >= ready and fits(model, free, job, other) { result is some(start) and start <= other }
  }

  // Each constraint pushes the start to the next time that it accepts, until they all agree.
  var start = ready
  while start <= model.horizon - job.duration {
    invariant start >= ready
    invariant every other: Time {
      if other >= ready and fits(model, free, job, other) { start <= other }
    }

    decreases model.horizon - start

    tried = start
    start = try model.calendar.earliest_start(start, job.duration)
    start = try job.calendar.earliest_start(start, job.duration)
    for at, need in job.needs {
      invariant start >= tried

      invariant if start == tried {
        model.is_in_working_time(job, start)
          and has_room(free, job.needs[..at], start, job.duration)
      }

      start = try free[need.resource].earliest_start(start, job.duration, need.amount)
    }

    if start == tried { return start }
  }

  none
}

// Takes what a job needs out of what's free.
fn reserve(edit free: List<Profile>, job: Job, start: Time) {
  proved require has_room(free, job.needs, start, job.duration)
  proved require every j, need in job.needs {
    every i in 0..j { job.needs[i].resource != need.resource }
  }

  claim free.size == old free.size
  claim every resource, profile in free {
    every time: Time {
      profile.level(time) == (old free)[resource].level(time) - job.use(start, resource, time)
    }
  }

  period = Period { from: start, to: start + job.duration }
  for at, need in job.needs {
    invariant every resource, profile in free {
      every time: Time {
        profile.level(time)
          == (old free)[resource].level(time)
            - if period.from <= time < period.to { demand(job.needs[..at], resource) } else { 0 }
      }
    }

    free[need.resource].reserve(period, need.amount)
  }
}

pub spec fn fits(model: Model, free: [Profile], job: Job, start: Int) -> Bool {
  model.is_in_working_time(job, start) and has_room(free, job.needs, start, job.duration)
}

pub spec fn has_room(free: [Profile], needs: [Need], start: Int, duration: Int) -> Bool {
  every need in needs {
    need.resource < free.size and free[need.resource].has_room(start, duration, need.amount)
  }
}

spec fn is_valid_so_far(model: Model, placed: [Time?]) -> Bool {
  placed.size == model.jobs.size and every index, job in model.jobs {
    if placed[index] is some(start) {
      model.is_in_working_time(job, start) and every before in job.predecessors {
        placed[before] is some(earlier) and earlier + model.jobs[before].duration <= start
      }
    }
  }
}

// What's free is the capacity, less what the placed jobs use. A level can't be negative, so this
// also says that nothing is overbooked.
spec fn is_left_over(model: Model, placed: [Time?], free: [Profile]) -> Bool {
  free.size == model.capacities.size and every resource, capacity in model.capacities {
    every time: Time {
      free[resource].level(time)
        == capacity.level(time) - placed_load(model, placed, resource, time)
    }
  }
}

spec fn placed_load(model: Model, placed: [Time?], resource: Int, time: Int) -> Int {
  range_list(0, min(model.jobs.size, placed.size))
    .sum(index => model.jobs[index].use(placed[index], resource, time))
}

proof fn placing_adds_use(model: Model, placed: [Time?], index: Size, start: Time) {
  require index < placed.size, placed.size == model.jobs.size, placed[index] is none

  spec after = placed.with_item_at(index, start)
  claim every resource: Size, time: Time {
    placed_load(model, after, resource, time)
      == placed_load(model, placed, resource, time) + model.jobs[index].use(start, resource, time)
  } by {
    sum_differs_at(
      range_list(0, placed.size),
      index,
      each => model.jobs[each].use(after[each], resource, time),
      each => model.jobs[each].use(placed[each], resource, time),
    )
  }
}

proof fn loads_agree(model: Model, placed: [Time?], starts: [Time]) {
  require placed.size == starts.size, placed.size == model.jobs.size
  require every index, start in starts { placed[index] == start }
  claim every resource in 0..model.capacities.size {
    every time: Time {
      placed_load(model, placed, resource, time) == model.load(starts, resource, time)
    }
  }
}
