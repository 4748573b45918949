// The search for a schedule: a first plan, its improvement and, if need be, both again with the
// horizon lifted. It knows nothing of marks, which just_in_time.stet applies to its answer.

import graph
import ./bound { NoRoom, Overloaded }
import ./calendar { Time }
import ./improve
import ./model { Model }
import ./order { Cycle }
import ./retry { can_be_crowded_out }
import ./serial { Stuck }
import ./slack
import ./window

pub data Solution { starts: List<Time>, slacks: List<Time>, finish: Time, lower_bound: Time }

// What's promised of every answer, with marks or without: rules 1, 3 and 4.
pub spec fn Solution.is_sound(self, model: Model) -> Bool {
  model.is_valid(@starts)
    and model.finishes_at(@starts, @finish)
    and (every other: List<Time>, finish: Time {
      if model.is_valid(other) and model.ends_by(other, finish) { @lower_bound <= finish }
    })
    and @slacks.size == model.jobs.size
    and every index, each in @slacks { slack.can_slip(model, @starts, @finish, index, each) }
}

// The starts are what serial generation gives for an order that keeps strictly to the priorities.
pub spec fn Solution.keeps_to(self, model: Model, priorities: [Int]) -> Bool {
  any sequence: List<Size> {
    order.is_order(model, sequence)
      and follows_priorities(model, sequence, priorities)
      and serial.is_serial(model, sequence, serial.as_placed(@starts))
  }
}

// Searches within the horizon, and lifts it if that gives up. Each job has a priority, and a higher
// one is placed sooner.
pub fn solve(model: Model, priorities: [Int], retries: Size, rounds: Size) -> Solution
    fails Cycle | NoRoom | Overloaded | Stuck {
  require priorities.size == model.jobs.size
  require model.jobs.all(job => job.lead == 0)

  // The graph library has a limit on its size, and its cycle is checked.
  claim never panics except [order.too_large, order.checked_cycle, graph.Graph.checked]
  claim terminates
  claim if succeeds {
    result.is_sound(model) and serial.is_generated(model, result.starts)
  }

  claim if succeeds and retries == 0 and rounds == 0 { result.keeps_to(model, priorities) }

  // The horizon is only lifted if the search gives up, and then the finish decides.
  claim if within_horizon(model, priorities, retries, rounds) returns direct {
    succeeds and result == direct
  } else if within_horizon(model, priorities, retries, rounds) fails Stuck(_)
      and within_horizon(model.lifted(), priorities, retries, rounds) returns other
      and other.finish <= model.horizon {
    succeeds and result == other
  } else {
    fails
  }

  // If lifting the horizon doesn't help, the first failure stands, with all that's claimed of it.
  claim if fails reason {
    within_horizon(model, priorities, retries, rounds) fails same and same == reason
  }

  within_horizon(model, priorities, retries, rounds) catch Stuck(stuck) {
    // Improvement only begins once every job is placed, so a first plan that runs past the horizon
    // may still lead to one that doesn't.
    solution = within_horizon(model.lifted(), priorities, retries, rounds) catch _ { fail stuck }
    if solution.finish > model.horizon { fail stuck }
    prove every sequence: List<Size> {
      if serial.is_serial(model.lifted(), sequence, serial.as_placed(solution.starts)) {
        serial.is_serial(model, sequence, serial.as_placed(solution.starts))
      }
    } by {
      serial.lifting_keeps_serial(model, sequence, solution.starts)
    }

    solution
  }
}

// Searches without ever placing a job past the horizon.
fn within_horizon(model: Model, priorities: [Int], retries: Size, rounds: Size) -> Solution
    fails Cycle | NoRoom | Overloaded | Stuck {
  require priorities.size == model.jobs.size
  require model.jobs.all(job => job.lead == 0)

  // The graph library has a limit on its size, and its cycle is checked.
  claim never panics except [order.too_large, order.checked_cycle, graph.Graph.checked]
  claim terminates
  claim if succeeds {
    result.is_sound(model) and serial.is_generated(model, result.starts)
  }

  claim if succeeds and retries == 0 and rounds == 0 { result.keeps_to(model, priorities) }

  // The rounds only come in once there's a first plan.
  claim if order.by_precedence(model) returns sorted
      and bound.lower_bound(model, sorted) returns least
      and retry.first_plan(
        model,
        priority_order(model, priorities, sorted),
        sorted,
        retries,
      ) returns start {
    succeeds and result.finish == improve.finish_after(model, start, least, rounds)
  } else {
    fails
  }

  // A failure is true of the model.
  claim if (fails NoRoom(_)) or (fails Overloaded(_)) {
    every other: List<Time> { not model.is_valid(other) }
  }

  claim if fails Cycle(cycle) { order.is_cycle(model, cycle.jobs) }
  claim if fails NoRoom(no_room) { no_room.job < model.jobs.size }
  claim if fails Overloaded(overloaded) { overloaded.resource < model.capacities.size }
  claim if fails Stuck(stuck) {
    stuck.job < model.jobs.size and can_be_crowded_out(model, stuck.job)
  }

  by_precedence = order.by_precedence(model)
  lower_bound = bound.lower_bound(model, by_precedence)
  by_priority = priority_order(model, priorities, by_precedence)
  first = retry.first_plan(model, by_priority, by_precedence, retries)
  plan = improve.shorten(model, first, lower_bound, rounds)
  Solution {
    starts: plan.starts,
    slacks: slack.of_each(model, plan),
    finish: plan.finish,
    lower_bound,
  }
}

// The highest priority goes first, and a tie goes to the job that can least afford to wait.
fn priority_order(model: Model, priorities: [Int], by_precedence: [Size]) -> List<Size> {
  proved require priorities.size == model.jobs.size
  proved require order.is_order(model, by_precedence) and bound.has_room_alone(model)
  claim never panics
  claim terminates
  claim order.is_order(model, result)
  claim follows_priorities(model, result, priorities)

  latest = window.latest_starts(model, by_precedence)

  // The ~ reverses the order of Ints, and unlike a minus it can't overflow.
  keys = List.filled_by(model.jobs.size, index => (~priorities[index], latest[index]))
  order.by_key(model, keys)
}

// No job goes while one with a higher priority is eligible.
pub spec fn follows_priorities(model: Model, sequence: [Size], priorities: [Int]) -> Bool {
  (every job in sequence { job < priorities.size }) and every at, job in sequence {
    every other, priority in priorities {
      if order.is_eligible(model, sequence[..at], other) { priority <= priorities[job] }
    }
  }
}

// Rule 2, between one effort and another.
pub proof fn more_rounds_finish_no_later(
  model: Model,
  priorities: [Int],
  retries: Size,
  fewer: Size,
  more: Size,
) {
  require priorities.size == model.jobs.size, model.runs_forward(), fewer <= more
  claim if solve(model, priorities, retries, fewer) returns quick
      and solve(model, priorities, retries, more) returns slow {
    slow.finish <= quick.finish
  }

  claim if solve(model, priorities, retries, fewer) returns _ {
    not (solve(model, priorities, retries, more) fails)
  }

  more_rounds_within_horizon(model, priorities, retries, fewer, more)
  more_rounds_within_horizon(model.lifted(), priorities, retries, fewer, more)
}

proof fn more_rounds_within_horizon(
  model: Model,
  priorities: [Int],
  retries: Size,
  fewer: Size,
  more: Size,
) {
  require priorities.size == model.jobs.size, model.runs_forward(), fewer <= more
  claim if within_horizon(model, priorities, retries, fewer) returns quick
      and within_horizon(model, priorities, retries, more) returns slow {
    slow.finish <= quick.finish
  }

  claim if within_horizon(model, priorities, retries, fewer) returns _ {
    not (within_horizon(model, priorities, retries, more) fails)
  }

  claim if within_horizon(model, priorities, retries, fewer) fails Stuck(_) {
    within_horizon(model, priorities, retries, more) fails Stuck(_)
  }

  if order.by_precedence(model) returns sorted
      and bound.lower_bound(model, sorted) returns least
      and retry.first_plan(
        model,
        priority_order(model, priorities, sorted),
        sorted,
        retries,
      ) returns start {
    improve.more_rounds_finish_no_later(model, start, least, fewer, more)
  }
}

// Rule 7. A date that's met with the horizon lifted is met when it's the horizon.
pub proof fn a_date_that_is_met_is_kept(
  model: Model,
  priorities: [Int],
  retries: Size,
  rounds: Size,
) {
  require priorities.size == model.jobs.size, model.runs_forward()
  require solve(model.lifted(), priorities, retries, rounds) returns solution
    and solution.finish <= model.horizon
  claim not (solve(model, priorities, retries, rounds) fails)

  if within_horizon(model.lifted(), priorities, retries, rounds) returns other {
    // So neither a lack of room nor an overload is reported.
    prove model.is_valid(other.starts)
  }
}
