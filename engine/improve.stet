// Forward-backward improvement. Packing the jobs against the finish, and then against the start
// again, closes gaps that the first order left.

import ./calendar { Time }
import ./mirroring
import ./model { Model }
import ./order
import ./serial { Plan }
import ./settling

// Makes rounds of passes until one gains nothing, or the lower bound says that none can.
internal fn shorten(model: Model, take plan: Plan, lower_bound: Time, rounds: Size) -> Plan {
  proved require plan.is_sound(model) and order.is_acyclic(model) and model.runs_forward()
  claim never panics
  claim terminates
  claim result.is_sound(model)
  claim result.finish <= old plan.finish
  claim result.finish == finish_after(model, old plan, lower_bound, rounds)
  claim result.starts == (old plan).starts
    or (rounds > 0 and serial.is_generated(model, result.starts))

  for round in 0..rounds {
    invariant finish_after(model, plan, lower_bound, rounds - round)
      == finish_after(model, old plan, lower_bound, rounds)

    if plan.finish <= lower_bound { break }
    forward = both_passes(model, plan)
    if forward.finish >= plan.finish { break }
    plan = forward
  }

  plan
}

// Makes a backward pass, and then a forward one.
fn both_passes(model: Model, plan: Plan) -> Plan {
  proved require plan.is_sound(model) and order.is_acyclic(model) and model.runs_forward()
  claim never panics
  claim terminates
  claim result.is_sound(model)
  claim serial.is_generated(model, result.starts)
  claim result.finish <= plan.finish

  (mirror, was) = mirroring.into(model, plan.starts, plan.finish)
  late = mirroring.back(model, mirror, backward_pass(mirror, was))

  // The jobs ahead of one in this order have only moved away from its old place, so that's free.
  serial.generate(model, order.by_start(model, late)) catch _ {
    panic("a job always fits where it was before")
  }
}

// Places the jobs of a mirrored schedule again, so that the one that ended last goes first.
fn backward_pass(mirror: Model, was: [Time]) -> List<Time> {
  proved require order.is_acyclic(mirror) and mirror.is_valid(was)
  claim never panics
  claim terminates
  claim mirror.is_valid(result)

  // Here a job's unattended time comes first, so its duration may move into the old place of a job
  // that's still to come. If that leaves one no start, the jobs move around each other instead.
  sequence = order.by_start(mirror, was)
  plan = serial.generate(mirror, sequence) catch _ { return settling.shift(mirror, sequence, was) }

  plan.starts
}

// Each round that's allowed is made, for as long as they gain.
pub spec fn finish_after(model: Model, plan: Plan, lower_bound: Time, rounds: Int) -> Int {
  claim result <= plan.finish

  if not plan.is_sound(model) or not order.is_acyclic(model) or not model.runs_forward() {
    return plan.finish
  }

  if rounds <= 0 or plan.finish <= lower_bound { return plan.finish }
  next = both_passes(model, plan)
  if next.finish < plan.finish {
    finish_after(model, next, lower_bound, rounds - 1)
  } else {
    plan.finish
  }
}

pub proof fn more_rounds_finish_no_later(
  model: Model,
  plan: Plan,
  lower_bound: Time,
  fewer: Size,
  more: Size,
) {
  require fewer <= more
  claim finish_after(model, plan, lower_bound, more)
    <= finish_after(model, plan, lower_bound, fewer)

  if fewer > 0 and plan.is_sound(model) and order.is_acyclic(model) and model.runs_forward() {
    more_rounds_finish_no_later(model, both_passes(model, plan), lower_bound, fewer - 1, more - 1)
  }
}
