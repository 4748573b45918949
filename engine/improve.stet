// Forward-backward improvement. Packing the jobs against the finish, and then against the start
// again, closes gaps that the first order left.

import ./calendar { Time }
import ./model { Model, flipping_keeps_valid, mirrors_both_ways }
import ./order
import ./serial { Plan }

// Makes rounds of passes until one gains nothing, or the lower bound says that none can.
internal fn shorten(model: Model, take plan: Plan, lower_bound: Time, rounds: Size) -> Plan {
  proved require plan.is_sound(model) and order.is_acyclic(model) and model.runs_forward()
  claim never panics
  claim terminates
  claim result.is_sound(model)
  claim result.finish <= old plan.finish
  claim result.finish == finish_after(model, old plan, lower_bound, rounds)
  claim result.starts == (old plan).starts
    or (rounds > 0 and serial.is_generated(model, result.starts))

  for round in 0..rounds {
    invariant finish_after(model, plan, lower_bound, rounds - round)
      == finish_after(model, old plan, lower_bound, rounds)

    if plan.finish <= lower_bound { break }
    forward = both_passes(model, plan)
    if forward.finish >= plan.finish { break }
    plan = forward
  }

  plan
}

// Makes a backward pass, and then a forward one.
fn both_passes(model: Model, plan: Plan) -> Plan {
  proved require plan.is_sound(model) and order.is_acyclic(model) and model.runs_forward()
  claim never panics
  claim terminates
  claim result.is_sound(model)
  claim result.starts == plan.starts or serial.is_generated(model, result.starts)
  claim result.finish <= plan.finish

  end = plan.finish
  mirror = model.mirrored(end)
  proof order.mirror_is_acyclic(mirror, model)
  proof flipping_keeps_valid(mirror, model, end, plan.starts)
  prove mirror.flipped(plan.starts, end) == model.flipped(plan.starts, end)

  // In the mirror, a job's duration may move into the old place of a job that comes after it.
  backward = serial.generate(mirror, last_first(mirror, plan)) catch _ { return plan }

  // The same argument, from the mirror back to the model.
  proof mirrors_both_ways(mirror, model, end)

  // The backward schedule is valid in the mirror, so its flip is valid in the model.
  proof flipping_keeps_valid(model, mirror, end, backward.starts)
  prove mirror.flipped(backward.starts, end) == model.flipped(backward.starts, end)
  prove can_repack(model, backward.starts, end)
  repack(model, backward)
}

// Places the jobs again, given a plan in which time ran the other way.
fn repack(model: Model, opposite: Plan) -> Plan {
  proved require order.is_acyclic(model) and model.runs_forward()
  proved require any end: Time { can_repack(model, opposite.starts, end) }
  claim never panics
  claim terminates
  claim result.is_sound(model)
  claim serial.is_generated(model, result.starts)
  claim every end: Time {
    if can_repack(model, opposite.starts, end) { result.finish <= end }
  }

  sequence = last_first(model, opposite)

  // The jobs ahead of one in this order have only moved away from its old place, so that's free.
  serial.generate(model, sequence) catch _ { panic("a job always fits where it was before") }
}

// Orders the jobs so that the one that ended last, when time ran the other way, goes first.
fn last_first(model: Model, opposite: Plan) -> List<Size> {
  proved require order.is_acyclic(model)
  proved require any end: Time { can_repack(model, opposite.starts, end) }
  claim order.is_order(model, result)
  claim every end: Time {
    if can_repack(model, opposite.starts, end) {
      order.is_by_start(result, model.flipped(opposite.starts, end))
    }
  }

  keys = List.filled_by(model.jobs.size, index => -model.jobs[index].end(opposite.starts[index]))
  sequence = order.by_key(model, keys)
  prove every end: Time {
    if can_repack(model, opposite.starts, end) {
      order.is_by_start(sequence, model.flipped(opposite.starts, end))
    }
  } by {
    order.keys_sort_by_start(model, sequence, keys, model.flipped(opposite.starts, end), end)
  }

  sequence
}

// With time running backward from `end`, these starts are a valid schedule.
spec fn can_repack(model: Model, opposite: [Time], end: Time) -> Bool {
  model.ends_by(opposite, end) and model.is_valid(model.flipped(opposite, end))
}

// Each round that's allowed is made, for as long as they gain.
pub spec fn finish_after(model: Model, plan: Plan, lower_bound: Time, rounds: Int) -> Int {
  claim result <= plan.finish

  if not plan.is_sound(model) or not order.is_acyclic(model) or not model.runs_forward() {
    return plan.finish
  }

  if rounds <= 0 or plan.finish <= lower_bound { return plan.finish }
  next = both_passes(model, plan)
  if next.finish < plan.finish {
    finish_after(model, next, lower_bound, rounds - 1)
  } else {
    plan.finish
  }
}

pub proof fn more_rounds_finish_no_later(
  model: Model,
  plan: Plan,
  lower_bound: Time,
  fewer: Size,
  more: Size,
) {
  require fewer <= more
  claim finish_after(model, plan, lower_bound, more)
    <= finish_after(model, plan, lower_bound, fewer)

  if fewer > 0 and plan.is_sound(model) and order.is_acyclic(model) and model.runs_forward() {
    more_rounds_finish_no_later(model, both_passes(model, plan), lower_bound, fewer - 1, more - 1)
  }
}
