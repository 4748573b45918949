// Forward-backward improvement. Packing the jobs against the finish, and then against the start
// again, closes gaps that the first order left.

import ./calendar { Time }
import ./model { Model }
import ./order
import ./serial { Plan }

// Makes rounds of passes until one gains nothing, or the lower bound says that none can.
pub fn shorten(model: Model, take plan: Plan, lower_bound: Time, rounds: Size) -> Plan {
  proved require plan.is_sound(model)
  claim result.is_sound(model)
  claim result.finish <= old plan.finish

  for _ in 0..rounds {
    if plan.finish <= lower_bound { break }
    backward = repack(model.mirrored(plan.finish), plan)
    forward = repack(model, backward)
    if forward.finish >= plan.finish { break }
    plan = forward
  }

  plan
}

// Places the jobs again, given a plan in which time ran the other way, so that the job that ended
// last there goes first here.
fn repack(model: Model, opposite: Plan) -> Plan {
  claim result.is_sound(model)

  keys =
    List.filled_by(model.jobs.size, index => -(opposite.starts[index] + model.jobs[index].duration))
  sequence = order.by_key(model, keys)

  // The jobs ahead of one in this order have only moved away from its old place, so that's free.
  serial.generate(model, sequence) catch _ { panic("a job always fits where it was before") }
}
