// What the search tries when a job is crowded out.

import ./model { Model }
import ./order { is_order }
import ./parts { Window, are_within_horizon }
import ./serial { Plan, Stuck }

// In some order, serial generation leaves this job no start.
pub spec fn can_be_crowded_out(model: Model, job: Size) -> Bool {
  any sequence: List<Size> {
    is_order(model, sequence) and serial.is_crowded_out(model, sequence, job)
  }
}

// Each time that a job is crowded out, this starts over with that job at the front.
internal fn to_front(model: Model, take sequence: List<Size>, retries: Size) -> Plan fails Stuck {
  proved require is_order(model, sequence)
  claim never panics
  claim terminates
  claim if succeeds { result.is_sound(model) }
  claim if succeeds { serial.is_generated(model, result.starts) }
  claim if succeeds and retries == 0 {
    serial.is_serial(model, old sequence, serial.as_placed(result.starts))
  }

  claim if fails stuck {
    stuck.job < model.jobs.size and can_be_crowded_out(model, stuck.job)
  }

  for _ in 0..retries {
    plan = serial.generate(model, sequence) catch stuck {
      sequence = order.promoted(model, sequence, stuck.job)
      continue
    }

    return plan
  }

  serial.generate(model, sequence)
}

// Once `to_front` has given up on the whole model, this searches each part with retries of its own.
// It returns an order that has one part after another, unless one of them gives up too.
internal fn part_by_part(
  model: Model,
  sequence: [Size],
  windows: [Window],
  retries: Size,
) -> List<Size>? {
  proved require is_order(model, sequence) and are_within_horizon(model, windows)
  claim never panics
  claim terminates
  claim if result is some(found) { is_order(model, found) }

  var places = List.filled(model.jobs.size, (0, 0))
  for count, indexes in parts.split(model, sequence, windows) {
    if indexes.size == model.jobs.size { return none }
    alone = parts.alone(model, indexes)
    as_given = List.filled_by(indexes.size, number => Size(number))
    plan = to_front(alone, as_given, retries) catch _ { return none }
    for at, number in order.by_key(alone, plan.starts) { places[indexes[number]] = (count, at) }
  }

  order.by_key(model, places)
}
