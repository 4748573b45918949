// What the search tries when a job is crowded out.

import ./model { Model }
import ./order { is_order }
import ./overtaking
import ./parts { Window, are_within_horizon }
import ./serial { Plan, Stuck }

// In some order, serial generation leaves this job no start.
pub spec fn can_be_crowded_out(model: Model, job: Size) -> Bool {
  any sequence: List<Size> {
    is_order(model, sequence) and serial.is_crowded_out(model, sequence, job)
  }
}

// Each time that a job is crowded out, this starts over with that job at the front.
internal fn to_front(model: Model, take sequence: List<Size>, retries: Size) -> Plan fails Stuck {
  proved require is_order(model, sequence)
  claim never panics
  claim terminates
  claim if succeeds { result.is_sound(model) }
  claim if succeeds { serial.is_generated(model, result.starts) }
  claim if succeeds and retries == 0 {
    serial.is_serial(model, old sequence, serial.as_placed(result.starts))
  }

  claim if fails stuck {
    stuck.job < model.jobs.size and can_be_crowded_out(model, stuck.job)
  }

  for _ in 0..retries {
    plan = serial.generate(model, sequence) catch stuck {
      sequence = order.promoted(model, sequence, stuck.job)
      continue
    }

    return plan
  }

  serial.generate(model, sequence)
}

// Once `to_front` has given up on the whole model, this searches each part with retries of its own.
// It returns an order that has one part after another, and that places every job if theirs all do.
internal fn part_by_part(
  model: Model,
  sequence: [Size],
  windows: [Window],
  retries: Size,
) -> List<Size> {
  proved require is_order(model, sequence) and are_within_horizon(model, windows)
  proved require model.jobs.size <= order.max_jobs
  claim never panics
  claim terminates
  claim is_order(model, result)

  var places = List.filled(model.jobs.size, (0, 0))
  for count, indexes in parts.split(model, sequence, windows) {
    alone = parts.alone(model, indexes)
    is_whole = indexes.size == model.jobs.size
    found = order_for(alone, indexes.map(index => windows[index]), is_whole, retries)
    for at, number in found { places[indexes[number]] = (count, at) }
  }

  order.by_key(model, places)
}

// Each kind of retry begins with the part's jobs as they're numbered.
fn order_for(alone: Model, windows: [Window], is_whole: Bool, retries: Size) -> List<Size> {
  proved require every index, job in alone.jobs {
    every before in job.predecessors { before.job < index }
  }

  proved require are_within_horizon(alone, windows)
  claim is_order(alone, result)

  as_numbered = List.filled_by(alone.jobs.size, index => Size(index))

  // The whole model has had the first kind already.
  if is_whole {
    return overtaking.search(alone, as_numbered, windows, retries)
  }

  plan = to_front(alone, as_numbered, retries) catch _ {
    return overtaking.search(alone, as_numbered, windows, retries)
  }

  order.by_key(alone, plan.starts)
}
