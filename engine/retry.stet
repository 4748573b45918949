// Finds a first plan. If a job is crowded out, that takes up to three stages of retries, which are
// numbered as in README.md.

import ./bound
import ./model { Model }
import ./order { is_order }
import ./overtaking
import ./parts { Part }
import ./serial { Plan, Stuck }
import ./window

// In some order, serial generation leaves this job no start.
pub spec fn can_be_crowded_out(model: Model, job: Size) -> Bool {
  any sequence: List<Size> {
    is_order(model, sequence) and serial.is_crowded_out(model, sequence, job)
  }
}

// Places every job, in the order of their priorities if it can.
internal fn first_plan(
  model: Model,
  by_priority: [Size],
  by_precedence: [Size],
  retries: Size,
) -> Plan fails Stuck {
  proved require is_order(model, by_priority) and is_order(model, by_precedence)
  proved require model.jobs.size <= order.max_jobs and bound.has_room_alone(model)
  claim never panics
  claim terminates
  claim if succeeds { result.is_sound(model) }
  claim if succeeds { serial.is_generated(model, result.starts) }

  // Stages 2 and 3 only come in if stage 1 has given up, and some retries are allowed.
  claim if stage_1_to_front(model, by_priority, retries) returns plan {
    succeeds and result == plan
  } else {
    retries > 0 or fails
  }

  claim if fails stuck {
    stuck.job < model.jobs.size and can_be_crowded_out(model, stuck.job)
  }

  stage_1_to_front(model, by_priority, retries) catch stuck {
    if retries == 0 { fail stuck }
    windows = window.of_each(model, by_precedence)
    orders: List<List<Size>> = match parts.split(model, by_priority, windows) {
      // With just one part, stage 2 would only repeat stage 1.
      [whole] => [stage_3_overtaking(Part(model, windows, whole), retries)]
      several => several.map(indexes => {
        part = Part(model, windows, indexes)
        stage_2_part_alone(part, retries) else stage_3_overtaking(part, retries)
      })
    }

    // This is stage 3's last try. It fails in the first part that still crowds a job out.
    serial.generate(model, one_after_another(model, orders))
  }
}

// Each time that a job is crowded out, this starts over with that job at the front.
fn stage_1_to_front(model: Model, take sequence: List<Size>, retries: Size) -> Plan fails Stuck {
  proved require is_order(model, sequence)
  claim never panics
  claim terminates
  claim if succeeds { result.is_sound(model) }
  claim if succeeds { serial.is_generated(model, result.starts) }
  claim if succeeds and retries == 0 {
    serial.is_serial(model, old sequence, serial.as_placed(result.starts))
  }

  claim if fails stuck {
    stuck.job < model.jobs.size and can_be_crowded_out(model, stuck.job)
  }

  for _ in 0..retries {
    plan = serial.generate(model, sequence) catch stuck {
      sequence = order.promoted(model, sequence, stuck.job)
      continue
    }

    return plan
  }

  serial.generate(model, sequence)
}

// Makes stage 1 for one part by itself. Returns an order that places all of the part's jobs, or
// none if it gives up.
fn stage_2_part_alone(part: Part, retries: Size) -> List<Size>? {
  proved require part.is_well_formed()
  claim if result is some(jobs) {
    every job in jobs { part.indexes.has(job) }
  }

  plan = stage_1_to_front(part.model, part.first_order(), retries) catch _ { return none }
  order.by_key(part.model, plan.starts).map(number => part.indexes[number])
}

// Has the jobs that are crowded out overtake others. Returns the order that's to be tried last.
fn stage_3_overtaking(part: Part, retries: Size) -> List<Size> {
  proved require part.is_well_formed()
  claim every job in result { part.indexes.has(job) }

  overtaking.last_order(part.model, part.first_order(), part.windows, retries)
    .map(number => part.indexes[number])
}

// Joins the parts' orders into one for the whole model.
fn one_after_another(model: Model, orders: [List<Size>]) -> List<Size> {
  proved require order.is_acyclic(model)
  proved require every jobs in orders {
    every job in jobs { job < model.jobs.size }
  }

  claim is_order(model, result)

  var places = List.filled(model.jobs.size, (0, 0))
  for count, jobs in orders {
    for at, job in jobs { places[job] = (count, at) }
  }

  order.by_key(model, places)
}
