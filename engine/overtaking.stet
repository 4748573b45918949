// Stage 3 of the retries, in which every job that's crowded out overtakes one that's in its way.

import random
import ./calendar { Period, Time }
import ./model { Job, Model }
import ./order { is_order }
import ./serial
import ./window { Window, are_within_horizon }

// A job is to go just ahead of the one that's at a position in the order.
data Overtake { job: Size, position: Size }

// The job at a position in the order holds a resource for a period.
data Holder { position: Size, period: Period }

// Changes the order until it places every job, or the retries run out. The last change isn't tried
// here, so only serial generation can tell whether the result is a success.
internal fn last_order(
  model: Model,
  take sequence: List<Size>,
  windows: [Window],
  retries: Size,
) -> List<Size> {
  proved require is_order(model, sequence) and are_within_horizon(model, windows)
  claim never panics
  claim terminates
  claim is_order(model, result)

  // Always making the same choice would go round the same few orders. The seed is fixed, so the
  // same project still gets the same answer.
  var rng = random.new(0)
  for _ in 0..retries {
    overtakes = attempt(model, sequence, windows, Size(rng.below(1 << 32)))
    if overtakes.is_empty() { break }
    sequence = reordered(model, sequence, overtakes)
  }

  sequence
}

// Like serial generation, but goes on when a job is crowded out. Returns where each such job is to
// go next, which the draw decides.
fn attempt(model: Model, sequence: [Size], windows: [Window], draw: Size) -> List<Overtake> {
  proved require is_order(model, sequence) and are_within_horizon(model, windows)
  claim every overtake in result { overtake.job < model.jobs.size }

  // The successors of a job that's crowded out go on as if it had its earliest start.
  var starts = windows.map(window => some(window.earliest)), free = copy model.capacities
  var holders = List.filled(free.size, List<Holder>()), overtakes = List<Overtake>()
  for position, index in sequence {
    job = model.jobs[index]

    // A later start would crowd out a successor, but it's this job that has to go sooner.
    if serial.first_start(model, starts, free, job) is some(start)
        and start <= windows[index].latest {
      serial.reserve(edit free, job, start)
      starts[index] = start
      for need in job.needs {
        holders[need.resource].push(Holder { position, period: job.hold(need, start) })
      }
    } else {
      choices = choices_for(job, windows[index], holders)
      overtakes.push(Overtake { job: index, position: choices[draw % choices.size] })
    }
  }

  overtakes
}

// Returns the front of the order, and the position of each job that holds a resource at a time when
// this one might need it.
fn choices_for(job: Job, window: Window, holders: [List<Holder>]) -> List<Size> {
  proved require window.latest + job.length() <= Int.max_value()
  proved require every need in job.needs { need.resource < holders.size }
  claim result.size > 0

  var choices: List<Size> = [0]
  for need in job.needs {
    until = window.held_until(job, need)
    for holder in holders[need.resource] {
      if holder.period.from < until and window.earliest < holder.period.to {
        choices.push(holder.position)
      }
    }
  }

  choices
}

// A job that overtakes another takes with it the jobs that it has to wait for.
fn reordered(model: Model, sequence: [Size], overtakes: [Overtake]) -> List<Size> {
  proved require is_order(model, sequence)
  proved require every overtake in overtakes { overtake.job < model.jobs.size }
  claim is_order(model, result)

  // A job's key is where it's going and then where it was. The even places are between the jobs.
  var keys = List.filled(model.jobs.size, (0, 0))
  for position, index in sequence { keys[index] = (2 * position + 1, position) }
  for overtake in overtakes { keys[overtake.job].0 = 2 * overtake.position }
  for index in reverse sequence {
    for before in model.jobs[index].predecessors {
      keys[before.job].0 = min(keys[before.job].0, keys[index].0)
    }
  }

  order.by_key(model, keys)
}
