// Moves the marked jobs of a schedule as late as they can go. The search never sees the marks, so
// they can't change its answer.

import graph
import ./bound { NoRoom, Overloaded }
import ./calendar { Time }
import ./mirroring
import ./model { Model, flipping_keeps_valid }
import ./order { Cycle }
import ./search { Solution }
import ./serial { Stuck }
import ./settling
import ./slack

// Returns the search's answer, with each marked job at its latest start.
pub fn solve_with_marks(
  model: Model,
  priorities: [Int],
  is_marked: [Bool],
  retries: Size,
  rounds: Size,
) -> Solution fails Cycle | NoRoom | Overloaded | Stuck {
  require priorities.size == model.jobs.size, is_marked.size == model.jobs.size
  require model.jobs.all(job => job.lead == 0)

  // The graph library has a limit on its size, and its cycle is checked.
  claim never panics except [order.too_large, order.checked_cycle, graph.Graph.checked]
  claim terminates
  claim if succeeds { result.is_sound(model) }

  // The marks only delay the marked jobs, and a failure is the search's own.
  claim if search.solve(model, priorities, retries, rounds) returns early {
    succeeds
      and result.finish == early.finish
      and result.lower_bound == early.lower_bound
      and settling.only_moves_earlier(result.starts, early.starts, is_marked)
  } else {
    fails
  }

  claim if succeeds { search.solve(model, priorities, retries, rounds) returns _ }
  claim if fails reason {
    search.solve(model, priorities, retries, rounds) fails same and same == reason
  }

  claim if succeeds { are_latest(model, result.starts, result.finish, is_marked) }
  claim if succeeds and not is_marked.has(true) { serial.is_generated(model, result.starts) }

  early = search.solve(model, priorities, retries, rounds)
  if not is_marked.has(true) { return early }

  starts = delayed(model, early.starts, early.finish, is_marked)
  plan = serial.plan_of(model, order.by_start(model, starts), starts)
  Solution { ..early, starts, slacks: slack.of_each(model, plan) }
}

// No marked job could start later and still end by the finish, with the others where they are.
pub spec fn are_latest(model: Model, starts: [Time], finish: Time, is_marked: [Bool]) -> Bool {
  is_marked.size == starts.size and every index, start in starts {
    every later: Time {
      moved = starts.with_item_at(index, later)
      if is_marked[index] and later > start {
        not (model.is_valid(moved) and model.ends_by(moved, finish))
      }
    }
  }
}

// A job's latest start is its first one when time runs backward from the finish.
fn delayed(model: Model, early: [Time], finish: Time, is_marked: [Bool]) -> List<Time> {
  proved require order.is_acyclic(model) and is_marked.size == model.jobs.size
  proved require model.is_valid(early) and model.finishes_at(early, finish)
  claim never panics
  claim terminates
  claim model.is_valid(result) and model.finishes_at(result, finish)
  claim settling.only_moves_earlier(result, early, is_marked)
  claim are_latest(model, result, finish, is_marked)

  (mirror, was) = mirroring.into(model, early, finish)

  // The job that starts last goes first, and in the mirror that's the one that ends first.
  backward = settling.settled(mirror, was, is_marked)
  proof first_starts_are_latest(mirror, model, backward, is_marked)
  mirroring.back(model, mirror, backward)
}

// A later start in the model would be an earlier one in its mirror.
proof fn first_starts_are_latest(mirror: Model, model: Model, backward: [Time], is_marked: [Bool]) {
  spec finish = mirror.horizon

  require mirror.is_mirror_of(model, finish), mirror.ends_by(backward, finish)
  require is_marked.size == backward.size,
    every index, is_moved in is_marked {
      not is_moved or settling.is_at_first_start(mirror, backward, index)
    }

  spec starts = mirror.flipped(backward, finish)
  claim are_latest(model, starts, finish, is_marked)

  prove every index, start in starts {
    every later: Time {
      if is_marked[index]
          and model.is_valid(starts.with_item_at(index, later))
          and model.ends_by(starts.with_item_at(index, later), finish) {
        later <= start
      }
    }
  } by {
    spec moved = starts.with_item_at(index, later)
    spec flipped = model.flipped(moved, finish)
    flipping_keeps_valid(mirror, model, finish, moved)
    prove flipped == backward.with_item_at(index, flipped[index])
  }
}
