// Moves the marked jobs of a schedule as late as they can go. The search never sees the marks, so
// they can't change its answer.

import ./bound { NoRoom, Overloaded }
import ./calendar { Time }
import ./improve { by_start, flip }
import ./model { Model }
import ./order { Cycle }
import ./search { Solution }
import ./serial { Stuck }
import ./slack

// Returns the search's answer, with each marked job at its latest start.
pub fn solve(
  model: Model,
  priorities: [Int],
  is_marked: [Bool],
  retries: Size,
  rounds: Size,
) -> Solution fails Cycle | NoRoom | Overloaded | Stuck {
  require priorities.size == model.jobs.size, is_marked.size == model.jobs.size
  require model.jobs.all(job => job.lead == 0)

  early = search.solve(model, priorities, retries, rounds)
  if not is_marked.has(true) { return early }

  starts = delayed(model, early.starts, early.finish, is_marked)
  plan = serial.plan_of(model, by_start(model, starts), starts)
  Solution { ..early, starts, slacks: slack.of_each(model, plan) }
}

// A job's latest start is its first one when time runs backward from the finish.
fn delayed(model: Model, early: [Time], finish: Time, is_marked: [Bool]) -> List<Time> {
  mirror = model.mirrored(finish)
  flip(mirror, settled(mirror, flip(model, early, finish), is_marked), finish)
}

// A job may leave a place that's of use to one that has had its turn, so they all take turns until
// none moves.
fn settled(mirror: Model, was: [Time], is_marked: [Bool]) -> List<Time> {
  var starts = copy was
  loop {
    next = shifted(mirror, starts, is_marked)
    if next == starts { return starts }
    starts = next
  }
}

// Moves each marked job once. The one that starts last goes first, which in the mirror is the one
// that ends first.
fn shifted(mirror: Model, was: [Time], is_marked: [Bool]) -> List<Time> {
  ends = List.filled_by(mirror.jobs.size, index => mirror.jobs[index].end(was[index]))
  serial.shift(mirror, order.by_key(mirror, ends), was, is_marked)
}
