// The search as README.md and NOTES.md describe it, trying one start after another. None of this
// calls the package. A task's id is its position, and the project has no cycle.

import random
import scheduler { Demand, Effort, Project, Task, Time }
import ./plain

pub data Unplaced { id: Int }

// A backward pass goes from the finish toward 0, so there a task waits for its successors.
type Direction = forward | backward

// Returns each task's start. Every task has to have room when it's by itself.
pub fn schedule(project: Project<Int>, priorities: [Int], effort: Effort) -> List<Time> {
  var starts = without_marks(project, priorities, effort)
  until_finish = Project { ..project, horizon: plain.finish(project, starts) }
  loop {
    last_first = in_order(project, :backward, id => -starts[id])
    later =
      delayed(until_finish, last_first.filter(id => project.tasks[id].is_just_in_time), starts)
    if later == starts { return starts }
    starts = later
  }
}

fn without_marks(project: Project<Int>, priorities: [Int], effort: Effort) -> List<Time> {
  within_horizon(project, priorities, effort) catch unplaced {
    lifted = Project { ..project, horizon: as_good_as_forever(project) }
    starts = within_horizon(lifted, priorities, effort) catch _ { fail unplaced }
    if plain.finish(project, starts) > project.horizon { fail unplaced }
    starts
  }
}

// Trying every start up to the largest time would never end. By this time, all the tasks could
// have run one after another since the last change in any calendar, so a later one adds nothing.
fn as_good_as_forever(project: Project<Int>) -> Time {
  periods = project.working_time
    + project.tasks.flat_map(task => task.working_time)
    + project.resources.flat_map(resource => resource.exceptions.map(each => each.period))
  changes = periods.map(period => if period.to < Int.max_value() { period.to } else { period.from })
  (changes.max() else 0)
    + project.tasks.sum(task => plain.length(task) + task.waits.sum(wait => wait.time))
    + 1
}

fn within_horizon(project: Project<Int>, priorities: [Int], effort: Effort) -> List<Time> {
  latest = latest_starts(project)
  order = in_order(project, :forward, id => (-i128(priorities[id]), latest[id]))
  var best = to_front(project, order, effort.retries) catch stuck {
    if effort.retries == 0 { fail stuck }
    part_by_part(project, order, effort.retries)
  }

  for _ in 0..effort.rounds {
    finish = plain.finish(project, best)
    last_first = in_order(project, :backward, id => -(best[id] + plain.length(project.tasks[id])))
    until_finish = Project { ..project, horizon: finish }
    late = serial(until_finish, :backward, last_first) catch _ {
      delayed(until_finish, last_first, best)
    }

    early = serial(project, :forward, in_order(project, :forward, id => late[id]))
    if plain.finish(project, early) >= finish { break }
    best = early
  }

  best
}

fn to_front(project: Project<Int>, order: [Int], retries: Size) -> List<Time> {
  serial(project, :forward, order) catch stuck {
    if retries == 0 { fail stuck }
    front = order.filter(id => leads_to(project, id, stuck.id))
    to_front(project, front + order.filter(id => not front.has(id)), retries - 1)
  }
}

fn part_by_part(project: Project<Int>, order: [Int], retries: Size) -> List<Time> {
  var whole = List<Int>()
  for ids in parts(project, order) {
    starts = to_front(project, ids, retries) catch _ {
      whole.extend(overtaking(project, ids, retries))
      continue
    }

    whole.extend(ids.sorted_by(id => starts[id]))
  }

  serial(project, :forward, whole)
}

fn overtaking(project: Project<Int>, take order: List<Int>, retries: Size) -> List<Int> {
  var rng = random.new(0)
  latest = latest_starts(project)
  for _ in 0..retries {
    goals = goals_after_attempt(project, latest, order, rng.below(1 << 32))
    if goals.is_empty() { break }

    // Ahead of each task go those that overtake it, and all that they wait for.
    var next = List<Int>()
    for passed in order {
      for id in order {
        is_going = goals.any((late, goal) => goal == passed and leads_to(project, id, late))
        if is_going { next.push_unique(id) }
      }

      next.push_unique(passed)
    }

    order = next
  }

  order
}

// Returns each task that's crowded out, and the one that it's to go ahead of.
fn goals_after_attempt(
  project: Project<Int>,
  latest: [Time],
  order: [Int],
  draw: Int,
) -> Map<Int, Int> {
  var starts = List<Time?>.filled(project.tasks.size, none), goals = Map<Int, Int>()
  for id in order {
    task = project.tasks[id]
    var ready = 0
    for other in project.tasks {
      wait = plain.wait_after(task, other.id) else continue
      begun = starts[other.id] else earliest_start(project, other)
      ready = max(ready, begun + plain.length(other) + wait)
    }

    times = List.filled_by(latest[id] + 1, time => Time(time))
    starts[id] =
      times.first_where(time => time >= ready and plain.can_add(project, starts, id, time))
    if starts[id] is not none { continue }

    var choices: List<Int> = [order[0]]
    for mine in task.demands {
      for other in order {
        start = starts[other] else continue
        theirs = project.tasks[other].demands.first_where(each => each.resource == mine.resource)
          else continue
        if start < latest[id] + hold_time(task, mine)
            and earliest_start(project, task) < start + hold_time(project.tasks[other], theirs) {
          choices.push(other)
        }
      }
    }

    goals[id] = choices[draw % choices.size]
  }

  goals
}

// The parts, and the tasks of each, are as they come in the order.
fn parts(project: Project<Int>, order: [Int]) -> List<List<Int>> {
  latest = latest_starts(project)
  var found = List<List<Int>>()
  for task in project.tasks {
    var joined: List<Int> = [task.id]
    for ids in found {
      if ids.any(id => can_affect(project, latest, task, project.tasks[id])) { joined.extend(ids) }
    }

    found.retain(ids => not joined.has(ids[0]))
    found.push(order.filter(id => joined.has(id)))
  }

  found.sorted_by(ids => order.find(ids[0]) else 0)
}

fn can_affect(project: Project<Int>, latest: [Time], one: Task<Int>, other: Task<Int>) -> Bool {
  if plain.predecessors(one).has(other.id) or plain.predecessors(other).has(one.id) { return true }
  one.demands.any(mine => other.demands.any(theirs => {
    mine.resource == theirs.resource
      and earliest_start(project, one) < latest[other.id] + hold_time(other, theirs)
      and earliest_start(project, other) < latest[one.id] + hold_time(one, mine)
  }))
}

fn earliest_start(project: Project<Int>, task: Task<Int>) -> Time {
  (plain.earliest_end(project, task.id) else panic("every task has room")) - plain.length(task)
}

fn hold_time(task: Task<Int>, demand: Demand) -> Time {
  if demand.is_kept { plain.length(task) } else { task.duration }
}

fn leads_to(project: Project<Int>, from: Int, to: Int) -> Bool {
  from == to or plain.predecessors(project.tasks[to]).any(before => leads_to(project, from, before))
}

// Of the tasks that have nothing left to wait for, the first with the least key goes next.
fn in_order<K: Ordered>(project: Project<Int>, way: Direction, key: fn(Int) -> K) -> List<Int> {
  var left = project.tasks.map(task => task.id), order = List<Int>()
  while not left.is_empty() {
    ready = left.filter(id => not left.any(other => waits_for(project, way, id, other)))
    next = ready.sorted_by(key)[0]
    order.push(next)
    left.retain(id => id != next)
  }

  order
}

fn waits_for(project: Project<Int>, way: Direction, id: Int, other: Int) -> Bool {
  match way {
    :forward => plain.wait_after(project.tasks[id], other) is not none
    :backward => plain.wait_after(project.tasks[other], id) is not none
  }
}

// Gives each task in turn the first start that breaks no constraint. One that's left out has 0.
fn serial(project: Project<Int>, way: Direction, order: [Int]) -> List<Time> fails Unplaced {
  var starts = List<Time?>.filled(project.tasks.size, none)
  times = List.filled_by(project.horizon + 1, at => {
    Time(if way is :forward { at } else { project.horizon - at })
  })

  for id in order {
    start = times.first_where(time => plain.can_add(project, starts, id, time))
      else fail Unplaced { id }
    starts[id] = start
  }

  starts.map(start => start else 0)
}

// Gives each task in turn the last start that breaks no constraint, with the others where they are.
fn delayed(project: Project<Int>, order: [Int], was: [Time]) -> List<Time> {
  var starts = copy was
  for id in order {
    for later in was[id]..=project.horizon {
      var moved = copy starts
      moved[id] = later
      if plain.is_valid(project, moved) { starts = moved }
    }
  }

  starts
}

// Returns the latest start that each task could have, if it shared no resources.
fn latest_starts(project: Project<Int>) -> List<Time> {
  var latest = List.filled(project.tasks.size, Time(0))
  for id in in_order(project, :backward, id => id) {
    var due: Int = project.horizon
    for next in project.tasks {
      if plain.wait_after(next, id) is some(wait) { due = min(due, latest[next.id] - wait) }
    }

    alone = List<Time?>.filled(project.tasks.size, none)
    for start in 0..=due - plain.length(project.tasks[id]) {
      if plain.can_add(project, alone, id, start) { latest[id] = start }
    }
  }

  latest
}
