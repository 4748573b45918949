// SPEC.md's constraints, checked one unit of time at a time, and a search that tries every
// schedule. None of this calls the package. A task's id is its position.

import scheduler { Period, Project, Resource, Task, Time }

// Returns the time from a task's start to its end.
pub fn length(task: Task<Int>) -> Time { task.duration + task.unattended }

// Returns the tasks that a task names, in its `after` or in a wait.
pub fn predecessors(task: Task<Int>) -> List<Int> {
  task.after + task.waits.map(wait => wait.after)
}

// Returns how long a task has to wait after another, or none if that isn't a predecessor.
pub fn wait_after(task: Task<Int>, other: Int) -> Time? {
  var longest: Time? = if task.after.has(other) { 0 } else { none }
  for wait in task.waits {
    if wait.after == other { longest = max(longest else 0, wait.time) }
  }

  longest
}

// Whether these starts, for the first tasks of the project, break no constraint.
pub fn is_valid(project: Project<Int>, starts: [Time]) -> Bool {
  for id, start in starts {
    task = project.tasks[id]
    if start + length(task) > project.horizon { return false }
    if not is_working(project.working_time, start, task.duration) { return false }
    if not is_working(task.working_time, start, task.duration) { return false }
    for before, earlier in starts {
      wait = wait_after(task, before) else continue
      if earlier + length(project.tasks[before]) + wait > start { return false }
    }
  }

  for resource in project.resources {
    for time in 0..project.horizon {
      if load(project, starts, resource.name, time) > capacity(resource, time) { return false }
    }
  }

  true
}

// Whether a task can start at a time, beside those that have a start already.
pub fn can_add(project: Project<Int>, starts: [Time?], id: Int, start: Time) -> Bool {
  task = project.tasks[id]
  end = start + length(task)
  if end > project.horizon { return false }
  if not is_working(project.working_time, start, task.duration) { return false }
  if not is_working(task.working_time, start, task.duration) { return false }
  for other in project.tasks {
    other_start = starts[other.id] else continue
    if wait_after(task, other.id) is some(wait) and other_start + length(other) + wait > start {
      return false
    }

    if wait_after(other, id) is some(wait) and end + wait > other_start { return false }
  }

  for resource in project.resources {
    for time in start..end {
      var left = capacity(resource, time) - held(task, start, resource.name, time)
      for other in project.tasks {
        if starts[other.id] is some(from) { left -= held(other, from, resource.name, time) }
      }

      if left < 0 { return false }
    }
  }

  true
}

// Returns how much of a resource a task holds at a time.
fn held(task: Task<Int>, start: Time, name: Str, time: Time) -> Int {
  if not (start <= time < start + length(task)) { return 0 }
  task.demands.sum(demand => {
    is_held = demand.is_kept or time < start + task.duration
    if is_held and demand.resource == name { demand.amount } else { 0 }
  })
}

fn is_working(periods: [Period], start: Time, duration: Time) -> Bool {
  for time in start..start + duration {
    if not periods.any(period => period.from <= time < period.to) { return false }
  }

  periods.any(period => period.from <= start <= period.to)
}

fn load(project: Project<Int>, starts: [Time], name: Str, time: Time) -> Int {
  var total = 0
  for id, start in starts { total += held(project.tasks[id], start, name, time) }
  total
}

fn capacity(resource: Resource, time: Time) -> Int {
  resource.exceptions.last_where(each => each.period.from <= time < each.period.to)?.capacity
    else resource.capacity
}

pub fn finish(project: Project<Int>, starts: [Time]) -> Time {
  var last = 0
  for id, start in starts { last = max(last, start + length(project.tasks[id])) }
  last
}

// Returns the total time of the longest chain that ends with a task, with its waits.
pub fn chain_length(project: Project<Int>, id: Int) -> Int {
  task = project.tasks[id]
  chains = task.after.map(before => chain_length(project, before))
    + task.waits.map(wait => chain_length(project, wait.after) + wait.time)
  length(task) + (chains.max() else 0)
}

// Returns the earliest that a task could end, if no task shared a resource with another.
pub fn earliest_end(project: Project<Int>, id: Int) -> Time? {
  task = project.tasks[id]
  var ready = 0
  for before in task.after { ready = max(ready, try earliest_end(project, before)) }
  for wait in task.waits {
    ready = max(ready, (try earliest_end(project, wait.after)) + wait.time)
  }

  alone = List<Time?>.filled(project.tasks.size, none)
  for start in ready..=project.horizon {
    if can_add(project, alone, id, start) { return start + length(task) }
  }

  none
}

// Whether a resource has had enough capacity, by some time, for both of its workloads: in working
// time for what's held during durations, and around the clock for all that's held.
pub fn covers_workload(project: Project<Int>, resource: Resource, end: Time) -> Bool {
  var attended = 0, all = 0
  for task in project.tasks {
    for demand in task.demands {
      if demand.resource != resource.name { continue }
      attended += task.duration * demand.amount
      all += (if demand.is_kept { length(task) } else { task.duration }) * demand.amount
    }
  }

  for time in 0..end {
    all -= capacity(resource, time)
    if is_working(project.working_time, time, 1) { attended -= capacity(resource, time) }
  }

  attended <= 0 and all <= 0
}

// Returns the earliest finish of any valid schedule, or none if there's no such schedule.
pub fn best_finish(project: Project<Int>) -> Time? {
  var best: Time? = none, starts = List<Time?>.filled(project.tasks.size, none)
  search(project, 0, edit starts, edit best)
  best
}

// Tries every start for this task and the later ones, beside those that the earlier ones have.
fn search(project: Project<Int>, id: Int, edit starts: List<Time?>, edit best: Time?) {
  reached = finish(project, starts.filter_map(start => start))
  if best is some(time) and reached >= time { return }
  if id == project.tasks.size {
    best = reached
    return
  }

  for start in 0..=project.horizon {
    if not can_add(project, starts, id, start) { continue }
    starts[id] = start
    search(project, id + 1, edit starts, edit best)
    starts[id] = none
  }
}
