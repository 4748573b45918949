// Draws projects that are crowded enough for their constraints to collide.

import random { Rng }
import scheduler { Demand, Exception, Period, Project, Resource, Task, Time, Wait, always }

// A project of the first kind has no waits and no unattended time, and keeps nothing.
pub type Kind = only_work | with_waiting

// The project has no cycle and no mistake, but may have no schedule. A task's id is its position.
pub fn project(seed: u64, max_tasks: Size, kind: Kind) -> Project<Int> {
  var rng = random.new(seed)
  count = 1 + rng.below(max_tasks)
  horizon = count + 2 + rng.below(count + 3) + if kind is :with_waiting { count } else { 0 }
  resources = ["crew", "crane"].map(name => random_resource(edit rng, name, horizon))

  // Predecessors may be listed before or after the tasks that wait for them.
  var ranks = List.filled_by(count, id => id), tasks = List<Task<Int>>()
  rng.shuffle(edit ranks)
  for id in 0..count {
    var after = List<Int>(), demands = List<Demand>()
    for other in 0..count {
      if ranks[other] < ranks[id] and rng.below(count) == 0 { after.push(other) }
    }

    for each in resources {
      if rng.below(4) > 0 {
        demands.push(Demand { resource: each.name, amount: rng.below(4) })
      }
    }

    working_time = if rng.below(count + 1) == 0 {
      random_calendar(edit rng, horizon)
    } else {
      always
    }

    var task = Task { id, duration: rng.below(4), after, demands, working_time }
    if kind is :with_waiting { add_waiting(edit rng, edit task, ranks) }
    tasks.push(task)
  }

  working_time = if rng.below(3) == 0 { random_calendar(edit rng, horizon) } else { always }
  Project { horizon, tasks, resources, working_time }
}

// Long tasks overlap short ones that have deadlines, and one task leaves the others time to move.
pub fn overlapping(seed: u64) -> Project<Int> {
  var rng = random.new(seed), tasks: List<Task<Int>> = [Task { id: 0, duration: 30 }]
  for id in 1..12 {
    demands: List<Demand> = [
      Demand { resource: "crew", amount: 1 + rng.below(2), is_kept: rng.below(2) == 0 },
    ]
    var task = Task { id, duration: rng.below(3), unattended: rng.below(8), demands }
    if rng.below(2) == 0 {
      from = rng.below(8)
      task.working_time = [Period { from, to: from + 2 + rng.below(8) }]
    }

    tasks.push(task)
  }

  Project { horizon: 60, tasks, resources: [Resource { name: "crew", capacity: 5 }] }
}

// A few tasks come again every six hours, and often overlap, so many have the same shape.
pub fn repeating(seed: u64) -> Project<Int> {
  var rng = random.new(seed), tasks: List<Task<Int>> = [Task { id: 0, duration: 44 }]
  for _ in 0..3 {
    demand = Demand { resource: "crew", amount: 1 + rng.below(2), is_kept: rng.below(2) == 0 }
    first = Task<Int> {
      id: 0,
      duration: 1 + rng.below(3),
      unattended: rng.below(4),
      demands: [demand],
    }

    from = rng.below(6)
    length = if rng.below(2) == 0 { 60 } else { first.duration + rng.below(6) }
    for time in from..30 by 6 {
      hours = Period { from: time, to: time + length }
      tasks.push(Task { ..first, id: tasks.size, working_time: [hours] })
    }
  }

  from = rng.below(6)
  exceptions = List.filled_by(10, at => {
    Exception { period: Period { from: from + 6 * at, to: from + 6 * at + 2 }, capacity: 2 }
  })

  Project { horizon: 60, tasks, resources: [Resource { name: "crew", capacity: 3, exceptions }] }
}

// A day's bookings, within the first 24 hours. They're drawn around a schedule, so there is one.
pub fn day(edit rng: Rng, max_tasks: Size, crew: Size) -> Project<Int> {
  var free = List.filled(24, Int(crew)), ends = List<Int>(), tasks = List<Task<Int>>()
  for id in 0..1 + rng.below(max_tasks) {
    duration = 1 + rng.below(3)
    amount = 1 + rng.below(min(crew, 2))
    var start = 0
    while free[start..start + duration].any(left => left < amount) { start += 1 }
    for time in start..start + duration { free[time] -= amount }

    after = List.filled_by(id, other => other).filter(other => ends[other] <= start)
    ends.push(start + duration)
    hours = Period { from: max(0, start - rng.below(7)), to: min(24, ends[id] + rng.below(7)) }
    tasks.push(Task {
      id,
      duration,
      after: after.filter(_ => rng.below(6) == 0),
      demands: [Demand { resource: "crew", amount }],
      working_time: [hours],
    })
  }

  // Ties go by the listing, which mustn't give the schedule away.
  rng.shuffle(edit tasks)
  ids = tasks.map(task => task.id)
  for edit task in tasks {
    renumber(edit task, id => ids.find(id) else panic("it's a task"))
  }

  Project { horizon: 24, tasks, resources: [Resource { name: "crew", capacity: crew }] }
}

// Such days, each beginning 12 hours after the last, so that the longer ones overlap.
pub fn days(seed: u64, count: Size, max_tasks: Size) -> Project<Int> {
  var rng = random.new(seed)
  crew = 1 + rng.below(2)
  var all = day(edit rng, max_tasks, crew)
  for _ in 1..count {
    first = all.tasks.size
    begins = all.horizon - 12
    for task in day(edit rng, max_tasks, crew).tasks {
      hours =
        task.working_time.map(each => { Period { from: begins + each.from, to: begins + each.to } })

      all.tasks.push(Task { ..task, working_time: hours })
      renumber(edit all.tasks[all.tasks.size - 1], id => first + id)
    }

    all.horizon += 12
  }

  all
}

pub fn renumber(edit task: Task<Int>, new_id: fn(Int) -> Int) {
  task.id = new_id(task.id)
  task.after = task.after.map(new_id)
}

// Marks about a quarter of the tasks, a half, three quarters or all of them.
pub fn with_marks(take project: Project<Int>, seed: u64) -> Project<Int> {
  var rng = random.new(~seed)
  quarters = 1 + rng.below(4)
  for edit task in project.tasks { task.is_just_in_time = rng.below(4) < quarters }
  project
}

fn add_waiting(edit rng: Rng, edit task: Task<Int>, ranks: [Int]) {
  if rng.below(2) == 0 { task.unattended = rng.below(5) }
  for edit demand in task.demands { demand.is_kept = rng.below(3) == 0 }

  // A task may wait for one that's in its `after` or one that isn't, and for either more than once.
  for other, rank in ranks {
    odds = if task.after.has(other) { 3 } else { 2 * ranks.size }
    while rank < ranks[task.id] and rng.below(odds) == 0 {
      task.waits.push(Wait { after: other, time: rng.below(4) })
    }
  }
}

fn random_resource(edit rng: Rng, name: Str, horizon: Time) -> Resource {
  exceptions = List.filled_by(rng.below(3), _ => {
    Exception { period: random_period(edit rng, horizon, 4), capacity: rng.below(6) }
  })

  Resource { name, capacity: 3 + rng.below(2), exceptions }
}

fn random_calendar(edit rng: Rng, horizon: Time) -> List<Period> {
  List.filled_by(2 + rng.below(4), _ => random_period(edit rng, horizon, horizon))
}

fn random_period(edit rng: Rng, horizon: Time, max_length: Time) -> Period {
  from = max(0, rng.below(horizon + 2) - 2)
  Period { from, to: from + rng.below(max_length + 1) }
}
