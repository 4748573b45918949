// Schedules large projects of several shapes, checks each answer and prints how long it took. An
// argument sets the number of tasks.

import random
import scheduler {
  Demand, Exception, Period, Project, Resource, Schedule, Task, Time, Wait, schedule,
}

const hour = 3600
const day = 24 * hour

// The tasks share eight resources. Each waits for `links` of the 200 tasks before it.
fn network(count: Size, links: Size) -> Project<Int> {
  var rng = random.new(1)
  resources = List.filled_by(8, index => Resource { name: "r{index}", capacity: 10 })
  var tasks = List<Task<Int>>()
  for id in 0..count {
    after = List.filled_by(min(id, links), _ => id - 1 - rng.below(min(id, 200)))
    first = rng.below(8)
    demands = List.filled_by(3, at => {
      Demand { resource: "r{(first + at) % 8}", amount: 1 + rng.below(6) }
    })

    tasks.push(Task { id, duration: 1 + rng.below(3 * hour), after, demands })
  }

  Project { horizon: count * day, tasks, resources }
}

// Work is from 8 to 17, and each resource is down to 6 for an hour on every eighth day.
fn with_shifts(take project: Project<Int>) -> Project<Int> {
  days = project.horizon / day
  project.working_time = List.filled_by(days, at => in_seconds(at, 8, 17))
  for at in 0..days {
    project.resources[at % 8].exceptions.push(Exception {
      period: in_seconds(at, 12, 13),
      capacity: 6,
    })
  }

  project
}

// A third of the tasks run on for up to 16 hours and keep one resource, and a third wait after one.
fn with_waiting(take project: Project<Int>) -> Project<Int> {
  var rng = random.new(2)
  for edit task in project.tasks {
    if task.id % 3 == 0 {
      task.unattended = rng.below(16 * hour)
      task.demands[0].is_kept = true
    } else if task.id % 3 == 1 and task.after.first() is some(after) {
      task.waits.push(Wait { after, time: rng.below(day) })
    }
  }

  project
}

// Returns the period between two hours of a day.
fn in_seconds(date: Size, from: Size, to: Size) -> Period {
  Period { from: date * day + from * hour, to: date * day + to * hour }
}

fn chain(count: Size) -> Project<Int> {
  var project = network(count, 0)
  for id in 1..count { project.tasks[id].after.push(id - 1) }
  project
}

fn passes_checks(project: Project<Int>, plan: Schedule<Int>) -> Bool {
  slots = plan.slots.values()
  periods = project.working_time
  for task in project.tasks {
    slot = slots[task.id]
    work_end = slot.start + task.duration
    shift = periods[periods.partition_point(period => period.to < work_end)]
    if slot.start < shift.from or work_end + slot.slack > shift.to { return false }
    if slot.end != work_end + task.unattended or slot.end + slot.slack > plan.finish {
      return false
    }

    for wait in task.waits {
      if slots[wait.after].end + slots[wait.after].slack + wait.time > slot.start { return false }
    }

    if task.after.any(before => slots[before].end + slots[before].slack > slot.start) {
      return false
    }
  }

  plan.lower_bound <= plan.finish <= project.horizon
    and project.resources.all(resource => is_within_capacity(project, slots, resource))
}

fn is_within_capacity(project: Project<Int>, slots: [scheduler.Slot], resource: Resource) -> Bool {
  var changes = List<(Int, Int)>()
  for exception in resource.exceptions {
    lost = resource.capacity - exception.capacity
    changes.extend([(exception.period.from, lost), (exception.period.to, -lost)])
  }

  for task in project.tasks {
    demand = task.demands.first_where(each => each.resource == resource.name) else continue
    slot = slots[task.id]
    released = if demand.is_kept { slot.end } else { slot.start + task.duration }
    changes.extend([(slot.start, demand.amount), (released, -demand.amount)])
  }

  var used = 0
  for (_, change) in changes.sorted() {
    used += change
    if used > resource.capacity { return false }
  }

  true
}

fn run(name: Str, project: Project<Int>) -> Schedule<Int> {
  began = Clock.monotonic()
  plan = schedule(project)
  took = Clock.monotonic() - began
  Console.print("{name}: finish {plan.finish}, lower bound {plan.lower_bound}, in {took}")
  if not passes_checks(project, plan) { panic("the schedule breaks a constraint") }
  plan
}

// With no time to spare, the search often uses up its retries, and then lifts the horizon.
fn run_to_a_date(name: Str, project: Project<Int>) {
  _ = run(name, project)
  date = schedule(Project { ..project, horizon: Int.max_value() }).finish
  _ = run("{name}, to a date", Project { ..project, horizon: date })
}

// Runs a project as it is, and then with three tasks in every four marked as just in time.
fn run_with_marks(name: Str, take project: Project<Int>) {
  early = run(name, project)
  for edit task in project.tasks { task.is_just_in_time = task.id % 4 > 0 }
  plan = run("{name}, with marks", project)
  if plan.finish != early.finish { panic("the marks changed the finish") }
  if plan.slots == early.slots { panic("no marked task moved") }
  for task in project.tasks {
    slot = plan.slots[task.id]
    delay = slot.start - early.slots[task.id].start
    is_in_place = if task.is_just_in_time { delay >= 0 and slot.slack == 0 } else { delay == 0 }
    if not is_in_place { panic("task {task.id} is in the wrong place") }
  }
}

fn main() {
  count = match Env.args() {
    [number] => number.to_int() else panic("the argument should be a number of tasks")
    else => 5000
  }

  run_to_a_date("chain", chain(count))
  run_to_a_date("network", network(count, 2))
  run_to_a_date("network with shifts", with_shifts(network(count, 2)))
  run_to_a_date("independent tasks", network(count, 0))
  run_to_a_date("independent tasks with shifts", with_shifts(network(count, 0)))
  run_to_a_date("network with waiting", with_waiting(network(count, 2)))
  run_with_marks("network with waiting and shifts", with_waiting(with_shifts(network(count, 2))))
  run_with_marks(
    "independent tasks with waiting and shifts",
    with_waiting(with_shifts(network(count, 0))),
  )
}
