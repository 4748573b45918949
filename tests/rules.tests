// Tries the rules of NOTES.md on drawn projects, through the public interface.

import scheduler { Effort, Failure, Period, Project, Schedule, Time, schedule, schedule_by }
import ./helpers/common { starts_of }
import ./helpers/drawn { Kind }
import ./helpers/plain
import ./helpers/plain_search

fn with_and_without_marks(take project: Project<Int>, seed: u64) -> Project<Int> {
  if each(false, true) { drawn.with_marks(project, seed) } else { project }
}

test "a schedule respects every constraint" (seed: u64) {
  project = with_and_without_marks(drawn.project(seed, 20, each(Kind.all)), seed)
  plan = schedule(project) catch :unplaced(_) | :impossible(_) { return }
  starts = starts_of(plan)
  expect plan.slots.keys() == project.tasks.map(task => task.id)
  expect plain.is_valid(project, starts)
  expect plan.finish == plain.finish(project, starts)
  for id, slot in plan.slots {
    expect slot.end == slot.start + plain.length(project.tasks[id])
  }
}

test "no task could start earlier, with the others left where they are" (seed: u64) {
  project = drawn.project(seed, 8, each(Kind.all))
  plan = schedule(project) catch :unplaced(_) | :impossible(_) { return }
  for id, slot in plan.slots {
    var starts = starts_of(plan)
    for earlier in 0..slot.start {
      starts[id] = earlier
      expect not plain.is_valid(project, starts)
    }
  }
}

test "no schedule beats the lower bound, and none exists for an impossible project" (seed: u64) {
  project = drawn.project(seed, 6, each(Kind.all))
  best = plain.best_finish(project)
  plan = schedule(project) catch failure {
    expect failure is :unplaced(_) or (failure is :impossible(_) and best is none)
    return
  }

  expect best is some(finish) and plan.lower_bound <= finish <= plan.finish
}

test "a task can be delayed by up to its slack, and no further" (seed: u64) {
  project = with_and_without_marks(drawn.project(seed, 10, each(Kind.all)), seed)
  plan = schedule(project) catch :unplaced(_) | :impossible(_) { return }
  for id, slot in plan.slots {
    var starts = starts_of(plan)
    for delay in 0..=slot.slack {
      starts[id] = slot.start + delay
      expect plain.is_valid(project, starts) and plain.finish(project, starts) == plan.finish
    }

    // Further means across the next unit of time. A milestone could jump a break of one unit, but
    // its slack ends where the break begins.
    time = slot.start + project.tasks[id].duration + slot.slack
    is_break = [project.working_time, project.tasks[id].working_time].any(periods => {
      not periods.any(period => period.from <= time < period.to)
    })

    starts[id] += 1
    expect is_break or slot.end + slot.slack == plan.finish or not plain.is_valid(project, starts)
  }
}

test "more improvement never finishes later" (seed: u64) {
  project = drawn.project(seed, 30, each(Kind.all))
  var last = schedule(project, Effort { rounds: 0 }) catch :unplaced(_) | :impossible(_) { return }
  for rounds in 1..4 {
    plan = schedule(project, Effort { rounds })
    expect plan.finish <= last.finish and plain.is_valid(project, starts_of(plan))
    last = plan
  }
}

test "any priorities give a valid schedule" (seed: u64, priorities: [Int; 12]) {
  project = drawn.project(seed, 12, each(Kind.all))
  plan = schedule_by(project, task => priorities[task.id]) catch :unplaced(_) | :impossible(_) {
    return
  }

  expect plain.is_valid(project, starts_of(plan))
}

// With so few priorities, many of them tie.
type Priority = Int where -2 <= it <= 2
type Few = Int where 0 <= it <= 4

fn expect_plain_answer(project: Project<Int>, priorities: [Int], effort: Effort) {
  expect_plain_answer_from(project, priorities, effort, () => {
    schedule_by(project, task => priorities[task.id], effort)
  })
}

// The call has to give the plain search's starts, or name the task that it gives up on.
fn expect_plain_answer_from(
  project: Project<Int>,
  priorities: [Int],
  effort: Effort,
  call: fn() -> Schedule<Int> fails Failure<Int>,
) {
  plan = call() catch failure {
    if failure is :impossible(_) { return }
    expect plain_search.schedule(project, priorities, effort) fails plain_search.Unplaced { id }
      and failure == :unplaced(id)
    return
  }

  expect starts_of(plan) == plain_search.schedule(project, priorities, effort)
}

test "with no effort, the answer is plain serial generation's" (
  seed: u64,
  priorities: [Priority; 12],
) {
  effort = Effort { retries: 0, rounds: 0 }
  var project = drawn.project(seed, 12, each(Kind.all))
  expect_plain_answer(project, priorities.map(each => Int(each)), effort)

  // With no time to spare, a task is often crowded out.
  project.horizon = (schedule(project) catch _ { return }).finish
  expect_plain_answer(project, priorities.map(each => Int(each)), effort)
}

test "retries and passes give the plain search's answer" (
  seed: u64,
  priorities: [Priority; 16],
  retries: Few,
  rounds: Few,
) {
  effort = Effort { retries, rounds }
  expect_plain_answer(
    drawn.project(seed, 16, each(Kind.all)),
    priorities.map(each => Int(each)),
    effort,
  )
}

// Few projects need a retry or a late round, so this goes through many.
test "`schedule` spends its effort as the plain search does, with no priorities" {
  kind = each(Kind.all)
  for seed in 0..1000 {
    project = drawn.project(u64(seed), 16, kind)
    priorities = project.tasks.map(_ => 0)
    effort = Effort { retries: seed % 3, rounds: seed % 5 }
    expect_plain_answer_from(project, priorities, effort, () => schedule(project, effort))
  }
}

// Such projects often use up their retries, and have several parts.
test "days of bookings get the plain search's answer" {
  set_time_limit(120s)
  for seed in 0..300 {
    project = drawn.days(u64(seed), 4, 6)
    priorities = project.tasks.map(task => (seed % 2) * task.duration)
    expect_plain_answer(project, priorities, Effort { retries: 1 + seed % 5, rounds: 0 })
  }
}

// A backward pass seldom crowds a task out, unless there's much unattended time.
test "with long unattended times, the passes give the plain search's answer, and often gain" {
  set_time_limit(120s)
  var shortened = 0
  for seed in 0..300 {
    var project = Project { ..drawn.project(u64(seed), 12, :with_waiting), horizon: 80 }
    for edit task in project.tasks { task.unattended *= 2 }
    priorities = project.tasks.map(task => (seed % 2) * task.duration)
    expect_plain_answer(project, priorities, Effort {})

    first = schedule_by(project, task => priorities[task.id], Effort { rounds: 0 }) catch _ {
      continue
    }

    if schedule_by(project, task => priorities[task.id]).finish < first.finish { shortened += 1 }
  }

  expect shortened >= 15
}

// A bound of 0 would be true, but of no use.
test "the lower bound allows for every chain and every workload" (seed: u64) {
  project = drawn.project(seed, 12, each(Kind.all))
  plan = schedule(project) catch :unplaced(_) | :impossible(_) { return }
  for task in project.tasks {
    expect plan.lower_bound >= plain.chain_length(project, task.id)
    expect plain.earliest_end(project, task.id) is some(end) and plan.lower_bound >= end
  }

  for resource in project.resources {
    expect plain.covers_workload(project, resource, plan.lower_bound)
  }

  // And it's no later than one of them asks for.
  expect plan.lower_bound == 0
    or project.tasks.any(task => plain.earliest_end(project, task.id) == plan.lower_bound)
    or project.resources.any(each => not plain.covers_workload(project, each, plan.lower_bound - 1))
}

test "an obstacle names a task or a resource that's at fault" (seed: u64, cut: Few) {
  var project = drawn.project(seed, 12, each(Kind.all))
  project.horizon = max(0, project.horizon - 2 * cut)
  _ = schedule(project) catch failure {
    match failure {
      :impossible(:no_room(id)) => {
        expect plain.earliest_end(project, id) is none
        expect plain.predecessors(project.tasks[id])
          .all(before => plain.earliest_end(project, before) is not none)
      }
      :impossible(:overloaded(name)) => {
        expect project.tasks.all(task => plain.earliest_end(project, task.id) is not none)
        expect project.resources.any(resource => {
          resource.name == name and not plain.covers_workload(project, resource, project.horizon)
        })
      }
      else => expect failure is :unplaced(_)
    }

    return
  }

  expect project.tasks.all(task => plain.earliest_end(project, task.id) is not none)
}

// The other tests' ids are positions, which would hide a mix-up of the two.
test "other ids, and another order of resources, give the same schedule" (seed: u64) {
  project = with_and_without_marks(drawn.project(seed, 12, each(Kind.all)), seed)
  plan = schedule(project) catch :unplaced(_) | :impossible(_) { return }

  var renamed = copy project
  last = project.tasks.size - 1
  renamed.resources.reverse()
  for edit task in renamed.tasks {
    task.id = last - task.id
    task.after = task.after.map(id => last - id)
    for edit wait in task.waits { wait.after = last - wait.after }
  }

  other = schedule(renamed)
  expect other.finish == plan.finish and other.lower_bound == plan.lower_bound
  for id, slot in plan.slots { expect other.slots.get(last - id) == slot }
}

type Position = Int where 0 <= it < 6

test "a cycle is reported exactly when there is one" (links: List<(Position, Position)>) {
  are_some_waits = each(false, true)
  var project = Project<Int> { horizon: 6, tasks: [] }
  for id in 0..6 { project.tasks.push(scheduler.Task { id, duration: 1 }) }
  for at, (before, id) in links {
    if are_some_waits and at % 2 == 0 {
      project.tasks[id].waits.push(scheduler.Wait { after: before, time: 0 })
    } else {
      project.tasks[id].after.push(before)
    }
  }

  plan = schedule(project) catch :impossible(:cycle(ids)) {
    expect not ids.is_empty()
    for at, id in ids { expect links.has((id, ids[(at + 1) % ids.size])) }
    return
  }

  expect plain.is_valid(project, starts_of(plan))
}

// This takes the drawn times close to the largest Int.
const scale = 100_000_000_000_000_000

fn scaled(period: Period) -> Period {
  if period == scheduler.always[0] { return period }
  Period { from: period.from * scale, to: period.to * scale }
}

test "a finer unit of time gives the same schedule" (seed: u64) {
  project = with_and_without_marks(drawn.project(seed, 10, each(Kind.all)), seed)
  plan = schedule(project) catch :unplaced(_) | :impossible(_) { return }

  var fine = copy project
  fine.horizon *= scale
  fine.working_time = fine.working_time.map(scaled)
  for edit task in fine.tasks {
    task.duration *= scale
    task.unattended *= scale
    for edit wait in task.waits { wait.time *= scale }
    task.working_time = task.working_time.map(scaled)
  }

  for edit resource in fine.resources {
    for edit exception in resource.exceptions { exception.period = scaled(exception.period) }
  }

  for id, slot in schedule(fine).slots {
    expect slot.start == plan.slots[id].start * scale and slot.slack == plan.slots[id].slack * scale
  }
}

// The other tests would pass if the search always gave up.
test "most small projects that have a schedule are given one" {
  set_time_limit(120s)
  kind = each(Kind.all)
  var possible = 0, scheduled = 0
  for seed in 0..1000 {
    project = drawn.project(u64(seed), 6, kind)
    if plain.best_finish(project) is none { continue }
    possible += 1
    _ = schedule(project) catch :unplaced(_) { continue }
    scheduled += 1
  }

  expect possible >= 500 and scheduled * 100 >= possible * 99
}

// Few small projects need to look past their horizon, so this goes through many larger ones.
test "a date that's met with the horizon lifted is met when it's the horizon" {
  kind = each(Kind.all)
  var tried = 0
  for seed in 0..1000 {
    var project = Project { ..drawn.project(u64(seed), 40, kind), horizon: Int.max_value() }
    effort = Effort { retries: seed % 3, rounds: seed % 5 }
    weight = seed % 4 - 1
    lifted = schedule_by(project, task => weight * task.duration, effort) catch _ { continue }
    tried += 1
    for spare in 0..3 {
      project.horizon = lifted.finish + spare
      plan = schedule_by(project, task => weight * task.duration, effort)
      expect plain.is_valid(project, starts_of(plan))
      expect plan.slots.all((_, slot) => slot.end + slot.slack <= project.horizon)
    }
  }

  expect tried >= 500
}

// The first search, the second and neither each give the answer for some of these horizons.
test "near the finish of the lifted project, the answer is the plain search's" {
  kind = each(Kind.all)
  for seed in 0..600 {
    var project = Project { ..drawn.project(u64(seed), 20, kind), horizon: Int.max_value() }
    effort = Effort { retries: seed % 3, rounds: seed % 5 }
    priorities = project.tasks.map(task => (seed % 4 - 1) * task.duration)
    lifted = schedule_by(project, task => priorities[task.id], effort) catch _ { continue }
    for horizon in max(lifted.finish - 1, 0)..=lifted.finish + 1 {
      project.horizon = horizon
      expect_plain_answer(project, priorities, effort)

      // The same starts have the same slacks and lower bound, whichever search found them.
      plan = schedule_by(project, task => priorities[task.id], effort) catch _ { continue }
      if starts_of(plan) == starts_of(lifted) { expect plan == lifted }
    }
  }
}

test "marks only delay the marked tasks, and leave the finish, the bound and any failure alone" (
  seed: u64,
  priorities: [Priority; 20],
  retries: Few,
  rounds: Few,
) {
  effort = Effort { retries, rounds }
  var project = drawn.project(seed, 20, each(Kind.all))

  // With no time to spare, the horizon may have to be lifted.
  if each(false, true) {
    project.horizon = (schedule(project) catch _ { return }).finish
  }

  marked = drawn.with_marks(project, seed)
  early = schedule_by(project, task => priorities[task.id], effort) catch failure {
    expect schedule_by(marked, task => priorities[task.id], effort) fails other and other == failure
    return
  }

  plan = schedule_by(marked, task => priorities[task.id], effort)
  expect plan.finish == early.finish and plan.lower_bound == early.lower_bound
  for task in marked.tasks {
    delay = plan.slots[task.id].start - early.slots[task.id].start
    expect if task.is_just_in_time { delay >= 0 } else { delay == 0 }
  }
}

fn expect_latest_starts(project: Project<Int>) {
  plan = schedule(project) catch :unplaced(_) | :impossible(_) { return }
  for id, slot in plan.slots {
    if not project.tasks[id].is_just_in_time { continue }
    expect slot.slack == 0
    var others = starts_of(plan).map(start => some(start))
    others[id] = none
    for delay in 1..=plan.finish - slot.end {
      expect not plain.can_add(project, others, id, slot.start + delay)
    }
  }
}

test "no marked task could start later, with the others left where they are" (seed: u64) {
  expect_latest_starts(drawn.with_marks(drawn.project(seed, 16, each(Kind.all)), seed))
}

// In about one of 20 of these, a marked task can move again after the others have.
test "marked tasks that overlap settle at their latest starts, as in the plain search" {
  set_time_limit(120s)
  for seed in 0..200 {
    project = drawn.with_marks(drawn.overlapping(u64(seed)), u64(seed))
    expect_latest_starts(project)
    expect_plain_answer(project, project.tasks.map(_ => 0), Effort {})
  }
}

// What one of these tasks finds to be blocked is relied on by others, and in later rounds.
test "marked tasks of a few shapes settle as in the plain search" {
  set_time_limit(120s)
  var scheduled = 0
  for seed in 0..200 {
    project = drawn.with_marks(drawn.repeating(u64(seed)), u64(seed))
    _ = schedule(project, Effort { retries: 0 }) catch _ { continue }
    scheduled += 1
    expect_latest_starts(project)
    expect_plain_answer(project, project.tasks.map(_ => 0), Effort { retries: 0 })
  }

  expect scheduled >= 100
}

test "with marks, the answer is the plain search's" (
  seed: u64,
  priorities: [Priority; 12],
  retries: Few,
  rounds: Few,
) {
  project = drawn.with_marks(drawn.project(seed, 12, each(Kind.all)), seed)
  expect_plain_answer(project, priorities.map(each => Int(each)), Effort { retries, rounds })
}
