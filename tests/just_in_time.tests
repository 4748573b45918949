// Rule 8: tasks that are marked as just in time move as late as they can, and nothing else changes.

import scheduler { Demand, Effort, Exception, Period, Project, Task, schedule, schedule_by }
import ./helpers/common { most, only_in, slacks_of, slots_of, starts_of }
import ./helpers/comparing { Few, Priority, expect_plain_answer }
import ./helpers/drawn { Kind }
import ./helpers/laboratory { lab, marked, unbroken, wait, work }
import ./helpers/plain

// The positions of the usual project's tasks.
const cure = 0
const use = 1
const mix = 2

// A sample is mixed on the first day, but can't be used until the third.
fn usual(is_mix_marked: Bool = true) -> Project<Text> {
  lab([
    Task { id: "cure", duration: 1, unattended: 50 },
    Task { ..work("use", 2), after: ["cure", "mix"] },
    Task { ..work("mix", 2), is_just_in_time: is_mix_marked },
  ])
}

test "a task isn't marked by default, and so starts as early as it can" {
  expect not work("mix", 2).is_just_in_time
  plan = schedule(usual(false))
  expect slots_of(plan) == [(8, 59), (59, 61), (8, 10)]
  expect plan.finish == 61 and plan.lower_bound == 61
}

test "a marked task moves to a later day, beyond its slack, with any effort" {
  plan = schedule(usual(), each(Effort {}, Effort { retries: 0, rounds: 0 }))
  expect slots_of(plan) == [(8, 59), (59, 61), (57, 59)] and slacks_of(plan) == [0, 0, 0]
  expect plan.finish == 61 and plan.lower_bound == 61
}

test "a marked task stays in working time, even if that leaves a night's gap" {
  var project = usual()
  project.tasks[cure].unattended = 47
  plan = schedule(project)
  expect slots_of(plan) == [(8, 56), (56, 58), (38, 40)] and plan.finish == 58
}

fn with_weighing(take project: Project<Text>, take weigh: Task<Text>) -> Project<Text> {
  project.tasks[mix].after.push(weigh.id)
  project.tasks.push(weigh)
  project
}

test "a chain of marked tasks closes up" {
  plan = schedule(with_weighing(usual(), marked(work("weigh", 1))))
  expect slots_of(plan) == [(8, 59), (59, 61), (57, 59), (56, 57)]
}

test "a successor that isn't marked holds a marked task back" {
  plan = schedule(with_weighing(usual(false), marked(work("weigh", 1))))
  expect slots_of(plan) == [(8, 59), (59, 61), (9, 11), (8, 9)]
}

test "a task that isn't marked stays where it is, and gains the slack that a marked one leaves" {
  plan = schedule(with_weighing(usual(), work("weigh", 1)))
  expect slots_of(plan) == [(8, 59), (59, 61), (57, 59), (8, 9)] and slacks_of(plan) == [0, 0, 0, 7]
}

test "a marked task ends in time for its successor's wait" {
  var project = usual()
  project.tasks[use].waits.push(wait(22, "mix"))
  expect slots_of(schedule(project)) == [(8, 59), (59, 61), (35, 37)]
}

test "a marked task keeps to its own working time" {
  var project = usual()
  project.tasks[mix].working_time = [Period { from: 0, to: 36 }]
  expect slots_of(schedule(project)) == [(8, 59), (59, 61), (34, 36)]
}

test "a marked task moves with its unattended time and what it keeps" {
  var project = usual()
  project.tasks[mix].duration = 1
  project.tasks[mix].unattended = 20
  project.tasks[mix].demands.push(Demand { resource: "oven", is_kept: true })
  expect slots_of(schedule(project)) == [(8, 59), (59, 61), (38, 59)]

  project.resources[1].exceptions.push(Exception {
    period: Period { from: 55, to: 57 },
    capacity: 0,
  })

  expect slots_of(schedule(project)) == [(8, 59), (59, 61), (34, 55)]
}

test "a marked task with no successors ends at the finish, even if it takes no time" {
  var project = usual(false)
  project.tasks.push(marked(Task { id: "sweep", duration: 1 }))
  project.tasks.push(marked(Task { id: "sign", duration: 0 }))
  expect slots_of(schedule(project)) == [(8, 59), (59, 61), (8, 10), (60, 61), (61, 61)]
}

test "a marked milestone stops at the end of its shift, if the finish is at night" {
  plan = schedule(lab([
    Task { id: "cure", duration: 1, unattended: 20 },
    marked(Task { id: "sign", duration: 0 }),
  ]))

  expect slots_of(plan) == [(8, 29), (16, 16)] and slacks_of(plan) == [0, 0] and plan.finish == 29
}

test "marked tasks with no later start stay where they are, and a failure is as with no marks" {
  tasks: List<Task<Text>> = [marked(work("a", 3)), marked(Task { ..work("b", 2), after: ["a"] })]
  expect slots_of(schedule(lab(tasks))) == [(8, 11), (11, 13)]
  expect schedule(lab(tasks, 12)) fails :impossible(:no_room("b"))
}

test "of two marked tasks that want one place, the one that starts later gets it" {
  var project = usual()
  project.tasks.push(marked(work("stir", 1)))
  project.tasks[use].after.push("stir")
  expect slots_of(schedule(project)) == [(8, 59), (59, 61), (56, 58), (58, 59)]

  plan = schedule_by(project, task => -task.duration)
  expect slots_of(plan) == [(8, 59), (59, 61), (57, 59), (56, 57)]
}

test "a marked task moves again if another one leaves it a later place" {
  var project = unbroken([
    Task { id: "cure", duration: 20 },
    marked(work("long", 6)),
    marked(Task { ..work("short", 1), working_time: [Period { from: 1, to: 4 }] }),
  ])

  // There's a second tech until 2, so the short task is held back for as long as the long one
  // stays.
  project.resources[0].exceptions.push(Exception { period: Period { from: 0, to: 2 }, capacity: 2 })
  expect slots_of(schedule(project)) == [(0, 20), (14, 20), (3, 4)]
}

test "a marked task can take another one's place, though nothing waits for it" {
  var project = lab([
    Task { id: "cure", duration: 1, unattended: 49 },
    marked(work("mix", 2)),
    Task { ..work("use", 2), after: ["cure", "mix"] },
    work("sweep", 1),
  ])

  plan = schedule(project)
  expect slots_of(plan) == [(8, 58), (56, 58), (58, 60), (10, 11)] and plan.finish == 60

  project.tasks[3].is_just_in_time = true
  other = schedule(project)
  expect slots_of(other) == [(8, 58), (38, 40), (58, 60), (57, 58)] and other.finish == 60
}

fn marked_last(task: Task<Text>) -> Int {
  if task.is_just_in_time { -1 } else { 0 }
}

test "a priority function sees the marks, and one that reads them can change the finish" {
  var project = lab([work("a", 1), work("b", 3), work("c", 5)])
  plan = schedule_by(project, marked_last)
  expect slots_of(plan) == [(32, 33), (13, 16), (8, 13)] and plan.finish == 33

  project.tasks[2].is_just_in_time = true
  other = schedule_by(project, marked_last)
  expect slots_of(other) == [(11, 12), (8, 11), (32, 37)] and other.finish == 37
}

test "marks apply to a schedule that took retries" {
  plan = schedule(unbroken([
    only_in(work("a", 3), 12, 16),
    only_in(work("b", 3), 9, 16),
    only_in(work("c", 2), 8, 14),
    marked(only_in(work("long", 5), 33, 40)),
    only_in(work("short", 2), 32, 38),
    only_in(Task<Text> { id: "close", duration: 1 }, 47, 48),
  ]))

  expect slots_of(plan) == [(13, 16), (10, 13), (8, 10), (35, 40), (32, 34), (47, 48)]
  expect slacks_of(plan) == [0, 0, 0, 0, 1, 0]
}

test "marks apply when the horizon had to be lifted" {
  c = Task { ..work("c", 1), unattended: 1, waits: [wait(2, "a")] }
  var tasks: List<Task<Text>> = [work("a", 3), Task { ..work("b", 2), unattended: 5 }, c]
  for edit task in tasks[1..] {
    task.demands.push(Demand { resource: "oven", is_kept: true })
  }

  tasks.push(marked(Task { id: "sweep", duration: 1 }))

  // The first plan doesn't fit, so with no retries it takes a round past the horizon.
  project = unbroken(tasks, 9)
  expect schedule(project, Effort { retries: 0, rounds: 0 }) fails :unplaced(_)
  expect slots_of(schedule(project, Effort { retries: 0 })) == [(2, 5), (0, 7), (7, 9), (8, 9)]
}

test "a marked task can move across all the time that there is" {
  long = Task<Text> { id: "long", duration: 1, unattended: most - 1 }
  plan = schedule(unbroken([long, marked(work("a", 1)), marked(work("b", 0))], most))
  expect slots_of(plan) == [(0, most), (most - 1, most), (most, most)]
}

test "marks only delay the marked tasks, and leave the finish, the bound and any failure alone" (
  seed: u64,
  priorities: [Priority; 20],
  retries: Few,
  rounds: Few,
) {
  effort = Effort { retries, rounds }
  var project = drawn.project(seed, 20, each(Kind.all))

  // With no time to spare, the horizon may have to be lifted.
  if each(false, true) {
    project.horizon = (schedule(project) catch _ { return }).finish
  }

  marked = drawn.with_marks(project, seed)
  early = schedule_by(project, task => priorities[task.id], effort) catch failure {
    expect schedule_by(marked, task => priorities[task.id], effort) fails other and other == failure
    return
  }

  plan = schedule_by(marked, task => priorities[task.id], effort)
  expect plan.finish == early.finish and plan.lower_bound == early.lower_bound
  for task in marked.tasks {
    delay = plan.slots[task.id].start - early.slots[task.id].start
    expect if task.is_just_in_time { delay >= 0 } else { delay == 0 }
  }
}

fn expect_latest_starts(project: Project<Int>) {
  plan = schedule(project) catch :unplaced(_) | :impossible(_) { return }
  for id, slot in plan.slots {
    if not project.tasks[id].is_just_in_time { continue }
    expect slot.slack == 0
    var others = starts_of(plan).map(start => some(start))
    others[id] = none
    for delay in 1..=plan.finish - slot.end {
      expect not plain.can_add(project, others, id, slot.start + delay)
    }
  }
}

test "no marked task could start later, with the others left where they are" (seed: u64) {
  expect_latest_starts(drawn.with_marks(drawn.project(seed, 16, each(Kind.all)), seed))
}

// In about one of 20 of these, a marked task can move again after the others have.
test "marked tasks that overlap settle at their latest starts, as in the plain search" {
  set_time_limit(120s)
  for seed in 0..200 {
    project = drawn.with_marks(drawn.overlapping(u64(seed)), u64(seed))
    expect_latest_starts(project)
    expect_plain_answer(project, project.tasks.map(_ => 0), Effort {})
  }
}

// What one of these tasks finds to be blocked is relied on by others, and in later laps.
test "marked tasks of a few shapes settle as in the plain search" {
  set_time_limit(120s)
  var scheduled = 0
  for seed in 0..200 {
    project = drawn.with_marks(drawn.repeating(u64(seed)), u64(seed))
    _ = schedule(project, Effort { retries: 0 }) catch _ { continue }
    scheduled += 1
    expect_latest_starts(project)
    expect_plain_answer(project, project.tasks.map(_ => 0), Effort { retries: 0 })
  }

  expect scheduled >= 100
}

test "with marks, the answer is the plain search's" (
  seed: u64,
  priorities: [Priority; 12],
  retries: Few,
  rounds: Few,
) {
  project = drawn.with_marks(drawn.project(seed, 12, each(Kind.all)), seed)
  expect_plain_answer(project, priorities.map(each => Int(each)), Effort { retries, rounds })
}
