// The three stages of retries: what they find, how many are made and which task is given up on.
// Rule 9 is here too, that parts which each get a schedule alone get one together.

import random { Rng }
import scheduler { Demand, Effort, Period, Project, Resource, Task, schedule, schedule_by }
import ./helpers/common { most, only_in, period, slots_of, starts_of }
import ./helpers/comparing { Few, Priority, expect_plain_answer, expect_plain_answer_from }
import ./helpers/drawn { Kind }
import ./helpers/laboratory { unbroken, wait, work }
import ./helpers/plain
import ./helpers/yard { lift, yard }

test "a task that was crowded out goes first on a retry" {
  project = yard([lift("long", 5), Task { ..lift("due", 1), working_time: [period(0, 3)] }])
  expect schedule_by(project, task => task.duration, Effort { retries: 0 }) fails :unplaced("due")
  expect starts_of(schedule_by(project, task => task.duration, Effort { retries: 1 })) == [1, 0]
}

test "a task that's crowded out goes first on a retry, even if its wait would end beyond every time" {
  tasks: List<Task<Text>> = [work("long", 5), work("a", 1), work("b", 1, [wait(most - 2, "a")])]
  plan = schedule_by(unbroken(tasks, most), task => task.duration)
  expect slots_of(plan) == [(1, 6), (0, 1), (most - 1, most)]
}

// A long lift, and short ones that each have to be at one time. If the long one goes first, it
// crowds them out five at a time. A retry moves one of them to the front, or all five overtake it.
fn appointments(count: Size) -> Project<Text> {
  booked = List.filled_by(count, at => {
    Task { ..lift("at {at}", 1), working_time: [period(at, at + 1)] }
  })

  yard(booked + [lift("long", 5)], horizon: 300)
}

test "the search makes just the retries that it's allowed, and names the task that it gave up on" {
  effort = Effort { retries: each(0..=5) }
  expect schedule_by(appointments(5 * effort.retries), task => task.duration, effort) succeeds
  expect schedule_by(appointments(26), task => task.duration, effort) fails :unplaced(id)
    and id == "at {5 * effort.retries}"
}

test "the search makes 50 retries by default" {
  expect schedule_by(appointments(250), task => task.duration).finish == 255
  expect schedule_by(appointments(251), task => task.duration) fails :unplaced("at 250")
}

fn booking(name: Str, duration: Size, day: Size, from: Size, to: Size) -> Task<Text> {
  hours = Period { from: 24 * day + from, to: 24 * day + to }
  Task { ..work("{name} {day}", duration), working_time: [hours] }
}

fn three_bookings(days: Size) -> Project<Text> {
  var tasks = List<Task<Text>>()
  for day in 0..days {
    tasks.extend([
      booking("a", 3, day, 12, 16),
      booking("b", 3, day, 9, 16),
      booking("c", 2, day, 8, 14),
    ])
  }

  unbroken(tasks, 24 * days)
}

test "three bookings that only fit one way get that schedule, on every day" {
  (days, finish) = each((1, 16), (250, 5992))
  plan = schedule(three_bookings(days))
  expect plan.finish == finish
  for at, slot in slots_of(plan) {
    midnight = 24 * (at / 3)
    expect (slot.0 - midnight, slot.1 - midnight) == [(13, 16), (10, 13), (8, 10)][at % 3]
  }
}

test "with no retries, the booking that's crowded out is named" {
  expect schedule(three_bookings(1), Effort { retries: 0 }) fails :unplaced("b 0")
}

test "two bookings that can't both be kept are given up on" {
  clash = unbroken([booking("p", 3, 0, 0, 5), booking("q", 3, 0, 0, 5)], 100)
  expect schedule(clash) fails :unplaced(_)
}

test "bakes that keep the oven, and only fit one way, get that schedule by retries" {
  oven = Demand { resource: "oven", is_kept: true }
  first = Task<Text> { id: "a", duration: 1, unattended: 2, demands: [oven] }
  project = unbroken([
    only_in(first, 12, 14),
    only_in(Task { ..first, id: "b" }, 9, 14),
    only_in(Task { ..first, id: "c", unattended: 1 }, 8, 13),
  ])

  expect slots_of(schedule(project)) == [(13, 16), (10, 13), (8, 10)]
  expect schedule(project, Effort { retries: 0 }) fails :unplaced("b")
}

test "a deadline after two tasks is met, if the other one has to go first" {
  due = Task<Text> {
    id: "z",
    duration: 1,
    after: ["x 0", "y"],
    working_time: [Period { from: 0, to: 8 }],
  }

  plan = schedule(unbroken([booking("x", 5, 0, 1, 20), work("y", 2), due], 100))
  expect slots_of(plan) == [(2, 7), (0, 2), (7, 8)]
}

fn five_tasks(horizon: Size) -> Project<Text> {
  var tasks = [("a", 2, 1), ("b", 4, 2), ("c", 4, 1), ("d", 5, 1), ("e", 2, 2)].map(
    ((id, duration, amount)) => {
      Task<Text> { id, duration, demands: [Demand { resource: "crew", amount }] }
    }
  )

  tasks[1].after = ["a"]
  Project { horizon, tasks, resources: [Resource { name: "crew", capacity: 2 }] }
}

// Stage 1 alone loses this schedule at 13 and 14. On other projects, a later date may still do
// that.
test "retries find these five tasks a schedule at each date from 12 to 15" {
  expect schedule(five_tasks(11)) fails :impossible(:overloaded("crew"))
  expect schedule(five_tasks(12)).finish == 12
  expect schedule(five_tasks(each(13, 14))) succeeds
  expect schedule(five_tasks(15)).finish == 15
}

// A search that goes round the same few orders fails this, however many retries it has.
test "with enough retries, each of many small projects that have a schedule gets one" {
  crew = each(1, 2, 3)
  are_hours_kept = each(true, false)
  for seed in 0..2000 {
    var rng = random.new(seed)
    var project = drawn.day(edit rng, 7, crew)
    if not are_hours_kept {
      // Only the horizon is tight. It's a date that can be met, or one that's a little later.
      for edit task in project.tasks { task.working_time = scheduler.always }
      project.horizon = schedule(project).finish + seed % 3
    }

    expect schedule_by(project, task => (seed % 2) * task.duration, Effort {
      retries: 1000,
    }) succeeds
  }
}

// The long task can least afford to wait, but the short one has to go first.
fn long_and_short(days: Size) -> Project<Text> {
  var tasks = List<Task<Text>>()
  for day in 0..days {
    tasks.extend([booking("long", 5, day, 9, 16), booking("short", 2, day, 8, 14)])
  }

  unbroken(tasks, 24 * days)
}

test "easy days get a schedule, however many there are" {
  (days, finish) = each((50, 1191), (51, 1215), (1000, 23_991))
  plan = schedule(long_and_short(days))
  expect plan.finish == finish
  for at, slot in slots_of(plan) {
    midnight = 24 * (at / 2)
    expect (slot.0 - midnight, slot.1 - midnight) == if at % 2 == 0 { (10, 15) } else { (8, 10) }
  }
}

test "the task that's named is in the part that was given up on" {
  var project = appointments(1)
  project.tasks[1].working_time = [period(0, 10)]
  project.tasks.extend(["p", "q"].map(id => Task { ..lift(id, 3), working_time: [period(20, 25)] }))
  expect schedule_by(project, task => task.duration, Effort { retries: 1 }) fails :unplaced("p")
}

test "of two parts with no schedule, the one that's first by priority has its task named" {
  project = unbroken([
    only_in(work("r", 3), 24, 29),
    only_in(work("s", 3), 24, 29),
    only_in(work("p", 3), 0, 5),
    only_in(work("q", 3), 0, 5),
  ])

  expect schedule(project) fails :unplaced("q")
  expect schedule_by(project, task => if task.id is "r" | "s" { 1 } else { 0 }) fails :unplaced("s")
}

// Each day has up to four tasks, laid end to end from 8, and then given more time at both ends.
fn ordinary_year(edit rng: Rng) -> Project<Text> {
  var tasks = List<Task<Text>>()
  for day in 0..250 {
    var today = List<Task<Text>>(), start = 8
    for name in ["a", "b", "c", "d"] {
      end = start + 1 + rng.below(3)
      if end > 16 { break }
      from = max(8, start - rng.below(5))
      today.push(booking(name, end - start, day, from, min(16, end + rng.below(5))))
      start = end
    }

    rng.shuffle(edit today)
    tasks.append(today)
  }

  unbroken(tasks, 6000)
}

test "nine in ten years of ordinary bookings get a schedule, even if a task ties the days together" {
  is_tied = each(false, true)
  var rng = random.new(0), scheduled = 0
  for _ in 0..40 {
    var year = ordinary_year(edit rng)
    if is_tied {
      year.tasks.push(Task { ..work("stocktaking", 1), after: year.tasks.map(task => task.id) })
    }

    _ = schedule(year) catch :unplaced(_) { continue }
    scheduled += 1
  }

  expect scheduled >= 36
}

// Days are kept apart by their hours, or have the same hours and a crew each.
type Apart = in_time | by_crew

const long_enough = 1_000_000

fn set_apart(take day: Project<Int>, number: Size, how: Apart) -> Project<Int> {
  name: Text = if how is :by_crew { "crew {number}" } else { "crew" }
  midnight = if how is :in_time { 24 * number } else { 0 }
  followed = day.tasks.flat_map(task => task.after)
  for edit task in day.tasks {
    // It's enough that the last task of a chain has a deadline.
    hours = task.working_time[0]
    to = if followed.has(task.id) { long_enough } else { midnight + hours.to }
    task.working_time = [Period { from: midnight + hours.from, to }]

    // Curing runs into the next days, but holds nothing.
    if not followed.has(task.id) { task.unattended = 30 * (task.id % 2) }
    task.demands[0].resource = name
    drawn.renumber(edit task, id => 100 * number + id)
  }

  day.resources[0].name = name
  Project { ..day, horizon: long_enough }
}

test "days that each get a schedule alone get one together, in any order" (seed: u64) {
  how = each(Apart.all)
  (effort, weight) = each((Effort {}, 0), (Effort {}, 1), (Effort { retries: 1 }, 0))
  var rng = random.new(seed), all = Project<Int> { horizon: long_enough, tasks: [] }
  crew = 1 + rng.below(3)
  days = List.filled_by(120, number => set_apart(drawn.day(edit rng, 8, crew), number, how))
  all.tasks = days.flat_map(day => day.tasks)
  rng.shuffle(edit all.tasks)
  for number, day in days {
    all.resources.push_unique(day.resources[0])
    alone = Project { ..day, tasks: all.tasks.filter(task => task.id / 100 == number) }
    _ = schedule_by(alone, task => weight * task.duration, effort) catch :unplaced(_) {
      all.tasks.retain(task => task.id / 100 != number)
      continue
    }
  }

  expect all.tasks.size > 200
  expect schedule_by(all, task => weight * task.duration, effort) succeeds
}

// The other tests would pass if the search always gave up.
test "most small projects that have a schedule are given one" {
  set_time_limit(120s)
  kind = each(Kind.all)
  var possible = 0, scheduled = 0
  for seed in 0..1000 {
    project = drawn.project(u64(seed), 6, kind)
    if plain.best_finish(project) is none { continue }
    possible += 1
    _ = schedule(project) catch :unplaced(_) { continue }
    scheduled += 1
  }

  expect possible >= 500 and scheduled * 100 >= possible * 99
}

// Such projects often use up their retries, and have several parts.
test "days of bookings get the plain search's answer" {
  set_time_limit(120s)
  for seed in 0..300 {
    project = drawn.days(u64(seed), 4, 6)
    priorities = project.tasks.map(task => (seed % 2) * task.duration)
    expect_plain_answer(project, priorities, Effort { retries: 1 + seed % 5, rounds: 0 })
  }
}

test "retries and passes give the plain search's answer" (
  seed: u64,
  priorities: [Priority; 16],
  retries: Few,
  rounds: Few,
) {
  effort = Effort { retries, rounds }
  expect_plain_answer(
    drawn.project(seed, 16, each(Kind.all)),
    priorities.map(each => Int(each)),
    effort,
  )
}

// Few projects need a retry or a late round, so this goes through many.
test "`schedule` spends its effort as the plain search does, with no priorities" {
  kind = each(Kind.all)
  for seed in 0..1000 {
    project = drawn.project(u64(seed), 16, kind)
    priorities = project.tasks.map(_ => 0)
    effort = Effort { retries: seed % 3, rounds: seed % 5 }
    expect_plain_answer_from(project, priorities, effort, () => schedule(project, effort))
  }
}
