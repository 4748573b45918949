// Rule 7: a search that gives up is made again with the horizon lifted.

import scheduler { Effort, Period, Project, Resource, Task, Time, schedule, schedule_by }
import ./helpers/common { period, slacks_of, starts_of }
import ./helpers/comparing { expect_plain_answer }
import ./helpers/drawn { Kind }
import ./helpers/plain
import ./helpers/yard { crew_task, lift, site }

// A test that runs with both of these efforts only reaches the lifting with the first, where the
// search within the horizon gives up. With the second, retries find the same schedule within the
// horizon, so that run just shows that a caller with the default effort gets it too.
const by_lifting = Effort { retries: 0 }
const by_retries = Effort {}

// Serial generation finishes this at 5, and a round of improvement at 4.
fn tight_site(horizon: Time) -> Project<Text> {
  site(2, horizon, [
    crew_task("a", 1, 1),
    crew_task("b", 3, 1),
    crew_task("c", 2, 1),
    crew_task("d", 2, 1, ["a"]),
  ])
}

test "a horizon that only an improved schedule meets gets that schedule" {
  plan = schedule(tight_site(4), each(by_lifting, by_retries))
  expect starts_of(plan) == [0, 1, 0, 2] and slacks_of(plan) == [0, 0, 0, 0]
  expect plan.finish == 4 and plan.lower_bound == 4
}

test "looking past the horizon takes no more rounds than are allowed" {
  expect schedule(tight_site(Int.max_value()), Effort { rounds: 0 }).finish == 5
  expect schedule(tight_site(4), Effort { retries: 0, rounds: 0 }) fails :unplaced("d")
}

test "working time isn't lifted with the horizon" {
  project = Project { ..tight_site(4), working_time: [period(0, 4)] }
  expect schedule(project, Effort { retries: 0 }) fails :unplaced("d")
}

test "a horizon that no schedule can meet is still impossible" {
  expect schedule(tight_site(3)) fails :impossible(:overloaded("crew"))
}

test "a shift past the horizon helps to find a schedule that doesn't use it" {
  tasks: List<Task<Text>> = [
    crew_task("a", 2, 1),
    crew_task("b", 3, 2, ["a"]),
    crew_task("c", 3, 1),
    crew_task("d", 1, 1, ["c"]),
    crew_task("e", 4, 1),
    crew_task("f", 6, 2, ["d"]),
  ]

  working_time: List<Period> = [period(0, 8), period(24, 32), period(48, 56)]
  effort = each(by_lifting, by_retries)
  plan = schedule(Project { ..site(2, 32, tasks), working_time }, effort)
  expect starts_of(plan) == [3, 5, 0, 4, 0, 24] and slacks_of(plan) == [0, 0, 0, 0, 0, 0]
  expect plan.finish == 30 and plan.lower_bound == 30
}

test "looking past the horizon uses the caller's priorities, and doesn't ask for them again" {
  project = site(3, 7, [
    crew_task("a", 4, 1),
    crew_task("b", 2, 3, ["a"]),
    crew_task("c", 2, 2),
    crew_task("d", 3, 1),
  ])
  var asked = List<Text>()
  plan = schedule_by(project, task => {
    asked.push(copy task.id)
    0 - task.duration
  }, each(by_lifting, by_retries))

  expect starts_of(plan) == [0, 5, 0, 2] and slacks_of(plan) == [1, 0, 0, 0]
  expect plan.finish == 7 and plan.lower_bound == 6
  expect asked == ["a", "b", "c", "d"]
}

test "a schedule that's found within the horizon is kept" {
  project = site(2, 12, [
    crew_task("a", 5, 1),
    crew_task("b", 1, 2),
    crew_task("c", 4, 1, ["b"]),
    crew_task("d", 3, 2, ["b"]),
  ])
  plan = schedule(project)
  expect starts_of(plan) == [4, 0, 4, 1] and plan.finish == 9
  expect schedule(Project { ..project, horizon: Int.max_value() }).finish == 13
}

test "a schedule that runs past the horizon isn't returned" {
  project = site(3, 8, [
    crew_task("a", 2, 1),
    crew_task("b", 4, 1),
    crew_task("c", 3, 3),
    crew_task("d", 3, 2),
  ])
  expect schedule(Project { ..project, horizon: Int.max_value() }).finish == 9
  expect schedule(project, Effort { retries: 0 }) fails :unplaced("a")
}

// Whatever the horizon, the lift that's due is crowded out unless it goes before the long one.
fn tight_site_with_lifts() -> Project<Text> {
  var project = tight_site(4)
  project.resources.push(Resource { name: "crane", capacity: 1 })
  project.tasks.extend([lift("long", 3), Task { ..lift("due", 1), working_time: [period(0, 1)] }])
  project
}

// One retry isn't enough within the horizon, so both runs lift it. The second has no round to
// bring its schedule back within the horizon.
test "looking past the horizon has retries of its own" {
  plan = schedule_by(
    tight_site_with_lifts(),
    task => if task.id == "long" { 1 } else { 0 },
    Effort { retries: 1 },
  )

  expect starts_of(plan) == [0, 1, 0, 2, 1, 0]
  expect schedule_by(
    tight_site_with_lifts(),
    task => if task.id == "long" { 1 } else { 0 },
    Effort { retries: 1, rounds: 0 },
  ) fails :unplaced(_)
}

test "if both searches give up, the task that's named is the first one's" {
  (horizon, named) = each((4, "d"), (Int.max_value(), "due"))
  project = Project { ..tight_site_with_lifts(), horizon }
  expect schedule_by(project, task => if task.id == "due" { -1 } else { 0 }, Effort {
    retries: 0,
  }) fails :unplaced(id) and id == named
}

// Few small projects need to look past their horizon, so this goes through many larger ones.
test "a date that's met with the horizon lifted is met when it's the horizon" {
  kind = each(Kind.all)
  var tried = 0
  for seed in 0..1000 {
    var project = Project { ..drawn.project(u64(seed), 40, kind), horizon: Int.max_value() }
    effort = Effort { retries: seed % 3, rounds: seed % 5 }
    weight = seed % 4 - 1
    lifted = schedule_by(project, task => weight * task.duration, effort) catch _ { continue }
    tried += 1
    for spare in 0..3 {
      project.horizon = lifted.finish + spare
      plan = schedule_by(project, task => weight * task.duration, effort)
      expect plain.is_valid(project, starts_of(plan))
      expect plan.slots.all((_, slot) => slot.end + slot.slack <= project.horizon)
    }
  }

  expect tried >= 500
}

// The first search, the second and neither each give the answer for some of these horizons.
test "near the finish of the lifted project, the answer is the plain search's" {
  kind = each(Kind.all)
  for seed in 0..600 {
    var project = Project { ..drawn.project(u64(seed), 20, kind), horizon: Int.max_value() }
    effort = Effort { retries: seed % 3, rounds: seed % 5 }
    priorities = project.tasks.map(task => (seed % 4 - 1) * task.duration)
    lifted = schedule_by(project, task => priorities[task.id], effort) catch _ { continue }
    for horizon in max(lifted.finish - 1, 0)..=lifted.finish + 1 {
      project.horizon = horizon
      expect_plain_answer(project, priorities, effort)

      // The same starts have the same slacks and lower bound, whichever search found them.
      plan = schedule_by(project, task => priorities[task.id], effort) catch _ { continue }
      if starts_of(plan) == starts_of(lifted) { expect plan == lifted }
    }
  }
}
