// Rule 2: the backward and forward passes shorten a schedule, and never lengthen it.

import scheduler { Demand, Effort, Project, Resource, Task, schedule, schedule_by }
import ./helpers/common { slots_of, starts_of }
import ./helpers/comparing { expect_plain_answer }
import ./helpers/drawn { Kind }
import ./helpers/laboratory { bake, dry, unbroken, wait, work }
import ./helpers/plain
import ./helpers/yard { lift, yard }

test "improvement overrides a priority that would delay the finish" {
  drying = Task<Text> { id: "dry", duration: 5, after: ["pour"] }
  project = yard([lift("sign", 3), lift("pour", 1), drying])
  expect schedule_by(project, task => task.duration, Effort { rounds: 0 }).finish == 9
  expect schedule_by(project, task => task.duration).finish == 6
}

test "improvement goes on while it gains, for just the rounds that it's allowed" {
  shapes = [(6, 1), (4, 1), (8, 2), (4, 4), (7, 2), (6, 1)]
  tasks = List.filled_by(shapes.size, id => {
    (duration, amount) = shapes[id]
    Task<Int> { id, duration, demands: [Demand { resource: "crew", amount }] }
  })

  project = Project { horizon: 100, tasks, resources: [Resource { name: "crew", capacity: 5 }] }
  finishes = List.filled_by(5, rounds => {
    schedule_by(project, task => -task.id, Effort { rounds }).finish
  })

  expect finishes == [19, 16, 15, 14, 14]
  expect schedule_by(project, task => -task.id).finish == 14
  expect Effort {}.rounds == 10
}

test "the passes shorten a project with bakes and waits, also when the horizon has to be lifted" {
  c = Task { ..bake("c", 1, 1), waits: [wait(2, "a")] }
  tasks: List<Task<Text>> = [work("a", 3), bake("b", 2, 5), c]
  expect slots_of(schedule(unbroken(tasks), Effort { rounds: 0 })) == [(0, 3), (3, 10), (10, 12)]

  // With time to spare, the passes find this. With none, retries do, and only a run that's allowed
  // no retries has to lift the horizon.
  (horizon, effort) = each((120, Effort {}), (9, Effort {}), (9, Effort { retries: 0 }))
  plan = schedule(unbroken(tasks, horizon), effort)
  expect slots_of(plan) == [(2, 5), (0, 7), (7, 9)]
  expect plan.finish == 9 and plan.lower_bound == 9
}

test "the passes still shorten a project when the backward one crowds a task out" {
  both = Task { ..work("both", 3), demands: [Demand { resource: "tech", amount: 2 }] }
  var project = unbroken([work("a", 3), dry("b", 2, 5), both, dry("c", 2, 1)])
  project.resources[0].capacity = 2
  expect schedule(project, Effort { rounds: 0 }).finish == 9
  expect schedule(project).finish == 8
}

test "more improvement never finishes later" (seed: u64) {
  project = drawn.project(seed, 30, each(Kind.all))
  var last = schedule(project, Effort { rounds: 0 }) catch :unplaced(_) | :impossible(_) { return }
  for rounds in 1..4 {
    plan = schedule(project, Effort { rounds })
    expect plan.finish <= last.finish and plain.is_valid(project, starts_of(plan))
    last = plan
  }
}

// A backward pass seldom crowds a task out, unless there's much unattended time.
test "with long unattended times, the passes give the plain search's answer, and often gain" {
  set_time_limit(120s)
  var shortened = 0
  for seed in 0..300 {
    var project = Project { ..drawn.project(u64(seed), 12, :with_waiting), horizon: 80 }
    for edit task in project.tasks { task.unattended *= 2 }
    priorities = project.tasks.map(task => (seed % 2) * task.duration)
    expect_plain_answer(project, priorities, Effort {})

    first = schedule_by(project, task => priorities[task.id], Effort { rounds: 0 }) catch _ {
      continue
    }

    if schedule_by(project, task => priorities[task.id]).finish < first.finish { shortened += 1 }
  }

  expect shortened >= 15
}
