// Rule 6: tasks are placed in the order of their priorities, each as early as it can be.

import scheduler { Effort, Task, schedule, schedule_by }
import ./helpers/common { period, slots_of, starts_of }
import ./helpers/comparing { Priority, expect_plain_answer }
import ./helpers/drawn { Kind }
import ./helpers/laboratory { dry, unbroken, wait, work }
import ./helpers/plain
import ./helpers/yard { lift, yard }

test "by default, a task with a long chain or a deadline ahead of it goes first" {
  drying = Task<Text> { id: "dry", duration: 5, after: ["pour"] }
  chained = yard([lift("sign", 1), lift("pour", 1), drying])
  expect starts_of(schedule(chained, Effort { rounds: 0 })) == [1, 0, 1]

  due = yard([lift("long", 5), Task { ..lift("due", 1), working_time: [period(0, 20)] }])
  expect starts_of(schedule(due, Effort { rounds: 0 })) == [1, 0]
}

test "by default, a task with unattended time or a wait ahead of it goes first" {
  effort = Effort { rounds: 0 }
  expect slots_of(schedule(unbroken([work("x", 3), dry("y", 1, 3)]), effort)) == [(1, 4), (0, 4)]

  tasks: List<Task<Text>> = [work("x", 3), work("y", 1), work("z", 1, [wait(3, "y")])]
  expect slots_of(schedule(unbroken(tasks), effort)) == [(1, 4), (0, 1), (4, 5)]
}

test "the highest priority goes first, and a full tie goes to the task that's listed first" {
  project = yard([lift("a", 1), lift("b", 1), lift("c", 1), lift("d", 1)])
  ranks = Map<Text, Int>.of_pairs([("a", Int.min_value()), ("d", Int.max_value())])
  expect starts_of(schedule_by(project, task => ranks.get(task.id) else 0)) == [3, 1, 2, 0]
}

test "the priority function is called once for each task" {
  var asked = List<Text>()
  _ = schedule_by(yard([lift("a", 1), lift("b", 1, ["a"]), lift("c", 1)]), task => {
    asked.push(copy task.id)
    0
  })

  expect asked == ["a", "b", "c"]
}

test "a priority doesn't put a task ahead of its predecessor" {
  project = yard([lift("a", 1), lift("b", 1, ["a"])])
  expect starts_of(schedule_by(project, task => task.after.size)) == [0, 1]
}

test "any priorities give a valid schedule" (seed: u64, priorities: [Int; 12]) {
  project = drawn.project(seed, 12, each(Kind.all))
  plan = schedule_by(project, task => priorities[task.id]) catch :unplaced(_) | :impossible(_) {
    return
  }

  expect plain.is_valid(project, starts_of(plan))
}

test "no task could start earlier, with the others left where they are" (seed: u64) {
  project = drawn.project(seed, 8, each(Kind.all))
  plan = schedule(project) catch :unplaced(_) | :impossible(_) { return }
  for id, slot in plan.slots {
    var starts = starts_of(plan)
    for earlier in 0..slot.start {
      starts[id] = earlier
      expect not plain.is_valid(project, starts)
    }
  }
}

test "with no effort, the answer is plain serial generation's" (
  seed: u64,
  priorities: [Priority; 12],
) {
  effort = Effort { retries: 0, rounds: 0 }
  var project = drawn.project(seed, 12, each(Kind.all))
  expect_plain_answer(project, priorities.map(each => Int(each)), effort)

  // With no time to spare, a task is often crowded out.
  project.horizon = (schedule(project) catch _ { return }).finish
  expect_plain_answer(project, priorities.map(each => Int(each)), effort)
}
