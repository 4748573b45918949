// Rule 4: a task's slack is harmless, and as long as it can be.

import scheduler { Project, Task, Time, schedule }
import ./helpers/common { period, slacks_of, slots_of, starts_of }
import ./helpers/comparing { with_and_without_marks }
import ./helpers/drawn { Kind }
import ./helpers/laboratory { bake, dry, lab }
import ./helpers/plain
import ./helpers/yard { lift, yard }

fn slack_of(take project: Project<Text>, id: Str) -> Time? {
  // This keeps the finish at 20, out of the way.
  project.tasks.push(Task { id: "cure", duration: 20 })
  (schedule(project) catch _ { return none }).slots.get(id)?.slack
}

test "slack ends at the finish, a successor, a break or a shortage" {
  beam = lift("beam", 2)
  expect slack_of(yard([beam]), "cure") == 0
  expect slack_of(yard([beam]), "beam") == 18

  paint = Task<Text> { id: "paint", duration: 1, after: ["beam"], working_time: [period(9, 12)] }
  expect slack_of(yard([beam, paint]), "beam") == 7
  expect slack_of(yard([beam, paint]), "paint") == 2

  // The beam would fit after this lift too, but not at every time on the way there.
  booked = Task { ..lift("booked", 1), working_time: [period(5, 6)] }
  expect slack_of(yard([beam, booked]), "beam") == 3
}

test "a bake with no duration holds only the oven, and its slack ends with its working period" {
  plan = schedule(lab([dry("long", 8, 50), bake("a", 0, 10), bake("b", 0, 10)]))
  expect slots_of(plan) == [(8, 66), (8, 18), (32, 42)] and slacks_of(plan) == [0, 8, 8]
}

test "a task can be delayed by up to its slack, and no further" (seed: u64) {
  project = with_and_without_marks(drawn.project(seed, 10, each(Kind.all)), seed)
  plan = schedule(project) catch :unplaced(_) | :impossible(_) { return }
  for id, slot in plan.slots {
    var starts = starts_of(plan)
    for delay in 0..=slot.slack {
      starts[id] = slot.start + delay
      expect plain.is_valid(project, starts) and plain.finish(project, starts) == plan.finish
    }

    // Further means across the next unit of time. A milestone could jump a break of one unit, but
    // its slack ends where the break begins.
    time = slot.start + project.tasks[id].duration + slot.slack
    is_break = [project.working_time, project.tasks[id].working_time].any(periods => {
      not periods.any(period => period.from <= time < period.to)
    })

    starts[id] += 1
    expect is_break or slot.end + slot.slack == plan.finish or not plain.is_valid(project, starts)
  }
}
