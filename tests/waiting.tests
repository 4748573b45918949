// Rule 1, for waits, unattended time and kept demands: when they let a task start, and what's held.

import scheduler { Demand, Effort, Exception, Period, Project, Resource, Task, Time, schedule }
import ./helpers/common { most, slacks_of, slots_of }
import ./helpers/laboratory { bake, dry, lab, unbroken, wait, work }

test "a wait runs through the night, holds nothing and is different for each task" {
  plan = schedule(lab([
    work("sweep", 1),
    work("pour", 4),
    work("strip", 2, [wait(48, "pour")]),
    work("mark", 1, [wait(6, "pour")]),
  ]))

  expect slots_of(plan) == [(12, 13), (8, 12), (60, 62), (32, 33)]
  expect slacks_of(plan) == [3, 0, 0, 7]
  expect plan.finish == 62 and plan.lower_bound == 62
}

test "a wait may use all the time that there is" {
  plan = schedule(unbroken([work("a", 1), work("b", 1, [wait(most - 2, "a")])], most))
  expect slots_of(plan) == [(0, 1), (most - 1, most)] and plan.lower_bound == most
}

test "unattended time runs through the night, frees the tech and holds up a successor" {
  plan = schedule(lab([
    dry("paint", 2, 25),
    work("sweep", 1),
    Task { ..work("sand", 1), after: ["paint"] },
  ]))
  expect slots_of(plan) == [(8, 35), (10, 11), (35, 36)] and slacks_of(plan) == [0, 5, 0]
  expect plan.finish == 36 and plan.lower_bound == 36
}

test "only the duration has to be in the task's own working time, but all of it within the horizon" {
  paint = Task { ..dry("paint", 2, 48), working_time: [Period { from: 32, to: 34 }] }
  expect slots_of(schedule(lab([paint], 82))) == [(32, 82)]
  expect schedule(lab([paint], 81)) fails :impossible(:no_room("paint"))
}

test "unattended time may use all the time that there is" {
  plan = schedule(unbroken([work("b", 1), dry("a", 1, most - 1)], most))
  expect slots_of(plan) == [(1, 2), (0, most)] and slacks_of(plan) == [most - 2, 0]
}

test "the oven is kept overnight, and the tech isn't" {
  read = Task { ..work("read", 2), after: ["a"] }
  plan = schedule(lab([bake("a", 1, 16), bake("b", 1, 16), read]))
  expect slots_of(plan) == [(8, 25), (32, 49), (33, 35)] and slacks_of(plan) == [7, 0, 5]
  expect plan.finish == 49 and plan.lower_bound == 34
}

fn with_oven_serviced(from: Time, to: Time) -> Project<Text> {
  var project = lab([bake("a", 1, 16), Task { id: "dry", duration: 1, unattended: 30 }])
  project.resources[1].exceptions.push(Exception { period: Period { from, to }, capacity: 0 })
  project
}

test "a bake's slack ends where it would run into the oven's service" {
  plan = schedule(with_oven_serviced(27, 29))
  expect slots_of(plan) == [(8, 25), (8, 39)] and slacks_of(plan) == [2, 0]
}

test "an oven that's serviced at night can't run then" {
  plan = schedule(with_oven_serviced(20, 22))
  expect slots_of(plan) == [(32, 49), (8, 39)] and slacks_of(plan) == [0, 7]
}

test "a demand that isn't kept is only held for the duration" {
  var y = bake("y", 1, 10)
  y.demands[1].is_kept = false
  plan = schedule(unbroken([work("x", 3), y, bake("z", 1, 4)]), Effort { rounds: 0 })
  expect slots_of(plan) == [(2, 5), (0, 11), (1, 6)] and slacks_of(plan) == [6, 0, 0]
  expect plan.finish == 11 and plan.lower_bound == 11
}

test "a bake with no duration may start on the end of a period, and the longest wait holds" {
  a = Task { ..bake("a", 0, 10), working_time: [Period { from: 16, to: 20 }] }
  (first, second) = each((9, 7), (7, 9))
  b = Task { ..work("b", 1, [wait(first, "a"), wait(second, "a")]), after: ["a"] }
  plan = schedule(lab([a, b]))
  expect slots_of(plan) == [(16, 26), (35, 36)] and slacks_of(plan) == [0, 0]
}

test "the largest amounts can be kept for the largest times" {
  huge = ["a", "b", "c", "d"].map(id => {
    demands: List<Demand> = [Demand { resource: "dam", amount: most, is_kept: true }]
    Task<Text> { id, duration: 1, unattended: most - 1, demands }
  })

  project = Project {
    horizon: most,
    tasks: huge,
    resources: [Resource { name: "dam", capacity: most }],
  }

  expect schedule(project) fails :impossible(:overloaded("dam"))
  expect schedule(Project { ..project, tasks: [huge[0]] }).lower_bound == most

  too_long = Task { ..huge[1], duration: most, unattended: most }
  expect schedule(Project { ..project, tasks: [huge[0], too_long] }) fails :impossible(
    :no_room("b")
  )
}
