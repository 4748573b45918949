// Rule 3: the lower bound is true, and allows for every chain and workload.

import scheduler { Demand, Project, Resource, Task, schedule }
import ./helpers/common { period }
import ./helpers/laboratory { lab }
import ./helpers/yard { lift, yard }

test "the lower bound follows the longest chain, across breaks" {
  tasks: List<Task<Text>> = [lift("walls", 3), lift("roof", 2, ["walls"])]
  expect schedule(yard(tasks)).lower_bound == 5
  project = Project { ..yard(tasks), working_time: [period(0, 4), period(10, 20)] }
  expect schedule(project).lower_bound == 12
}

test "the lower bound waits for the busiest resource, and rounds up" {
  project = yard([lift("a", 3), lift("b", 3), lift("c", 3)])
  expect schedule(project).lower_bound == 9

  two_cranes = Project { ..project, resources: [Resource { name: "crane", capacity: 2 }] }
  plan = schedule(two_cranes)
  expect plan.lower_bound == 5 and plan.finish == 6

  with_a_break = Project { ..project, working_time: [period(0, 6), period(10, 20)] }
  expect schedule(with_a_break).lower_bound == 13
}

test "an oven that's kept overnight still has only working time for durations" {
  loads = ["a", "b", "c"].map(id => {
    Task<Text> {
      id,
      duration: 5,
      unattended: 1,
      demands: [Demand { resource: "oven", is_kept: true }],
    }
  })

  expect schedule(lab(loads)).lower_bound == 39
  expect schedule(lab(loads, 38)) fails :impossible(:overloaded("oven"))
}
