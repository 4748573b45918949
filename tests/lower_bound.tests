// Rule 3: the lower bound is true, and allows for every chain and workload.

import scheduler { Demand, Project, Resource, Task, schedule }
import ./helpers/common { period }
import ./helpers/drawn { Kind }
import ./helpers/laboratory { lab }
import ./helpers/plain
import ./helpers/yard { lift, yard }

test "the lower bound follows the longest chain, across breaks" {
  tasks: List<Task<Text>> = [lift("walls", 3), lift("roof", 2, ["walls"])]
  expect schedule(yard(tasks)).lower_bound == 5
  project = Project { ..yard(tasks), working_time: [period(0, 4), period(10, 20)] }
  expect schedule(project).lower_bound == 12
}

test "the lower bound waits for the busiest resource, and rounds up" {
  project = yard([lift("a", 3), lift("b", 3), lift("c", 3)])
  expect schedule(project).lower_bound == 9

  two_cranes = Project { ..project, resources: [Resource { name: "crane", capacity: 2 }] }
  plan = schedule(two_cranes)
  expect plan.lower_bound == 5 and plan.finish == 6

  with_a_break = Project { ..project, working_time: [period(0, 6), period(10, 20)] }
  expect schedule(with_a_break).lower_bound == 13
}

test "an oven that's kept overnight still has only working time for durations" {
  loads = ["a", "b", "c"].map(id => {
    Task<Text> {
      id,
      duration: 5,
      unattended: 1,
      demands: [Demand { resource: "oven", is_kept: true }],
    }
  })

  expect schedule(lab(loads)).lower_bound == 39
  expect schedule(lab(loads, 38)) fails :impossible(:overloaded("oven"))
}

test "no schedule beats the lower bound, and none exists for an impossible project" (seed: u64) {
  project = drawn.project(seed, 6, each(Kind.all))
  best = plain.best_finish(project)
  plan = schedule(project) catch failure {
    expect failure is :unplaced(_) or (failure is :impossible(_) and best is none)
    return
  }

  expect best is some(finish) and plan.lower_bound <= finish <= plan.finish
}

// A bound of 0 would be true, but of no use.
test "the lower bound allows for every chain and every workload" (seed: u64) {
  project = drawn.project(seed, 12, each(Kind.all))
  plan = schedule(project) catch :unplaced(_) | :impossible(_) { return }
  for task in project.tasks {
    expect plan.lower_bound >= plain.chain_length(project, task.id)
    expect plain.earliest_end(project, task.id) is some(end) and plan.lower_bound >= end
  }

  for resource in project.resources {
    expect plain.covers_workload(project, resource, plan.lower_bound)
  }

  // And it's no later than one of them asks for.
  expect plan.lower_bound == 0
    or project.tasks.any(task => plain.earliest_end(project, task.id) == plan.lower_bound)
    or project.resources.any(each => not plain.covers_workload(project, each, plan.lower_bound - 1))
}
