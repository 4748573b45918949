// Rule 5: which failure a project gets, what it names and how it prints. Which task `:unplaced`
// names is in retries.tests and lifting.tests.

import scheduler { Demand, Failure, Mistake, Obstacle, Project, Resource, Task, Wait, schedule }
import ./helpers/common { most, period, slots_of, starts_of }
import ./helpers/comparing { Few }
import ./helpers/drawn { Kind }
import ./helpers/laboratory { bake, dry, lab, unbroken, wait, work }
import ./helpers/plain
import ./helpers/yard { lift, yard }

test "each mistake in a project is named" {
  beam = lift("beam", 1)
  expect schedule(yard([beam, beam])) fails :invalid(:repeated_task("beam"))
  expect schedule(yard([lift("a", 1, ["b"])])) fails :invalid(:unknown_predecessor("a", "b"))

  project = yard([beam])
  expect schedule(Project { ..project, resources: [] }) fails :invalid(
    :unknown_resource("beam", "crane")
  )
  expect schedule(Project {
    ..project,
    resources: project.resources + project.resources,
  }) fails :invalid(:repeated_resource("crane"))

  expect schedule(yard([Task { ..beam, demands: beam.demands + beam.demands }])) fails :invalid(
    :repeated_demand("beam", "crane")
  )
}

test "a wait for an unknown task is an unknown predecessor" {
  project = lab([work("a", 1), work("b", 1, [wait(1, "z")])])
  expect schedule(project) fails :invalid(:unknown_predecessor("b", "z"))
}

test "a resource can't be demanded twice, even if only one demand is kept" {
  var a = bake("a", 1, 1)
  a.demands.push(Demand { resource: "oven" })
  expect schedule(lab([a])) fails :invalid(:repeated_demand("a", "oven"))
}

test "a cycle is impossible, even if its tasks take no time" {
  duration = each(0, 1)
  project = yard([lift("a", duration, ["b"]), lift("b", duration, ["a"]), lift("c", 1)])
  expect schedule(project) fails :impossible(:cycle(["b", "a"]))
}

test "a wait counts in a cycle" {
  project = lab([Task { ..work("a", 1), after: ["b"] }, work("b", 1, [wait(each(0, most), "a")])])
  expect schedule(project) fails :impossible(:cycle(["b", "a"]))
}

test "a task that has no room, even by itself, is impossible" {
  chain = yard([lift("walls", 3), lift("roof", 2, ["walls"])], horizon: 4)
  expect schedule(chain) fails :impossible(:no_room("roof"))

  heavy = Task { ..lift("beam", 1), demands: [Demand { resource: "crane", amount: 2 }] }
  expect schedule(yard([heavy])) fails :impossible(:no_room("beam"))

  never_working = Project { ..yard([lift("beam", 1)]), working_time: [] }
  expect schedule(never_working) fails :impossible(:no_room("beam"))
}

test "a wait that's too long for the horizon leaves no room, however long it is" {
  b = work("b", 1, [wait(each(most - 1, most), "a")])
  expect schedule(unbroken([work("a", 1), b], each(120, most))) fails :impossible(:no_room("b"))
}

test "unattended time that's too long for the horizon leaves no room, however long it is" {
  a = dry("a", each(1, most), most)
  expect schedule(unbroken([a, work("b", 1)], each(120, most))) fails :impossible(:no_room("a"))
}

test "more work than a resource can do is impossible" {
  tasks: List<Task<Text>> = [lift("a", 3), lift("b", 3)]
  expect schedule(yard(tasks, horizon: 6)).finish == 6
  expect schedule(yard(tasks, horizon: 5)) fails :impossible(:overloaded("crane"))
}

test "the resource that's overloaded is the one that's named" {
  busy = each("crew", "crane", "mixer")
  resources = ["crew", "crane", "mixer"].map(name => Resource { name, capacity: 1 })
  tasks = ["a", "b"].map(id => Task<Text> { id, duration: 3, demands: [Demand { resource: busy }] })
  expect schedule(Project { horizon: 5, tasks, resources }) fails :impossible(:overloaded(name))
    and name == busy
}

test "bakes need the horizon's time on the clock, and not its working time" {
  tasks: List<Task<Text>> = [bake("a", 1, 16), bake("b", 1, 16)]
  expect slots_of(schedule(lab(tasks, 49))) == [(8, 25), (32, 49)]
  expect schedule(lab(tasks, 33)) fails :impossible(:overloaded("oven"))
  expect schedule(lab(tasks, 24)) fails :impossible(:no_room("a"))
}

test "a search that gives up, with no proof that it had to, says only that" {
  // Both lifts have to be done by 3, and there's only time for one.
  urgent = ["a", "b"].map(id => Task { ..lift(id, 2), working_time: [period(0, 3)] })
  expect schedule(yard(urgent)) fails :unplaced(_)
}

test "of several failures, a mistake is reported, then a cycle, no room and an overload" {
  var project = yard([lift("a", 3), lift("b", 3)], horizon: 5)
  expect schedule(project) fails :impossible(:overloaded("crane"))
  project.tasks.push(lift("long", 6))
  expect schedule(project) fails :impossible(:no_room("long"))
  project.tasks.push(lift("loop", 1, ["loop"]))
  expect schedule(project) fails :impossible(:cycle(["loop"]))
  project.tasks.push(lift("last", 1, ["nobody"]))
  expect schedule(project) fails :invalid(:unknown_predecessor("last", "nobody"))
}

test "each mistake and obstacle can be put in a message" {
  mistakes: List<Mistake<Int>> = [
    :repeated_task(1),
    :repeated_resource("crane"),
    :unknown_predecessor(1, 2),
    :unknown_resource(1, "crane"),
    :repeated_demand(1, "crane"),
  ]

  expect mistakes.map(mistake => "{mistake}") == [
    "two tasks have the id 1",
    "two resources have the name crane",
    "task 1 waits for 2, which isn't a task",
    "task 1 needs crane, which isn't a resource",
    "task 1 lists crane twice in its demands",
  ]

  obstacles: List<Obstacle<Int>> = [:cycle([1, 2]), :no_room(1), :overloaded("crane")]
  expect obstacles.map(obstacle => "{obstacle}") == [
    "the tasks [1, 2] wait for each other",
    "task 1 wouldn't fit even with every resource to itself",
    "crane has more work than it can do within the horizon",
  ]
}

test "a failure's message says which kind it is" {
  failures: List<Failure<Int>> = [
    :invalid(:repeated_task(1)),
    :impossible(:cycle([1, 2])),
    :unplaced(1),
  ]

  expect failures.map(failure => "{failure}") == [
    "the project has a mistake: two tasks have the id 1",
    "no schedule exists: the tasks [1, 2] wait for each other",
    "no place was found for 1, though there may be one",
  ]
}

test "an obstacle names a task or a resource that's at fault" (seed: u64, cut: Few) {
  var project = drawn.project(seed, 12, each(Kind.all))
  project.horizon = max(0, project.horizon - 2 * cut)
  _ = schedule(project) catch failure {
    match failure {
      :impossible(:no_room(id)) => {
        expect plain.earliest_end(project, id) is none
        expect plain.predecessors(project.tasks[id])
          .all(before => plain.earliest_end(project, before) is not none)
      }
      :impossible(:overloaded(name)) => {
        expect project.tasks.all(task => plain.earliest_end(project, task.id) is not none)
        expect project.resources.any(resource => {
          resource.name == name and not plain.covers_workload(project, resource, project.horizon)
        })
      }
      else => expect failure is :unplaced(_)
    }

    return
  }

  expect project.tasks.all(task => plain.earliest_end(project, task.id) is not none)
}

type Position = Int where 0 <= it < 6

test "a cycle is reported exactly when there is one" (links: List<(Position, Position)>) {
  are_some_waits = each(false, true)
  var project = Project<Int> { horizon: 6, tasks: [] }
  for id in 0..6 { project.tasks.push(Task { id, duration: 1 }) }
  for at, (before, id) in links {
    if are_some_waits and at % 2 == 0 {
      project.tasks[id].waits.push(Wait { after: before, time: 0 })
    } else {
      project.tasks[id].after.push(before)
    }
  }

  plan = schedule(project) catch :impossible(:cycle(ids)) {
    expect not ids.is_empty()
    for at, id in ids { expect links.has((id, ids[(at + 1) % ids.size])) }
    return
  }

  expect plain.is_valid(project, starts_of(plan))
}
