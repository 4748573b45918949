// Waits, in a laboratory with one tech and one oven.

import scheduler { Demand, Period, Project, Resource, Schedule, Task, Time, Wait, always, schedule }

const most = Int.max_value()

// Five working days, from 8 to 16.
fn lab(take tasks: List<Task<Text>>, horizon: Time = 120) -> Project<Text> {
  Project {
    horizon,
    tasks,
    resources: [Resource { name: "tech", capacity: 1 }, Resource { name: "oven", capacity: 1 }],
    working_time: List.filled_by(5, day => Period { from: 24 * day + 8, to: 24 * day + 16 }),
  }
}

fn unbroken(take tasks: List<Task<Text>>, horizon: Time = 120) -> Project<Text> {
  Project { ..lab(tasks, horizon), working_time: always }
}

fn work(id: Str, duration: Time, take waits: List<Wait<Text>> = []) -> Task<Text> {
  Task { id, duration, waits, demands: [Demand { resource: "tech" }] }
}

fn wait(time: Time, after: Str) -> Wait<Text> { Wait { after, time } }

fn slots_of(plan: Schedule<Text>) -> List<(Int, Int)> {
  plan.slots.map((_, slot) => (Int(slot.start), Int(slot.end)))
}

fn slacks_of(plan: Schedule<Text>) -> List<Time> { plan.slots.map((_, slot) => slot.slack) }

test "a wait runs through the night, holds nothing and is different for each task" {
  plan = schedule(lab([
    work("sweep", 1),
    work("pour", 4),
    work("strip", 2, [wait(48, "pour")]),
    work("mark", 1, [wait(6, "pour")]),
  ]))

  expect slots_of(plan) == [(12, 13), (8, 12), (60, 62), (32, 33)]
  expect slacks_of(plan) == [3, 0, 0, 7]
  expect plan.finish == 62 and plan.lower_bound == 62
}

test "a wait for an unknown task is an unknown predecessor" {
  project = lab([work("a", 1), work("b", 1, [wait(1, "z")])])
  expect schedule(project) fails :invalid(:unknown_predecessor("b", "z"))
}

test "a wait counts in a cycle" {
  project = lab([Task { ..work("a", 1), after: ["b"] }, work("b", 1, [wait(each(0, most), "a")])])
  expect schedule(project) fails :impossible(:cycle(["b", "a"]))
}

test "a wait that's too long for the horizon leaves no room, however long it is" {
  b = work("b", 1, [wait(each(most - 1, most), "a")])
  expect schedule(unbroken([work("a", 1), b], each(120, most))) fails :impossible(:no_room("b"))
}

test "a wait may use all the time that there is" {
  plan = schedule(unbroken([work("a", 1), work("b", 1, [wait(most - 2, "a")])], most))
  expect slots_of(plan) == [(0, 1), (most - 1, most)] and plan.lower_bound == most
}

test "a task that's crowded out goes first on a retry, even if its wait would end beyond every time" {
  tasks: List<Task<Text>> = [work("long", 5), work("a", 1), work("b", 1, [wait(most - 2, "a")])]
  plan = scheduler.schedule_by(unbroken(tasks, most), task => task.duration)
  expect slots_of(plan) == [(1, 6), (0, 1), (most - 1, most)]
}
