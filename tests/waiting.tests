// Waits and unattended time, in a laboratory with one tech and one oven.

import scheduler { Demand, Period, Project, Resource, Schedule, Task, Time, Wait, always, schedule }

const most = Int.max_value()

// Five working days, from 8 to 16.
fn lab(take tasks: List<Task<Text>>, horizon: Time = 120) -> Project<Text> {
  Project {
    horizon,
    tasks,
    resources: [Resource { name: "tech", capacity: 1 }, Resource { name: "oven", capacity: 1 }],
    working_time: List.filled_by(5, day => Period { from: 24 * day + 8, to: 24 * day + 16 }),
  }
}

fn unbroken(take tasks: List<Task<Text>>, horizon: Time = 120) -> Project<Text> {
  Project { ..lab(tasks, horizon), working_time: always }
}

fn work(id: Str, duration: Time, take waits: List<Wait<Text>> = []) -> Task<Text> {
  Task { id, duration, waits, demands: [Demand { resource: "tech" }] }
}

fn wait(time: Time, after: Str) -> Wait<Text> { Wait { after, time } }

fn slots_of(plan: Schedule<Text>) -> List<(Int, Int)> {
  plan.slots.map((_, slot) => (Int(slot.start), Int(slot.end)))
}

fn slacks_of(plan: Schedule<Text>) -> List<Time> { plan.slots.map((_, slot) => slot.slack) }

test "a wait runs through the night, holds nothing and is different for each task" {
  plan = schedule(lab([
    work("sweep", 1),
    work("pour", 4),
    work("strip", 2, [wait(48, "pour")]),
    work("mark", 1, [wait(6, "pour")]),
  ]))

  expect slots_of(plan) == [(12, 13), (8, 12), (60, 62), (32, 33)]
  expect slacks_of(plan) == [3, 0, 0, 7]
  expect plan.finish == 62 and plan.lower_bound == 62
}

test "a wait for an unknown task is an unknown predecessor" {
  project = lab([work("a", 1), work("b", 1, [wait(1, "z")])])
  expect schedule(project) fails :invalid(:unknown_predecessor("b", "z"))
}

test "a wait counts in a cycle" {
  project = lab([Task { ..work("a", 1), after: ["b"] }, work("b", 1, [wait(each(0, most), "a")])])
  expect schedule(project) fails :impossible(:cycle(["b", "a"]))
}

test "a wait that's too long for the horizon leaves no room, however long it is" {
  b = work("b", 1, [wait(each(most - 1, most), "a")])
  expect schedule(unbroken([work("a", 1), b], each(120, most))) fails :impossible(:no_room("b"))
}

test "a wait may use all the time that there is" {
  plan = schedule(unbroken([work("a", 1), work("b", 1, [wait(most - 2, "a")])], most))
  expect slots_of(plan) == [(0, 1), (most - 1, most)] and plan.lower_bound == most
}

test "a task that's crowded out goes first on a retry, even if its wait would end beyond every time" {
  tasks: List<Task<Text>> = [work("long", 5), work("a", 1), work("b", 1, [wait(most - 2, "a")])]
  plan = scheduler.schedule_by(unbroken(tasks, most), task => task.duration)
  expect slots_of(plan) == [(1, 6), (0, 1), (most - 1, most)]
}

fn dry(id: Str, duration: Time, unattended: Time) -> Task<Text> {
  Task { ..work(id, duration), unattended }
}

test "unattended time runs through the night, frees the tech and holds up a successor" {
  plan = schedule(lab([
    dry("paint", 2, 25),
    work("sweep", 1),
    Task { ..work("sand", 1), after: ["paint"] },
  ]))
  expect slots_of(plan) == [(8, 35), (10, 11), (35, 36)] and slacks_of(plan) == [0, 5, 0]
  expect plan.finish == 36 and plan.lower_bound == 36
}

test "only the duration has to be in the task's own working time, but all of it within the horizon" {
  paint = Task { ..dry("paint", 2, 48), working_time: [Period { from: 32, to: 34 }] }
  expect slots_of(schedule(lab([paint], 82))) == [(32, 82)]
  expect schedule(lab([paint], 81)) fails :impossible(:no_room("paint"))
}

test "by default, a task with unattended time or a wait ahead of it goes first" {
  effort = scheduler.Effort { rounds: 0 }
  expect slots_of(schedule(unbroken([work("x", 3), dry("y", 1, 3)]), effort)) == [(1, 4), (0, 4)]

  tasks: List<Task<Text>> = [work("x", 3), work("y", 1), work("z", 1, [wait(3, "y")])]
  expect slots_of(schedule(unbroken(tasks), effort)) == [(1, 4), (0, 1), (4, 5)]
}

test "unattended time that's too long for the horizon leaves no room, however long it is" {
  a = dry("a", each(1, most), most)
  expect schedule(unbroken([a, work("b", 1)], each(120, most))) fails :impossible(:no_room("a"))
}

test "unattended time may use all the time that there is" {
  plan = schedule(unbroken([work("b", 1), dry("a", 1, most - 1)], most))
  expect slots_of(plan) == [(1, 2), (0, most)] and slacks_of(plan) == [most - 2, 0]
}
