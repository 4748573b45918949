// A laboratory with one tech and one oven.

import scheduler { Demand, Period, Project, Resource, Task, Time, Wait, always }

// Five working days, from 8 to 16.
pub fn lab(take tasks: List<Task<Text>>, horizon: Time = 120) -> Project<Text> {
  Project {
    horizon,
    tasks,
    resources: [Resource { name: "tech", capacity: 1 }, Resource { name: "oven", capacity: 1 }],
    working_time: List.filled_by(5, day => Period { from: 24 * day + 8, to: 24 * day + 16 }),
  }
}

pub fn unbroken(take tasks: List<Task<Text>>, horizon: Time = 120) -> Project<Text> {
  Project { ..lab(tasks, horizon), working_time: always }
}

pub fn work(id: Str, duration: Time, take waits: List<Wait<Text>> = []) -> Task<Text> {
  Task { id, duration, waits, demands: [Demand { resource: "tech" }] }
}

pub fn wait(time: Time, after: Str) -> Wait<Text> { Wait { after, time } }

pub fn dry(id: Str, duration: Time, unattended: Time) -> Task<Text> {
  Task { ..work(id, duration), unattended }
}

pub fn bake(id: Str, duration: Time, unattended: Time) -> Task<Text> {
  var task = dry(id, duration, unattended)
  task.demands.push(Demand { resource: "oven", is_kept: true })
  task
}

pub fn marked(take task: Task<Text>) -> Task<Text> { Task { ..task, is_just_in_time: true } }
