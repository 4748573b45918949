// A laboratory with one tech and one oven.

import scheduler { Demand, Period, Project, Resource, Schedule, Task, Time, Wait, always }

// Five working days, from 8 to 16.
pub fn lab(take tasks: List<Task<Text>>, horizon: Time = 120) -> Project<Text> {
  Project {
    horizon,
    tasks,
    resources: [Resource { name: "tech", capacity: 1 }, Resource { name: "oven", capacity: 1 }],
    working_time: List.filled_by(5, day => Period { from: 24 * day + 8, to: 24 * day + 16 }),
  }
}

pub fn unbroken(take tasks: List<Task<Text>>, horizon: Time = 120) -> Project<Text> {
  Project { ..lab(tasks, horizon), working_time: always }
}

pub fn work(id: Str, duration: Time, take waits: List<Wait<Text>> = []) -> Task<Text> {
  Task { id, duration, waits, demands: [Demand { resource: "tech" }] }
}

// Gives a task one period of working time.
pub fn only_in(take task: Task<Text>, from: Time, to: Time) -> Task<Text> {
  Task { ..task, working_time: [Period { from, to }] }
}

pub fn wait(time: Time, after: Str) -> Wait<Text> { Wait { after, time } }

pub fn slots_of(plan: Schedule<Text>) -> List<(Int, Int)> {
  plan.slots.map((_, slot) => (Int(slot.start), Int(slot.end)))
}

pub fn slacks_of(plan: Schedule<Text>) -> List<Time> { plan.slots.map((_, slot) => slot.slack) }
