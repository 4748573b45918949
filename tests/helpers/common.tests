// Short ways to write times, and to read a schedule.

import scheduler { Period, Schedule, Task, Time }

pub const most = Int.max_value()

pub fn period(from: Time, to: Time) -> Period { Period { from, to } }

// Gives a task one period of working time.
pub fn only_in(take task: Task<Text>, from: Time, to: Time) -> Task<Text> {
  Task { ..task, working_time: [period(from, to)] }
}

pub fn starts_of<Id: Key>(plan: Schedule<Id>) -> List<Time> {
  plan.slots.map((_, slot) => slot.start)
}

// Returns each task's start and end.
pub fn slots_of<Id: Key>(plan: Schedule<Id>) -> List<(Int, Int)> {
  plan.slots.map((_, slot) => (Int(slot.start), Int(slot.end)))
}

pub fn slacks_of<Id: Key>(plan: Schedule<Id>) -> List<Time> {
  plan.slots.map((_, slot) => slot.slack)
}
