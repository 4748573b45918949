// A generic function is only proved for the types and closures that it's given. These calls have
// `schedule` and `schedule_by` proved for Int and Text ids, and for any priorities.

import ./engine/search
import ./meaning
import ./numbering
import ./scheduler { Effort, Project, Resource, Schedule, Task, Time }

pub fn with_int_ids(project: Project<Int>, effort: Effort) -> Schedule<Int> {
  scheduler.schedule(project, effort)
}

pub fn with_text_ids(project: Project<Text>, effort: Effort) -> Schedule<Text> {
  scheduler.schedule(project, effort)
}

pub fn by_int_ids(
  project: Project<Int>,
  priorities: Map<Int, Int>,
  effort: Effort,
) -> Schedule<Int> {
  scheduler.schedule_by(project, task => priorities.get(task.id) else 0, effort)
}

pub fn by_text_ids(
  project: Project<Text>,
  priorities: Map<Text, Int>,
  effort: Effort,
) -> Schedule<Text> {
  scheduler.schedule_by(project, task => priorities.get(task.id) else 0, effort)
}

// Rule 2. Allowing more rounds never loses a schedule, or gives one that finishes later.
pub proof fn more_rounds_finish_no_later(
  project: Project<Int>,
  priorities: Map<Int, Int>,
  effort: Effort,
  rounds: Size,
) {
  require rounds >= effort.rounds

  spec more = Effort { ..effort, rounds }
  claim if by_int_ids(project, priorities, effort) returns quick
      and by_int_ids(project, priorities, more) returns slow {
    slow.finish <= quick.finish
  }

  claim if by_int_ids(project, priorities, effort) returns _ {
    not (by_int_ids(project, priorities, more) fails)
  }

  if numbering.model_of(project) returns model {
    spec list = project.tasks.map(task => priorities.get(task.id) else 0)
    search.more_rounds_finish_no_later(model, list, effort.retries, effort.rounds, rounds)
  }
}

// The same, for `schedule`.
pub proof fn more_rounds_finish_no_later_by_default(
  project: Project<Int>,
  effort: Effort,
  rounds: Size,
) {
  require rounds >= effort.rounds

  spec more = Effort { ..effort, rounds }
  claim if with_int_ids(project, effort) returns quick
      and with_int_ids(project, more) returns slow {
    slow.finish <= quick.finish
  }

  claim if with_int_ids(project, effort) returns _ { not (with_int_ids(project, more) fails) }

  if numbering.model_of(project) returns model {
    spec list = project.tasks.map(_ => 0)
    search.more_rounds_finish_no_later(model, list, effort.retries, effort.rounds, rounds)
  }
}

// Rule 7. A date that's met with the horizon lifted is met when it's the horizon.
pub proof fn a_date_that_is_met_is_kept(
  project: Project<Int>,
  priorities: Map<Int, Int>,
  effort: Effort,
) {
  spec lifted = Project { ..project, horizon: Int.max_value() }
  claim if by_int_ids(lifted, priorities, effort) returns plan and plan.finish <= project.horizon {
    not (by_int_ids(project, priorities, effort) fails)
  }

  numbering.same_when_lifted(project)
  if numbering.model_of(project) returns model {
    spec list = project.tasks.map(task => priorities.get(task.id) else 0)
    if by_int_ids(lifted, priorities, effort) returns plan
        and plan.finish <= project.horizon
        and by_int_ids(project, priorities, effort) fails {
      prove search.solve(model, list, effort.retries, effort.rounds) fails
      prove numbering.model_of(lifted) returns other and other == model.lifted()
      prove lifted.tasks.map(task => priorities.get(task.id) else 0) == list
      prove search.solve(model.lifted(), list, effort.retries, effort.rounds) returns solved
        and solved.finish == plan.finish
      search.a_date_that_is_met_is_kept(model, list, effort.retries, effort.rounds)
    }
  }
}

// The same, for `schedule`.
pub proof fn a_date_that_is_met_is_kept_by_default(project: Project<Int>, effort: Effort) {
  spec lifted = Project { ..project, horizon: Int.max_value() }
  claim if with_int_ids(lifted, effort) returns plan and plan.finish <= project.horizon {
    not (with_int_ids(project, effort) fails)
  }

  numbering.same_when_lifted(project)
  if numbering.model_of(project) returns model {
    spec list = project.tasks.map(_ => 0)
    if with_int_ids(lifted, effort) returns plan
        and plan.finish <= project.horizon
        and with_int_ids(project, effort) fails {
      prove search.solve(model, list, effort.retries, effort.rounds) fails
      search.a_date_that_is_met_is_kept(model, list, effort.retries, effort.rounds)
    }
  }
}

// What rule 1 says of predecessors and waits, read straight from the slots of two tasks.
pub proof fn none_starts_too_soon(
  project: Project<Int>,
  priorities: Map<Int, Int>,
  effort: Effort,
  first: Size,
  second: Size,
) {
  require first < project.tasks.size, second < project.tasks.size

  spec earlier = project.tasks[first]
  spec later = project.tasks[second]
  claim if by_int_ids(project, priorities, effort) returns plan {
    plan.slots.get(earlier.id) is some(before)
      and plan.slots.get(later.id) is some(slot)
      and before.end == before.start + earlier.duration + earlier.unattended
      and (before.end <= slot.start or not later.after.has(earlier.id))
      and every wait in later.waits {
        if wait.after == earlier.id { before.end + wait.time <= slot.start }
      }
  }
}

// Rules 1 and 4. All that's kept fits the capacity, even with one task delayed by up to its slack.
pub proof fn what_is_kept_fits(
  project: Project<Int>,
  priorities: Map<Int, Int>,
  effort: Effort,
  delayed: Size,
  start: Time,
  resource: Resource,
  time: Time,
) {
  require delayed < project.tasks.size, project.resources.has(resource)
  claim if by_int_ids(project, priorities, effort) returns plan
      and plan.slots.get(project.tasks[delayed].id) is some(slot)
      and slot.start <= start <= slot.start + slot.slack {
    all_kept(
      project,
      meaning.starts_of(project, plan).with_item_at(delayed, start),
      resource.name,
      time,
    ) <= meaning.capacity(resource, time)
  }

  if by_int_ids(project, priorities, effort) returns plan
      and plan.slots.get(project.tasks[delayed].id) is some(slot)
      and slot.start <= start <= slot.start + slot.slack {
    spec starts = meaning.starts_of(project, plan).with_item_at(delayed, start)
    prove meaning.slack_is_harmless(project, plan)
    prove meaning.keeps_to_capacities(project, starts)
    kept_is_in_load(project, starts, resource.name, time)
  }
}

// What's kept is held from a task's start to its end, whatever the working time.
spec fn all_kept(project: Project<Int>, starts: [Time], name: Text, time: Time) -> Int {
  range_list(0, project.tasks.size)
    .sum(index => kept_by(project.tasks[index], starts.get(index), name, time))
}

spec fn kept_by(task: Task<Int>, start: Time?, name: Text, time: Time) -> Int {
  is_running = start is some(from) and from <= time < from + task.duration + task.unattended
  if is_running { meaning.kept_for(task.demands, name) } else { 0 }
}

proof fn kept_is_in_load(project: Project<Int>, starts: [Time], name: Text, time: Time) {
  claim all_kept(project, starts, name, time) <= meaning.load(project, starts, name, time)

  prove every task in project.tasks {
    0 <= meaning.kept_for(task.demands, name) <= meaning.demand_for(task.demands, name)
  }
}

// Rule 8. Marks only delay the marked tasks, and never gain or lose a schedule.
pub proof fn marks_only_delay_marked_tasks(
  project: Project<Int>,
  unmarked: Project<Int>,
  priorities: Map<Int, Int>,
  effort: Effort,
) {
  require meaning.is_same_but_for_marks(project, unmarked), meaning.has_no_marks(unmarked)
  claim if by_int_ids(unmarked, priorities, effort) returns _ {
    not (by_int_ids(project, priorities, effort) fails)
  }

  claim if by_int_ids(project, priorities, effort) returns _ {
    not (by_int_ids(unmarked, priorities, effort) fails)
  }

  claim if by_int_ids(project, priorities, effort) returns plan
      and by_int_ids(unmarked, priorities, effort) returns early {
    plan.finish == early.finish
      and plan.lower_bound == early.lower_bound
      and meaning.delays_only_marked(project, plan, meaning.starts_of(unmarked, early))
  }

  numbering.same_without_marks(project, unmarked)
  prove project.tasks.map(task => priorities.get(task.id) else 0)
    == unmarked.tasks.map(task => priorities.get(task.id) else 0)
}

// The same, for `schedule`.
pub proof fn marks_only_delay_marked_tasks_by_default(
  project: Project<Int>,
  unmarked: Project<Int>,
  effort: Effort,
) {
  require meaning.is_same_but_for_marks(project, unmarked), meaning.has_no_marks(unmarked)
  claim if with_int_ids(unmarked, effort) returns _ { not (with_int_ids(project, effort) fails) }
  claim if with_int_ids(project, effort) returns _ { not (with_int_ids(unmarked, effort) fails) }
  claim if with_int_ids(project, effort) returns plan
      and with_int_ids(unmarked, effort) returns early {
    plan.finish == early.finish
      and plan.lower_bound == early.lower_bound
      and meaning.delays_only_marked(project, plan, meaning.starts_of(unmarked, early))
  }

  numbering.same_without_marks(project, unmarked)
  prove project.tasks.map(_ => 0) == unmarked.tasks.map(_ => 0)
}
