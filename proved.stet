// The rules of NOTES.md that are proved from outside the two public calls: those that compare one
// call with another, and two that are read straight from the slots. The claims about a single call
// are in scheduler.stet.

import ./engine/search
import ./meaning
import ./numbering
import ./scheduler { Effort, Project, Resource, Schedule, Task, Time }

// A generic function is only proved for the types and closures that it's given. This has both
// public calls proved for Int ids, and a rule that's proved of it holds of both: it's `schedule_by`
// with any priorities, or `schedule` if there are none.
pub fn either_call(
  project: Project<Int>,
  priorities: Map<Int, Int>?,
  effort: Effort,
) -> Schedule<Int> {
  // The rules below needn't tell the two apart, since each answers as the search does.
  claim if numbering.model_of(project) returns model
      and search.solve(
        model,
        priority_list(project, priorities),
        effort.retries,
        effort.rounds,
      ) returns solved {
    succeeds
      and result.finish == solved.finish
      and result.lower_bound == solved.lower_bound
      and meaning.delays_only_marked(project, result, solved.starts)
  } else {
    fails
  }

  // The claim above only supposes that the search comes to an end, and rule 2 needs to know it.
  claim if succeeds and numbering.model_of(project) returns model {
    search.solve(model, priority_list(project, priorities), effort.retries, effort.rounds) returns _
  }

  given = priorities else return scheduler.schedule(project, effort)
  scheduler.schedule_by(project, task => given.get(task.id) else 0, effort)
}

// The same, for Text ids.
pub fn either_call_with_text_ids(
  project: Project<Text>,
  priorities: Map<Text, Int>?,
  effort: Effort,
) -> Schedule<Text> {
  given = priorities else return scheduler.schedule(project, effort)
  scheduler.schedule_by(project, task => given.get(task.id) else 0, effort)
}

// The priorities that `either_call` has the search use.
pub spec fn priority_list(project: Project<Int>, priorities: Map<Int, Int>?) -> [Int] {
  opaque

  claim result.size == project.tasks.size

  given = priorities else return project.tasks.map(_ => 0)
  project.tasks.map(task => given.get(task.id) else 0)
}

// Rule 2. Allowing more rounds never loses a schedule, or gives one that finishes later.
pub proof fn more_rounds_finish_no_later(
  project: Project<Int>,
  priorities: Map<Int, Int>?,
  effort: Effort,
  rounds: Size,
) {
  require rounds >= effort.rounds

  spec more = Effort { ..effort, rounds }
  claim if either_call(project, priorities, effort) returns quick
      and either_call(project, priorities, more) returns slow {
    slow.finish <= quick.finish
  }

  claim if either_call(project, priorities, effort) returns _ {
    not (either_call(project, priorities, more) fails)
  }

  if numbering.model_of(project) returns model {
    spec list = priority_list(project, priorities)
    search.more_rounds_finish_no_later(model, list, effort.retries, effort.rounds, rounds)
    if either_call(project, priorities, more) fails {
      // The search fails too. Asking that in an `if` also rules out that it panics or never ends.
      prove not (if search.solve(model, list, effort.retries, rounds) fails { false })
    }
  }
}

// Rule 7. A date that's met with the horizon lifted is met when it's the horizon.
pub proof fn a_date_that_is_met_is_kept(
  project: Project<Int>,
  priorities: Map<Int, Int>?,
  effort: Effort,
) {
  spec lifted = Project { ..project, horizon: Int.max_value() }
  claim if either_call(lifted, priorities, effort) returns plan and plan.finish <= project.horizon {
    not (either_call(project, priorities, effort) fails)
  }

  numbering.same_when_lifted(project)
  if numbering.model_of(project) returns model {
    spec list = priority_list(project, priorities)
    if either_call(lifted, priorities, effort) returns plan
        and plan.finish <= project.horizon
        and either_call(project, priorities, effort) fails {
      prove search.solve(model, list, effort.retries, effort.rounds) fails
      prove numbering.model_of(lifted) returns other and other == model.lifted()
      prove priority_list(lifted, priorities) == list
      prove search.solve(model.lifted(), list, effort.retries, effort.rounds) returns solved
        and solved.finish == plan.finish
      search.a_date_that_is_met_is_kept(model, list, effort.retries, effort.rounds)
    }
  }
}

// What rule 1 says of predecessors and waits, read straight from the slots of two tasks.
pub proof fn none_starts_too_soon(
  project: Project<Int>,
  priorities: Map<Int, Int>?,
  effort: Effort,
  first: Size,
  second: Size,
) {
  require first < project.tasks.size, second < project.tasks.size

  spec earlier = project.tasks[first]
  spec later = project.tasks[second]
  claim if either_call(project, priorities, effort) returns plan {
    plan.slots.get(earlier.id) is some(before)
      and plan.slots.get(later.id) is some(slot)
      and before.end == before.start + earlier.duration + earlier.unattended
      and (before.end <= slot.start or not later.after.has(earlier.id))
      and every wait in later.waits {
        if wait.after == earlier.id { before.end + wait.time <= slot.start }
      }
  }
}

// Rules 1 and 4. All that's kept fits the capacity, even with one task delayed by up to its slack.
pub proof fn what_is_kept_fits(
  project: Project<Int>,
  priorities: Map<Int, Int>?,
  effort: Effort,
  delayed: Size,
  start: Time,
  resource: Resource,
  time: Time,
) {
  require delayed < project.tasks.size, project.resources.has(resource)
  claim if either_call(project, priorities, effort) returns plan
      and plan.slots.get(project.tasks[delayed].id) is some(slot)
      and slot.start <= start <= slot.start + slot.slack {
    all_kept(
      project,
      meaning.starts_of(project, plan).with_item_at(delayed, start),
      resource.name,
      time,
    ) <= meaning.capacity(resource, time)
  }

  if either_call(project, priorities, effort) returns plan
      and plan.slots.get(project.tasks[delayed].id) is some(slot)
      and slot.start <= start <= slot.start + slot.slack {
    spec starts = meaning.starts_of(project, plan).with_item_at(delayed, start)
    prove meaning.slack_is_harmless(project, plan)
    prove meaning.keeps_to_capacities(project, starts)
    kept_is_in_load(project, starts, resource.name, time)
  }
}

// What's kept is held from a task's start to its end, whatever the working time.
spec fn all_kept(project: Project<Int>, starts: [Time], name: Text, time: Time) -> Int {
  range_list(0, project.tasks.size)
    .sum(index => kept_by(project.tasks[index], starts.get(index), name, time))
}

spec fn kept_by(task: Task<Int>, start: Time?, name: Text, time: Time) -> Int {
  is_running = start is some(from) and from <= time < from + task.duration + task.unattended
  if is_running { meaning.kept_for(task.demands, name) } else { 0 }
}

proof fn kept_is_in_load(project: Project<Int>, starts: [Time], name: Text, time: Time) {
  claim all_kept(project, starts, name, time) <= meaning.load(project, starts, name, time)

  prove every task in project.tasks {
    0 <= meaning.kept_for(task.demands, name) <= meaning.demand_for(task.demands, name)
  }
}

// Rule 8. Marks only delay the marked tasks, and never gain or lose a schedule.
pub proof fn marks_only_delay_marked_tasks(
  project: Project<Int>,
  unmarked: Project<Int>,
  priorities: Map<Int, Int>?,
  effort: Effort,
) {
  require meaning.is_same_but_for_marks(project, unmarked), meaning.has_no_marks(unmarked)
  claim if either_call(unmarked, priorities, effort) returns _ {
    not (either_call(project, priorities, effort) fails)
  }

  claim if either_call(project, priorities, effort) returns _ {
    not (either_call(unmarked, priorities, effort) fails)
  }

  claim if either_call(project, priorities, effort) returns plan
      and either_call(unmarked, priorities, effort) returns early {
    plan.finish == early.finish
      and plan.lower_bound == early.lower_bound
      and meaning.delays_only_marked(project, plan, meaning.starts_of(unmarked, early))
  }

  numbering.same_without_marks(project, unmarked)
  prove priority_list(project, priorities) == priority_list(unmarked, priorities)
}
