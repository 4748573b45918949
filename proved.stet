// A generic function is only proved for the types and closures that it's given. These calls have
// `schedule` and `schedule_by` proved for Int and Text ids, and for any priorities.

import ./engine/search
import ./numbering
import ./scheduler { Effort, Project, Schedule }

pub fn with_int_ids(project: Project<Int>, effort: Effort) -> Schedule<Int> {
  scheduler.schedule(project, effort)
}

pub fn with_text_ids(project: Project<Text>, effort: Effort) -> Schedule<Text> {
  scheduler.schedule(project, effort)
}

pub fn by_int_ids(
  project: Project<Int>,
  priorities: Map<Int, Int>,
  effort: Effort,
) -> Schedule<Int> {
  scheduler.schedule_by(project, task => priorities.get(task.id) else 0, effort)
}

pub fn by_text_ids(
  project: Project<Text>,
  priorities: Map<Text, Int>,
  effort: Effort,
) -> Schedule<Text> {
  scheduler.schedule_by(project, task => priorities.get(task.id) else 0, effort)
}

// Rule 2. Allowing more rounds never loses a schedule, or gives one that finishes later.
pub proof fn more_rounds_finish_no_later(
  project: Project<Int>,
  priorities: Map<Int, Int>,
  effort: Effort,
  rounds: Size,
) {
  require rounds >= effort.rounds

  spec more = Effort { ..effort, rounds }
  claim if by_int_ids(project, priorities, effort) returns quick
      and by_int_ids(project, priorities, more) returns slow {
    slow.finish <= quick.finish
  }

  claim if by_int_ids(project, priorities, effort) returns _ {
    not (by_int_ids(project, priorities, more) fails)
  }

  if numbering.model_of(project) returns model {
    spec list = project.tasks.map(task => priorities.get(task.id) else 0)
    search.more_rounds_finish_no_later(model, list, effort.retries, effort.rounds, rounds)
    prove if by_int_ids(project, priorities, effort) returns quick {
      search.solve(model, list, effort.retries, effort.rounds) returns a
        and a.finish == quick.finish
    }

    prove if by_int_ids(project, priorities, more) returns slow {
      search.solve(model, list, effort.retries, rounds) returns b and b.finish == slow.finish
    }
  }
}

// The same, for `schedule`.
pub proof fn more_rounds_finish_no_later_by_default(
  project: Project<Int>,
  effort: Effort,
  rounds: Size,
) {
  require rounds >= effort.rounds

  spec more = Effort { ..effort, rounds }
  claim if with_int_ids(project, effort) returns quick
      and with_int_ids(project, more) returns slow {
    slow.finish <= quick.finish
  }

  claim if with_int_ids(project, effort) returns _ { not (with_int_ids(project, more) fails) }

  if numbering.model_of(project) returns model {
    spec list = project.tasks.map(_ => 0)
    search.more_rounds_finish_no_later(model, list, effort.retries, effort.rounds, rounds)
  }
}

// Rule 7. A date that's met with the horizon lifted is met when it's the horizon.
pub proof fn a_date_that_is_met_is_kept(
  project: Project<Int>,
  priorities: Map<Int, Int>,
  effort: Effort,
) {
  spec lifted = Project { ..project, horizon: Int.max_value() }
  claim if by_int_ids(lifted, priorities, effort) returns plan and plan.finish <= project.horizon {
    not (by_int_ids(project, priorities, effort) fails)
  }

  numbering.same_when_lifted(project)
  if numbering.model_of(project) returns model {
    spec list = project.tasks.map(task => priorities.get(task.id) else 0)
    if by_int_ids(lifted, priorities, effort) returns plan
        and plan.finish <= project.horizon
        and by_int_ids(project, priorities, effort) fails {
      prove search.solve(model, list, effort.retries, effort.rounds) fails
      search.a_date_that_is_met_is_kept(model, list, effort.retries, effort.rounds)
    }
  }
}

// The same, for `schedule`.
pub proof fn a_date_that_is_met_is_kept_by_default(project: Project<Int>, effort: Effort) {
  spec lifted = Project { ..project, horizon: Int.max_value() }
  claim if with_int_ids(lifted, effort) returns plan and plan.finish <= project.horizon {
    not (with_int_ids(project, effort) fails)
  }

  numbering.same_when_lifted(project)
  if numbering.model_of(project) returns model {
    spec list = project.tasks.map(_ => 0)
    if with_int_ids(lifted, effort) returns plan
        and plan.finish <= project.horizon
        and with_int_ids(project, effort) fails {
      prove search.solve(model, list, effort.retries, effort.rounds) fails
      search.a_date_that_is_met_is_kept(model, list, effort.retries, effort.rounds)
    }
  }
}
