// Gives start times to tasks that compete for limited resources.
//
// Describe the work as a `Project`, and pass it to `schedule`. Times are whole numbers from 0, in
// any unit, and a period includes its `from` but not its `to`.

pub module

import graph
import ./engine/bound { NoRoom, Overloaded }
import ./engine/calendar
import ./engine/just_in_time
import ./engine/order { Cycle }
import ./engine/profile
import ./engine/search
import ./engine/serial { Stuck }
import ./meaning
import ./numbering

// A moment or a duration: an Int that isn't negative.
pub type Time = calendar.Time

// A quantity of a resource: an Int that isn't negative.
pub type Amount = profile.Amount

// `Period { from: 8, to: 12 }` is the four units of time that begin at 8, 9, 10 and 11.
pub type Period = calendar.Period

// Working time with no breaks.
pub const always: List<Period> = [Period { from: 0, to: Int.max_value() }]

pub data Project<Id> {
  // Every task has to end by this time.
  horizon: Time,
  tasks: List<Task<Id>>,
  resources: List<Resource> = [],
  // When any work may be done. The periods may be in any order, and may touch or overlap.
  working_time: List<Period> = always,
}

// Work that runs from start to end without a break: first its duration, and then its unattended
// time.
pub data Task<Id> {
  id: Id,
  duration: Time,
  // How long the task goes on by itself once its duration is over, such as to cure or to dry. This
  // is on the clock, so it needn't be in working time.
  unattended: Time = 0,
  // The tasks that have to end before this one starts.
  after: List<Id> = [],
  // More tasks that have to end first, each some time before this one starts.
  waits: List<Wait<Id>> = [],
  demands: List<Demand> = [],
  // When this task's duration may be, within the project's working time. A single period gives it a
  // release date, and a deadline for all but its unattended time.
  working_time: List<Period> = always,
  // Whether the task moves to its latest start once the schedule is worked out, as suits work that
  // spoils. That doesn't move a task that isn't marked, or change the finish.
  is_just_in_time: Bool = false,
}

// A task starts at least `time` after the task `after` ends, and may start later. A wait is on the
// clock, and holds nothing. Of several waits for one task, the longest holds.
pub data Wait<Id> { after: Id, time: Time }

// How much of a resource a task holds for its duration.
pub data Demand {
  resource: Text,
  amount: Amount = 1,
  // Whether it's held through the task's unattended time too, as an oven is.
  is_kept: Bool = false,
}

pub data Resource {
  name: Text,
  capacity: Amount,
  // The periods when the capacity is something else. Where they overlap, the last one listed holds.
  // Like the capacity, they also hold outside working time.
  exceptions: List<Exception> = [],
}

pub data Exception { period: Period, capacity: Amount }

// How hard to search. The same project and effort always give the same answer. If the search gives
// up, it's made once more with the horizon lifted, and with the same effort.
pub data Effort {
  // The most times to start over when a task can't be placed, in each of three stages. In stage 1,
  // that task moves to the front. Stage 2 does the same in each independent part of the project,
  // and in stage 3 every task that can't be placed overtakes one that's in its way.
  retries: Size = 50,
  // The most pairs of backward and forward passes to make. With 0, nothing is improved.
  rounds: Size = 10,
}

pub data Schedule<Id: Key> {
  // Each task's slot, in the order of the project's tasks.
  slots: Map<Id, Slot>,
  // When the last task ends.
  finish: Time,
  // No schedule can finish before this. If it equals `finish`, this one is as short as can be.
  lower_bound: Time,
}

pub data Slot {
  start: Time,
  // When the task's unattended time is over, or its duration if it has none.
  end: Time,
  // The task can be delayed by any time up to this, if no other task moves, without breaking a
  // constraint or changing the finish.
  slack: Time,
}

// Why there's no schedule.
pub type Failure<Id> =
  // The project doesn't make sense as it's written.
  | invalid(Mistake<Id>)
  // No schedule exists, or the tasks wait for each other in a cycle.
  | impossible(Obstacle<Id>)
  // The search found nowhere to put this task, and lifting the horizon gave no schedule that meets
  // it. A schedule may still exist.
  | unplaced(Id)

pub Failure<Id: Shown> is Shown {
  fn text(self) -> Text {
    match self {
      :invalid(mistake) => "the project has a mistake: {mistake}"
      :impossible(obstacle) => "no schedule exists: {obstacle}"
      :unplaced(id) => "no place was found for {id}, though there may be one"
    }
  }
}

pub type Mistake<Id> =
  | repeated_task(Id)
  | repeated_resource(Text)
  // A task, and the id in its `after` or its `waits` that no task has.
  | unknown_predecessor(Id, Id)
  // A task, and the name in its demands that no resource has.
  | unknown_resource(Id, Text)
  // A task that names a resource twice, which could mean either amount or their sum.
  | repeated_demand(Id, Text)

pub Mistake<Id: Shown> is Shown {
  fn text(self) -> Text {
    match self {
      :repeated_task(id) => "two tasks have the id {id}"
      :repeated_resource(name) => "two resources have the name {name}"
      :unknown_predecessor(id, before) => "task {id} waits for {before}, which isn't a task"
      :unknown_resource(id, name) => "task {id} needs {name}, which isn't a resource"
      :repeated_demand(id, name) => "task {id} lists {name} twice in its demands"
    }
  }
}

pub type Obstacle<Id> =
  // Each of these tasks has to come before the next, and the last before the first. This is
  // reported even if none of them takes any time.
  | cycle(List<Id>)
  // Even if it shared no resources, this task would have no start that follows its predecessors
  // and suits the working time, the capacities and the horizon.
  | no_room(Id)
  // Before the horizon, the tasks' durations need more of this resource than it has in working
  // time, or the tasks hold more of it, with what they keep, than it has around the clock.
  | overloaded(Text)

pub Obstacle<Id: Shown> is Shown {
  fn text(self) -> Text {
    match self {
      :cycle(ids) => "the tasks {ids} wait for each other"
      :no_room(id) => "task {id} wouldn't fit even with every resource to itself"
      :overloaded(name) => "{name} has more work than it can do within the horizon"
    }
  }
}

// Returns a schedule that respects all of the project's constraints. Of the tasks whose
// predecessors have been placed, the one that can least afford to wait is placed next. Last of all,
// the tasks that are marked as just in time move as late as they can.
pub fn schedule<Id: Key + Copy + Owned>(
  project: Project<Id>,
  effort: Effort = Effort {},
) -> Schedule<Id> fails Failure<Id> {
  claim never panics except [order.too_large, order.checked_cycle, graph.Graph.checked]
  claim terminates
  claim if succeeds { meaning.can_be_carried_out(project, result) }
  claim if succeeds { meaning.none_finishes_before(project, result.lower_bound) }
  claim if succeeds { meaning.slack_is_harmless(project, result) }
  claim if succeeds { meaning.marked_tasks_start_latest(project, result) }
  claim if succeeds and meaning.has_no_marks(project) {
    meaning.none_could_start_earlier(project, result)
  }

  claim if fails failure { meaning.is_true_of(project, failure) }
  claim (fails :invalid(_))
    or every mistake: Mistake<Id> { not meaning.has_mistake(project, mistake) }

  // As in `schedule_by`, the effort goes to the search unchanged.
  claim if numbering.model_of(project) returns numbered
      and search.solve(
        numbered,
        project.tasks.map(_ => 0),
        effort.retries,
        effort.rounds,
      ) returns solved {
    succeeds
      and result.finish == solved.finish
      and result.lower_bound == solved.lower_bound
      and meaning.delays_only_marked(project, result, solved.starts)
  } else {
    fails
  }

  schedule_by(project, _ => 0, effort)
}

// Like `schedule`, but the task with the highest priority is placed next, and only ties go to the
// one that can least afford to wait. `priority` is called once for each task. A retry may override
// it to place every task, and so may improvement, to finish sooner.
pub fn schedule_by<Id: Key + Copy + Owned>(
  project: Project<Id>,
  priority: fn(Task<Id>) -> Int,
  effort: Effort = Effort {},
) -> Schedule<Id> fails Failure<Id> {
  claim never panics except [order.too_large, order.checked_cycle, graph.Graph.checked]
  claim terminates
  claim if succeeds { meaning.can_be_carried_out(project, result) }
  claim if succeeds { meaning.none_finishes_before(project, result.lower_bound) }
  claim if succeeds { meaning.slack_is_harmless(project, result) }
  claim if succeeds { meaning.marked_tasks_start_latest(project, result) }
  claim if succeeds and meaning.has_no_marks(project) {
    meaning.none_could_start_earlier(project, result)
  }

  claim if fails failure { meaning.is_true_of(project, failure) }
  claim (fails :invalid(_))
    or every mistake: Mistake<Id> { not meaning.has_mistake(project, mistake) }

  // The effort goes to the search unchanged, so what's proved of two efforts there holds here.
  // The marks don't go to it at all.
  claim if numbering.model_of(project) returns numbered
      and search.solve(
        numbered,
        project.tasks.map(priority),
        effort.retries,
        effort.rounds,
      ) returns solved {
    succeeds
      and result.finish == solved.finish
      and result.lower_bound == solved.lower_bound
      and meaning.delays_only_marked(project, result, solved.starts)
  } else {
    fails
  }

  model = numbering.model_of(project) catch mistake { fail Failure<Id>.invalid(mistake) }
  prove every starts: List<Time> {
    model.is_valid(starts) == meaning.is_valid(project, starts)
  } by {
    numbering.same_schedules(model, project, starts)
  }

  priorities = project.tasks.map(priority)
  marks = project.tasks.map(task => task.is_just_in_time)
  solution = just_in_time.solve_with_marks(
    model, priorities, marks, effort.retries, effort.rounds,
  ) catch reason {
    failure: Failure<Id> = match reason {
      Cycle(cycle) => :impossible(:cycle(cycle.jobs.map(job => project.tasks[job].id)))
      NoRoom(no_room) => :impossible(:no_room(project.tasks[no_room.job].id))
      Overloaded(overloaded) =>
        :impossible(:overloaded(project.resources[overloaded.resource].name))
      Stuck(stuck) => :unplaced(project.tasks[stuck.job].id)
    }

    if reason is Cycle(cycle) {
      proof numbering.same_cycle(model, project, cycle.jobs)
    }

    fail failure
  }

  // Without this step, the claim about the lower bound takes a long search.
  prove every starts: List<Time>, finish: Time {
    if meaning.is_valid(project, starts) and meaning.ends_by(project, starts, finish) {
      solution.lower_bound <= finish
    }
  } by {
    prove model.is_valid(starts) and model.ends_by(starts, finish)
  }

  plan = numbering.schedule_of(project, solution)

  // Each of these carries one of the engine's promises over to the project as it was written.
  proof numbering.same_slots(model, project, solution, plan)
  proof numbering.same_slack(model, project, solution, plan)
  proof numbering.same_latest_starts(model, project, plan, marks)
  if not marks.has(true) {
    proof numbering.same_earliest_starts(model, project, plan)
  }

  plan
}
