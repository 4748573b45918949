// What SPEC.md's constraints mean for a project as its user wrote it. Only claims use these
// definitions, and they share no code with the scheduler. A list of starts has one for each of the
// project's tasks, in order.

import ./engine/calendar { Time, is_working }
import ./engine/profile { Amount }
import ./scheduler { Demand, Exception, Failure, Mistake, Project, Resource, Schedule, Task }

// Rule 1. Each task has a slot of its own length, the slots break no constraint, and `finish` is
// when the last one ends.
pub spec fn can_be_carried_out<Id: Key>(project: Project<Id>, plan: Schedule<Id>) -> Bool {
  plan.slots.size == project.tasks.size
    and (every task in project.tasks {
      plan.slots.get(task.id) is some(slot) and slot.end == slot.start + length(task)
    })
    and is_valid(project, starts_of(project, plan))
    and finishes_at(project, starts_of(project, plan), plan.finish)
}

// Rule 3.
pub spec fn none_finishes_before<Id: Key>(project: Project<Id>, bound: Time) -> Bool {
  every starts: List<Time>, finish: Time {
    if is_valid(project, starts) and ends_by(project, starts, finish) { bound <= finish }
  }
}

// Rule 4.
pub spec fn slack_is_harmless<Id: Key>(project: Project<Id>, plan: Schedule<Id>) -> Bool {
  starts = starts_of(project, plan)
  every index, task in project.tasks {
    plan.slots.get(task.id) is some(slot)
      and slot.end + slot.slack <= plan.finish
      and every later: Time {
        if slot.start <= later <= slot.start + slot.slack {
          is_valid(project, starts.with_item_at(index, later))
            and finishes_at(project, starts.with_item_at(index, later), plan.finish)
        }
      }
  }
}

// Rule 5. A cycle of tasks that take no time is the one exception, which NOTES.md explains.
pub spec fn is_true_of<Id: Key>(project: Project<Id>, failure: Failure<Id>) -> Bool {
  match failure {
    :invalid(mistake) => has_mistake(project, mistake)
    :impossible(:cycle(ids)) =>
      is_cycle(project, ids) and (has_no_schedule(project) or takes_no_time(project, ids))
    :impossible(:no_room(_)) | :impossible(:overloaded(_)) => has_no_schedule(project)
    :unplaced(id) => any task in project.tasks { task.id == id }
  }
}

// What rule 6 means for a whole schedule: no task waits for nothing.
pub spec fn none_could_start_earlier<Id: Key>(project: Project<Id>, plan: Schedule<Id>) -> Bool {
  starts = starts_of(project, plan)
  every index, start in starts {
    every earlier: Time {
      if earlier < start { not is_valid(project, starts.with_item_at(index, earlier)) }
    }
  }
}

// No marked task could start later without changing the finish, with the others where they are.
pub spec fn marked_tasks_start_latest<Id: Key>(project: Project<Id>, plan: Schedule<Id>) -> Bool {
  starts = starts_of(project, plan)
  every index, task in project.tasks {
    every later: Time {
      moved = starts.with_item_at(index, later)
      if task.is_just_in_time and later > starts[index] {
        not (is_valid(project, moved) and ends_by(project, moved, plan.finish))
      }
    }
  }
}

// What rule 8 says of the starts, given those that the tasks would have with no marks.
pub spec fn delays_only_marked<Id: Key>(
  project: Project<Id>,
  plan: Schedule<Id>,
  early: [Time],
) -> Bool {
  early.size == project.tasks.size and every index, task in project.tasks {
    plan.slots.get(task.id) is some(slot)
      and if task.is_just_in_time { slot.start >= early[index] } else { slot.start == early[index] }
  }
}

pub spec fn has_no_marks<Id: Key>(project: Project<Id>) -> Bool {
  every task in project.tasks { not task.is_just_in_time }
}

// The two projects differ in nothing but their marks.
pub spec fn is_same_but_for_marks<Id: Key>(project: Project<Id>, other: Project<Id>) -> Bool {
  other == Project { ..project, tasks: other.tasks }
    and other.tasks.size == project.tasks.size
    and every index, task in other.tasks {
      task == Task { ..project.tasks[index], is_just_in_time: task.is_just_in_time }
    }
}

pub spec fn has_no_schedule<Id: Key>(project: Project<Id>) -> Bool {
  every starts: List<Time> { not is_valid(project, starts) }
}

// Each of the tasks waits for the one before it, and the first waits for the last.
pub spec fn is_cycle<Id: Key>(project: Project<Id>, ids: [Id]) -> Bool {
  ids.size > 0 and every at, id in ids {
    any task in project.tasks {
      task.id == id and comes_after(task, ids[if at == 0 { ids.size - 1 } else { at - 1 }])
    }
  }
}

// Naming a task in a wait makes it a predecessor.
pub spec fn comes_after<Id: Key>(task: Task<Id>, id: Id) -> Bool {
  task.after.has(id) or any wait in task.waits { wait.after == id }
}

// The tasks take no time, and nor does any wait between two of them.
pub spec fn takes_no_time<Id: Key>(project: Project<Id>, ids: [Id]) -> Bool {
  every task in project.tasks {
    if ids.has(task.id) {
      length(task) == 0 and every wait in task.waits { wait.time == 0 or not ids.has(wait.after) }
    }
  }
}

// The time from a task's start to its end.
pub spec fn length<Id: Key>(task: Task<Id>) -> Int { task.duration + task.unattended }

pub spec fn starts_of<Id: Key>(project: Project<Id>, plan: Schedule<Id>) -> [Time] {
  project.tasks.map(task => plan.slots.get(task.id)?.start else 0)
}

pub spec fn ends_by<Id: Key>(project: Project<Id>, starts: [Time], time: Int) -> Bool {
  starts.size == project.tasks.size
    and every index, task in project.tasks { starts[index] + length(task) <= time }
}

pub spec fn finishes_at<Id: Key>(project: Project<Id>, starts: [Time], time: Int) -> Bool {
  ends_by(project, starts, time)
    and (time == 0 or any index, task in project.tasks { starts[index] + length(task) == time })
}

pub spec fn is_valid<Id: Key>(project: Project<Id>, starts: [Time]) -> Bool {
  starts.size == project.tasks.size
    and keeps_to_working_time(project, starts)
    and keeps_precedences(project, starts)
    and keeps_waits(project, starts)
    and keeps_to_capacities(project, starts)
}

pub spec fn keeps_to_working_time<Id: Key>(project: Project<Id>, starts: [Time]) -> Bool {
  starts.size == project.tasks.size and every index, task in project.tasks {
    starts[index] + length(task) <= project.horizon
      and is_working(project.working_time, starts[index], task.duration)
      and is_working(task.working_time, starts[index], task.duration)
  }
}

pub spec fn keeps_precedences<Id: Key>(project: Project<Id>, starts: [Time]) -> Bool {
  starts.size == project.tasks.size and every index, task in project.tasks {
    every before, other in project.tasks {
      if task.after.has(other.id) { starts[before] + length(other) <= starts[index] }
    }
  }
}

pub spec fn keeps_waits<Id: Key>(project: Project<Id>, starts: [Time]) -> Bool {
  starts.size == project.tasks.size and every index, task in project.tasks {
    every wait in task.waits {
      every before, other in project.tasks {
        if wait.after == other.id { starts[before] + length(other) + wait.time <= starts[index] }
      }
    }
  }
}

pub spec fn keeps_to_capacities<Id: Key>(project: Project<Id>, starts: [Time]) -> Bool {
  every resource in project.resources {
    every time: Time {
      load(project, starts, resource.name, time) <= capacity(resource, time)
    }
  }
}

// How much of a resource all the tasks are using at a time.
pub spec fn load<Id: Key>(project: Project<Id>, starts: [Time], name: Text, time: Int) -> Int {
  range_list(0, project.tasks.size)
    .sum(index => use(project.tasks[index], starts.get(index), name, time))
}

pub spec fn use<Id: Key>(task: Task<Id>, start: Time?, name: Text, time: Int) -> Int {
  from = start else return 0
  if from <= time < from + task.duration { return demand_for(task.demands, name) }
  if from <= time < from + length(task) { kept_for(task.demands, name) } else { 0 }
}

pub spec fn demand_for(demands: [Demand], name: Text) -> Int {
  demands.sum(demand => if demand.resource == name { demand.amount } else { 0 })
}

pub spec fn kept_for(demands: [Demand], name: Text) -> Int {
  demands.sum(demand => if demand.resource == name and demand.is_kept { demand.amount } else { 0 })
}

pub spec fn capacity(resource: Resource, time: Int) -> Int {
  with_exceptions(resource.capacity, resource.exceptions, time)
}

// Of the exceptions that cover a time, the last one listed holds.
pub spec fn with_exceptions(usual: Amount, exceptions: [Exception], time: Int) -> Int {
  claim result >= 0

  last = exceptions.last() else return usual
  if last.period.from <= time < last.period.to { return last.capacity }
  with_exceptions(usual, exceptions[..exceptions.size - 1], time)
}

pub spec fn has_mistake<Id: Key>(project: Project<Id>, mistake: Mistake<Id>) -> Bool {
  tasks = project.tasks
  resources = project.resources
  match mistake {
    :repeated_task(id) => any j, task in tasks {
      task.id == id and any i in 0..j { tasks[i].id == id }
    }
    :repeated_resource(name) => any j, resource in resources {
      resource.name == name and any i in 0..j { resources[i].name == name }
    }
    :unknown_predecessor(id, before) => (any task in tasks {
      task.id == id and comes_after(task, before)
    }) and every task in tasks { task.id != before }
    :unknown_resource(id, name) => (any task in tasks {
      task.id == id and any demand in task.demands { demand.resource == name }
    }) and every resource in resources { resource.name != name }
    :repeated_demand(id, name) => any task in tasks {
      task.id == id and is_repeated(task.demands, name)
    }
  }
}

pub spec fn is_repeated(demands: [Demand], name: Text) -> Bool {
  any j, demand in demands {
    demand.resource == name and any i in 0..j { demands[i].resource == name }
  }
}
