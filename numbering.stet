// Checks a project's ids and names, and replaces them with positions in its lists.

part proofs/numbering

import ./engine/calendar { Calendar, Time, has_unit }
import ./engine/just_in_time
import ./engine/model { Job, Link, Model, Need, demand, kept }
import ./engine/order
import ./engine/profile { Profile }
import ./engine/search { Solution }
import ./engine/serial
import ./engine/slack
import ./meaning
import ./scheduler { Demand, Mistake, Project, Resource, Schedule, Slot, Task }

pub fn model_of<Id: Key + Copy + Owned>(project: Project<Id>) -> Model fails Mistake<Id> {
  claim never panics
  claim terminates
  claim if succeeds { is_model_of(result, project) }
  claim if succeeds {
    every mistake: Mistake<Id> { not meaning.has_mistake(project, mistake) }
  }

  claim if fails mistake { meaning.has_mistake(project, mistake) }

  // The calendars and capacities don't depend on the horizon, so they still hold if it's lifted.
  claim if succeeds {
    result.calendar == Calendar(project.working_time)
      and (every index, resource in project.resources {
        result.capacities[index]
          == capacity_of(resource, result.calendar, is_held_unattended(result.jobs, index))
      })
      and every index, task in project.tasks {
        result.jobs[index].calendar == Calendar(task.working_time)
      }
  }

  var job_of = Map<Id, Size>(), resource_of = Map<Text, Size>()
  for index, task in project.tasks {
    invariant every id, at in job_of { at < index and project.tasks[at].id == id }
    invariant every at in 0..index { job_of.get(project.tasks[at].id) == at }

    if job_of.has(task.id) { fail Mistake<Id>.repeated_task(task.id) }
    job_of[task.id] = index
  }

  for index, resource in project.resources {
    invariant every name, at in resource_of { at < index and project.resources[at].name == name }
    invariant every at in 0..index { resource_of.get(project.resources[at].name) == at }

    if resource_of.has(resource.name) { fail Mistake<Id>.repeated_resource(resource.name) }
    resource_of[resource.name] = index
  }

  calendar = Calendar(project.working_time)
  jobs = project.tasks.map(task => numbered(task, job_of, resource_of))
  prove every job in jobs {
    every before in job.predecessors { before.job < jobs.size }
  }

  prove every job in jobs {
    every need in job.needs { need.resource < project.resources.size }
  }

  prove every job in jobs { job.needs.all_distinct(need => need.resource) }
  is_held = held_unattended(jobs, project.resources.size)
  capacities = List.filled_by(project.resources.size, index => {
    capacity_of(project.resources[index], calendar, is_held[index])
  })

  Model { horizon: project.horizon, calendar, capacities, jobs }
}

fn numbered<Id: Key + Copy + Owned>(
  task: Task<Id>,
  job_of: Map<Id, Size>,
  resource_of: Map<Text, Size>,
) -> Job fails Mistake<Id> {
  proved require every name, index in resource_of {
    every other, other_index in resource_of { index != other_index or name == other }
  }

  claim if succeeds {
    result.lead == 0
      and result.duration == task.duration
      and result.trail == task.unattended
      and result.calendar == Calendar(task.working_time)
      and result.calendar.is_same_as(task.working_time)
      and result.predecessors.size == task.after.size + task.waits.size
      and (every at, before in result.predecessors {
        job_of.get(link_id(task, at)) == before.job and before.wait == link_wait(task, at)
      })
      and result.needs.size == task.demands.size
      and every at, asked in task.demands {
        resource_of.get(asked.resource) == result.needs[at].resource
          and result.needs[at].amount == asked.amount
          and result.needs[at].is_kept == asked.is_kept
      }
  }

  claim if succeeds { result.needs.all_distinct(need => need.resource) }
  claim if succeeds {
    every name: Text { not meaning.is_repeated(task.demands, name) }
  }

  claim if fails mistake {
    match mistake {
      :unknown_predecessor(id, before) =>
        id == task.id and meaning.comes_after(task, before) and not job_of.has(before)
      :unknown_resource(id, name) => id == task.id
        and not resource_of.has(name)
        and any asked in task.demands { asked.resource == name }
      :repeated_demand(id, name) => id == task.id and meaning.is_repeated(task.demands, name)
      :repeated_task(_) | :repeated_resource(_) => false
    }
  }

  var predecessors = task.after.map(id => {
    Link { job: job_of.get(id) else fail Mistake<Id>.unknown_predecessor(task.id, id) }
  })

  for wait in task.waits {
    job = job_of.get(wait.after) else fail Mistake<Id>.unknown_predecessor(task.id, wait.after)
    predecessors.push(Link { job, wait: wait.time })
  }

  var needs = List<Need>()
  for asked in task.demands {
    name = asked.resource
    resource = resource_of.get(name) else fail Mistake<Id>.unknown_resource(task.id, name)
    if needs.any(need => need.resource == resource) {
      fail Mistake<Id>.repeated_demand(task.id, name)
    }

    needs.push(Need { resource, amount: asked.amount, is_kept: asked.is_kept })
  }

  Job {
    duration: task.duration,
    trail: task.unattended,
    predecessors,
    needs,
    calendar: Calendar(task.working_time),
  }
}

// Returns, for each resource, whether any job holds some of it while unattended.
fn held_unattended(jobs: [Job], resource_count: Size) -> List<Bool> {
  proved require every job in jobs {
    every need in job.needs { need.resource < resource_count }
  }

  claim result.size == resource_count
  claim every resource, is_held in result { is_held == is_held_unattended(jobs, resource) }

  var is_held = List.filled(resource_count, false)
  for job in jobs {
    for need in job.needs {
      if need.is_kept and need.amount > 0 and job.trail > 0 { is_held[need.resource] = true }
    }
  }

  is_held
}

spec fn is_held_unattended(jobs: [Job], resource: Int) -> Bool {
  any job in jobs {
    job.trail > 0 and any need in job.needs {
      need.resource == resource and need.is_kept and need.amount > 0
    }
  }
}

fn capacity_of(resource: Resource, calendar: Calendar, is_used_in_breaks: Bool) -> Profile {
  claim is_capacity_of(result, resource, calendar, is_used_in_breaks)

  var capacity = Profile(resource.capacity)
  for exception in resource.exceptions { capacity.set(exception.period, exception.capacity) }

  // If nothing can use it in the project's breaks, a search needn't stop at each one as a gap, and
  // the lower bound is closer if it doesn't count on them.
  if not is_used_in_breaks { capacity.close_in_breaks(calendar) }
  capacity
}

// Gives each task's slot its id back.
internal fn schedule_of<Id: Key + Copy + Owned>(
  project: Project<Id>,
  solution: Solution,
) -> Schedule<Id> {
  proved require has_distinct_names(project)
  proved require solution.starts.size == project.tasks.size
    and solution.slacks.size == project.tasks.size
  claim is_schedule_of(result, project, solution)

  var slots = Map<Id, Slot>()
  for index, task in project.tasks {
    invariant slots.size == index
    invariant every id, _ in slots {
      any earlier in project.tasks[..index] { earlier.id == id }
    }

    invariant every at in 0..index {
      has_slot(project.tasks[at], slots, solution.starts[at], solution.slacks[at])
    }

    start = solution.starts[index]
    end = start + task.duration + task.unattended
    slots[task.id] = Slot { start, end, slack: solution.slacks[index] }
  }

  Schedule { slots, finish: solution.finish, lower_bound: solution.lower_bound }
}

pub spec fn is_schedule_of<Id: Key>(
  plan: Schedule<Id>,
  project: Project<Id>,
  solution: Solution,
) -> Bool {
  plan.finish == solution.finish
    and plan.lower_bound == solution.lower_bound
    and plan.slots.size == project.tasks.size
    and solution.slacks.size == project.tasks.size
    and meaning.starts_of(project, plan) == solution.starts
    and every index, task in project.tasks {
      has_slot(task, plan.slots, solution.starts[index], solution.slacks[index])
    }
}

// The model has the project's tasks and resources, in the same order, and nothing else.
pub spec fn is_model_of<Id: Key>(model: Model, project: Project<Id>) -> Bool {
  model.horizon == project.horizon
    and model.calendar.is_same_as(project.working_time)
    and model.jobs.size == project.tasks.size
    and model.capacities.size == project.resources.size
    and has_distinct_names(project)
    and (every index, job in model.jobs { is_job_of(job, project.tasks[index], project) })
    and every index, capacity in model.capacities {
      is_capacity_of(
        capacity,
        project.resources[index],
        model.calendar,
        is_held_unattended(model.jobs, index),
      )
    }
}

spec fn has_distinct_names<Id: Key>(project: Project<Id>) -> Bool {
  (every j, task in project.tasks {
    every i in 0..j { project.tasks[i].id != task.id }
  })
    and every j, resource in project.resources {
      every i in 0..j { project.resources[i].name != resource.name }
    }
}

spec fn is_job_of<Id: Key>(job: Job, task: Task<Id>, project: Project<Id>) -> Bool {
  job.lead == 0
    and job.duration == task.duration
    and job.trail == task.unattended
    and job.calendar.is_same_as(task.working_time)
    and job.predecessors.size == task.after.size + task.waits.size
    and (every at, before in job.predecessors {
      before.job < project.tasks.size
        and project.tasks[before.job].id == link_id(task, at)
        and before.wait == link_wait(task, at)
    })
    and job.needs.size == task.demands.size
    and every at, need in job.needs {
      need.resource < project.resources.size
        and project.resources[need.resource].name == task.demands[at].resource
        and need.amount == task.demands[at].amount
        and need.is_kept == task.demands[at].is_kept
    }
}

// A job has a link for each id in its task's `after`, and then one for each of its waits.
spec fn link_id<Id: Key>(task: Task<Id>, at: Int) -> Id {
  require 0 <= at < task.after.size + task.waits.size

  if at < task.after.size { task.after[at] } else { task.waits[at - task.after.size].after }
}

spec fn link_wait<Id: Key>(task: Task<Id>, at: Int) -> Int {
  task.waits.get(at - task.after.size)?.time else 0
}

spec fn is_capacity_of(
  capacity: Profile,
  resource: Resource,
  calendar: Calendar,
  is_used_in_breaks: Bool,
) -> Bool {
  every time in 0..Int.max_value() {
    capacity.level(time)
      == if is_used_in_breaks or has_unit(calendar.periods, time) {
        meaning.capacity(resource, time)
      } else {
        0
      }
  }
}

spec fn has_slot<Id: Key>(task: Task<Id>, slots: Map<Id, Slot>, start: Time, slack: Time) -> Bool {
  slots.get(task.id) is some(slot)
    and slot.start == start
    and slot.end == start + meaning.length(task)
    and slot.slack == slack
}
