// Checks a project's ids and names, and replaces them with positions in its lists.

import ./engine/calendar { Calendar, Period }
import ./engine/model { Job, Model, Need }
import ./engine/profile { Profile }
import ./scheduler { Mistake, Project, Resource, Task }

pub fn model_of<Id: Key + Copy + Owned>(project: Project<Id>) -> Model fails Mistake<Id> {
  var job_of = Map<Id, Size>(), resource_of = Map<Text, Size>()
  for index, task in project.tasks {
    if job_of.has(task.id) { fail Mistake<Id>.repeated_task(task.id) }
    job_of[task.id] = index
  }

  for index, resource in project.resources {
    if resource_of.has(resource.name) { fail Mistake<Id>.repeated_resource(resource.name) }
    resource_of[resource.name] = index
  }

  calendar = Calendar(project.working_time)
  Model {
    horizon: project.horizon,
    calendar,
    capacities: project.resources.map(resource => capacity_of(resource, calendar)),
    jobs: project.tasks.map(task => numbered(task, job_of, resource_of)),
  }
}

fn numbered<Id: Key + Copy + Owned>(
  task: Task<Id>,
  job_of: Map<Id, Size>,
  resource_of: Map<Text, Size>,
) -> Job fails Mistake<Id> {
  predecessors = task.after.map(id => {
    job_of.get(id) else fail Mistake<Id>.unknown_predecessor(task.id, id)
  })

  var needs = List<Need>()
  for demand in task.demands {
    name = demand.resource
    resource = resource_of.get(name) else fail Mistake<Id>.unknown_resource(task.id, name)
    if needs.any(need => need.resource == resource) {
      fail Mistake<Id>.repeated_demand(task.id, name)
    }

    needs.push(Need { resource, amount: demand.amount })
  }

  Job { duration: task.duration, predecessors, needs, calendar: Calendar(task.working_time) }
}

fn capacity_of(resource: Resource, calendar: Calendar) -> Profile {
  var capacity = Profile(resource.capacity)
  for exception in resource.exceptions { capacity.set(exception.period, exception.capacity) }

  // Nothing runs during the project's breaks anyway, but the lower bound is closer if it doesn't
  // count on their capacity.
  var break_start = 0
  for period in calendar.periods {
    capacity.set(Period { from: break_start, to: period.from }, 0)
    break_start = period.to
  }

  capacity.set(Period { from: break_start, to: Int.max_value() }, 0)
  capacity
}
