// What SPEC.md's constraints mean for a project as its user wrote it. Only claims use these
// definitions, and they share no code with the scheduler. A list of starts has one for each of the
// project's tasks, in order.

import ./engine/calendar { Time, is_working }
import ./engine/profile { Amount }
import ./scheduler { Demand, Exception, Mistake, Project, Resource, Task }

pub spec fn is_valid<Id: Key>(project: Project<Id>, starts: [Time]) -> Bool {
  starts.size == project.tasks.size
    and keeps_to_working_time(project, starts)
    and keeps_precedences(project, starts)
    and keeps_to_capacities(project, starts)
}

pub spec fn keeps_to_working_time<Id: Key>(project: Project<Id>, starts: [Time]) -> Bool {
  starts.size == project.tasks.size and every index, task in project.tasks {
    starts[index] + task.duration <= project.horizon
      and is_working(project.working_time, starts[index], task.duration)
      and is_working(task.working_time, starts[index], task.duration)
  }
}

pub spec fn keeps_precedences<Id: Key>(project: Project<Id>, starts: [Time]) -> Bool {
  starts.size == project.tasks.size and every index, task in project.tasks {
    every before, other in project.tasks {
      if task.after.has(other.id) { starts[before] + other.duration <= starts[index] }
    }
  }
}

pub spec fn keeps_to_capacities<Id: Key>(project: Project<Id>, starts: [Time]) -> Bool {
  every resource in project.resources {
    every time: Time {
      load(project, starts, resource.name, time) <= capacity(resource, time)
    }
  }
}

// How much of a resource all the tasks are using at a time.
pub spec fn load<Id: Key>(project: Project<Id>, starts: [Time], name: Text, time: Int) -> Int {
  range_list(0, project.tasks.size)
    .sum(index => use(project.tasks[index], starts.get(index), name, time))
}

pub spec fn use<Id: Key>(task: Task<Id>, start: Time?, name: Text, time: Int) -> Int {
  is_running = start is some(from) and from <= time < from + task.duration
  if is_running { demand_for(task.demands, name) } else { 0 }
}

pub spec fn demand_for(demands: [Demand], name: Text) -> Int {
  demands.sum(demand => if demand.resource == name { demand.amount } else { 0 })
}

pub spec fn capacity(resource: Resource, time: Int) -> Int {
  with_exceptions(resource.capacity, resource.exceptions, time)
}

// Of the exceptions that cover a time, the last one listed holds.
pub spec fn with_exceptions(usual: Amount, exceptions: [Exception], time: Int) -> Int {
  claim result >= 0

  last = exceptions.last() else return usual
  if last.period.from <= time < last.period.to { return last.capacity }
  with_exceptions(usual, exceptions[..exceptions.size - 1], time)
}

pub spec fn has_mistake<Id: Key>(project: Project<Id>, mistake: Mistake<Id>) -> Bool {
  tasks = project.tasks
  resources = project.resources
  match mistake {
    :repeated_task(id) => any j, task in tasks {
      task.id == id and any i in 0..j { tasks[i].id == id }
    }
    :repeated_resource(name) => any j, resource in resources {
      resource.name == name and any i in 0..j { resources[i].name == name }
    }
    :unknown_predecessor(id, before) => (any task in tasks {
      task.id == id and task.after.has(before)
    }) and every task in tasks { task.id != before }
    :unknown_resource(id, name) => (any task in tasks {
      task.id == id and any demand in task.demands { demand.resource == name }
    }) and every resource in resources { resource.name != name }
    :repeated_demand(id, name) => any task in tasks {
      task.id == id and is_repeated(task.demands, name)
    }
  }
}

pub spec fn is_repeated(demands: [Demand], name: Text) -> Bool {
  any j, demand in demands {
    demand.resource == name and any i in 0..j { demands[i].resource == name }
  }
}
