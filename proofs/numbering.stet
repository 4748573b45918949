// What's true of a project's numbered form is true of the project.

part of numbering

// A schedule is valid for the model just if it's valid for the project that its user wrote.
pub proof fn same_schedules<Id: Key>(model: Model, project: Project<Id>, starts: [Time]) {
  require is_model_of(model, project)
  claim model.is_valid(starts) == meaning.is_valid(project, starts)

  // The model may have no capacity in the project's breaks, but only of a resource that nothing
  // keeps there.
  if meaning.keeps_to_working_time(project, starts) { same_capacities(model, project, starts) }
}

proof fn same_capacities<Id: Key>(model: Model, project: Project<Id>, starts: [Time]) {
  require is_model_of(model, project), meaning.keeps_to_working_time(project, starts)
  claim model.keeps_to_capacities(starts) == meaning.keeps_to_capacities(project, starts)

  prove every index, resource in project.resources {
    every time: Time {
      (model.load(starts, index, time) <= model.capacities[index].level(time))
        == (meaning.load(project, starts, resource.name, time) <= meaning.capacity(resource, time))
    }
  } by {
    same_load(model, project, starts, index, time)
    spec is_closed =
      not is_held_unattended(model.jobs, index) and not has_unit(model.calendar.periods, time)
    if time >= project.horizon or is_closed {
      prove every at, job in model.jobs { job.use(starts.get(at), index, time) == 0 }
    }
  }
}

proof fn same_load<Id: Key>(
  model: Model,
  project: Project<Id>,
  starts: [Time],
  resource: Size,
  time: Time,
) {
  require is_model_of(model, project), resource < project.resources.size

  spec name = project.resources[resource].name
  claim model.load(starts, resource, time) == meaning.load(project, starts, name, time)

  prove every index, job in model.jobs {
    demand(job.needs, resource) == meaning.demand_for(project.tasks[index].demands, name)
      and kept(job.needs, resource) == meaning.kept_for(project.tasks[index].demands, name)
  } by {
    same_demand(job.needs, project.tasks[index].demands, resource, name)
  }
}

proof fn same_demand(needs: [Need], demands: [Demand], resource: Size, name: Text) {
  require needs.size == demands.size
  require every at, need in needs {
    need.amount == demands[at].amount
      and need.is_kept == demands[at].is_kept
      and (need.resource == resource) == (demands[at].resource == name)
  }

  claim demand(needs, resource) == meaning.demand_for(demands, name)
  claim kept(needs, resource) == meaning.kept_for(demands, name)
}

pub proof fn same_cycle<Id: Key>(model: Model, project: Project<Id>, jobs: [Size]) {
  require is_model_of(model, project), order.is_cycle(model, jobs)

  spec ids = jobs.map(job => project.tasks[job].id)
  claim meaning.is_cycle(project, ids)
  claim meaning.has_no_schedule(project) or meaning.takes_no_time(project, ids)

  prove every starts: List<Time> {
    if meaning.is_valid(project, starts) { meaning.takes_no_time(project, ids) }
  } by {
    order.cycle_has_no_schedule(model, jobs, starts)
  }
}

pub proof fn same_slots<Id: Key>(
  model: Model,
  project: Project<Id>,
  solution: Solution,
  plan: Schedule<Id>,
) {
  require is_model_of(model, project), is_schedule_of(plan, project, solution)
  require model.is_valid(solution.starts), model.finishes_at(solution.starts, solution.finish)
  claim meaning.can_be_carried_out(project, plan)

  same_schedules(model, project, solution.starts)
}

pub proof fn same_slack<Id: Key>(
  model: Model,
  project: Project<Id>,
  solution: Solution,
  plan: Schedule<Id>,
) {
  require is_model_of(model, project), is_schedule_of(plan, project, solution)

  spec starts = solution.starts

  require every index, each in solution.slacks {
    slack.can_slip(model, starts, plan.finish, index, each)
  }

  claim meaning.slack_is_harmless(project, plan)

  prove every index, start in starts {
    every later: Time {
      if start <= later <= start + solution.slacks[index] {
        meaning.is_valid(project, starts.with_item_at(index, later))
          and meaning.finishes_at(project, starts.with_item_at(index, later), plan.finish)
      }
    }
  } by {
    same_schedules(model, project, starts.with_item_at(index, later))
  }
}

pub proof fn same_earliest_starts<Id: Key>(model: Model, project: Project<Id>, plan: Schedule<Id>) {
  spec starts = meaning.starts_of(project, plan)

  require is_model_of(model, project), serial.is_generated(model, starts)

  claim meaning.none_could_start_earlier(project, plan)

  prove every index, start in starts {
    every earlier: Time {
      if earlier < start {
        not meaning.is_valid(project, starts.with_item_at(index, earlier))
      }
    }
  } by {
    serial.none_could_start_earlier(model, starts, index, earlier)
    same_schedules(model, project, starts.with_item_at(index, earlier))
  }
}

pub proof fn same_latest_starts<Id: Key>(
  model: Model,
  project: Project<Id>,
  plan: Schedule<Id>,
  marks: [Bool],
) {
  spec starts = meaning.starts_of(project, plan)

  require is_model_of(model, project), just_in_time.are_latest(model, starts, plan.finish, marks)
  require every index, task in project.tasks { marks[index] == task.is_just_in_time }

  claim meaning.marked_tasks_start_latest(project, plan)

  prove every index, start in starts {
    every later: Time {
      if marks[index] and later > start {
        not (meaning.is_valid(project, starts.with_item_at(index, later))
          and meaning.ends_by(project, starts.with_item_at(index, later), plan.finish))
      }
    }
  } by {
    same_schedules(model, project, starts.with_item_at(index, later))
  }
}

// Lifting a project's horizon lifts its model's, and changes nothing else.
pub proof fn same_when_lifted<Id: Key + Copy + Owned>(project: Project<Id>) {
  spec lifted = Project { ..project, horizon: Int.max_value() }
  claim if model_of(lifted) returns _ { not (model_of(project) fails) }
  claim if model_of(project) returns model and model_of(lifted) returns other {
    other == model.lifted()
  }

  if model_of(project) returns model and model_of(lifted) returns other {
    prove every index, job in model.jobs { other.jobs[index] == job }
  }
}

// A project's marks are no part of its model.
pub proof fn same_without_marks<Id: Key + Copy + Owned>(project: Project<Id>, other: Project<Id>) {
  require meaning.is_same_but_for_marks(project, other)
  claim if model_of(other) returns _ { not (model_of(project) fails) }
  claim if model_of(project) returns _ { not (model_of(other) fails) }
  claim if model_of(project) returns model and model_of(other) returns same { same == model }

  if model_of(project) returns model and model_of(other) returns same {
    prove every index, job in model.jobs { same.jobs[index] == job }
  }
}
