// How far each job can slip while the others stay where they are.

import ./calendar { Period, Time }
import ./model { Model, demand_is_of_one_need }
import ./serial { Plan, has_room }

// Returns the slack of each job.
internal fn of_each(model: Model, plan: Plan) -> List<Time> {
  proved require plan.is_sound(model) and model.runs_forward()
  claim never panics
  claim terminates
  claim result.size == model.jobs.size
  claim every index, slack in result { can_slip(model, plan.starts, plan.finish, index, slack) }

  var slacks = List<Time>()
  for index, due in due_times(model, plan) { slacks.push(slack_of(model, plan, index, due)) }

  slacks
}

// Every delay of one job, up to `slack`, leaves a valid schedule with the same finish.
pub spec fn can_slip(model: Model, starts: [Time], finish: Int, index: Int, slack: Int) -> Bool {
  0 <= index < starts.size and starts[index] + slack <= finish and every later: Time {
    if starts[index] <= later <= starts[index] + slack {
      model.is_valid(starts.with_item_at(index, later))
        and model.finishes_at(starts.with_item_at(index, later), finish)
    }
  }
}

// Returns, for each job, the latest end that keeps its successors' waits and the plan's finish.
fn due_times(model: Model, plan: Plan) -> List<Time> {
  proved require plan.is_sound(model)
  claim result.size == model.jobs.size
  claim every index, due in result { is_due_time(model, plan, index, due) }

  var dues = List.filled(model.jobs.size, plan.finish)
  for index, job in model.jobs {
    for before in job.predecessors {
      dues[before.job] = min(dues[before.job], plan.starts[index] - before.wait)
    }
  }

  dues
}

spec fn is_due_time(model: Model, plan: Plan, index: Int, due: Int) -> Bool {
  plan.starts.size == model.jobs.size
    and 0 <= index < model.jobs.size
    and plan.starts[index] + model.jobs[index].length() <= due <= plan.finish
    and every next, job in model.jobs {
      every before in job.predecessors {
        if before.job == index { due + before.wait <= plan.starts[next] }
      }
    }
}

fn slack_of(model: Model, plan: Plan, index: Size, due: Time) -> Time {
  proved require plan.is_sound(model)
    and model.runs_forward()
    and is_due_time(model, plan, index, due)
  claim can_slip(model, plan.starts, plan.finish, index, result)

  job = model.jobs[index]
  start = plan.starts[index]
  end = start + job.duration
  working_until = min(model.calendar.next_break(start), job.calendar.next_break(start))
  var slack = min(due - job.end(start), working_until - end)

  // The job already holds its resources until its duration is over, so a delay only needs more of
  // them after that. A job with no duration never holds any.
  if job.duration > 0 {
    for at, need in job.needs {
      invariant 0 <= slack <= min(due - start - job.length(), working_until - end)
      invariant has_room(plan.free, job.needs[..at], end, slack)

      spare = plan.free[need.resource]
      slack = spare.next_shortage(Period { from: end, to: end + slack }, need.amount) - end
    }
  }

  prove every later: Time {
    if start <= later <= start + slack {
      model.is_valid(plan.starts.with_item_at(index, later))
        and model.finishes_at(plan.starts.with_item_at(index, later), plan.finish)
    }
  } by {
    delay_is_harmless(model, plan, index, due, later)
  }

  slack
}

proof fn delay_is_harmless(model: Model, plan: Plan, index: Size, due: Time, later: Time) {
  require plan.is_sound(model), model.runs_forward(), is_due_time(model, plan, index, due)

  spec job = model.jobs[index]
  spec start = plan.starts[index]

  require start <= later <= due - job.length(), model.is_in_working_time(job, later)
  require job.duration == 0 or has_room(plan.free, job.needs, start + job.duration, later - start)

  spec delayed = plan.starts.with_item_at(index, later)
  claim model.is_valid(delayed) and model.finishes_at(delayed, plan.finish)

  prove every resource, capacity in model.capacities {
    every time: Time { model.load(delayed, resource, time) <= capacity.level(time) }
  } by {
    sum_differs_at(
      range_list(0, model.jobs.size),
      index,
      each => model.jobs[each].use(delayed.get(each), resource, time),
      each => model.jobs[each].use(plan.starts.get(each), resource, time),
    )
    demand_is_of_one_need(job.needs, resource)
  }
}
