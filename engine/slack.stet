// How far each job can slip while the others stay where they are.

import ./calendar { Period, Time }
import ./model { Job, Model, Need, use_is_of_one_need }
import ./profile { Profile }
import ./serial { Plan }

// Returns the slack of each job.
internal fn of_each(model: Model, plan: Plan) -> List<Time> {
  proved require plan.is_sound(model) and model.runs_forward()
  claim never panics
  claim terminates
  claim result.size == model.jobs.size
  claim every index, slack in result { can_slip(model, plan.starts, plan.finish, index, slack) }

  var slacks = List<Time>()
  for index, due in due_times(model, plan) { slacks.push(slack_of(model, plan, index, due)) }

  slacks
}

// Every delay of one job, up to `slack`, leaves a valid schedule with the same finish.
pub spec fn can_slip(model: Model, starts: [Time], finish: Int, index: Int, slack: Int) -> Bool {
  0 <= index < starts.size and starts[index] + slack <= finish and every later: Time {
    if starts[index] <= later <= starts[index] + slack {
      model.is_valid(starts.with_item_at(index, later))
        and model.finishes_at(starts.with_item_at(index, later), finish)
    }
  }
}

// Returns, for each job, the latest end that keeps its successors' waits and the plan's finish.
fn due_times(model: Model, plan: Plan) -> List<Time> {
  proved require plan.is_sound(model)
  claim result.size == model.jobs.size
  claim every index, due in result { is_due_time(model, plan, index, due) }

  var dues = List.filled(model.jobs.size, plan.finish)
  for index, job in model.jobs {
    for before in job.predecessors {
      dues[before.job] = min(dues[before.job], plan.starts[index] - before.wait)
    }
  }

  dues
}

spec fn is_due_time(model: Model, plan: Plan, index: Int, due: Int) -> Bool {
  plan.starts.size == model.jobs.size
    and 0 <= index < model.jobs.size
    and plan.starts[index] + model.jobs[index].length() <= due <= plan.finish
    and every next, job in model.jobs {
      every before in job.predecessors {
        if before.job == index { due + before.wait <= plan.starts[next] }
      }
    }
}

fn slack_of(model: Model, plan: Plan, index: Size, due: Time) -> Time {
  proved require plan.is_sound(model)
    and model.runs_forward()
    and is_due_time(model, plan, index, due)
  claim can_slip(model, plan.starts, plan.finish, index, result)

  job = model.jobs[index]
  start = plan.starts[index]
  working_until = min(model.calendar.next_break(start), job.calendar.next_break(start))
  var slack = min(due - job.end(start), working_until - start - job.duration)
  spec most = slack
  for at, need in job.needs {
    invariant 0 <= slack <= most
    invariant has_room_after(plan.free, job, job.needs[..at], start, slack)

    // The job already holds this for a period, so a delay only needs more of it after that. If the
    // period is empty, it never holds any.
    held = job.hold(need, start)
    if held.from == held.to { continue }
    after = Period { from: held.to, to: held.to + slack }
    slack = plan.free[need.resource].next_shortage(after, need.amount) - held.to
  }

  prove every later: Time {
    if start <= later <= start + slack {
      model.is_valid(plan.starts.with_item_at(index, later))
        and model.finishes_at(plan.starts.with_item_at(index, later), plan.finish)
    }
  } by {
    delay_is_harmless(model, plan, index, due, later)
  }

  slack
}

// Of these needs, each that the job holds at all is free for a while after it lets go.
spec fn has_room_after(free: [Profile], job: Job, needs: [Need], start: Int, delay: Int) -> Bool {
  every need in needs {
    held_for = if need.is_kept { job.length() } else { job.duration }
    need.resource < free.size
      and (held_for == 0 or free[need.resource].has_room(start + held_for, delay, need.amount))
  }
}

proof fn delay_is_harmless(model: Model, plan: Plan, index: Size, due: Time, later: Time) {
  require plan.is_sound(model), model.runs_forward(), is_due_time(model, plan, index, due)

  spec job = model.jobs[index]
  spec start = plan.starts[index]

  require start <= later <= due - job.length(), model.is_in_working_time(job, later)
  require has_room_after(plan.free, job, job.needs, start, later - start)

  spec delayed = plan.starts.with_item_at(index, later)
  claim model.is_valid(delayed) and model.finishes_at(delayed, plan.finish)

  prove every resource, capacity in model.capacities {
    every time: Time { model.load(delayed, resource, time) <= capacity.level(time) }
  } by {
    sum_differs_at(
      range_list(0, model.jobs.size),
      index,
      each => model.jobs[each].use(delayed.get(each), resource, time),
      each => model.jobs[each].use(plan.starts.get(each), resource, time),
    )
    use_is_of_one_need(job, start, resource, time)
    use_is_of_one_need(job, later, resource, time)
  }
}
