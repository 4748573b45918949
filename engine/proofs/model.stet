// Lemmas about models.

part of model

// A job uses a resource just while it holds its one need for it.
pub proof fn use_is_of_one_need(job: Job, start: Time, resource: Int, time: Int) {
  require every j, need in job.needs {
    every i in 0..j { job.needs[i].resource != need.resource }
  }

  spec used = job.use(start, resource, time)
  claim used == 0 or any need in job.needs { need.resource == resource }
  claim every need in job.needs {
    if need.resource == resource {
      used == if job.holds(need, start, time) { need.amount } else { 0 }
    }
  }
}

pub proof fn mirrors_both_ways(mirror: Model, model: Model, end: Time) {
  require mirror.is_mirror_of(model, end)
  claim model.is_mirror_of(mirror, end)
}

pub proof fn flipping_keeps_times(mirror: Model, model: Model, end: Time, starts: [Time]) {
  require mirror.is_mirror_of(model, end), end <= mirror.horizon, model.ends_by(starts, end)
  require model.keeps_to_working_time(starts), model.keeps_precedences(starts)

  spec flipped = model.flipped(starts, end)
  claim mirror.keeps_to_working_time(flipped) and mirror.keeps_precedences(flipped)
}

// A valid schedule is still valid in the mirror.
pub proof fn flipping_keeps_valid(mirror: Model, model: Model, end: Time, starts: [Time]) {
  require mirror.is_mirror_of(model, end), end <= mirror.horizon
  require model.is_valid(starts), model.ends_by(starts, end)

  spec flipped = model.flipped(starts, end)
  claim mirror.is_valid(flipped)

  prove every resource, capacity in mirror.capacities {
    every time: Time { mirror.load(flipped, resource, time) <= capacity.level(time) }
  } by {
    prove every index, job in mirror.jobs {
      job.use(flipped.get(index), resource, time)
        == model.jobs[index].use(starts.get(index), resource, end - 1 - time)
    }

    prove mirror.load(flipped, resource, time) == model.load(starts, resource, end - 1 - time)
    prove time < end or mirror.load(flipped, resource, time) == 0
  }
}
