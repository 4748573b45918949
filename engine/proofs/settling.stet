// Lemmas about turns.

part of settling

// The job holds nothing before its own start, so giving up its place wouldn't unblock this one.
proof fn blocked_start_is_of_no_use(
  model: Model,
  placed: [Time?],
  free: [Profile],
  shape: Shape,
  index: Size,
  now: Time,
  start: Time,
) {
  require index < model.jobs.size, placed.size == model.jobs.size, placed[index] == now
  require is_left_over(model, placed, free), shape.is_of(model.jobs[index])
  require now + model.jobs[index].length() <= model.horizon
  require shape.is_blocked_from(now, model.calendar, free, start)

  spec others = placed.with_item_at(index, none)
  claim not can_start(model, others, index, start)

  spec job = model.jobs[index]

  // What the others leave is what's free, and what the job uses where it is.
  serial.placing_adds_use(model, others, index, now)
  prove others.with_item_at(index, now) == placed
  prove every at, hold in shape.holds {
    every time: Time {
      if start + hold.period.from <= time < min(start + hold.period.to, now + hold.period.from) {
        job.use(now, hold.resource, time) == 0
          and job.use(start, hold.resource, time) == hold.amount
      }
    }
  } by {
    prove job.needs[at].resource == hold.resource
  }
}

// Nothing is more free than it was, except in the vacancies from `first` on.
spec fn only_vacates(was: [Profile], free: [Profile], vacancies: [Vacancy], first: Int) -> Bool {
  free.size == was.size and first >= 0 and every resource, profile in free {
    every time: Time {
      profile.level(time) <= was[resource].level(time) or any at in first..vacancies.size {
        vacancies[at].resource == resource
          and vacancies[at].period.from <= time < vacancies[at].period.to
      }
    }
  }
}

proof fn leaving_vacates(
  job: Job,
  start: Time,
  was: [Profile],
  free: [Profile],
  vacancies: [Vacancy],
  first: Size,
) {
  require every j, need in job.needs {
    every i in 0..j { job.needs[i].resource != need.resource }
  }

  require vacancies.size == first + job.needs.size,
    every at, need in job.needs {
      vacancies[first + at].resource == need.resource and every time: Time {
        job.holds(need, start, time)
          == (vacancies[first + at].period.from <= time < vacancies[first + at].period.to)
      }
    }

  require free.size == was.size,
    every resource, profile in free {
      every time: Time {
        profile.level(time) <= was[resource].level(time) + job.use(start, resource, time)
      }
    }

  claim only_vacates(was, free, vacancies, first)
}

proof fn survey_stays_true(
  each: Survey,
  calendar: Calendar,
  was: [Profile],
  free: [Profile],
  earlier: [Vacancy],
  vacancies: [Vacancy],
) {
  require each.is_true(calendar, was, earlier), only_vacates(was, free, vacancies, earlier.size)
  require earlier.size <= vacancies.size, every at, vacancy in earlier { vacancies[at] == vacancy }
  claim each.is_true(calendar, free, vacancies)
}

// An earlier start that left the schedule valid would have been open to the job on its turn.
proof fn stays_at_first_start(model: Model, placed: [Time?], was: [Time], index: Size) {
  require is_unmoved(placed, was), index < was.size, was.size == model.jobs.size
  require every before in model.jobs[index].predecessors { before.job != index }

  spec others = placed.with_item_at(index, none)

  require every other: Time {
    if can_start(model, others, index, other) { was[index] <= other }
  }

  claim is_at_first_start(model, was, index)

  prove every earlier: Time {
    if model.is_valid(was.with_item_at(index, earlier)) { was[index] <= earlier }
  } by {
    serial.fits_among_fewer(model, others, was.with_item_at(index, earlier), index)
  }
}

spec fn is_unmoved(placed: [Time?], was: [Time]) -> Bool {
  placed.size == was.size and every job, start in was { placed[job] == start }
}
