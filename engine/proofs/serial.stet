// Lemmas about serial generation.

part of serial

pub proof fn placing_adds_use(model: Model, placed: [Time?], index: Size, start: Time) {
  require index < placed.size, placed.size == model.jobs.size, placed[index] is none

  spec after = placed.with_item_at(index, start)
  claim every resource: Size, time: Time {
    placed_load(model, after, resource, time)
      == placed_load(model, placed, resource, time) + model.jobs[index].use(start, resource, time)
  } by {
    sum_differs_at(
      range_list(0, placed.size),
      index,
      each => model.jobs[each].use(after[each], resource, time),
      each => model.jobs[each].use(placed[each], resource, time),
    )
  }
}

pub proof fn loads_agree(model: Model, placed: [Time?], starts: [Time]) {
  require placed.size == starts.size, placed.size == model.jobs.size
  require every index, start in starts { placed[index] == start }
  claim every resource in 0..model.capacities.size {
    every time: Time {
      placed_load(model, placed, resource, time) == model.load(starts, resource, time)
    }
  }
}

pub proof fn fits_what_is_left(
  model: Model,
  placed: [Time?],
  free: [Profile],
  index: Size,
  start: Time,
) {
  require index < model.jobs.size, is_left_over(model, placed, free)
  require start + model.jobs[index].length() <= model.horizon

  spec job = model.jobs[index]
  claim has_room(free, job, job.needs, start) == every resource, capacity in model.capacities {
    every time: Time {
      placed_load(model, placed, resource, time) + job.use(start, resource, time)
        <= capacity.level(time)
    }
  }

  prove if has_room(free, job, job.needs, start) {
    every resource, profile in free {
      every time: Time { job.use(start, resource, time) <= profile.level(time) }
    }
  } by {
    prove every resource, profile in free {
      every time: Time { job.use(start, resource, time) <= profile.level(time) }
    } by {
      use_is_of_one_need(job, start, resource, time)
    }
  }
}

proof fn stays_serial(model: Model, order: [Size], at: Size, placed: [Time?], start: Time) {
  require at < order.size, order[at] < placed.size, placed[order[at]] is none
  require every job, each in placed { (each is not none) == order[..at].has(job) }
  require is_serial(model, order[..at], placed), is_earliest(model, placed, order[at], start)

  spec after = placed.with_item_at(order[at], start)
  claim is_serial(model, order[..at + 1], after)

  prove every count in 0..=at {
    among(after, order[..count]) == among(placed, order[..count])
  }
}

// The placed jobs started no later than this one did, and have only moved earlier, so from its old
// start on they use no more than they did.
proof fn old_place_is_free(model: Model, placed: [Time?], was: [Time], index: Size) {
  require model.runs_forward()
  require model.is_valid(was), is_no_later(placed, was), index < placed.size, placed[index] is none
  require every job, start in placed { start is none or was[job] <= was[index] }
  require every before in model.jobs[index].predecessors { placed[before.job] is not none }
  require every resource, capacity in model.capacities {
    every time: Time {
      placed_load(model, placed, resource, time) <= capacity.level(time)
    }
  }

  claim can_start(model, placed, index, was[index])

  spec after = placed.with_item_at(index, was[index])
  placing_adds_use(model, placed, index, was[index])
  prove every resource in 0..model.capacities.size {
    every time: Time {
      if time >= was[index] {
        placed_load(model, after, resource, time) <= model.load(was, resource, time)
      }
    }
  }
}

// A start that suits all the other jobs would have suited those that were placed first.
pub proof fn none_could_start_earlier(model: Model, starts: [Time], index: Size, earlier: Time) {
  require is_generated(model, starts),
    starts.size == model.jobs.size,
    index < starts.size,
    earlier < starts[index]

  spec moved = starts.with_item_at(index, earlier)
  claim not model.is_valid(moved)

  prove every order: List<Size> {
    if is_order(model, order) and is_serial(model, order, as_placed(starts)) {
      not model.is_valid(moved)
    }
  } by {
    prove order.has(index)
    prove every at, job in order {
      if job == index { not model.is_valid(moved) }
    } by {
      if model.is_valid(moved) {
        fits_among_fewer(model, among(as_placed(starts), order[..at]), moved, index)
      }
    }
  }
}

pub proof fn fits_among_fewer(model: Model, placed: [Time?], starts: [Time], index: Size) {
  require model.is_valid(starts),
    placed.size == starts.size,
    index < placed.size,
    placed[index] is none
  require every job, start in placed { start is none or start == starts[job] }
  require every before in model.jobs[index].predecessors { placed[before.job] is not none }
  claim can_start(model, placed, index, starts[index])

  spec after = placed.with_item_at(index, starts[index])
  placing_adds_use(model, placed, index, starts[index])
  prove every resource in 0..model.capacities.size {
    every time: Time {
      placed_load(model, after, resource, time) <= model.load(starts, resource, time)
    }
  }
}

// A serial schedule that ends by the horizon is the same whether the horizon is lifted or not.
pub proof fn lifting_keeps_serial(model: Model, order: [Size], starts: [Time]) {
  require model.ends_by(starts, model.horizon), is_serial(model.lifted(), order, as_placed(starts))
  claim is_serial(model, order, as_placed(starts))
}
