// Moves the jobs of a finished schedule to their first starts, one at a time, with the others where
// they are. `shift` gives every job one turn, and `settled` gives some of them turns until none can
// move.

part proofs/settling

import ./calendar { Calendar, Time }
import ./model { Job, Model, use_is_of_one_need }
import ./order
import ./profile { Profile }
import ./serial { can_start, is_left_over, is_valid_so_far }
import ./survey { Shape, Survey, Vacancy }

// What one lap, in which each movable job has a turn, hands on to the next. There may be about as
// many laps as jobs, so none of this can be worked out afresh for each.
data Board {
  placed: List<Time?>,
  free: List<Profile>,
  vacancies: List<Vacancy>,
  surveys: List<Survey>,
  survey_of: List<Size>,
}

// The whole schedule is valid, and all that's kept beside it is up to date.
spec fn Board.is_sound(self, model: Model) -> Bool {
  @placed.size == model.jobs.size
    and (every start in @placed { start is not none })
    and is_valid_so_far(model, @placed)
    and is_left_over(model, @placed, @free)
    and (every each in @surveys { each.is_true(model.calendar, @free, @vacancies) })
    and @survey_of.size == model.jobs.size
    and every index, number in @survey_of {
      number < @surveys.size and @surveys[number].shape.is_of(model.jobs[index])
    }
}

// No job starts later than it did, and one that isn't movable starts when it did.
pub spec fn only_moves_earlier(was: [Time], starts: [Time], is_movable: [Bool]) -> Bool {
  starts.size == was.size and is_movable.size == was.size and every index, start in starts {
    start <= was[index] and (is_movable[index] or start == was[index])
  }
}

// The job couldn't start earlier, with all the others where they are.
pub spec fn is_at_first_start(model: Model, starts: [Time], index: Int) -> Bool {
  0 <= index < starts.size and every earlier: Time {
    if earlier < starts[index] { not model.is_valid(starts.with_item_at(index, earlier)) }
  }
}

// Moves each job of a valid schedule in turn to its first start, with all the others where they
// are. That leaves a job less room than serial generation does, but its old place is always free.
internal fn shift(model: Model, sequence: [Size], was: [Time]) -> List<Time> {
  proved require order.is_order(model, sequence) and model.is_valid(was)
  claim never panics
  claim terminates
  claim model.is_valid(result)

  var placed: List<Time?> = was.map(start => some(start))
  var free = serial.plan_of(model, sequence, was).free
  proof serial.loads_agree(model, placed, was)
  for index in sequence {
    // The whole schedule is valid after each move.
    invariant placed.size == model.jobs.size and every start in placed { start is not none }
    invariant is_valid_so_far(model, placed)
    invariant is_left_over(model, placed, free)

    move_earlier(model, edit placed, edit free, index, 0)
  }

  starts = placed.map(start => start else panic("the order leaves out a job"))
  proof serial.loads_agree(model, placed, starts)
  starts
}

// A job may leave a place that's of use to one that has had its turn, so they all take turns until
// none moves.
internal fn settled(model: Model, was: [Time], is_movable: [Bool]) -> List<Time> {
  proved require order.is_acyclic(model) and model.is_valid(was) and is_movable.size == was.size
  claim never panics
  claim terminates
  claim model.is_valid(result) and only_moves_earlier(was, result, is_movable)
  claim every index, may_move in is_movable {
    not may_move or is_at_first_start(model, result, index)
  }

  var board = board_of(model, was), starts = copy was
  loop {
    // The board carries over, so it has to be true of the starts as they are now.
    invariant board.is_sound(model) and is_unmoved(board.placed, starts)

    // Starts only get earlier here, and can't go below 0, so the turns come to an end.
    invariant model.is_valid(starts) and only_moves_earlier(was, starts, is_movable)
    decreases starts.sum()

    next = board.take_turns(model, starts, is_movable)
    if next == starts { return starts }
    starts = next
  }
}

fn board_of(model: Model, starts: [Time]) -> Board {
  proved require order.is_acyclic(model) and model.is_valid(starts)
  claim never panics
  claim terminates
  claim result.is_sound(model) and is_unmoved(result.placed, starts)

  var free = serial.plan_of(model, order.by_start(model, starts), starts).free
  for resource in 0..free.size { free[resource].keep_spare_steps() }

  (surveys, survey_of) = survey.of_each_shape(model.jobs)
  placed: List<Time?> = starts.map(start => some(start))
  proof serial.loads_agree(model, placed, starts)
  Board { placed, free, vacancies: [], surveys, survey_of }
}

// Makes one lap, beginning with the job that ends first, and returns the new starts.
fn Board.take_turns(edit self, model: Model, was: [Time], is_movable: [Bool]) -> List<Time> {
  proved require order.is_acyclic(model) and model.is_valid(was) and is_movable.size == was.size
  proved require @is_sound(model) and is_unmoved(@placed, was)
  claim never panics
  claim terminates
  claim @is_sound(model) and is_unmoved(@placed, result)
  claim model.is_valid(result) and only_moves_earlier(was, result, is_movable)
  claim if result == was {
    every index, may_move in is_movable { not may_move or is_at_first_start(model, was, index) }
  }

  ends = List.filled_by(model.jobs.size, index => model.jobs[index].end(was[index]))
  turns = order.by_key(model, ends)
  for at, index in turns {
    invariant every job, start in was {
      @placed[job] is some(now) and now <= start and (is_movable[job] or now == start)
    }

    invariant if is_unmoved(@placed, was) {
      every job in turns[..at] { not is_movable[job] or is_at_first_start(model, was, job) }
    }

    if not is_movable[index] { continue }
    spec before = @placed
    @take_turn(model, index)
    prove if is_unmoved(@placed, was) {
      is_unmoved(before, was) and is_at_first_start(model, was, index)
    } by {
      stays_at_first_start(model, before, was, index)
    }
  }

  starts = @placed.map(start => start else panic("every job is placed"))
  proof serial.loads_agree(model, @placed, starts)
  starts
}

// Moves a job to its first start. One that can't move changes nothing but its survey.
fn Board.take_turn(edit self, model: Model, index: Size) {
  proved require @is_sound(model) and index < model.jobs.size
  claim never panics
  claim terminates
  claim @is_sound(model)
  claim @placed == (old @placed).with_item_at(index, @placed[index])
  claim @placed[index] is some(now) and (old @placed)[index] is some(was) and now <= was
  claim every other: Time {
    if can_start(model, (old @placed).with_item_at(index, none), index, other) {
      @placed[index] is some(now) and now <= other
    }
  }

  job = model.jobs[index]
  now = @placed[index] else panic("every job is placed")
  start = @first_chance(model, index, now)
  if start == now { return }

  spec was_free = @free
  spec earlier = @vacancies
  @vacancies.append(job.needs.map(need => Vacancy {
    resource: need.resource,
    period: job.hold(need, now),
  }))

  move_earlier(model, edit @placed, edit @free, index, start)
  proof leaving_vacates(job, now, was_free, @free, @vacancies, earlier.size)
  prove every each in @surveys { each.is_true(model.calendar, @free, @vacancies) } by {
    survey_stays_true(each, model.calendar, was_free, @free, earlier, @vacancies)
  }
}

// Returns the first start that isn't ruled out for a job that's at `now`.
fn Board.first_chance(edit self, model: Model, index: Size, now: Time) -> Time {
  proved require @is_sound(model) and index < model.jobs.size and @placed[index] == now
  claim never panics
  claim terminates
  claim @is_sound(model) and @placed == old @placed and result <= now
  claim every other in 0..result {
    not can_start(model, @placed.with_item_at(index, none), index, other)
  }

  job = model.jobs[index]
  spec others = @placed.with_item_at(index, none)
  number = @survey_of[index]
  var start = serial.ready_time(model, @placed, job) else panic("a job is ready where it is")
  while start < now {
    invariant every other in 0..start { not can_start(model, others, index, other) }
    decreases now - start

    begins = job.calendar.earliest_start(start + job.lead, job.duration)
      else panic("a job is in its working time")
    from = begins - job.lead
    if from == now { return now }
    start = @surveys[number].advance(model.calendar, @free, @vacancies, from, now)
    prove every other in from..start { not can_start(model, others, index, other) } by {
      blocked_start_is_of_no_use(model, @placed, @free, @surveys[number].shape, index, now, other)
    }

    if start == from { break }
  }

  start
}

// Moves a job to its first start, given a time that it can't start before.
fn move_earlier(
  model: Model,
  edit placed: List<Time?>,
  edit free: List<Profile>,
  index: Size,
  from: Time,
) {
  proved require index < placed.size and every start in placed { start is not none }
  proved require is_valid_so_far(model, placed) and is_left_over(model, placed, free)
  proved require placed[index] is some(was) and from <= was
  proved require every other in 0..from {
    not can_start(model, placed.with_item_at(index, none), index, other)
  }

  claim never panics
  claim terminates
  claim every start in placed { start is not none }
  claim is_valid_so_far(model, placed) and is_left_over(model, placed, free)
  claim placed == (old placed).with_item_at(index, placed[index])
  claim placed[index] is some(now) and (old placed)[index] is some(was) and now <= was
  claim every other: Time {
    if can_start(model, (old placed).with_item_at(index, none), index, other) {
      placed[index] is some(now) and now <= other
    }
  }

  claim free.size == old free.size and every resource, profile in free {
    every time: Time {
      profile.level(time)
        <= (old free)[resource].level(time)
          + model.jobs[index].use((old placed)[index], resource, time)
    }
  }

  job = model.jobs[index]
  old_start = placed[index] else panic("every job is placed")
  spec others = placed.with_item_at(index, none)
  proof serial.placing_adds_use(model, others, index, old_start)
  prove others.with_item_at(index, old_start) == placed

  // Giving back can't overflow, as it leaves no more than the capacity. An importer's proof needs
  // this.
  prove every resource, profile in free {
    every time: Time {
      profile.level(time) + job.use(old_start, resource, time)
        <= model.capacities[resource].level(time)
    }
  } by {
    // What the other jobs use is never negative.
    prove serial.placed_load(model, others, resource, time) >= 0
  }

  release(edit free, job, old_start)
  proof serial.fits_what_is_left(model, others, free, index, old_start)

  ready = serial.ready_time(model, placed, job) else panic("a job is ready where it was")
  start =
    serial.earliest_fit(model, free, job, max(ready, from)) else panic("a job fits where it was")
  prove every other: Time {
    if can_start(model, others, index, other) { start <= other }
  } by {
    serial.fits_what_is_left(model, others, free, index, other)
  }

  serial.reserve(edit free, job, start)
  proof serial.placing_adds_use(model, others, index, start)
  placed[index] = start
}

// Gives back what a job had reserved.
fn release(edit free: List<Profile>, job: Job, start: Time) {
  proved require start + job.length() <= Int.max_value()
  proved require every j, need in job.needs {
    need.resource < free.size and every i in 0..j { job.needs[i].resource != need.resource }
  }

  proved require every resource, profile in free {
    every time: Time {
      profile.level(time) + job.use(start, resource, time) <= Int.max_value()
    }
  }

  claim free.size == old free.size
  claim every resource, profile in free {
    every time: Time {
      profile.level(time) == (old free)[resource].level(time) + job.use(start, resource, time)
    }
  }

  for at, need in job.needs {
    invariant every resource, profile in free {
      every time: Time {
        profile.level(time)
          == (old free)[resource].level(time)
            + if serial.is_among(job.needs[..at], resource) {
              job.use(start, resource, time)
            } else {
              0
            }
      }
    }

    free[need.resource].release(job.hold(need, start), need.amount)
  }
}
