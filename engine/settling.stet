// Moves some of a schedule's jobs to their first starts, with the others where they are.

import ./calendar { Time }
import ./improve { by_start }
import ./model { Model }
import ./order
import ./profile { Profile }
import ./serial
import ./survey { Survey, Vacancy }

// What one round of turns hands on to the next. There may be about as many rounds as jobs, so none
// of this can be worked out afresh for each.
data Board {
  placed: List<Time?>,
  free: List<Profile>,
  vacancies: List<Vacancy>,
  surveys: List<Survey>,
  survey_of: List<Size>,
}

// No job starts later than it did, and one that isn't movable starts when it did.
pub spec fn only_moves_earlier(was: [Time], starts: [Time], is_movable: [Bool]) -> Bool {
  starts.size == was.size and is_movable.size == was.size and every index, start in starts {
    start <= was[index] and (is_movable[index] or start == was[index])
  }
}

// The job couldn't start earlier, with all the others where they are.
pub spec fn is_at_first_start(model: Model, starts: [Time], index: Int) -> Bool {
  0 <= index < starts.size and every earlier: Time {
    if earlier < starts[index] { not model.is_valid(starts.with_item_at(index, earlier)) }
  }
}

// A job may leave a place that's of use to one that has had its turn, so they all take turns until
// none moves. In each round, the job that ends first goes first.
internal fn settled(model: Model, was: [Time], is_movable: [Bool]) -> List<Time> {
  proved require order.is_acyclic(model) and model.is_valid(was) and is_movable.size == was.size
  claim never panics
  claim terminates
  claim model.is_valid(result) and only_moves_earlier(was, result, is_movable)
  claim every index, may_move in is_movable {
    not may_move or is_at_first_start(model, result, index)
  }

  var board = board_of(model, was), starts = copy was
  loop {
    // Starts only get earlier here, and can't go below 0, so the turns come to an end.
    invariant model.is_valid(starts) and only_moves_earlier(was, starts, is_movable)
    decreases starts.sum()

    ends = List.filled_by(model.jobs.size, index => model.jobs[index].end(starts[index]))
    for index in order.by_key(model, ends) {
      if is_movable[index] { board.take_turn(model, index) }
    }

    next = board.placed.map(start => start else panic("every job is placed"))
    if next == starts { return starts }
    starts = next
  }
}

fn board_of(model: Model, starts: [Time]) -> Board {
  var free = serial.plan_of(model, by_start(model, starts), starts).free
  for edit profile in free { profile.keep_spare_steps() }
  (surveys, survey_of) = survey.of_each_shape(model.jobs)
  Board { placed: starts.map(start => some(start)), free, vacancies: [], surveys, survey_of }
}

// Moves a job to its first start. One that can't move changes nothing but its survey.
fn Board.take_turn(edit self, model: Model, index: Size) {
  job = model.jobs[index]
  now = @placed[index] else panic("every job is placed")
  var start = serial.ready_time(model, @placed, job) else panic("a job is ready where it is")
  while start < now {
    tried = start
    begins = job.calendar.earliest_start(start + job.lead, job.duration)
      else panic("a job is in its working time")
    start = begins - job.lead
    if start >= now { return }
    start = @surveys[@survey_of[index]].advance(model.calendar, @free, @vacancies, start, now)
    if start == tried { break }
  }

  if start >= now { return }
  for need in job.needs {
    @vacancies.push(Vacancy { resource: need.resource, period: job.hold(need, now) })
  }

  serial.move_earlier(model, edit @placed, edit @free, index, start)
}
