// Remembers which starts are blocked, so that a job's turn needn't search all of time again. Jobs
// of one shape are blocked at the same starts, and share what's known.

import ./calendar { Calendar, Period, Time }
import ./model { Job }
import ./profile { Amount, Profile }

// All that decides whether a job fits at a time, apart from its predecessors and its own calendar.
// Its periods are those that it would have if it started at 0.
pub data Shape { attended: Period, holds: List<Hold> }

pub data Hold { resource: Size, amount: Amount, period: Period }

// A job that has moved used to hold a resource for a period.
pub data Vacancy { resource: Size, period: Period }

// Where one more job of a shape might start. The level is 0 at a start that was found to be
// blocked, and still is unless one of the vacancies after the first `heard` has opened it.
pub data Survey { shape: Shape, open: Profile, heard: Size }

// Returns a blank survey for each shape of job, and the number of each job's survey.
internal fn of_each_shape(jobs: [Job]) -> (List<Survey>, List<Size>) {
  var numbers = Map<Shape, Size>(), surveys = List<Survey>(), survey_of = List<Size>()
  for job in jobs {
    shape = shape_of(job)
    number = numbers.get_or_insert(shape, surveys.size)
    if number == surveys.size { surveys.push(Survey { shape, open: Profile(1), heard: 0 }) }
    survey_of.push(number)
  }

  (surveys, survey_of)
}

pub fn shape_of(job: Job) -> Shape {
  holds = job.needs.map(need => {
    Hold { resource: need.resource, amount: need.amount, period: job.hold(need, 0) }
  })

  Shape { attended: Period { from: job.lead, to: job.lead + job.duration }, holds }
}

// For a job that's at `now`, returns `from` if it could move there, as far as the project's
// calendar and the resources go. Otherwise returns a later start, having passed only blocked ones.
internal fn Survey.advance(
  edit self,
  calendar: Calendar,
  free: [Profile],
  vacancies: [Vacancy],
  from: Time,
  now: Time,
) -> Time {
  // Close to where it is, the job has the use of its own place, which other jobs don't.
  var longest = 0
  for hold in @shape.holds { longest = max(longest, hold.period.to - hold.period.from) }
  near = now - longest
  if from >= near { return first_unblocked(calendar, free, @shape, from, now) }

  @hear(vacancies)
  next_open = min(@open.earliest_start(from, 1, 1) else near, near)
  if next_open > from { return next_open }

  open_until = @open.next_shortage(Period { from, to: near }, 1)
  found = first_unblocked(calendar, free, @shape, from, open_until + longest)
  @open.set(Period { from, to: found }, 0)
  found
}

// Opens the starts that would use any of a new vacancy.
fn Survey.hear(edit self, vacancies: [Vacancy]) {
  // Most surveys are still blank when their first job comes to move, and needn't catch up.
  if @open.steps.size > 1 {
    for vacancy in vacancies[@heard..] {
      for hold in @shape.holds {
        if hold.resource != vacancy.resource { continue }
        from = max(vacancy.period.from - hold.period.to, 0)
        opened = Period { from, to: max(vacancy.period.to - hold.period.from, from) }
        if @open.next_shortage(opened, 1) < opened.to { @open.set(opened, 1) }
      }
    }
  }

  @heard = vacancies.size
}

// Returns the first start from `from` on that isn't blocked, or else `until`. What the job would
// hold if it started at `until`, and all that comes after, is taken to be free.
fn first_unblocked(
  calendar: Calendar,
  free: [Profile],
  shape: Shape,
  from: Time,
  until: Time,
) -> Time {
  lead = shape.attended.from
  var start = from
  while start < until {
    tried = start
    begins = calendar.earliest_start(start + lead, shape.attended.to - lead) else return until
    start = begins - lead
    for hold in shape.holds {
      if start >= until { return until }
      offset = hold.period.from
      ahead = Period { from: start + offset, to: until + offset }
      start =
        free[hold.resource].earliest_start_in(ahead, hold.period.to - offset, hold.amount) - offset
    }

    if start == tried { return start }
  }

  until
}
