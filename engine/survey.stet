// Remembers which starts are blocked, so that a job's turn needn't search all of time again. Jobs
// of one shape are blocked at the same starts, and share what's known.

import ./calendar { Calendar, Period, Time }
import ./model { Job }
import ./profile { Amount, Profile }

// All that decides whether a job fits at a time, apart from its predecessors and its own calendar.
// Its periods are those that it would have if it started at 0.
pub data Shape { attended: Period, holds: List<Hold> }

pub data Hold { resource: Size, amount: Amount, period: Period }

pub spec fn Shape.is_of(self, job: Job) -> Bool {
  @attended.from == job.lead
    and @attended.to == job.lead + job.duration
    and @holds.size == job.needs.size
    and every at, need in job.needs {
      @holds[at].resource == need.resource
        and @holds[at].amount == need.amount
        and @holds[at].period.from == (if need.is_kept { 0 } else { job.lead })
        and @holds[at].period.to == (if need.is_kept { job.length() } else { @attended.to })
    }
}

// The resources exist, and a job could start at this time with no overflow.
pub spec fn Shape.is_in_range(self, free: [Profile], start: Int) -> Bool {
  start + @attended.to <= Int.max_value() and every hold in @holds {
    hold.resource < free.size and start + hold.period.to <= Int.max_value()
  }
}

// A start is outside the project's working time, or a resource is short at a time when the job
// would hold it, and before it would if it started at `until`.
pub spec fn Shape.is_blocked(
  self,
  calendar: Calendar,
  free: [Profile],
  start: Int,
  until: Int,
) -> Bool {
  not calendar.allows(start + @attended.from, @attended.to - @attended.from) or any hold in @holds {
    any time: Time {
      hold.is_short(free, start, time) and time < until + hold.period.from
    }
  }
}

// A job with this start would hold the resource at this time, when there's too little of it.
pub spec fn Hold.is_short(self, free: [Profile], start: Int, time: Int) -> Bool {
  start + @period.from <= time < start + @period.to
    and @resource < free.size
    and free[@resource].level(time) < @amount
}

// A job that has moved used to hold a resource for a period.
pub data Vacancy { resource: Size, period: Period }

// A job that started at this time would use some of the vacancy.
pub spec fn Shape.would_use(self, vacancy: Vacancy, start: Int) -> Bool {
  any hold in @holds { hold.overlaps(vacancy, start) }
}

pub spec fn Hold.overlaps(self, vacancy: Vacancy, start: Int) -> Bool {
  @resource == vacancy.resource
    and start + @period.from < vacancy.period.to
    and vacancy.period.from < start + @period.to
}

// Where one more job of a shape might start. The level is 0 at a start that was found to be
// blocked, and still is unless one of the vacancies after the first `heard` has opened it.
pub data Survey { shape: Shape, open: Profile, heard: Size, max_unheard: Size }

pub spec fn Survey.is_true(
  self,
  calendar: Calendar,
  free: [Profile],
  vacancies: [Vacancy],
) -> Bool {
  @heard <= vacancies.size and @open.level(Int.max_value()) > 0 and every start: Time {
    if @open.level(start) == 0 {
      @shape.is_blocked(calendar, free, start, start + Int.max_value())
        or any at in @heard..vacancies.size { @shape.would_use(vacancies[at], start) }
    }
  }
}

pub spec fn Survey.is_blank(self) -> Bool {
  @heard == 0 and every start: Time { @open.level(start) == 1 }
}

// Returns a blank survey for each shape of job, and the number of each job's survey.
internal fn of_each_shape(jobs: [Job]) -> (List<Survey>, List<Size>) {
  proved require every job in jobs { job.length() <= Int.max_value() }
  claim never panics
  claim terminates
  claim every survey in result.0 { survey.is_blank() }
  claim result.1.size == jobs.size and every index, number in result.1 {
    number < result.0.size and result.0[number].shape.is_of(jobs[index])
  }

  // Looking at one vacancy takes about as long as searching past 32 jobs.
  max_unheard = 32 + jobs.size / 32
  var numbers = Map<Shape, Size>(), surveys = List<Survey>(), survey_of = List<Size>()
  for count, job in jobs {
    invariant every shape, number in numbers {
      number < surveys.size and surveys[number].shape == shape
    }

    invariant survey_of.size == count and every index, number in survey_of {
      number < surveys.size and surveys[number].shape.is_of(jobs[index])
    }

    shape = shape_of(job)
    number = numbers.get_or_insert(shape, surveys.size)
    if number == surveys.size {
      surveys.push(Survey { shape, open: Profile(1), heard: 0, max_unheard })
    }

    survey_of.push(number)
  }

  (surveys, survey_of)
}

fn shape_of(job: Job) -> Shape {
  claim result.is_of(job)

  holds = job.needs.map(need => {
    Hold { resource: need.resource, amount: need.amount, period: job.hold(need, 0) }
  })

  Shape { attended: Period { from: job.lead, to: job.lead + job.duration }, holds }
}

// For a job that's at `now`, returns `from` if it could move there, as far as the project's
// calendar and the resources go. Otherwise returns a later start, having passed only blocked ones.
internal fn Survey.advance(
  edit self,
  calendar: Calendar,
  free: [Profile],
  vacancies: [Vacancy],
  from: Time,
  now: Time,
) -> Time {
  proved require @is_true(calendar, free, vacancies)
    and @shape.is_in_range(free, now)
    and from < now
  claim never panics
  claim terminates
  claim @is_true(calendar, free, vacancies) and @shape == old @shape
  claim from <= result <= now
  claim every start in from..result { @shape.is_blocked(calendar, free, start, now) }

  // Close to where it is, the job has the use of its own place, which other jobs don't.
  var longest = 0
  for at, hold in @shape.holds {
    invariant longest >= 0
      and every each in @shape.holds[..at] { each.period.to - each.period.from <= longest }

    longest = max(longest, hold.period.to - hold.period.from)
  }

  near = now - longest
  if from >= near { return first_unblocked(calendar, free, @shape, from, now) }

  @hear(vacancies)
  next_open = @open.earliest_start(Period { from, to: near }, 1, 1)
  if next_open > from { return next_open }

  open_until = @open.next_shortage(Period { from, to: near }, 1)
  found = first_unblocked(calendar, free, @shape, from, open_until + longest)
  @open.set(Period { from, to: found }, 0)
  found
}

// Opens the starts that would use any of a new vacancy. With many, it's quicker to open them all.
fn Survey.hear(edit self, vacancies: [Vacancy]) {
  proved require @heard <= vacancies.size and @open.level(Int.max_value()) > 0
  claim never panics
  claim terminates
  claim @shape == old @shape and @heard == vacancies.size
  claim every start: Time {
    if @open.level(start) == 0 {
      (old self).open.level(start) == 0
        and every at in old @heard..vacancies.size { not @shape.would_use(vacancies[at], start) }
    }
  }

  if vacancies.size - @heard > @max_unheard {
    @open = Profile(1)
    @heard = vacancies.size
  }

  for count in @heard..vacancies.size {
    vacancy = vacancies[count]
    spec before = @open
    for at, hold in @shape.holds {
      invariant every start: Time {
        if @open.level(start) == 0 {
          before.level(start) == 0
            and every each in @shape.holds[..at] { not each.overlaps(vacancy, start) }
        }
      }

      if hold.resource != vacancy.resource { continue }
      from = max(vacancy.period.from - hold.period.to, 0)
      opened = Period { from, to: max(vacancy.period.to - hold.period.from, from) }
      if @open.next_shortage(opened, 1) < opened.to { @open.set(opened, 1) }
    }
  }

  @heard = vacancies.size
}

// Returns the first start from `from` on that isn't blocked, or else `until`. What the job would
// hold if it started at `until`, and all that comes after, is taken to be free.
fn first_unblocked(
  calendar: Calendar,
  free: [Profile],
  shape: Shape,
  from: Time,
  until: Time,
) -> Time {
  proved require shape.is_in_range(free, until) and from <= until
  claim never panics
  claim terminates
  claim from <= result <= until
  claim every start in from..result { shape.is_blocked(calendar, free, start, until) }

  lead = shape.attended.from
  var start = from
  while start < until {
    // Each constraint pushes the start past those that it blocks, until they all agree.
    invariant start >= from
      and every other in from..min(start, until) { shape.is_blocked(calendar, free, other, until) }

    decreases until - start

    tried = start
    begins = calendar.earliest_start(start + lead, shape.attended.to - lead) else return until
    start = begins - lead
    for hold in shape.holds {
      if start >= until { return until }
      offset = hold.period.from
      ahead = Period { from: start + offset, to: until + offset }
      found = free[hold.resource].earliest_start(ahead, hold.period.to - offset, hold.amount)
      prove every other in start..found - offset {
        shape.is_blocked(calendar, free, other, until)
      } by {
        prove not free[hold.resource].has_room(
          other + offset,
          min(hold.period.to - offset, until - other),
          hold.amount,
        )
      }

      start = found - offset
    }

    if start == tried { return start }
  }

  until
}
