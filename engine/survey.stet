// Remembers which starts are blocked, so that a job's turn needn't search all of time again. Jobs
// of one shape are blocked at the same starts, and share what's known. A job that moves leaves
// vacancies, which go in one list for all shapes, and a survey catches up with them when it's used.

import ./calendar { Calendar, Period, Time }
import ./model { Job }
import ./profile { Amount, Profile }
import ./time_set { TimeSet }

// All that decides whether a job fits at a time, apart from its predecessors and its own calendar.
// Its periods are those that it would have if it started at 0.
pub data Shape { attended: Period, holds: List<Hold> }

pub data Hold { resource: Size, amount: Amount, period: Period }

pub spec fn Shape.is_of(self, job: Job) -> Bool {
  @attended.from == job.lead
    and @attended.to == job.lead + job.duration
    and @holds.size == job.needs.size
    and every at, need in job.needs {
      @holds[at].resource == need.resource
        and @holds[at].amount == need.amount
        and @holds[at].period.from == (if need.is_kept { 0 } else { job.lead })
        and @holds[at].period.to == (if need.is_kept { job.length() } else { @attended.to })
    }
}

// The resources exist, and a job could start at this time with no overflow.
pub spec fn Shape.is_in_range(self, free: [Profile], start: Int) -> Bool {
  start + @attended.to <= Int.max_value() and every hold in @holds {
    hold.resource < free.size and start + hold.period.to <= Int.max_value()
  }
}

// One more job of this shape couldn't have this start. It's outside the project's working time, or
// a resource is short at a time when the job would hold it.
pub spec fn Shape.is_blocked(self, calendar: Calendar, free: [Profile], start: Int) -> Bool {
  not @is_in_working_time(calendar, start) or any hold in @holds {
    any time: Time { hold.is_short(free, start, time) }
  }
}

// A job that's at `now` couldn't move back to this start. It would give up its own place, so only a
// shortage that comes before that place counts.
pub spec fn Shape.is_blocked_from(
  self,
  now: Int,
  calendar: Calendar,
  free: [Profile],
  start: Int,
) -> Bool {
  not @is_in_working_time(calendar, start) or any hold in @holds {
    any time: Time {
      hold.is_short(free, start, time) and time < now + hold.period.from
    }
  }
}

pub spec fn Shape.is_in_working_time(self, calendar: Calendar, start: Int) -> Bool {
  calendar.allows(start + @attended.from, @attended.to - @attended.from)
}

// A job with this start would hold the resource at this time, when there's too little of it.
pub spec fn Hold.is_short(self, free: [Profile], start: Int, time: Int) -> Bool {
  start + @period.from <= time < start + @period.to
    and @resource < free.size
    and free[@resource].level(time) < @amount
}

// A job that has moved used to hold a resource for a period.
pub data Vacancy { resource: Size, period: Period }

// A job that started at this time would use some of the vacancy.
pub spec fn Shape.would_use(self, vacancy: Vacancy, start: Int) -> Bool {
  any hold in @holds { hold.overlaps(vacancy, start) }
}

pub spec fn Hold.overlaps(self, vacancy: Vacancy, start: Int) -> Bool {
  @resource == vacancy.resource
    and start + @period.from < vacancy.period.to
    and vacancy.period.from < start + @period.to
}

pub data Survey {
  shape: Shape,
  // Every start, apart from those that were found to be blocked. An open one may be blocked too.
  open: TimeSet,
  // How many of the vacancies `open` allows for. The rest are the survey's backlog.
  vacancies_applied: Size,
  // With a longer backlog than this, it's quicker to start afresh than to catch up.
  max_backlog: Size,
}

// A start that isn't open is still blocked, unless it would use a vacancy of the backlog.
pub spec fn Survey.is_true(
  self,
  calendar: Calendar,
  free: [Profile],
  vacancies: [Vacancy],
) -> Bool {
  @vacancies_applied <= vacancies.size and every start: Time {
    if not @open.has(start) {
      @shape.is_blocked(calendar, free, start)
        or any at in @vacancies_applied..vacancies.size { @shape.would_use(vacancies[at], start) }
    }
  }
}

pub spec fn Survey.is_blank(self) -> Bool {
  @vacancies_applied == 0 and every start: Time { @open.has(start) }
}

// Returns a blank survey for each shape of job, and the number of each job's survey.
internal fn of_each_shape(jobs: [Job]) -> (List<Survey>, List<Size>) {
  proved require every job in jobs { job.length() <= Int.max_value() }
  claim never panics
  claim terminates
  claim every survey in result.0 { survey.is_blank() }
  claim result.1.size == jobs.size and every index, number in result.1 {
    number < result.0.size and result.0[number].shape.is_of(jobs[index])
  }

  // Looking at one vacancy takes about as long as searching past 32 jobs.
  max_backlog = 32 + jobs.size / 32
  var numbers = Map<Shape, Size>(), surveys = List<Survey>(), survey_of = List<Size>()
  for count, job in jobs {
    invariant every shape, number in numbers {
      number < surveys.size and surveys[number].shape == shape
    }

    invariant survey_of.size == count and every index, number in survey_of {
      number < surveys.size and surveys[number].shape.is_of(jobs[index])
    }

    shape = shape_of(job)
    number = numbers.get_or_insert(shape, surveys.size)
    if number == surveys.size {
      surveys.push(Survey { shape, open: TimeSet.all(), vacancies_applied: 0, max_backlog })
    }

    survey_of.push(number)
  }

  (surveys, survey_of)
}

fn shape_of(job: Job) -> Shape {
  claim result.is_of(job)

  holds = job.needs.map(need => {
    Hold { resource: need.resource, amount: need.amount, period: job.hold(need, 0) }
  })

  Shape { attended: Period { from: job.lead, to: job.lead + job.duration }, holds }
}

// For a job that's at `now`, returns `from` if it could move there, as far as the project's
// calendar and the resources go. Otherwise returns a later start, having passed only blocked ones.
internal fn Survey.advance(
  edit self,
  calendar: Calendar,
  free: [Profile],
  vacancies: [Vacancy],
  from: Time,
  now: Time,
) -> Time {
  proved require @is_true(calendar, free, vacancies)
    and @shape.is_in_range(free, now)
    and from < now
  claim never panics
  claim terminates
  claim @is_true(calendar, free, vacancies) and @shape == old @shape
  claim from <= result <= now
  claim every start in from..result { @shape.is_blocked_from(now, calendar, free, start) }

  // From `near` on, the job may have the use of its own place. Other jobs of its shape don't, so
  // what the survey knows of those starts doesn't apply.
  longest = @shape.longest_hold()
  near = now - longest
  if from >= near { return first_unblocked(calendar, free, @shape, from, now) }

  @catch_up(vacancies)
  next_open = @open.first(Period { from, to: near })
  if next_open > from { return next_open }

  // Searching beyond this stretch of open starts would go over what's known again. But the search
  // sees no shortage past its limit, so the limit has to cover all that these starts would hold.
  open_until = @open.first_missing(Period { from, to: near })
  found = first_unblocked(calendar, free, @shape, from, open_until + longest)
  @open.remove(Period { from, to: found })
  found
}

// Returns the longest time for which a job of this shape holds any one resource.
fn Shape.longest_hold(self) -> Time {
  claim every hold in @holds { hold.period.to - hold.period.from <= result }

  var longest: Time = 0
  for hold in @holds { longest = max(longest, hold.period.to - hold.period.from) }
  longest
}

// Opens each start that would use any of a vacancy in the backlog.
fn Survey.catch_up(edit self, vacancies: [Vacancy]) {
  proved require @vacancies_applied <= vacancies.size
  claim never panics
  claim terminates
  claim @shape == old @shape and @vacancies_applied == vacancies.size
  claim every start: Time {
    if not @open.has(start) {
      not (old self).open.has(start) and every at in old @vacancies_applied..vacancies.size {
        not @shape.would_use(vacancies[at], start)
      }
    }
  }

  if vacancies.size - @vacancies_applied > @max_backlog {
    @open = TimeSet.all()
    @vacancies_applied = vacancies.size
  }

  for count in @vacancies_applied..vacancies.size {
    vacancy = vacancies[count]
    spec before = @open
    for at, hold in @shape.holds {
      invariant every start: Time {
        if not @open.has(start) {
          not before.has(start)
            and every each in @shape.holds[..at] { not each.overlaps(vacancy, start) }
        }
      }

      if hold.resource != vacancy.resource { continue }
      from = max(vacancy.period.from - hold.period.to, 0)
      @open.add(Period { from, to: max(vacancy.period.to - hold.period.from, from) })
    }
  }

  @vacancies_applied = vacancies.size
}

// Returns the first start from `from` on that a job at `until` could move to, or else `until`. What
// that job holds, and all that comes after, is taken to be free.
fn first_unblocked(
  calendar: Calendar,
  free: [Profile],
  shape: Shape,
  from: Time,
  until: Time,
) -> Time {
  proved require shape.is_in_range(free, until) and from <= until
  claim never panics
  claim terminates
  claim from <= result <= until
  claim every start in from..result { shape.is_blocked_from(until, calendar, free, start) }

  lead = shape.attended.from
  var start = from
  while start < until {
    // Each constraint pushes the start past those that it blocks, until they all agree.
    invariant start >= from and every other in from..min(start, until) {
      shape.is_blocked_from(until, calendar, free, other)
    }

    decreases until - start

    tried = start
    begins = calendar.earliest_start(start + lead, shape.attended.to - lead) else return until
    start = begins - lead
    for hold in shape.holds {
      if start >= until { return until }
      offset = hold.period.from
      ahead = Period { from: start + offset, to: until + offset }
      found = free[hold.resource].earliest_start(ahead, hold.period.to - offset, hold.amount)
      prove every other in start..found - offset {
        shape.is_blocked_from(until, calendar, free, other)
      } by {
        prove not free[hold.resource].has_room(
          other + offset,
          min(hold.period.to - offset, until - other),
          hold.amount,
        )
      }

      start = found - offset
    }

    if start == tried { return start }
  }

  until
}
