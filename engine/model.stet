// A project with numbers in place of its ids and names, and what it takes for a schedule of one to
// be valid. A schedule is a list with the start of each job.

part proofs/model

import ./calendar { Calendar, Period, Time }
import ./profile { Amount, Profile }

pub data Need { resource: Size, amount: Amount, is_kept: Bool = false }

// One end of a precedence, and the least time between the first job's end and the second's start.
pub data Link { job: Size, wait: Time = 0 }

pub spec fn has_link(links: [Link], job: Int) -> Bool {
  any link in links { link.job == job }
}

pub spec fn count_links(links: [Link], job: Int) -> Int { links.count(link => link.job == job) }

// A task, once it has been numbered.
pub data Job {
  // The unattended time before the duration. Only a mirrored job has any.
  lead: Time = 0,
  duration: Time,
  // The unattended time after the duration.
  trail: Time = 0,
  predecessors: List<Link>,
  needs: List<Need>,
  calendar: Calendar,
}

// The time from a job's start to its end, which may be more than fits in an Int.
pub spec fn Job.length(self) -> Int { @lead + @duration + @trail }

pub fn Job.end(self, start: Time) -> Time { start + @lead + @duration + @trail }

// Returns how long after its start a job begins to hold what it needs.
pub fn Job.hold_offset(self, need: Need) -> Time {
  if need.is_kept { 0 } else { @lead }
}

// Returns how long a job holds what it needs.
pub fn Job.hold_time(self, need: Need) -> Time {
  if need.is_kept { @end(0) } else { @duration }
}

// Returns the period in which a job holds what it needs.
pub fn Job.hold(self, need: Need, start: Time) -> Period {
  from = start + @hold_offset(need)
  Period { from, to: from + @hold_time(need) }
}

// Returns the start that makes a job end at a time, unless it's too long for that.
pub fn Job.start_for(self, end: Time) -> Time? {
  claim if @length() <= end {
    result is some(start) and start == end - @length()
  } else {
    result is none
  }

  Time.of(i128(end) - @lead - @duration - @trail)
}

pub data Model { horizon: Time, calendar: Calendar, capacities: List<Profile>, jobs: List<Job> }
  where jobs.all(job => job.is_well_formed(jobs.size, capacities.size))

// A job only refers to jobs and resources that exist, and has one need at most for each resource.
fn Job.is_well_formed(self, job_count: Size, resource_count: Size) -> Bool {
  claim never panics
  claim result
    == ((every before in @predecessors { before.job < job_count }) and every j, need in @needs {
      need.resource < resource_count and every i in 0..j { @needs[i].resource != need.resource }
    })

  if @predecessors.any(before => before.job >= job_count) { return false }
  for at, need in @needs {
    if need.resource >= resource_count { return false }
    if @needs[..at].any(earlier => earlier.resource == need.resource) { return false }
  }

  true
}

// Returns, for each job, the jobs that wait for it.
pub fn Model.successors(self) -> List<List<Link>> {
  claim @has_successors(result)

  var successors = List.filled(@jobs.size, List<Link>())
  for index, job in @jobs {
    for at, before in job.predecessors {
      invariant every first, list in successors {
        every next: Size {
          count_links(list, next)
            == if next < index {
              count_links(@jobs[next].predecessors, first)
            } else if next == index {
              count_links(job.predecessors[..at], first)
            } else {
              0
            }
        }
      }

      successors[before.job].push(Link { job: index, wait: before.wait })
    }
  }

  successors
}

// A job is listed as another's successor as many times as it lists that one as a predecessor,
// and with the same waits.
pub spec fn Model.has_successors(self, successors: [List<Link>]) -> Bool {
  successors.size == @jobs.size
    and (every first, list in successors {
      (every next in list {
        next.job < @jobs.size and has_wait(@jobs[next.job].predecessors, first, next.wait)
      })
        and every next, job in @jobs {
          count_links(list, next) == count_links(job.predecessors, first)
        }
    })
    and every next, job in @jobs {
      every before in job.predecessors { has_wait(successors[before.job], next, before.wait) }
    }
}

spec fn has_wait(links: [Link], job: Int, wait: Time) -> Bool {
  any link in links { link.job == job and link.wait == wait }
}

// Every job begins with its duration, as a task does.
pub spec fn Model.runs_forward(self) -> Bool {
  every job in @jobs { job.lead == 0 }
}

// Returns the model with the latest horizon that there is. Its calendars and capacities stay.
pub fn Model.lifted(self) -> Model { Model { ..self, horizon: Int.max_value() } }

// Returns the model as it looks when time runs backward from `end`. Starting a job as early as
// possible there means ending it as late as possible here.
pub fn Model.mirrored(self, end: Time) -> Model {
  claim result.horizon == end and result.is_mirror_of(self, end)

  var jobs = List<Job>()
  lists = @successors()
  spec all = lists
  for index, successors in take lists {
    invariant jobs.size == index
    invariant every at, each in jobs {
      each.predecessors == all[at] and each.is_mirror_of(@jobs[at], end)
    }

    job = @jobs[index]
    calendar = job.calendar.mirrored(end)
    jobs.push(Job {
      lead: job.trail,
      duration: job.duration,
      trail: job.lead,
      predecessors: successors,
      needs: job.needs,
      calendar,
    })
  }

  capacities = @capacities.map(capacity => capacity.mirrored(end))
  Model { horizon: end, calendar: @calendar.mirrored(end), capacities, jobs }
}

// Up to `end`, the two models have the same constraints, with time reversed.
pub spec fn Model.is_mirror_of(self, other: Model, end: Time) -> Bool {
  @calendar.is_mirror_of(other.calendar, end)
    and @capacities.size == other.capacities.size
    and (every resource, capacity in @capacities {
      capacity.is_mirror_of(other.capacities[resource], end)
    })
    and @jobs.size == other.jobs.size
    and (every index, job in @jobs { job.is_mirror_of(other.jobs[index], end) })
    and @reverses(other)
    and other.reverses(self)
}

pub spec fn Job.is_mirror_of(self, other: Job, end: Time) -> Bool {
  @lead == other.trail
    and @duration == other.duration
    and @trail == other.lead
    and @needs == other.needs
    and @calendar.is_mirror_of(other.calendar, end)
}

// Each precedence here is one of the other model's, turned round.
pub spec fn Model.reverses(self, other: Model) -> Bool {
  @jobs.size == other.jobs.size and every index, job in @jobs {
    every before in job.predecessors {
      has_wait(other.jobs[before.job].predecessors, index, before.wait)
    }
  }
}

// The same schedule, as it looks when time runs backward from `end`.
pub spec fn Model.flipped(self, starts: [Time], end: Time) -> [Time] {
  claim result.size == @jobs.size
  claim if @ends_by(starts, end) {
    every index, start in result { start == end - starts[index] - @jobs[index].length() }
  }

  range_list(0, @jobs.size)
    .map(index => Time(max(end - (starts.get(index) else 0) - @jobs[index].length(), 0)))
}

// Returns the time at which the last job ends.
pub fn Model.finish(self, starts: [Time]) -> Time {
  require starts.size == @jobs.size
  claim @finishes_at(starts, result)

  var finish = 0
  for index, job in @jobs { finish = max(finish, job.end(starts[index])) }
  finish
}

// The definitions below say what SPEC.md's constraints mean. Only claims use them.

pub spec fn Model.is_valid(self, starts: [Time]) -> Bool {
  @keeps_to_working_time(starts) and @keeps_precedences(starts) and @keeps_to_capacities(starts)
}

pub spec fn Model.keeps_to_working_time(self, starts: [Time]) -> Bool {
  starts.size == @jobs.size
    and every index, job in @jobs { @is_in_working_time(job, starts[index]) }
}

pub spec fn Model.keeps_precedences(self, starts: [Time]) -> Bool {
  starts.size == @jobs.size and every index, job in @jobs {
    every before in job.predecessors {
      starts[before.job] + @jobs[before.job].length() + before.wait <= starts[index]
    }
  }
}

pub spec fn Model.keeps_to_capacities(self, starts: [Time]) -> Bool {
  every resource, capacity in @capacities {
    every time: Time { @load(starts, resource, time) <= capacity.level(time) }
  }
}

pub spec fn Model.ends_by(self, starts: [Time], time: Int) -> Bool {
  starts.size == @jobs.size and every index, job in @jobs { starts[index] + job.length() <= time }
}

pub spec fn Model.finishes_at(self, starts: [Time], time: Int) -> Bool {
  @ends_by(starts, time)
    and (time == 0 or any index, job in @jobs { starts[index] + job.length() == time })
}

pub spec fn Model.is_in_working_time(self, job: Job, start: Int) -> Bool {
  start + job.length() <= @horizon
    and @calendar.allows(start + job.lead, job.duration)
    and job.calendar.allows(start + job.lead, job.duration)
}

// How much of a resource all the jobs are using at a time.
pub spec fn Model.load(self, starts: [Time], resource: Int, time: Int) -> Int {
  range_list(0, @jobs.size).sum(index => @jobs[index].use(starts.get(index), resource, time))
}

// How much of a resource a job is using at a time. A job with no start uses nothing.
pub spec fn Job.use(self, start: Time?, resource: Int, time: Int) -> Int {
  claim result >= 0

  from = start else return 0
  if @is_attended(from, time) { return demand(@needs, resource) }
  if from <= time < from + @length() { kept(@needs, resource) } else { 0 }
}

// Whether a time is in a job's duration.
pub spec fn Job.is_attended(self, start: Int, time: Int) -> Bool {
  start + @lead <= time < start + @lead + @duration
}

// Whether a job is holding what it needs at a time.
pub spec fn Job.holds(self, need: Need, start: Int, time: Int) -> Bool {
  if need.is_kept { start <= time < start + @length() } else { @is_attended(start, time) }
}

pub spec fn kept(needs: [Need], resource: Int) -> Int {
  claim 0 <= result <= demand(needs, resource)

  needs.sum(need => if need.resource == resource and need.is_kept { need.amount } else { 0 })
}

pub spec fn demand(needs: [Need], resource: Int) -> Int {
  claim result >= 0

  needs.sum(need => if need.resource == resource { need.amount } else { 0 })
}
