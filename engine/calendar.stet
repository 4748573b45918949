// Working time: when tasks may run.

// A moment or a duration, in whatever unit the caller chooses. A schedule begins at 0.
pub type Time = Int where it >= 0

// The time from `from` up to, but not including, `to`.
pub data Period { from: Time, to: Time } where from <= to

pub type Calendar { pub readonly periods: List<Period> }
  claim are_apart(@periods)

// The periods are in order, with a break between each and the next.
spec fn are_apart(periods: [Period]) -> Bool {
  every j in 0..periods.size {
    every i in 0..j { periods[i].to < periods[j].from }
  }
}

// Makes a calendar from periods in any order. Those that touch or overlap become one.
pub fn Calendar.new(periods: [Period]) -> Calendar {
  var joined = List<Period>()
  for period in periods.sorted_by(period => period.from) {
    if joined.last() is some(last) and period.from <= last.to {
      joined[joined.size - 1] = Period { from: last.from, to: max(last.to, period.to) }
    } else {
      joined.push(period)
    }
  }

  Calendar { periods: joined }
}

// Whether work can run without a break. Work that takes no time may be on either end of a period.
pub spec fn Calendar.allows(self, start: Int, duration: Int) -> Bool {
  any period in @periods { period.from <= start and start + duration <= period.to }
}

// Returns the first start that the calendar allows, at or after `ready`.
pub fn Calendar.earliest_start(self, ready: Time, duration: Time) -> Time? {
  claim if result is some(start) { start >= ready and @allows(start, duration) }
  claim every other: Time {
    if other >= ready and @allows(other, duration) { result is some(start) and start <= other }
  }

  for at in @count_ended_before(ready)..@periods.size {
    start = max(ready, @periods[at].from)
    if @periods[at].to - start >= duration { return start }
  }

  none
}

// Returns the end of the working period that a start is in.
pub fn Calendar.next_break(self, start: Time) -> Time {
  proved require @allows(start, 0)
  claim every duration: Time { @allows(start, duration) == (start + duration <= result) }
  claim any period in @periods { period.from <= start and period.to == result }

  @periods[@count_ended_before(start)].to
}

// Returns the calendar as it looks when time runs backward from `end`.
pub fn Calendar.mirrored(self, end: Time) -> Calendar {
  begun = @periods.filter(period => period.from <= end)
  Calendar(begun.map(period => Period { from: end - min(period.to, end), to: end - period.from }))
}

fn Calendar.count_ended_before(self, time: Time) -> Size {
  claim result <= @periods.size
  claim every i, period in @periods { (i < result) == (period.to < time) }

  @periods.partition_point(period => period.to < time)
}
