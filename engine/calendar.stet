// Working time: when tasks may run.

part proofs/calendar

// A moment or a duration, in whatever unit the caller chooses. A schedule begins at 0.
pub type Time = Int where it >= 0

// The time from `from` up to, but not including, `to`.
pub data Period { from: Time, to: Time } where from <= to

pub type Calendar { pub readonly periods: List<Period> }
  claim are_apart(@periods)

// The periods are in order, with a break between each and the next.
spec fn are_apart(periods: [Period]) -> Bool {
  every j in 0..periods.size {
    every i in 0..j { periods[i].to < periods[j].from }
  }
}

// Makes a calendar from periods in any order. Those that touch or overlap become one.
pub fn Calendar.new(periods: [Period]) -> Calendar {
  claim result.is_same_as(periods)

  sorted = periods.sorted_by(period => period.from)
  var joined = List<Period>()
  for at, period in sorted {
    invariant are_apart(joined)
    invariant every each in joined {
      every later in sorted[at..] { each.from <= later.from }
    }

    invariant every time: Time { has_unit(joined, time) == has_unit(sorted[..at], time) }
    invariant every time: Time { has_instant(joined, time) == has_instant(sorted[..at], time) }

    if joined.last() is some(last) and period.from <= last.to {
      joined[joined.size - 1] = Period { from: last.from, to: max(last.to, period.to) }
    } else {
      joined.push(period)
    }
  }

  prove every time: Time { has_unit(joined, time) == has_unit(periods, time) }
  prove every time: Time { has_instant(joined, time) == has_instant(periods, time) }
  prove every start: Time, duration: Time {
    is_in_one(joined, start, duration) == is_working(periods, start, duration)
  } by {
    unbroken_work_is_in_one(joined, start, duration)
  }

  Calendar { periods: joined }
}

// Whether the unit of time that begins at `time` is in one of the periods.
pub spec fn has_unit(periods: [Period], time: Int) -> Bool {
  any period in periods { period.from <= time < period.to }
}

pub spec fn has_instant(periods: [Period], time: Int) -> Bool {
  any period in periods { period.from <= time <= period.to }
}

// Whether work is all in working time, given periods in any order that may touch or overlap. Work
// that takes no time may be on either end of a period.
pub spec fn is_working(periods: [Period], start: Int, duration: Int) -> Bool {
  has_instant(periods, start) and every time in start..start + duration { has_unit(periods, time) }
}

// The calendar allows just the work that these periods do.
pub spec fn Calendar.is_same_as(self, periods: [Period]) -> Bool {
  every start: Time, duration: Time {
    @allows(start, duration) == is_working(periods, start, duration)
  }
}

// Whether work can run without a break. Work that takes no time may be on either end of a period.
pub spec fn Calendar.allows(self, start: Int, duration: Int) -> Bool {
  any period in @periods { period.from <= start and start + duration <= period.to }
}

// Returns the first start that the calendar allows, at or after `ready`.
pub fn Calendar.earliest_start(self, ready: Time, duration: Time) -> Time? {
  claim if result is some(start) { start >= ready and @allows(start, duration) }
  claim every other: Time {
    if other >= ready and @allows(other, duration) { result is some(start) and start <= other }
  }

  for at in @count_ended_before(ready)..@periods.size {
    start = max(ready, @periods[at].from)
    if @periods[at].to - start >= duration { return start }
  }

  none
}

// Returns the end of the working period that a start is in.
internal fn Calendar.next_break(self, start: Time) -> Time {
  proved require @allows(start, 0)
  claim every duration: Time { @allows(start, duration) == (start + duration <= result) }
  claim any period in @periods { period.from <= start and period.to == result }

  @periods[@count_ended_before(start)].to
}

// Returns the calendar as it looks when time runs backward from `end`.
pub fn Calendar.mirrored(self, end: Time) -> Calendar {
  claim result.is_mirror_of(self, end)

  begun = @periods.filter(period => period.from <= end)
  flipped = begun.map(period => Period { from: end - min(period.to, end), to: end - period.from })

  // An instant t becomes end - t, so the unit that began at t now ends there.
  prove every time in 0..end {
    has_unit(flipped, end - 1 - time) == has_unit(@periods, time)
  }

  mirror = Calendar(flipped)
  prove every start: Time, duration: Time {
    if start + duration <= end {
      mirror.allows(end - start - duration, duration) == @allows(start, duration)
    }
  } by {
    unbroken_work_is_in_one(@periods, start, duration)
    flipped_work(flipped, @periods, end, end - start - duration, duration)
  }

  mirror
}

// Up to `end`, each calendar allows just the work that the other does, with time reversed.
pub spec fn Calendar.is_mirror_of(self, other: Calendar, end: Time) -> Bool {
  every start: Time, duration: Time {
    if start + duration <= end {
      @allows(end - start - duration, duration) == other.allows(start, duration)
    }
  }
}

fn Calendar.count_ended_before(self, time: Time) -> Size {
  claim result <= @periods.size
  claim every i, period in @periods { (i < result) == (period.to < time) }

  @periods.partition_point(period => period.to < time)
}
