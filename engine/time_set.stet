// A set of times, which costs no more for a long stretch of them than for a short one.

import ./calendar { Period, Time }
import ./profile { Profile }

// The level is 1 at the times that are in the set, and 0 at the others.
pub type TimeSet { levels: Profile }

pub spec fn TimeSet.has(self, time: Int) -> Bool { @levels.level(time) > 0 }

pub fn TimeSet.all() -> TimeSet {
  claim every time: Time { result.has(time) }

  TimeSet { levels: Profile(1) }
}

pub fn TimeSet.add(edit self, period: Period) {
  claim every time: Time {
    @has(time) == ((old self).has(time) or period.from <= time < period.to)
  }

  // Looking is cheaper than writing, and the times are often there already.
  if @first_missing(period) < period.to { @levels.set(period, 1) }
}

pub fn TimeSet.remove(edit self, period: Period) {
  claim every time: Time {
    @has(time) == ((old self).has(time) and not (period.from <= time < period.to))
  }

  @levels.set(period, 0)
}

// Returns the first time of a period that's in the set, or else the period's end.
pub fn TimeSet.first(self, period: Period) -> Time {
  claim period.from <= result <= period.to
  claim every time in period.from..result { not @has(time) }

  @levels.earliest_start(period, 1, 1)
}

// Returns the first time of a period that isn't in the set, or else the period's end.
pub fn TimeSet.first_missing(self, period: Period) -> Time {
  claim period.from <= result <= period.to
  claim every time in period.from..result { @has(time) }

  @levels.next_shortage(period, 1)
}
