// How much there is of one resource, over time.

import ./calendar { Calendar, Period, Time, has_unit }

pub type Amount = Int where it >= 0

// A level holds until the next step, and the last one holds forever. Storing only the changes makes
// a long horizon cost no more than a short one.
pub data Step { from: Time, level: Amount }

pub type Profile { pub readonly steps: List<Step>, keeps_spares: Bool = false }
  claim are_in_order(@steps)

spec fn are_in_order(steps: [Step]) -> Bool {
  steps.size > 0 and steps[0].from == 0 and every j in 0..steps.size {
    every i in 0..j { steps[i].from < steps[j].from }
  }
}

// The level at a time is that of the last step that has begun.
spec fn level_in(steps: [Step], time: Int) -> Int {
  claim 0 <= result <= Int.max_value()

  last = steps.last() else return 0
  if last.from <= time { last.level } else { level_in(steps[..steps.size - 1], time) }
}

spec fn covers(steps: [Step], at: Int, time: Int) -> Bool {
  0 <= at < steps.size
    and steps[at].from <= time
    and (at + 1 == steps.size or time < steps[at + 1].from)
}

proof fn level_is_of_step(steps: [Step], at: Int, time: Int) {
  require are_in_order(steps)

  about level_in(steps, time), steps[at]
  claim if covers(steps, at, time) { level_in(steps, time) == steps[at].level }
}

spec fn step_at(steps: [Step], time: Int) -> Int {
  claim if are_in_order(steps) and time >= 0 {
    covers(steps, result, time) and level_in(steps, time) == steps[result].level
  }

  last = steps.last() else return 0
  if last.from <= time { steps.size - 1 } else { step_at(steps[..steps.size - 1], time) }
}

pub spec fn Profile.level(self, time: Int) -> Int { level_in(@steps, time) }

pub spec fn Profile.has_room(self, start: Int, duration: Int, amount: Int) -> Bool {
  every time in start..start + duration { @level(time) >= amount }
}

// The area under the profile, from 0 to `end`.
pub spec fn Profile.supply(self, end: Int) -> Int { range_list(0, end).sum(time => @level(time)) }

pub fn Profile.new(level: Amount) -> Profile {
  claim every time: Time { result.level(time) == level }

  Profile { steps: [Step { from: 0, level }] }
}

// From now on, a step that changes nothing is kept as a spare, for a new step nearby to use. Adding
// or removing one moves all the later steps, which is too slow if bookings keep moving a little.
pub fn Profile.keep_spare_steps(edit self) {
  claim @steps == old @steps

  @keeps_spares = true
}

// Replaces the level for a period.
pub fn Profile.set(edit self, period: Period, level: Amount) {
  claim every time: Time {
    @level(time) == if period.from <= time < period.to { level } else { (old self).level(time) }
  }

  if period.from == period.to { return }
  first = @split(period.from)
  end = @split(period.to)
  spec before = @steps
  @steps[first].level = level
  @steps.remove_range(first + 1, end)

  prove every time: Time {
    level_in(@steps, time)
      == if period.from <= time < period.to { level } else { level_in(before, time) }
  } by {
    spec was = step_at(before, time)
    prove covers(@steps, if was < end { min(was, first) } else { was - (end - first - 1) }, time)
  }

  @join(first + 1)
  @join(first)
}

// Sets the level to 0 outside a calendar's periods.
pub fn Profile.close_in_breaks(edit self, calendar: Calendar) {
  claim every time in 0..Int.max_value() {
    @level(time) == if has_unit(calendar.periods, time) { (old self).level(time) } else { 0 }
  }

  var break_start = 0
  for at, period in calendar.periods {
    invariant break_start == if at == 0 { 0 } else { calendar.periods[at - 1].to }
    invariant every time: Time {
      @level(time)
        == if time >= break_start or has_unit(calendar.periods, time) {
          (old self).level(time)
        } else {
          0
        }
    }

    @set(Period { from: break_start, to: period.from }, 0)
    break_start = period.to
  }

  @set(Period { from: break_start, to: Int.max_value() }, 0)
}

// Takes an amount away for a period.
internal fn Profile.reserve(edit self, period: Period, amount: Amount) {
  proved require @has_room(period.from, period.to - period.from, amount)
  claim every time: Time {
    @level(time)
      == (old self).level(time) - if period.from <= time < period.to { amount } else { 0 }
  }

  @add(period, -amount)
}

// Gives an amount back for a period.
internal fn Profile.release(edit self, period: Period, amount: Amount) {
  proved require every time in period.from..period.to { @level(time) + amount <= Int.max_value() }
  claim every time: Time {
    @level(time)
      == (old self).level(time) + if period.from <= time < period.to { amount } else { 0 }
  }

  @add(period, amount)
}

fn Profile.add(edit self, period: Period, change: Int) {
  proved require every time in period.from..period.to {
    0 <= @level(time) + change <= Int.max_value()
  }

  claim every time: Time {
    @level(time)
      == (old self).level(time) + if period.from <= time < period.to { change } else { 0 }
  }

  first = @split(period.from)
  end = @split(period.to)
  spec before = @steps
  for at in first..end {
    invariant every i, step in @steps {
      step.from == before[i].from
        and step.level == before[i].level + if first <= i < at { change } else { 0 }
    }

    @steps[at].level += change
  }

  prove every time: Time {
    level_in(@steps, time)
      == level_in(before, time) + if period.from <= time < period.to { change } else { 0 }
  } by {
    prove covers(@steps, step_at(before, time), time)
  }

  @join(end)
  @join(first)
}

// Returns the first start, at or after `ready`, from which the amount is there for long enough.
pub fn Profile.earliest_start(self, ready: Time, duration: Time, amount: Amount) -> Time? {
  claim if result is some(start) { start >= ready and @has_room(start, duration, amount) }
  claim every other: Time {
    if other >= ready and @has_room(other, duration, amount) {
      result is some(start) and start <= other
    }
  }

  var start = ready
  for at in @find(ready)..@steps.size {
    invariant at < @steps.size or @has_room(start, duration, amount)
    invariant if at < @steps.size {
      every time in start..@steps[at].from { @level(time) >= amount }
    }

    invariant every other: Time {
      if other >= ready and @has_room(other, duration, amount) { start <= other }
    }

    step = @steps[at]
    if max(step.from, start) - start >= duration { break }
    if step.level < amount {
      prove every other: Time {
        if other >= start and (at + 1 == @steps.size or other < @steps[at + 1].from) {
          not @has_room(other, duration, amount)
        }
      } by {
        prove @level(max(other, step.from)) < amount
      }

      start = (try @steps.get(at + 1)).from
    }
  }

  start
}

// Like `earliest_start`, but only looks within a period, and takes the amount to be there after it.
pub fn Profile.earliest_start_in(self, period: Period, duration: Time, amount: Amount) -> Time {
  claim period.from <= result <= period.to
  claim every start in period.from..result {
    not @has_room(start, min(duration, period.to - start), amount)
  }

  var start = period.from
  for at in @find(period.from)..@steps.size {
    step = @steps[at]
    if step.from >= period.to or max(step.from, start) - start >= duration { break }
    if step.level >= amount { continue }
    next = min(@steps.get(at + 1)?.from else period.to, period.to)
    prove every other in start..next {
      not @has_room(other, min(duration, period.to - other), amount)
    } by {
      prove @level(max(other, step.from)) < amount
    }

    start = next
  }

  start
}

// Returns the first time in a period when the level is below an amount, or else the period's end.
pub fn Profile.next_shortage(self, period: Period, amount: Amount) -> Time {
  claim period.from <= result <= period.to
  claim @has_room(period.from, result - period.from, amount)

  var reached = period.from
  for at in @find(period.from)..@steps.size {
    invariant reached == period.to or covers(@steps, at, reached)

    if reached == period.to or @steps[at].level < amount { break }
    reached = min(@steps.get(at + 1)?.from else period.to, period.to)
  }

  reached
}

// Returns the first time by which the supply covers some work, unless that's after the horizon.
pub fn Profile.time_to_supply(self, work: i128, horizon: Time) -> Time? {
  claim every end: Time {
    if end <= horizon and @supply(end) >= work { result is some(time) and time <= end }
  }

  if work <= 0 { return 0 }
  var left = work, reached: Time = 0
  for at, step in @steps {
    invariant left > 0 and left == work - @supply(reached)
    invariant reached == if at < @steps.size { min(@steps[at].from, horizon) } else { horizon }
    invariant every end in 0..=reached { @supply(end) < work }

    if reached == horizon { return none }
    step_end = min(@steps.get(at + 1)?.from else horizon, horizon)
    prove every end in reached..=step_end {
      @supply(end) == @supply(reached) + step.level * (end - reached)
    }

    supplied = i128(step.level) * (step_end - reached)
    if supplied >= left { return reached + Int((left - 1) / step.level) + 1 }
    left -= supplied
    reached = step_end
  }

  none
}

// Returns the profile as it looks when time runs backward from `end`, with nothing after that.
pub fn Profile.mirrored(self, end: Time) -> Profile {
  claim result.is_mirror_of(self, end)

  var mirror = Profile(0), reached = 0
  for at, step in reverse @steps {
    invariant reached == if at < @steps.size { max(end - @steps[at].from, 0) } else { 0 }
    invariant every time in 0..reached { mirror.level(time) == @level(end - 1 - time) }

    if step.from >= end { continue }
    mirror.set(Period { from: reached, to: end - step.from }, step.level)
    reached = end - step.from
  }

  mirror
}

pub spec fn Profile.is_mirror_of(self, other: Profile, end: Time) -> Bool {
  every time in 0..end { @level(time) == other.level(end - 1 - time) }
}

// Returns the index of the step that a time is in.
fn Profile.find(self, time: Time) -> Size {
  claim covers(@steps, result, time)

  @steps.partition_point(step => step.from <= time) - 1
}

// Makes a step begin at a time, and returns its index.
fn Profile.split(edit self, time: Time) -> Size {
  claim result < @steps.size and @steps[result].from == time
  claim every i, step in old @steps {
    if step.from <= time { i <= result and @steps[i] == step }
  }

  claim every other: Time { @level(other) == (old self).level(other) }

  at = @find(time)
  if @steps[at].from == time { return at }
  step = Step { from: time, level: @steps[at].level }
  spare = @next_spare(at + 1)
  if spare < @steps.size {
    for i in reverse at + 1..spare { @steps[i + 1] = @steps[i] }
    @steps[at + 1] = step
  } else {
    @steps.insert(at + 1, step)
  }

  prove every other: Time { level_in(@steps, other) == level_in(old @steps, other) } by {
    spec was = step_at(old @steps, other)
    prove covers(@steps, if other < time or was >= spare { was } else { was + 1 }, other)
  }

  at + 1
}

// Returns the index of the first spare step from one on, or else the number of steps.
fn Profile.next_spare(self, from: Size) -> Size {
  require 0 < from <= @steps.size
  claim from <= result <= @steps.size
  claim result == @steps.size or @steps[result].level == @steps[result - 1].level

  if not @keeps_spares { return @steps.size }
  var at = from
  while at < @steps.size and @steps[at].level != @steps[at - 1].level { at += 1 }
  at
}

// Removes a step that changes nothing, so that a search crosses a fully booked stretch at once.
fn Profile.join(edit self, at: Size) {
  claim every time: Time { @level(time) == (old self).level(time) }

  if not @keeps_spares and 0 < at < @steps.size and @steps[at - 1].level == @steps[at].level {
    _ = @steps.remove(at)
    prove every time: Time { level_in(@steps, time) == level_in(old @steps, time) } by {
      spec was = step_at(old @steps, time)
      prove covers(@steps, if was < at { was } else { was - 1 }, time)
    }
  }
}
