// A level that changes over time, such as a resource's capacity or what's free of it.

import ./calendar { Calendar, Period, Time, has_unit }

pub type Amount = Int where it >= 0

// A level holds until the next step, and the last one holds forever. Storing only the changes makes
// a long horizon cost no more than a short one.
pub data Step { from: Time, level: Amount }

// A step is *spare* if it has the same level as the one before. No answer depends on whether there
// are any, but speed does, so a profile treats them in one of two ways.
type Spares =
  // A search crosses a fully booked stretch at once. This suits bookings that only pile up.
  | dropped
  // A new step takes the place of the next spare one, and so needn't move all the later steps. This
  // suits bookings that keep moving a little.
  | kept

pub type Profile { pub readonly steps: List<Step>, spares: Spares = :dropped }
  claim are_in_order(@steps)

spec fn are_in_order(steps: [Step]) -> Bool {
  steps.size > 0 and steps[0].from == 0 and every j in 0..steps.size {
    every i in 0..j { steps[i].from < steps[j].from }
  }
}

// The level at a time is that of the last step that has begun.
spec fn level_in(steps: [Step], time: Int) -> Int {
  claim 0 <= result <= Int.max_value()

  last = steps.last() else return 0
  if last.from <= time { last.level } else { level_in(steps[..steps.size - 1], time) }
}

spec fn covers(steps: [Step], at: Int, time: Int) -> Bool {
  0 <= at < steps.size
    and steps[at].from <= time
    and (at + 1 == steps.size or time < steps[at + 1].from)
}

proof fn level_is_of_step(steps: [Step], at: Int, time: Int) {
  require are_in_order(steps)

  about level_in(steps, time), steps[at]
  claim if covers(steps, at, time) { level_in(steps, time) == steps[at].level }
}

spec fn step_at(steps: [Step], time: Int) -> Int {
  claim if are_in_order(steps) and time >= 0 {
    covers(steps, result, time) and level_in(steps, time) == steps[result].level
  }

  last = steps.last() else return 0
  if last.from <= time { steps.size - 1 } else { step_at(steps[..steps.size - 1], time) }
}

pub spec fn Profile.level(self, time: Int) -> Int { level_in(@steps, time) }

pub spec fn Profile.has_room(self, start: Int, duration: Int, amount: Int) -> Bool {
  every time in start..start + duration { @level(time) >= amount }
}

// The area under the profile, from 0 to `end`.
pub spec fn Profile.supply(self, end: Int) -> Int { range_list(0, end).sum(time => @level(time)) }

pub fn Profile.new(level: Amount) -> Profile {
  claim every time: Time { result.level(time) == level }

  Profile { steps: [Step { from: 0, level }] }
}

// Has the profile keep its spare steps from now on.
pub fn Profile.keep_spare_steps(edit self) {
  claim @steps == old @steps

  @spares = :kept
}

// Replaces the level for a period.
pub fn Profile.set(edit self, period: Period, level: Amount) {
  claim every time: Time {
    @level(time) == if period.from <= time < period.to { level } else { (old self).level(time) }
  }

  if period.from == period.to { return }
  first = @split(period.from)
  end = @split(period.to)
  spec before = @steps
  @steps[first].level = level
  @steps.remove_range(first + 1, end)

  prove every time: Time {
    level_in(@steps, time)
      == if period.from <= time < period.to { level } else { level_in(before, time) }
  } by {
    spec was = step_at(before, time)
    prove covers(@steps, if was < end { min(was, first) } else { was - (end - first - 1) }, time)
  }

  @drop_if_spare(first + 1)
  @drop_if_spare(first)
}

// Sets the level to 0 outside a calendar's periods.
pub fn Profile.close_in_breaks(edit self, calendar: Calendar) {
  claim every time in 0..Int.max_value() {
    @level(time) == if has_unit(calendar.periods, time) { (old self).level(time) } else { 0 }
  }

  var break_start = 0
  for at, period in calendar.periods {
    invariant break_start == if at == 0 { 0 } else { calendar.periods[at - 1].to }
    invariant every time: Time {
      @level(time)
        == if time >= break_start or has_unit(calendar.periods, time) {
          (old self).level(time)
        } else {
          0
        }
    }

    @set(Period { from: break_start, to: period.from }, 0)
    break_start = period.to
  }

  @set(Period { from: break_start, to: Int.max_value() }, 0)
}

// Takes an amount away for a period.
internal fn Profile.reserve(edit self, period: Period, amount: Amount) {
  proved require @has_room(period.from, period.to - period.from, amount)
  claim every time: Time {
    @level(time)
      == (old self).level(time) - if period.from <= time < period.to { amount } else { 0 }
  }

  @add(period, -amount)
}

// Gives an amount back for a period.
internal fn Profile.release(edit self, period: Period, amount: Amount) {
  proved require every time in period.from..period.to { @level(time) + amount <= Int.max_value() }
  claim every time: Time {
    @level(time)
      == (old self).level(time) + if period.from <= time < period.to { amount } else { 0 }
  }

  @add(period, amount)
}

fn Profile.add(edit self, period: Period, change: Int) {
  proved require every time in period.from..period.to {
    0 <= @level(time) + change <= Int.max_value()
  }

  claim every time: Time {
    @level(time)
      == (old self).level(time) + if period.from <= time < period.to { change } else { 0 }
  }

  first = @split(period.from)
  end = @split(period.to)
  spec before = @steps
  for at in first..end {
    invariant every i, step in @steps {
      step.from == before[i].from
        and step.level == before[i].level + if first <= i < at { change } else { 0 }
    }

    @steps[at].level += change
  }

  prove every time: Time {
    level_in(@steps, time)
      == level_in(before, time) + if period.from <= time < period.to { change } else { 0 }
  } by {
    prove covers(@steps, step_at(before, time), time)
  }

  @drop_if_spare(end)
  @drop_if_spare(first)
}

// Returns the first start in a period from which the amount is there for long enough, or else the
// period's end. The amount is taken to be there after the period.
pub fn Profile.earliest_start(self, period: Period, duration: Time, amount: Amount) -> Time {
  claim period.from <= result <= period.to
  claim @has_room(result, min(duration, period.to - result), amount)
  claim every start in period.from..result {
    not @has_room(start, min(duration, period.to - start), amount)
  }

  if duration == 0 { return period.from }
  var start = period.from
  for at in @find(period.from)..@steps.size {
    invariant at < @steps.size or @has_room(start, duration, amount)
    invariant if at < @steps.size {
      every time in start..@steps[at].from { @level(time) >= amount }
    }

    step = @steps[at]
    if step.from - start >= duration { break }
    if step.level >= amount { continue }
    next = @steps.get(at + 1)?.from else period.to
    prove every other in start..min(next, period.to) {
      step.from >= period.to or not @has_room(other, min(duration, period.to - other), amount)
    } by {
      prove @level(max(other, step.from)) < amount
    }

    // This shortage either lasts for the rest of the period, or only begins after it.
    if next >= period.to {
      return if step.from < period.to { period.to } else { start }
    }

    start = next
  }

  start
}

// Returns the first time in a period when the level is below an amount, or else the period's end.
pub fn Profile.next_shortage(self, period: Period, amount: Amount) -> Time {
  claim period.from <= result <= period.to
  claim @has_room(period.from, result - period.from, amount)

  var reached = period.from
  for at in @find(period.from)..@steps.size {
    invariant reached == period.to or covers(@steps, at, reached)

    if reached == period.to or @steps[at].level < amount { break }
    reached = min(@steps.get(at + 1)?.from else period.to, period.to)
  }

  reached
}

// Returns the first time by which the supply covers some work, unless that's after the horizon.
pub fn Profile.time_to_supply(self, work: i128, horizon: Time) -> Time? {
  claim every end: Time {
    if end <= horizon and @supply(end) >= work { result is some(time) and time <= end }
  }

  if work <= 0 { return 0 }
  var left = work, reached: Time = 0
  for at, step in @steps {
    invariant left > 0 and left == work - @supply(reached)
    invariant reached == if at < @steps.size { min(@steps[at].from, horizon) } else { horizon }
    invariant every end in 0..=reached { @supply(end) < work }

    if reached == horizon { return none }
    step_end = min(@steps.get(at + 1)?.from else horizon, horizon)
    prove every end in reached..=step_end {
      @supply(end) == @supply(reached) + step.level * (end - reached)
    }

    supplied = i128(step.level) * (step_end - reached)
    if supplied >= left { return reached + Int((left - 1) / step.level) + 1 }
    left -= supplied
    reached = step_end
  }

  none
}

// Returns the profile as it looks when time runs backward from `end`, with nothing after that.
pub fn Profile.mirrored(self, end: Time) -> Profile {
  claim result.is_mirror_of(self, end)

  var mirror = Profile(0), reached = 0
  for at, step in reverse @steps {
    invariant reached == if at < @steps.size { max(end - @steps[at].from, 0) } else { 0 }
    invariant every time in 0..reached { mirror.level(time) == @level(end - 1 - time) }

    if step.from >= end { continue }
    mirror.set(Period { from: reached, to: end - step.from }, step.level)
    reached = end - step.from
  }

  mirror
}

pub spec fn Profile.is_mirror_of(self, other: Profile, end: Time) -> Bool {
  every time in 0..end { @level(time) == other.level(end - 1 - time) }
}

// Returns the index of the step that a time is in.
fn Profile.find(self, time: Time) -> Size {
  claim covers(@steps, result, time)

  @steps.partition_point(step => step.from <= time) - 1
}

// Makes a step begin at a time, and returns its index.
fn Profile.split(edit self, time: Time) -> Size {
  claim result < @steps.size and @steps[result].from == time
  claim every i, step in old @steps {
    if step.from <= time { i <= result and @steps[i] == step }
  }

  claim every other: Time { @level(other) == (old self).level(other) }

  at = @find(time)
  if @steps[at].from == time { return at }
  step = Step { from: time, level: @steps[at].level }
  spare = @next_spare(at + 1)
  if spare < @steps.size {
    for i in reverse at + 1..spare { @steps[i + 1] = @steps[i] }
    @steps[at + 1] = step
  } else {
    @steps.insert(at + 1, step)
  }

  prove every other: Time { level_in(@steps, other) == level_in(old @steps, other) } by {
    spec was = step_at(old @steps, other)
    prove covers(@steps, if other < time or was >= spare { was } else { was + 1 }, other)
  }

  at + 1
}

// Returns the index of the first spare step from one on, or else the number of steps.
fn Profile.next_spare(self, from: Size) -> Size {
  require 0 < from <= @steps.size
  claim from <= result <= @steps.size
  claim result == @steps.size or @steps[result].level == @steps[result - 1].level

  if @spares is :dropped { return @steps.size }
  var at = from
  while at < @steps.size and @steps[at].level != @steps[at - 1].level { at += 1 }
  at
}

// Removes a step if it's spare, unless the profile keeps those.
fn Profile.drop_if_spare(edit self, at: Size) {
  claim every time: Time { @level(time) == (old self).level(time) }

  if @spares is :dropped and 0 < at < @steps.size and @steps[at - 1].level == @steps[at].level {
    _ = @steps.remove(at)
    prove every time: Time { level_in(@steps, time) == level_in(old @steps, time) } by {
      spec was = step_at(old @steps, time)
      prove covers(@steps, if was < at { was } else { was - 1 }, time)
    }
  }
}
