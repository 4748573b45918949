import /tests/helpers/common { period }

type SmallNumber = Int where 0 <= it <= 8

test "work waits until there's enough for all of its duration" {
  var crew = Profile(3)
  crew.reserve(period(2, 4), 2)
  expect crew.earliest_start(period(0, 99), 2, 2) == 0
  expect crew.earliest_start(period(0, 99), 3, 2) == 4
  expect crew.earliest_start(period(0, 99), 3, 1) == 0
  expect crew.earliest_start(period(0, 99), 1, 4) == 99
}

test "a shortage after the period doesn't count" {
  var crew = Profile(1)
  crew.reserve(period(4, 6), 1)
  expect crew.earliest_start(period(2, 4), 3, 1) == 2
  expect crew.earliest_start(period(2, 5), 3, 1) == 5
}

test "work that takes no time needs nothing" {
  expect Profile(0).earliest_start(period(5, 99), 0, 1) == 5
}

test "bookings that follow each other share a step" {
  var crane = Profile(1)
  for time in 0..100 { crane.reserve(period(time, time + 1), 1) }
  expect crane.steps == [Step { from: 0, level: 0 }, Step { from: 100, level: 1 }]
}

type Change =
  | set(SmallNumber, SmallNumber, SmallNumber)
  | book(SmallNumber, SmallNumber, SmallNumber)

test "a profile agrees with a list of the level at each time" (changes: List<Change>) {
  var profile = Profile(4), levels = List.filled(30 + 8 * changes.size, 4)
  if each(false, true) { profile.keep_spare_steps() }
  for change in changes {
    match change {
      :set(from, length, level) => {
        profile.set(period(from, from + length), level)
        for time in from..from + length { levels[time] = level }
      }
      :book(ready, duration, amount) => {
        var expected: Time? = none
        for start in reverse ready..levels.size - duration {
          if levels[start..start + duration].all(level => level >= amount) { expected = start }
        }

        ahead = period(ready, Int.max_value())
        expect profile.earliest_start(ahead, duration, amount) == (expected else ahead.to)
        start = expected else continue
        profile.reserve(period(start, start + duration), amount)
        for time in start..start + duration { levels[time] -= amount }
      }
    }
  }

  for time, level in levels { expect profile.steps[profile.find(time)].level == level }
}

test "setting a level leaves no steps inside the period, for a search to cross" {
  var profile = Profile(1)
  for from in [2, 4, 6] { profile.set(Period { from, to: from + 1 }, 5) }
  profile.set(Period { from: 1, to: 9 }, 0)
  expect profile.steps.map(step => (Int(step.from), Int(step.level))) == [(0, 1), (1, 0), (9, 1)]
}

test "a booking that keeps moving uses its spare steps again" {
  var crane = Profile(1)
  crane.keep_spare_steps()
  crane.reserve(period(90, 91), 1)
  for from in reverse 10..90 by 2 {
    crane.release(period(from + 2, from + 3), 1)
    crane.reserve(period(from, from + 1), 1)
    expect crane.steps.size == 3 and crane.next_shortage(period(0, 100), 1) == from
  }
}
