import /tests/helpers/common { period }
import ./samples { SmallTime }

test "periods that touch or overlap are joined, in any order" {
  calendar = Calendar([period(8, 9), period(2, 5), period(0, 2), period(3, 4)])
  expect calendar.periods == [period(0, 5), period(8, 9)]
}

test "work waits for a period that's long enough" {
  calendar = Calendar([period(0, 2), period(4, 9)])
  expect calendar.earliest_start(0, 2) == 0
  expect calendar.earliest_start(1, 2) == 4
  expect calendar.earliest_start(0, 6) is none
}

test "work that takes no time may be on the end of a period" {
  calendar = Calendar([period(0, 2), period(4, 4)])
  expect calendar.earliest_start(2, 0) == 2
  expect calendar.earliest_start(3, 0) == 4
}

test "the earliest start is the one that trying each time finds" (
  spans: List<(SmallTime, SmallTime)>,
  ready: SmallTime,
  duration: SmallTime,
) {
  periods = spans.map(((from, length)) => period(from, from + length))
  var expected: Time? = none
  for start in reverse ready..30 {
    var is_allowed = periods.any(each => each.from <= start <= each.to)
    for time in start..start + duration {
      if not periods.any(each => each.from <= time < each.to) { is_allowed = false }
    }

    if is_allowed { expected = start }
  }

  expect Calendar(periods).earliest_start(ready, duration) == expected
}
