import ./samples { SmallTime }

test "a set of times agrees with a list that has a flag for each" (
  changes: List<(Bool, SmallTime, SmallTime)>,
  from: SmallTime,
) {
  var times = TimeSet.all(), is_in = List.filled(24, true)
  for (is_added, first, length) in changes {
    changed = Period { from: first, to: first + length }
    if is_added { times.add(changed) } else { times.remove(changed) }
    for time in changed.from..changed.to { is_in[time] = is_added }
  }

  rest = Period { from, to: is_in.size }
  expect times.first(rest) == from + (is_in[from..].find(true) else is_in.size - from)
  expect times.first_missing(rest) == from + (is_in[from..].find(false) else is_in.size - from)
}
