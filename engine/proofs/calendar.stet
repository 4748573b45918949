// Lemmas about working time.

part of calendar

spec fn is_in_one(periods: [Period], start: Int, duration: Int) -> Bool {
  any period in periods { period.from <= start and start + duration <= period.to }
}

proof fn unbroken_work_is_in_one(periods: [Period], start: Time, duration: Time) {
  require are_apart(periods)
  claim is_in_one(periods, start, duration) == is_working(periods, start, duration)

  if periods.find_where(period => period.from <= start <= period.to) is some(at) {
    prove not has_unit(periods, periods[at].to)
  }
}

proof fn flipped_work(
  periods: [Period],
  flipped: [Period],
  end: Time,
  start: Time,
  duration: Time,
) {
  require start + duration <= end
  require every time in 0..=end {
    has_instant(flipped, end - time) == has_instant(periods, time)
  }

  require every time in 0..end { has_unit(flipped, end - 1 - time) == has_unit(periods, time) }
  claim if is_working(periods, start, duration) {
    is_working(flipped, end - start - duration, duration)
  }
}
