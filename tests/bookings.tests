// Days of bookings for one tech, in which each task has hours of its own.

import scheduler { Period, Project, Task, schedule }
import ./laboratory { slots_of, unbroken, work }

fn booking(name: Str, duration: Size, day: Size, from: Size, to: Size) -> Task<Text> {
  hours = Period { from: 24 * day + from, to: 24 * day + to }
  Task { ..work("{name} {day}", duration), working_time: [hours] }
}

// The long task can least afford to wait, but the short one has to go first.
fn long_and_short(days: Size) -> Project<Text> {
  var tasks = List<Task<Text>>()
  for day in 0..days {
    tasks.extend([booking("long", 5, day, 9, 16), booking("short", 2, day, 8, 14)])
  }

  unbroken(tasks, 24 * days)
}

test "easy days get a schedule, however many there are" {
  (days, finish) = each((50, 1191), (51, 1215), (1000, 23_991))
  plan = schedule(long_and_short(days))
  expect plan.finish == finish
  for at, slot in slots_of(plan) {
    midnight = 24 * (at / 2)
    expect (slot.0 - midnight, slot.1 - midnight) == if at % 2 == 0 { (10, 15) } else { (8, 10) }
  }
}
