// Times projects whose marked tasks need about one round of turns for each day.

import scheduler { Demand, Exception, Period, Project, Resource, Schedule, Task, schedule }

fn hours(day: Int, from: Int, to: Int) -> Period {
  Period { from: 24 * day + from, to: 24 * day + to }
}

// A resource that has another capacity for the same hours of each day.
fn resource(name: Str, capacity: Size, days: Size, exception: Exception) -> Resource {
  exceptions = List.filled_by(days + 1, day => {
    Exception { ..exception, period: hours(day, exception.period.from, exception.period.to) }
  })

  Resource { name, capacity, exceptions }
}

fn between(from: Size, to: Size, capacity: Size) -> Exception {
  Exception { period: Period { from, to }, capacity }
}

fn marked(name: Str, day: Size, duration: Size, take demands: List<Demand>) -> Task<Text> {
  Task { id: "{name} {day}", duration, demands, is_just_in_time: true }
}

fn crew(amount: Size) -> Demand { Demand { resource: "crew", amount } }

fn handover(day: Size) -> Task<Text> {
  Task { id: "handover", duration: 1, working_time: [hours(day, 15, 16)] }
}

// A build can't move to the next day until that day's check has, which waits for its own build.
fn yard(days: Size, is_build_first: Bool) -> Project<Text> {
  horizon = 24 * (days + 1)
  var tasks = List<Task<Text>>()
  for day in 0..days {
    check = Task {
      ..marked("check", day, 2, [crew(1)]),
      after: if day == 0 { [] } else { ["build {day - 1}"] },
      working_time: [hours(day, 10, 16)],
    }

    from_10 = Period { from: 24 * day + 10, to: horizon }
    build = Task { ..marked("build", day, 6, [crew(1)]), working_time: [from_10] }
    tasks.extend(if is_build_first { [build, check] } else { [check, build] })
  }

  Project {
    horizon,
    tasks: tasks + [handover(days)],
    working_time: List.filled_by(days + 1, day => hours(day, 8, 16)),
    resources: [resource("crew", 2, days, between(14, 16, 1))],
  }
}

fn is_at(plan: Schedule<Text>, id: Str, period: Period) -> Bool {
  plan.slots[id].start == period.from and plan.slots[id].end == period.to
}

fn run_yard(is_build_first: Bool) {
  project = yard(2500, is_build_first)
  began = Clock.monotonic()
  plan = schedule(project)
  took = Clock.monotonic() - began
  Console.print("2,500 days of the yard: finish {plan.finish}, in {took}")
  if plan.finish != 60_016 { panic("the finish is wrong") }
  for day in 0..2500 {
    build = if day == 2499 { hours(2500, 10, 16) } else { hours(day + 1, 8, 14) }
    if not is_at(plan, "check {day}", hours(day, 14, 16)) or not is_at(plan, "build {day}", build) {
      panic("day {day} has the wrong slots")
    }
  }

  // This leaves room for a slow or busy machine.
  if took > 20s { panic("the yard should take a few seconds at most") }
}

fn main() {
  run_yard(is_build_first: true)
  run_yard(is_build_first: false)
}
