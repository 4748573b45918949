// Times projects whose marked tasks need about one lap of turns for each day.

import random
import scheduler { Demand, Exception, Period, Project, Resource, Schedule, Task, schedule }

fn hours(day: Int, from: Int, to: Int) -> Period {
  Period { from: 24 * day + from, to: 24 * day + to }
}

// A resource that has another capacity for the same hours of each day.
fn daily_resource(name: Str, capacity: Size, days: Size, exception: Exception) -> Resource {
  exceptions = List.filled_by(days + 1, day => {
    Exception { ..exception, period: hours(day, exception.period.from, exception.period.to) }
  })

  Resource { name, capacity, exceptions }
}

fn between(from: Size, to: Size, capacity: Size) -> Exception {
  Exception { period: Period { from, to }, capacity }
}

// One day's task of a pattern, which is marked.
fn daily_task(name: Str, day: Size, duration: Size, take demands: List<Demand>) -> Task<Text> {
  Task { id: "{name} {day}", duration, demands, is_just_in_time: true }
}

fn crew(amount: Size) -> Demand { Demand { resource: "crew", amount } }

fn handover(day: Size) -> Task<Text> {
  Task { id: "handover", duration: 1, working_time: [hours(day, 15, 16)] }
}

// A build can't move to the next day until that day's check has, which waits for its own build.
fn building_yard(days: Size, is_build_first: Bool) -> Project<Text> {
  horizon = 24 * (days + 1)
  var tasks = List<Task<Text>>()
  for day in 0..days {
    check = Task {
      ..daily_task("check", day, 2, [crew(1)]),
      after: if day == 0 { [] } else { ["build {day - 1}"] },
      working_time: [hours(day, 10, 16)],
    }

    from_10 = Period { from: 24 * day + 10, to: horizon }
    build = Task { ..daily_task("build", day, 6, [crew(1)]), working_time: [from_10] }
    tasks.extend(if is_build_first { [build, check] } else { [check, build] })
  }

  Project {
    horizon,
    tasks: tasks + [handover(days)],
    working_time: List.filled_by(days + 1, day => hours(day, 8, 16)),
    resources: [daily_resource("crew", 2, days, between(14, 16, 1))],
  }
}

fn oven(amount: Size) -> Demand { Demand { resource: "oven", amount } }

fn kept(take demand: Demand) -> Demand { Demand { ..demand, is_kept: true } }

// The bakes may be at any time, but there's seldom a later place for one.
fn bakery(days: Size) -> Project<Text> {
  var tasks = List<Task<Text>>()
  for day in 0..days {
    tasks.extend([
      Task {
        ..daily_task("early", day, 5, [crew(1), oven(1)]),
        after: if day == 0 { [] } else { ["early {day - 1}"] },
        working_time: [hours(day, 4, 13)],
      },
      Task { ..daily_task("bake", day, 3, [kept(crew(1)), oven(2)]), unattended: 11 },
      Task { ..daily_task("late", day, 6, [crew(1), oven(1)]), working_time: [hours(day, 19, 29)] },
    ])
  }

  resources: List<Resource> = [
    daily_resource("crew", 2, days, between(9, 11, 1)),
    daily_resource("oven", 2, days, between(11, 17, 1)),
  ]

  Project { horizon: 24 * (days + 1), tasks: tasks + [handover(days)], resources }
}

// A third of the tasks or so move in every lap.
fn kiln(days: Size) -> Project<Text> {
  horizon = 24 * (days + 1)
  var tasks = List<Task<Text>>()
  for day in 0..days {
    from_13 = Period { from: 24 * day + 13, to: horizon }
    from_19 = Period { from: 24 * day + 19, to: horizon }
    tasks.extend([
      Task {
        ..daily_task("fire", day, 2, [kept(oven(1))]),
        unattended: 10,
        working_time: [from_19],
      },
      Task { ..daily_task("glaze", day, 6, [crew(2), oven(2)]), working_time: [from_13] },
      Task {
        ..daily_task("watch", day, 2, [kept(crew(2)), oven(2)]),
        unattended: 4,
        working_time: [hours(day, 20, 27)],
      },
    ])
  }

  resources: List<Resource> = [
    daily_resource("crew", 2, days, between(10, 12, 0)),
    daily_resource("oven", 2, days, between(17, 23, 3)),
  ]

  Project { horizon, tasks: tasks + [handover(days)], resources }
}

type Listing = as_written | reversed | shuffled

fn time_for(take project: Project<Text>, listing: Listing, runs: Size) -> Duration {
  var rng = random.new(1)
  match listing {
    :as_written => {}
    :reversed => project.tasks.reverse()
    :shuffled => rng.shuffle(edit project.tasks)
  }

  began = Clock.monotonic()
  for _ in 0..runs { _ = schedule(project) }
  Clock.monotonic() - began
}

// Four times the days take as long as 16 runs if time grows with the square, and 64 with the cube.
fn check_growth(name: Str, days: Size, project_of: fn(Size) -> Project<Text>) {
  for listing in Listing.all {
    // Other work on the machine only adds time, so the fastest of three is what counts.
    var short = 1h, long = 1h
    for _ in 0..3 {
      short = min(short, time_for(project_of(days), listing, runs: 32))
      long = min(long, time_for(project_of(4 * days), listing, runs: 1))
    }

    Console.print("{name}, {listing}: {short / 32} for {days} days, {long} for {4 * days}")
    if long > short + 100ms { panic("time should grow with the square") }
  }
}

fn is_at(plan: Schedule<Text>, id: Str, period: Period) -> Bool {
  plan.slots[id].start == period.from and plan.slots[id].end == period.to
}

fn run_yard(is_build_first: Bool) {
  project = building_yard(2500, is_build_first)
  began = Clock.monotonic()
  plan = schedule(project)
  took = Clock.monotonic() - began
  Console.print("2,500 days of the yard: finish {plan.finish}, in {took}")
  if plan.finish != 60_016 { panic("the finish is wrong") }
  for day in 0..2500 {
    build = if day == 2499 { hours(2500, 10, 16) } else { hours(day + 1, 8, 14) }
    if not is_at(plan, "check {day}", hours(day, 14, 16)) or not is_at(plan, "build {day}", build) {
      panic("day {day} has the wrong slots")
    }
  }

  // This leaves room for a slow or busy machine.
  if took > 20s { panic("the yard should take a few seconds at most") }
}

fn main() {
  check_growth("yard", 250, days => building_yard(days, is_build_first: false))
  check_growth("bakery", 200, days => bakery(days))
  check_growth("kiln", 200, days => kiln(days))
  run_yard(is_build_first: true)
  run_yard(is_build_first: false)
}
