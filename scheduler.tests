import ./tests/helpers/common { most, period, slacks_of, starts_of }

fn lift(id: Str, duration: Time, take after: List<Text> = []) -> Task<Text> {
  Task { id, duration, after, demands: [Demand { resource: "crane" }] }
}

fn yard(take tasks: List<Task<Text>>, horizon: Time = 100) -> Project<Text> {
  Project { horizon, tasks, resources: [Resource { name: "crane", capacity: 1 }] }
}

test "tasks wait for their predecessors and for the crane" {
  plan = schedule(yard([lift("roof", 2, ["walls"]), lift("walls", 3)]))
  expect plan.slots.keys() == ["roof", "walls"]
  expect starts_of(plan) == [3, 0] and plan.finish == 5
}

test "an empty project finishes at once" { expect schedule(yard([], horizon: 0)).finish == 0 }

test "a task isn't split by a break, but runs across periods that touch" {
  working_time: List<Period> = [period(6, 8), period(0, 2), period(4, 6)]
  expect starts_of(schedule(Project { ..yard([lift("beam", 3)]), working_time })) == [4]
}

test "a task keeps to its own working time and to the project's" {
  beam = Task { ..lift("beam", 2), working_time: [period(3, 20)] }
  project = Project { ..yard([beam]), working_time: [period(0, 4), period(7, 10)] }
  expect starts_of(schedule(project)) == [7]
}

test "the last exception to a capacity holds" {
  closed = Exception { period: period(0, 10), capacity: 0 }
  hired = Exception { period: period(4, 6), capacity: 2 }
  crane = Resource { name: "crane", capacity: 1, exceptions: [closed, hired] }
  project = Project { ..yard([lift("a", 2), lift("b", 2)]), resources: [crane] }
  expect starts_of(schedule(project)) == [4, 4]
}

fn with_crane_hired(from: Time, to: Time, lifts: [Str]) -> Project<Text> {
  hire = Exception { period: period(from, to), capacity: 1 }
  Project {
    horizon: 120,
    tasks: lifts.map(id => lift(id, 2)),
    resources: [Resource { name: "crane", capacity: 0, exceptions: [hire] }],
    working_time: List.filled_by(5, day => period(24 * day + 8, 24 * day + 16)),
  }
}

test "a resource that's only hired is of use in the working time that its hire covers" {
  plan = schedule(with_crane_hired(14, 34, ["a", "b"]))
  expect plan.slots.map((_, slot) => period(slot.start, slot.end))
    == [period(14, 16), period(32, 34)]
  expect schedule(with_crane_hired(14, 34, ["a", "b", "c"])) fails :impossible(:overloaded("crane"))
  expect schedule(with_crane_hired(16, 32, ["a"])) fails :impossible(:no_room("a"))
}

test "a milestone uses no resources, and may fall on the end of a working period" {
  done = Task { ..lift("done", 0, ["beam"]), demands: [Demand { resource: "crane", amount: 9 }] }
  project = Project { ..yard([lift("beam", 4), done]), working_time: [period(0, 4), period(8, 12)] }
  expect starts_of(schedule(project)) == [0, 4]
}

data Sample { batch: Int, well: Char }

test "an id can be a caller's own type" {
  first = Sample { batch: 1, well: 'a' }
  second = Sample { batch: 1, well: 'b' }
  tasks: List<Task<Sample>> = [
    Task { id: first, duration: 2 },
    Task { id: second, duration: 1, after: [first] },
  ]

  expect schedule(Project { horizon: 9, tasks }).slots.get(second)?.start == 2
}

test "each mistake in a project is named" {
  beam = lift("beam", 1)
  expect schedule(yard([beam, beam])) fails :invalid(:repeated_task("beam"))
  expect schedule(yard([lift("a", 1, ["b"])])) fails :invalid(:unknown_predecessor("a", "b"))

  project = yard([beam])
  expect schedule(Project { ..project, resources: [] }) fails :invalid(
    :unknown_resource("beam", "crane")
  )
  expect schedule(Project {
    ..project,
    resources: project.resources + project.resources,
  }) fails :invalid(:repeated_resource("crane"))

  expect schedule(yard([Task { ..beam, demands: beam.demands + beam.demands }])) fails :invalid(
    :repeated_demand("beam", "crane")
  )
}

test "each mistake and obstacle can be put in a message" {
  mistakes: List<Mistake<Int>> = [
    :repeated_task(1),
    :repeated_resource("crane"),
    :unknown_predecessor(1, 2),
    :unknown_resource(1, "crane"),
    :repeated_demand(1, "crane"),
  ]

  expect mistakes.map(mistake => "{mistake}") == [
    "two tasks have the id 1",
    "two resources have the name crane",
    "task 1 waits for 2, which isn't a task",
    "task 1 needs crane, which isn't a resource",
    "task 1 lists crane twice in its demands",
  ]

  obstacles: List<Obstacle<Int>> = [:cycle([1, 2]), :no_room(1), :overloaded("crane")]
  expect obstacles.map(obstacle => "{obstacle}") == [
    "the tasks [1, 2] wait for each other",
    "task 1 wouldn't fit even with every resource to itself",
    "crane has more work than it can do within the horizon",
  ]
}

test "a failure's message says which kind it is" {
  failures: List<Failure<Int>> = [
    :invalid(:repeated_task(1)),
    :impossible(:cycle([1, 2])),
    :unplaced(1),
  ]

  expect failures.map(failure => "{failure}") == [
    "the project has a mistake: two tasks have the id 1",
    "no schedule exists: the tasks [1, 2] wait for each other",
    "no place was found for 1, though there may be one",
  ]
}

test "a cycle is impossible, even if its tasks take no time" {
  duration = each(0, 1)
  project = yard([lift("a", duration, ["b"]), lift("b", duration, ["a"]), lift("c", 1)])
  expect schedule(project) fails :impossible(:cycle(["b", "a"]))
}

test "a search that gives up, with no proof that it had to, says only that" {
  // Both lifts have to be done by 3, and there's only time for one.
  urgent = ["a", "b"].map(id => Task { ..lift(id, 2), working_time: [period(0, 3)] })
  expect schedule(yard(urgent)) fails :unplaced(_)
}

test "the lower bound follows the longest chain, across breaks" {
  tasks: List<Task<Text>> = [lift("walls", 3), lift("roof", 2, ["walls"])]
  expect schedule(yard(tasks)).lower_bound == 5
  project = Project { ..yard(tasks), working_time: [period(0, 4), period(10, 20)] }
  expect schedule(project).lower_bound == 12
}

test "a task that has no room, even by itself, is impossible" {
  chain = yard([lift("walls", 3), lift("roof", 2, ["walls"])], horizon: 4)
  expect schedule(chain) fails :impossible(:no_room("roof"))

  heavy = Task { ..lift("beam", 1), demands: [Demand { resource: "crane", amount: 2 }] }
  expect schedule(yard([heavy])) fails :impossible(:no_room("beam"))

  never_working = Project { ..yard([lift("beam", 1)]), working_time: [] }
  expect schedule(never_working) fails :impossible(:no_room("beam"))
}

test "the lower bound waits for the busiest resource, and rounds up" {
  project = yard([lift("a", 3), lift("b", 3), lift("c", 3)])
  expect schedule(project).lower_bound == 9

  two_cranes = Project { ..project, resources: [Resource { name: "crane", capacity: 2 }] }
  plan = schedule(two_cranes)
  expect plan.lower_bound == 5 and plan.finish == 6

  with_a_break = Project { ..project, working_time: [period(0, 6), period(10, 20)] }
  expect schedule(with_a_break).lower_bound == 13
}

test "more work than a resource can do is impossible" {
  tasks: List<Task<Text>> = [lift("a", 3), lift("b", 3)]
  expect schedule(yard(tasks, horizon: 6)).finish == 6
  expect schedule(yard(tasks, horizon: 5)) fails :impossible(:overloaded("crane"))
}

test "the resource that's overloaded is the one that's named" {
  busy = each("crew", "crane", "mixer")
  resources = ["crew", "crane", "mixer"].map(name => Resource { name, capacity: 1 })
  tasks = ["a", "b"].map(id => Task<Text> { id, duration: 3, demands: [Demand { resource: busy }] })
  expect schedule(Project { horizon: 5, tasks, resources }) fails :impossible(:overloaded(name))
    and name == busy
}

test "of several failures, a mistake is reported, then a cycle, no room and an overload" {
  var project = yard([lift("a", 3), lift("b", 3)], horizon: 5)
  expect schedule(project) fails :impossible(:overloaded("crane"))
  project.tasks.push(lift("long", 6))
  expect schedule(project) fails :impossible(:no_room("long"))
  project.tasks.push(lift("loop", 1, ["loop"]))
  expect schedule(project) fails :impossible(:cycle(["loop"]))
  project.tasks.push(lift("last", 1, ["nobody"]))
  expect schedule(project) fails :invalid(:unknown_predecessor("last", "nobody"))
}

test "the largest times and amounts don't overflow" {
  huge = ["a", "b", "c", "d"].map(id => {
    Task<Text> { id, duration: most, demands: [Demand { resource: "dam", amount: most }] }
  })

  project = Project {
    horizon: most,
    tasks: huge,
    resources: [Resource { name: "dam", capacity: most }],
  }

  expect schedule(project) fails :impossible(:overloaded("dam"))

  plan = schedule(Project { ..project, tasks: [huge[0]] })
  expect plan.finish == most and plan.lower_bound == most

  chain = Project { ..project, tasks: [huge[0], Task { ..huge[1], after: ["a"] }] }
  expect schedule(chain) fails :impossible(:no_room("b"))
}

fn slack_of(take project: Project<Text>, id: Str) -> Time? {
  // This keeps the finish at 20, out of the way.
  project.tasks.push(Task { id: "cure", duration: 20 })
  (schedule(project) catch _ { return none }).slots.get(id)?.slack
}

test "slack ends at the finish, a successor, a break or a shortage" {
  beam = lift("beam", 2)
  expect slack_of(yard([beam]), "cure") == 0
  expect slack_of(yard([beam]), "beam") == 18

  paint = Task<Text> { id: "paint", duration: 1, after: ["beam"], working_time: [period(9, 12)] }
  expect slack_of(yard([beam, paint]), "beam") == 7
  expect slack_of(yard([beam, paint]), "paint") == 2

  // The beam would fit after this lift too, but not at every time on the way there.
  booked = Task { ..lift("booked", 1), working_time: [period(5, 6)] }
  expect slack_of(yard([beam, booked]), "beam") == 3
}

test "by default, a task with a long chain or a deadline ahead of it goes first" {
  dry = Task<Text> { id: "dry", duration: 5, after: ["pour"] }
  chained = yard([lift("sign", 1), lift("pour", 1), dry])
  expect starts_of(schedule(chained, Effort { rounds: 0 })) == [1, 0, 1]

  due = yard([lift("long", 5), Task { ..lift("due", 1), working_time: [period(0, 20)] }])
  expect starts_of(schedule(due, Effort { rounds: 0 })) == [1, 0]
}

test "the highest priority goes first, and a full tie goes to the task that's listed first" {
  project = yard([lift("a", 1), lift("b", 1), lift("c", 1), lift("d", 1)])
  ranks = Map<Text, Int>.of_pairs([("a", Int.min_value()), ("d", Int.max_value())])
  expect starts_of(schedule_by(project, task => ranks.get(task.id) else 0)) == [3, 1, 2, 0]
}

test "the priority function is called once for each task" {
  var asked = List<Text>()
  _ = schedule_by(yard([lift("a", 1), lift("b", 1, ["a"]), lift("c", 1)]), task => {
    asked.push(copy task.id)
    0
  })

  expect asked == ["a", "b", "c"]
}

test "a priority doesn't put a task ahead of its predecessor" {
  project = yard([lift("a", 1), lift("b", 1, ["a"])])
  expect starts_of(schedule_by(project, task => task.after.size)) == [0, 1]
}

test "improvement overrides a priority that would delay the finish" {
  dry = Task<Text> { id: "dry", duration: 5, after: ["pour"] }
  project = yard([lift("sign", 3), lift("pour", 1), dry])
  expect schedule_by(project, task => task.duration, Effort { rounds: 0 }).finish == 9
  expect schedule_by(project, task => task.duration).finish == 6
}

test "a task that was crowded out goes first on a retry" {
  project = yard([lift("long", 5), Task { ..lift("due", 1), working_time: [period(0, 3)] }])
  expect schedule_by(project, task => task.duration, Effort { retries: 0 }) fails :unplaced("due")
  expect starts_of(schedule_by(project, task => task.duration, Effort { retries: 1 })) == [1, 0]
}

// A long lift, and short ones that each have to be at one time. If the long one goes first, it
// crowds them out five at a time. A retry moves one of them to the front, or all five overtake it.
fn appointments(count: Size) -> Project<Text> {
  booked = List.filled_by(count, at => {
    Task { ..lift("at {at}", 1), working_time: [period(at, at + 1)] }
  })

  yard(booked + [lift("long", 5)], horizon: 300)
}

test "the search makes just the retries that it's allowed, and names the task that it gave up on" {
  effort = Effort { retries: each(0..=5) }
  expect schedule_by(appointments(5 * effort.retries), task => task.duration, effort) succeeds
  expect schedule_by(appointments(26), task => task.duration, effort) fails :unplaced(id)
    and id == "at {5 * effort.retries}"
}

test "the search makes 50 retries by default" {
  expect schedule_by(appointments(250), task => task.duration).finish == 255
  expect schedule_by(appointments(251), task => task.duration) fails :unplaced("at 250")
}

test "the task that's named is in the part that was given up on" {
  var project = appointments(1)
  project.tasks[1].working_time = [period(0, 10)]
  project.tasks.extend(["p", "q"].map(id => Task { ..lift(id, 3), working_time: [period(20, 25)] }))
  expect schedule_by(project, task => task.duration, Effort { retries: 1 }) fails :unplaced("p")
}

test "improvement goes on while it gains, for just the rounds that it's allowed" {
  shapes = [(6, 1), (4, 1), (8, 2), (4, 4), (7, 2), (6, 1)]
  tasks = List.filled_by(shapes.size, id => {
    (duration, amount) = shapes[id]
    Task<Int> { id, duration, demands: [Demand { resource: "crew", amount }] }
  })

  project = Project { horizon: 100, tasks, resources: [Resource { name: "crew", capacity: 5 }] }
  finishes = List.filled_by(5, rounds => {
    schedule_by(project, task => -task.id, Effort { rounds }).finish
  })

  expect finishes == [19, 16, 15, 14, 14]
  expect schedule_by(project, task => -task.id).finish == 14
  expect Effort {}.rounds == 10
}

fn crew_task(id: Str, duration: Time, crew: Amount, take after: List<Text> = []) -> Task<Text> {
  Task { id, duration, after, demands: [Demand { resource: "crew", amount: crew }] }
}

fn site(crew: Amount, horizon: Time, take tasks: List<Task<Text>>) -> Project<Text> {
  Project { horizon, tasks, resources: [Resource { name: "crew", capacity: crew }] }
}

// Serial generation finishes this at 5, and a round of improvement at 4.
fn tight_site(horizon: Time) -> Project<Text> {
  site(2, horizon, [
    crew_task("a", 1, 1),
    crew_task("b", 3, 1),
    crew_task("c", 2, 1),
    crew_task("d", 2, 1, ["a"]),
  ])
}

test "a horizon that only an improved schedule meets gets that schedule" {
  plan = schedule(tight_site(4), each(Effort {}, Effort { retries: 0 }))
  expect starts_of(plan) == [0, 1, 0, 2] and slacks_of(plan) == [0, 0, 0, 0]
  expect plan.finish == 4 and plan.lower_bound == 4
}

test "looking past the horizon takes no more rounds than are allowed" {
  expect schedule(tight_site(Int.max_value()), Effort { rounds: 0 }).finish == 5
  expect schedule(tight_site(4), Effort { retries: 0, rounds: 0 }) fails :unplaced("d")
}

test "working time isn't lifted with the horizon" {
  project = Project { ..tight_site(4), working_time: [period(0, 4)] }
  expect schedule(project, Effort { retries: 0 }) fails :unplaced("d")
}

test "a horizon that no schedule can meet is still impossible" {
  expect schedule(tight_site(3)) fails :impossible(:overloaded("crew"))
}

test "a shift past the horizon helps to find a schedule that doesn't use it" {
  tasks: List<Task<Text>> = [
    crew_task("a", 2, 1),
    crew_task("b", 3, 2, ["a"]),
    crew_task("c", 3, 1),
    crew_task("d", 1, 1, ["c"]),
    crew_task("e", 4, 1),
    crew_task("f", 6, 2, ["d"]),
  ]

  working_time: List<Period> = [period(0, 8), period(24, 32), period(48, 56)]
  effort = each(Effort {}, Effort { retries: 0 })
  plan = schedule(Project { ..site(2, 32, tasks), working_time }, effort)
  expect starts_of(plan) == [3, 5, 0, 4, 0, 24] and slacks_of(plan) == [0, 0, 0, 0, 0, 0]
  expect plan.finish == 30 and plan.lower_bound == 30
}

test "looking past the horizon uses the caller's priorities, and doesn't ask for them again" {
  project = site(3, 7, [
    crew_task("a", 4, 1),
    crew_task("b", 2, 3, ["a"]),
    crew_task("c", 2, 2),
    crew_task("d", 3, 1),
  ])
  var asked = List<Text>()
  plan = schedule_by(
    project,
    task => {
      asked.push(copy task.id)
      0 - task.duration
    },
    each(Effort {}, Effort { retries: 0 }),
  )

  expect starts_of(plan) == [0, 5, 0, 2] and slacks_of(plan) == [1, 0, 0, 0]
  expect plan.finish == 7 and plan.lower_bound == 6
  expect asked == ["a", "b", "c", "d"]
}

test "a schedule that's found within the horizon is kept" {
  project = site(2, 12, [
    crew_task("a", 5, 1),
    crew_task("b", 1, 2),
    crew_task("c", 4, 1, ["b"]),
    crew_task("d", 3, 2, ["b"]),
  ])
  plan = schedule(project)
  expect starts_of(plan) == [4, 0, 4, 1] and plan.finish == 9
  expect schedule(Project { ..project, horizon: Int.max_value() }).finish == 13
}

test "a schedule that runs past the horizon isn't returned" {
  project = site(3, 8, [
    crew_task("a", 2, 1),
    crew_task("b", 4, 1),
    crew_task("c", 3, 3),
    crew_task("d", 3, 2),
  ])
  expect schedule(Project { ..project, horizon: Int.max_value() }).finish == 9
  expect schedule(project, Effort { retries: 0 }) fails :unplaced("a")
}

// Whatever the horizon, the lift that's due is crowded out unless it goes before the long one.
fn tight_site_with_lifts() -> Project<Text> {
  var project = tight_site(4)
  project.resources.push(Resource { name: "crane", capacity: 1 })
  project.tasks.extend([lift("long", 3), Task { ..lift("due", 1), working_time: [period(0, 1)] }])
  project
}

test "looking past the horizon has retries of its own" {
  plan = schedule_by(
    tight_site_with_lifts(),
    task => if task.id == "long" { 1 } else { 0 },
    Effort { retries: 1 },
  )

  expect starts_of(plan) == [0, 1, 0, 2, 1, 0]
  expect schedule_by(
    tight_site_with_lifts(),
    task => if task.id == "long" { 1 } else { 0 },
    Effort { retries: 1, rounds: 0 },
  ) fails :unplaced(_)
}

test "if both searches give up, the task that's named is the first one's" {
  (horizon, named) = each((4, "d"), (Int.max_value(), "due"))
  project = Project { ..tight_site_with_lifts(), horizon }
  expect schedule_by(project, task => if task.id == "due" { -1 } else { 0 }, Effort {
    retries: 0,
  }) fails :unplaced(id) and id == named
}
