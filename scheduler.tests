// Rule 1: a schedule keeps to all that its project says. The other rules of NOTES.md are tested in
// tests/, which has a file for each subject.

import ./tests/helpers/common { most, period, slots_of, starts_of }
import ./tests/helpers/comparing { with_and_without_marks }
import ./tests/helpers/drawn { Kind }
import ./tests/helpers/laboratory { lab }
import ./tests/helpers/plain
import ./tests/helpers/yard { lift, yard }

test "tasks wait for their predecessors and for the crane" {
  plan = schedule(yard([lift("roof", 2, ["walls"]), lift("walls", 3)]))
  expect plan.slots.keys() == ["roof", "walls"]
  expect starts_of(plan) == [3, 0] and plan.finish == 5
}

test "an empty project finishes at once" { expect schedule(yard([], horizon: 0)).finish == 0 }

test "a task isn't split by a break, but runs across periods that touch" {
  working_time: List<Period> = [period(6, 8), period(0, 2), period(4, 6)]
  expect starts_of(schedule(Project { ..yard([lift("beam", 3)]), working_time })) == [4]
}

test "a task keeps to its own working time and to the project's" {
  beam = Task { ..lift("beam", 2), working_time: [period(3, 20)] }
  project = Project { ..yard([beam]), working_time: [period(0, 4), period(7, 10)] }
  expect starts_of(schedule(project)) == [7]
}

test "the last exception to a capacity holds" {
  closed = Exception { period: period(0, 10), capacity: 0 }
  hired = Exception { period: period(4, 6), capacity: 2 }
  crane = Resource { name: "crane", capacity: 1, exceptions: [closed, hired] }
  project = Project { ..yard([lift("a", 2), lift("b", 2)]), resources: [crane] }
  expect starts_of(schedule(project)) == [4, 4]
}

fn with_crane_hired(from: Time, to: Time, lifts: [Str]) -> Project<Text> {
  hire = Exception { period: period(from, to), capacity: 1 }
  crane = Resource { name: "crane", capacity: 0, exceptions: [hire] }
  Project { ..lab(lifts.map(id => lift(id, 2))), resources: [crane] }
}

test "a resource that's only hired is of use in the working time that its hire covers" {
  plan = schedule(with_crane_hired(14, 34, ["a", "b"]))
  expect slots_of(plan) == [(14, 16), (32, 34)]
  expect schedule(with_crane_hired(14, 34, ["a", "b", "c"])) fails :impossible(:overloaded("crane"))
  expect schedule(with_crane_hired(16, 32, ["a"])) fails :impossible(:no_room("a"))
}

test "a milestone uses no resources, and may fall on the end of a working period" {
  done = Task { ..lift("done", 0, ["beam"]), demands: [Demand { resource: "crane", amount: 9 }] }
  project = Project { ..yard([lift("beam", 4), done]), working_time: [period(0, 4), period(8, 12)] }
  expect starts_of(schedule(project)) == [0, 4]
}

data Sample { batch: Int, well: Char }

test "an id can be a caller's own type" {
  first = Sample { batch: 1, well: 'a' }
  second = Sample { batch: 1, well: 'b' }
  tasks: List<Task<Sample>> = [
    Task { id: first, duration: 2 },
    Task { id: second, duration: 1, after: [first] },
  ]

  expect schedule(Project { horizon: 9, tasks }).slots.get(second)?.start == 2
}

test "the largest times and amounts don't overflow" {
  huge = ["a", "b", "c", "d"].map(id => {
    Task<Text> { id, duration: most, demands: [Demand { resource: "dam", amount: most }] }
  })

  project = Project {
    horizon: most,
    tasks: huge,
    resources: [Resource { name: "dam", capacity: most }],
  }

  expect schedule(project) fails :impossible(:overloaded("dam"))

  plan = schedule(Project { ..project, tasks: [huge[0]] })
  expect plan.finish == most and plan.lower_bound == most

  chain = Project { ..project, tasks: [huge[0], Task { ..huge[1], after: ["a"] }] }
  expect schedule(chain) fails :impossible(:no_room("b"))
}

test "a schedule respects every constraint" (seed: u64) {
  project = with_and_without_marks(drawn.project(seed, 20, each(Kind.all)), seed)
  plan = schedule(project) catch :unplaced(_) | :impossible(_) { return }
  starts = starts_of(plan)
  expect plan.slots.keys() == project.tasks.map(task => task.id)
  expect plain.is_valid(project, starts)
  expect plan.finish == plain.finish(project, starts)
  for id, slot in plan.slots {
    expect slot.end == slot.start + plain.length(project.tasks[id])
  }
}

// The other tests' ids are positions, which would hide a mix-up of the two.
test "other ids, and another order of resources, give the same schedule" (seed: u64) {
  project = with_and_without_marks(drawn.project(seed, 12, each(Kind.all)), seed)
  plan = schedule(project) catch :unplaced(_) | :impossible(_) { return }

  var renamed = copy project
  last = project.tasks.size - 1
  renamed.resources.reverse()
  for edit task in renamed.tasks {
    task.id = last - task.id
    task.after = task.after.map(id => last - id)
    for edit wait in task.waits { wait.after = last - wait.after }
  }

  other = schedule(renamed)
  expect other.finish == plan.finish and other.lower_bound == plan.lower_bound
  for id, slot in plan.slots { expect other.slots.get(last - id) == slot }
}

// This takes the drawn times close to the largest Int.
const scale = 100_000_000_000_000_000

fn scaled(period: Period) -> Period {
  if period == always[0] { return period }
  Period { from: period.from * scale, to: period.to * scale }
}

test "a finer unit of time gives the same schedule" (seed: u64) {
  project = with_and_without_marks(drawn.project(seed, 10, each(Kind.all)), seed)
  plan = schedule(project) catch :unplaced(_) | :impossible(_) { return }

  var fine = copy project
  fine.horizon *= scale
  fine.working_time = fine.working_time.map(scaled)
  for edit task in fine.tasks {
    task.duration *= scale
    task.unattended *= scale
    for edit wait in task.waits { wait.time *= scale }
    task.working_time = task.working_time.map(scaled)
  }

  for edit resource in fine.resources {
    for edit exception in resource.exceptions { exception.period = scaled(exception.period) }
  }

  for id, slot in schedule(fine).slots {
    expect slot.start == plan.slots[id].start * scale and slot.slack == plan.slots[id].slack * scale
  }
}
