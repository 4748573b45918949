# scheduler

This Stet package gives start times to tasks that compete for limited resources, such as crews, cranes or instruments. You describe the tasks, what each one needs and when work can be done. You get back a schedule that respects all of that, or the reason why there's none. The package looks for a short schedule, but may miss the shortest. It only computes, and uses no ports.

The first sections show how to use it. After those come [what's proved and what's only tested](#whats-proved), [how the search works](#how-the-search-works) and [how long it takes](#speed).

## Scheduling a project
Add the package to your program with `stet add PATH/TO/THIS/FOLDER local/scheduler`. Then describe the work as a `Project`, and pass it to `schedule`. Here three tasks share one crane, there's a break from 8 to 12, and everything has to end by 24, which is the project's *horizon*.

```stet
import local/scheduler { Demand, Period, Project, Resource, Task }

fn main() {
  crane = Demand { resource: "crane", amount: 1 }
  project = Project<Text> {
    horizon: 24,
    working_time: [Period { from: 0, to: 8 }, Period { from: 12, to: 20 }],
    resources: [Resource { name: "crane", capacity: 1 }],
    tasks: [
      Task { id: "walls", duration: 5, demands: [crane] },
      Task { id: "roof", duration: 4, after: ["walls"], demands: [crane] },
      Task { id: "unload", duration: 2, demands: [crane] },
    ],
  }

  plan = scheduler.schedule(project)
  for id, slot in plan.slots {
    Console.print("{id}: {slot.start} to {slot.end}, slack {slot.slack}")
  }

  Console.print("finish {plan.finish}, lower bound {plan.lower_bound}")

  // The same, with your own priorities and effort. Here the shortest task goes first.
  other = scheduler.schedule_by(project, task => -task.duration, scheduler.Effort { rounds: 0 })
  Console.print("shortest first: finish {other.finish}")
}
```
```text
walls: 0 to 5, slack 0
roof: 12 to 16, slack 0
unload: 5 to 7, slack 1
finish 16, lower bound 16
shortest first: finish 16
```

The schedule tells you three things.
- Each task has a *slot*, with its start, its end and its *slack*. That's how long you can delay that one task without breaking anything or changing the finish.
- The *finish* is when the last task ends.
- The *lower bound* is a time that no schedule can finish before. If it equals the finish, as it does here, the schedule is as short as can be.

demo/main.stet draws a larger plan as a chart, with `#` for work, `~` for unattended time (see below) and `.` for slack, and handles each kind of failure. Build it with `stet build demo/main.stet -o tmp/demo`. To copy it into your own program, change its import to `local/scheduler`.

## Describing a project
- **Times and amounts** are Ints that aren't negative, in any unit. A period includes its `from` but not its `to`. A negative number or a reversed period panics where you write it, so check outside input first, as with `scheduler.Time.of(n)`.
- **An id** can be of any type that's `Key + Copy + Owned`, such as Int, Text or a record of those. Use Text for a name, since a Str is only borrowed.
- **A task's predecessors** are the tasks in its `after`, which have to end before it starts. It's their *successor*.
- **Working time** is a list of periods, and is unbroken by default. A task runs without a break, and its `duration` is within both the project's working time and its own. Give a task one period to set a release date and a deadline for its duration.
- **A resource** has a `capacity`, and `exceptions` for the periods when it has more or less. Where exceptions overlap, the last one listed holds.
- **A demand** is the amount of a resource that a task holds for its duration.

A later version may add fields to these types. A program that only builds projects and reads schedules will build unchanged, but a pattern that lists every field, or a claim of your own, may need an edit.

### Curing, drying and running overnight
Some work goes on by itself, or has to be left alone for a while.
- **Unattended time** begins the instant that a task's duration is over, and runs on the clock, in working time or not. The task ends when it does. That's its slot's `end`, which its successors wait for, and which has to be within the horizon. A task may have `unattended` time and no duration.
- **A demand that `is_kept`** is held from the task's start to its end, and not just for its duration. A resource's capacity and exceptions hold outside working time too, so an oven that's serviced at night can't run then.
- **A wait** makes the task that it names a predecessor, and is the least time from that one's end to this one's start. It's on the clock, and holds nothing. Of several waits for one task, the longest holds.

Here an oven is loaded in an hour and then runs all night, and concrete cures for 48 hours before it's stripped.

```stet
import local/scheduler { Demand, Period, Project, Resource, Task, Wait }

fn main() {
  tech = Demand { resource: "tech" }
  oven = Demand { resource: "oven", is_kept: true }
  project = Project<Text> {
    horizon: 120,
    working_time: List.filled_by(5, day => Period { from: 24 * day + 8, to: 24 * day + 16 }),
    resources: [Resource { name: "tech", capacity: 1 }, Resource { name: "oven", capacity: 1 }],
    tasks: [
      Task { id: "pour", duration: 4, demands: [tech] },
      Task { id: "strip", duration: 2, waits: [Wait { after: "pour", time: 48 }], demands: [tech] },
      Task { id: "bake", duration: 1, unattended: 16, demands: [tech, oven] },
      Task { id: "read", duration: 2, after: ["bake"], demands: [tech] },
    ],
  }

  for id, slot in scheduler.schedule(project).slots {
    Console.print("{id}: {slot.start} to {slot.end}")
  }
}
```
```text
pour: 8 to 12
strip: 60 to 62
bake: 12 to 29
read: 32 to 34
```

There are two limits:
- **A wait has no maximum.** A task never starts sooner than its wait allows, but may start any time later. You can't ask for "within an hour of".
- **What's kept is free as soon as the task ends, even at night.** Above, the oven is free at 29, though nobody is there to empty it until 32.

### Just in time
Tasks usually start as early as they can. If one spoils or gets in the way, *mark* it with `is_just_in_time`, and it starts as late as it can. Here a sample can't be used until the third day. With no mark it would be mixed from 8 to 10 on the first.

```stet
import local/scheduler { Demand, Period, Project, Resource, Task }

fn main() {
  tech = Demand { resource: "tech" }
  project = Project<Text> {
    horizon: 120,
    working_time: List.filled_by(5, day => Period { from: 24 * day + 8, to: 24 * day + 16 }),
    resources: [Resource { name: "tech", capacity: 1 }],
    tasks: [
      Task { id: "cure", duration: 1, unattended: 50 },
      Task { id: "mix", duration: 2, demands: [tech], is_just_in_time: true },
      Task { id: "use", duration: 2, after: ["cure", "mix"], demands: [tech] },
    ],
  }

  for id, slot in scheduler.schedule(project).slots {
    Console.print("{id}: {slot.start} to {slot.end}")
  }
}
```
```text
cure: 8 to 59
mix: 57 to 59
use: 59 to 61
```

The schedule is worked out as if there were no marks. Then each marked task moves, whole, to the latest start that it can have without changing the finish, and a chain of marked tasks closes up. The other tasks keep their starts. A marked task ends up with no slack.

**A mark doesn't promise a short gap.** The task still needs working time and its resources, and no unmarked task makes way for it. If the curing above took 47 hours, use would start at 56, first thing in the morning, so mix would be from 38 to 40 and the sample would stand all night.

**A mark can open a gap too.** A marked task may move away from its predecessor, if that one isn't marked or can't follow. It may also take the place that another marked task wanted: of two that want one place, the one that starts later gets it, even if nothing waits for it.

## Priorities and effort
The package places the tasks one at a time, each as early as it can go. Of the tasks whose predecessors are placed, the one with the highest *priority* goes next. To give your own priorities, pass a function to `schedule_by`, as the first example does. By default, and in a tie, the next task is the one whose latest possible start is soonest, allowing for unattended time and waits.

An `Effort` limits how hard the package searches, in two ways.
- A task is *crowded out* if those that were placed before it leave it no start. The search then makes a *retry*, which starts over in another order. `retries` limits how many it makes in each of [three stages](#retries), and is 50 by default.
- Once every task is placed, each *round* of improvement tries to shorten the schedule. `rounds` limits how many there are, and is 10 by default.

Both may override priorities, so set both to 0 to keep strictly to yours.

## When there's no schedule
Both calls fail with one of these. A failure, and the mistake or obstacle inside it, prints as a short message, as in `"{failure}"`, if your ids can be printed.

| Failure | Meaning |
|-|-|
| `:invalid(mistake)` | An id, a resource or a demand is repeated, or names something that isn't there. |
| `:impossible(:cycle(ids))` | These tasks wait for each other. |
| `:impossible(:no_room(id))` | This task wouldn't fit even if it had every resource to itself. |
| `:impossible(:overloaded(name))` | There's more work for this resource than it can do within the horizon, either in working time or, with what's kept, around the clock. |
| `:unplaced(id)` | The search gave up on this task, and a schedule may still exist. Try more retries or rounds, other priorities or another horizon. |

You can give your real deadline as the horizon. Before it answers `:unplaced`, the package searches again with the horizon *lifted* to the largest time that there is, using the same priorities and effort. If that schedule finishes by your horizon, you get it. Only the horizon is lifted: working time and capacities hold as you wrote them, also past it. If your shifts stop at the horizon, the second search gains nothing, so list shifts well beyond the date.

**A schedule can still be missed,** most often when many tasks affect each other and have little time to spare. More retries often help, but may never find it.

**A later horizon may lose a schedule** that an earlier one gets, since it changes which tasks are crowded out, and so which orders are tried. If an earlier date gets a schedule, that one is valid for the later date too.

## What's proved
These hold for what `schedule` and `schedule_by` return, for any project as you wrote it, with any priorities and effort. The claims are in scheduler.stet and proved.stet, and meaning.stet defines their terms.
- The schedule is *valid*: it respects the horizon, the working time, every precedence, every wait and every capacity. So no task starts before its predecessors' unattended time and its own waits are over, and nothing that's kept is overbooked, by day or night.
- Every task has a slot as long as its duration plus its unattended time, and `finish` is when the last one ends.
- No valid schedule finishes before the lower bound.
- If you delay one whole task by up to its slack, and move nothing else, the schedule is still valid and has the same finish. Delaying two tasks at once may break it.
- In a project with no marks, no task could start earlier with the others left where they are.
- No marked task could start later and still end by the finish, with the others left where they are.
- You get `:invalid` exactly when the project has a mistake, and the one that's named is real.
- After `:no_room` or `:overloaded`, no valid schedule exists.
- The call ends, and doesn't overflow or panic, apart from the two checks below.

These compare two calls that differ in just one thing:
- Marks never change the finish, the lower bound or whether you get a schedule. A marked task never starts earlier than it would with no marks, and every other task starts exactly when it would. **This doesn't cover a priority function that reads the marks,** since marking then changes your priorities too.
- Allowing more `rounds` never loses a schedule or gives one that finishes later. So improvement never makes the finish later.
- If the project with its horizon lifted gets a schedule that finishes by some time, you get a schedule with that time as the horizon. It may be a different one.

More is proved of [the search inside the package](#whats-proved-and-tested-of-the-search).

### Where the proofs stop
- They're made for Int and Text ids, and those that compare two calls for Int ids only. Other types run the same code. To prove a rule for yours, claim it on your own function that calls the package.
- Your priority function is taken to return a number, and to do nothing else.
- They assume that Stet's standard and graph libraries work as their authors say, and that memory doesn't run out.
- The search may miss a schedule that exists, or a shorter one. How well it does is only tested, and so is that the lower bound and the slack are ever more than 0.

### What's checked on every call
Both of these checks panic if they fail.
- A cycle is found by the graph library, and is checked against the precedences before it's reported. It's proved that one which passes is a cycle of your tasks, and that no valid schedule exists unless all of them, and the waits between them, take no time (see NOTES.md).
- A project has at most 2^30 tasks, and as many precedences and waits together, which is the graph library's limit.

## What's only tested
Most of these are tested on generated projects, against a checker that looks at each unit of time, an exhaustive search, or a plain version of the whole search.

| What's only tested | Where |
|-|-|
| The search usually succeeds. It has to schedule 99% of the test projects of up to six tasks that have a schedule, and nine in ten drawn years of ordinary bookings. With 1,000 retries, it has to schedule every one of 12,000 small projects that are known to have a schedule. That says little of a large project with no time to spare. | tests/retries.tests |
| Improvement really shortens a schedule, also with unattended time and waits. | tests/improvement.tests |
| The default priority and its ties are as described, and your priority function is called once for each task. | tests/priorities.tests |
| Slack is as long as it can be (but see NOTES.md for a task with no duration). | tests/slack.tests |
| The lower bound allows for every chain of predecessors, and for each resource's work, both in working time and around the clock. | tests/lower_bound.tests |
| A cycle, a task with no room or an overloaded resource always gives `:impossible`, and not `:unplaced`. The right task or resource is named, and of several failures the right one is reported (see NOTES.md). | tests/failures.tests |
| Of several marked tasks that could use a place, the right one gets it (see NOTES.md). A failure is the very same one with marks as without. | tests/just_in_time.tests |
| The slots are in the order of the tasks. | scheduler.tests |
| The time that marks take grows with the square of the number of tasks, on three daily patterns. | test/marks.stet |
| The examples above and the demo work in a project that has added the package. | test/added.sh |
| Such a project can be released, with claims of its own or without. | test/released.sh |

## How the search works
You don't need this section to use the package. The search has four steps.
1. It places the tasks one at a time, which is called *serial generation*, with retries if a task is crowded out.
2. It improves the schedule. A round is a *backward pass*, which packs the tasks against the finish, and then a *forward pass*, which packs them against the start again.
3. If step 1 gave up, it makes both steps again with the horizon lifted. A schedule that's found within the horizon is kept, even if lifting would give a shorter one.
4. The marked tasks move. In a *lap*, each of them has a turn to move to its latest start, with all the others where they are. One may leave a place that another can use, so the laps go on until none moves.

### Retries
There are three stages, and each may make as many retries as `retries` says. With 0, there are none.
1. The task that was crowded out moves to the front of the order.
2. If that doesn't get a schedule, the project is split into *parts* that can't affect each other, such as the days of a year of bookings, and stage 1 is made for each by itself. Two tasks are in one part if one waits for the other, or if they could hold the same resource at the same time.
3. In a part that still has no schedule, every task that's crowded out moves at once, either to the front or just ahead of one of the tasks in its way. That's chosen by a fixed sequence of random numbers, so the answer is always the same.

So parts that each get a schedule alone, without the horizon being lifted, also get one together, however many there are. Days that are tied together, as by a task that waits for them all, are one part. Stage 3 still works on all of them at once.

### What's proved and tested of the search
These are proved of the schedule before any marked task moves (engine/search.stet, engine/retry.stet and engine/serial.stet):
- Every schedule is made by placing the tasks one at a time in some order, each as early as those before it allow.
- The search only gives up on a task if, in some such order, the tasks before it leave it no start.
- Stages 2 and 3 of the retries never change a schedule that stage 1 finds.
- The horizon is only lifted when the search within it gives up. If the second search finishes in time, its answer is used. Otherwise the task that the first one gave up on is named.
- With no retries and no rounds, no task is placed ahead of one that has a higher priority and whose predecessors are all placed. A task that's placed later may still start sooner.

These are only tested (tests/retries.tests and tests/improvement.tests):
- Retries move the tasks that are described above, as many are made as the effort allows, and `:unplaced` names the right task.
- A project is split into the right parts, and parts that each get a schedule alone get one together.
- Each pass takes the tasks in the right order.

## Speed
Time depends on the number of tasks and calendar entries, and not on the unit of time. On a crowded project it grows with about the square of their number. These are the longest times that test/large.stet took, with eight busy resources.

| Project | 1,000 tasks | 10,000 tasks | 30,000 tasks |
|-|-|-|-|
| An ordinary one | 0.05 s | 11 s | 2 minutes, in 83 MB |
| One with unattended time and waits on two thirds of its tasks | 0.07 s | 11 s | |
| The same, with three quarters of the tasks marked | 0.02 s more | 1 s more | |
| One that needs the horizon lifted, so it uses up its retries and is then searched again | 0.5 s | 80 s | |

With some daily patterns, the marked tasks need a lap for each day. Time then grows with about the square too, however the tasks are listed. **One rare kind of project still takes the cube:** there are that many laps, a good share of the tasks move in every one, and hardly any two have the same times and demands.

| Marked project | Tasks | Time |
|-|-|-|
| The yard in test/marks.stet | 5,000 | 2 s |
| The same | 10,000 | 8 s |
| The slowest daily pattern that was found | 10,000 | 18 s, in 140 MB |
| The slowest that was found of the kind that takes the cube | 2,000 | 5 s |

A resource's exceptions cost the square of their number too, if they're out of order or fall among many working periods, and so do one task's demands. Memory grows with the resources times the project's working periods, including those past the horizon.

| Input | Cost |
|-|-|
| 10,000 such exceptions | 0.1 s |
| 100,000 such exceptions | 9 s |
| 1,000 resources, and ten years of daily shifts | 250 MB |
