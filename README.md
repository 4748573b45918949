# scheduler

A Stet package that gives start times to tasks which compete for limited resources, such as crews, cranes or instruments. It places each task at its earliest feasible time, shortens the result with backward and forward passes, moves the tasks that you mark as just in time as late as they can go, and reports each task's slack and a lower bound on the finish. It uses no ports.

Add it to a program with `stet add PATH/TO/THIS/FOLDER local/scheduler`, and then:

```stet
import local/scheduler { Demand, Period, Project, Resource, Task }

fn main() {
  crane = Demand { resource: "crane", amount: 1 }
  project = Project<Text> {
    horizon: 24,
    working_time: [Period { from: 0, to: 8 }, Period { from: 12, to: 20 }],
    resources: [Resource { name: "crane", capacity: 1 }],
    tasks: [
      Task { id: "walls", duration: 5, demands: [crane] },
      Task { id: "roof", duration: 4, after: ["walls"], demands: [crane] },
      Task { id: "unload", duration: 2, demands: [crane] },
    ],
  }

  plan = scheduler.schedule(project)
  for id, slot in plan.slots {
    Console.print("{id}: {slot.start} to {slot.end}, slack {slot.slack}")
  }

  Console.print("finish {plan.finish}, lower bound {plan.lower_bound}")

  // The same, with your own priorities and effort. Here the shortest task goes first.
  other = scheduler.schedule_by(project, task => -task.duration, scheduler.Effort { rounds: 0 })
  Console.print("shortest first: finish {other.finish}")
}
```
```text
walls: 0 to 5, slack 0
roof: 12 to 16, slack 0
unload: 5 to 7, slack 1
finish 16, lower bound 16
shortest first: finish 16
```

### Curing, drying and running overnight
Here an oven is loaded in an hour and then runs all night, and concrete cures for 48 hours before it's stripped.

```stet
import local/scheduler { Demand, Period, Project, Resource, Task, Wait }

fn main() {
  tech = Demand { resource: "tech" }
  oven = Demand { resource: "oven", is_kept: true }
  project = Project<Text> {
    horizon: 120,
    working_time: List.filled_by(5, day => Period { from: 24 * day + 8, to: 24 * day + 16 }),
    resources: [Resource { name: "tech", capacity: 1 }, Resource { name: "oven", capacity: 1 }],
    tasks: [
      Task { id: "pour", duration: 4, demands: [tech] },
      Task { id: "strip", duration: 2, waits: [Wait { after: "pour", time: 48 }], demands: [tech] },
      Task { id: "bake", duration: 1, unattended: 16, demands: [tech, oven] },
      Task { id: "read", duration: 2, after: ["bake"], demands: [tech] },
    ],
  }

  for id, slot in scheduler.schedule(project).slots {
    Console.print("{id}: {slot.start} to {slot.end}")
  }
}
```
```text
pour: 8 to 12
strip: 60 to 62
bake: 12 to 29
read: 32 to 34
```

There are two limits:
- **A wait has no maximum.** A task never starts sooner than its wait allows, but may start any time later. You can't ask for "within an hour of".
- **What's kept is free as soon as the task ends, even at night.** Above, the oven is free at 29, though nobody is there to empty it until 32.

### Just in time
Mark a task that spoils or gets in the way with `is_just_in_time`. Here a sample can't be used until the third day. With no mark it would be mixed from 8 to 10 on the first.

```stet
import local/scheduler { Demand, Period, Project, Resource, Task }

fn main() {
  tech = Demand { resource: "tech" }
  project = Project<Text> {
    horizon: 120,
    working_time: List.filled_by(5, day => Period { from: 24 * day + 8, to: 24 * day + 16 }),
    resources: [Resource { name: "tech", capacity: 1 }],
    tasks: [
      Task { id: "cure", duration: 1, unattended: 50 },
      Task { id: "mix", duration: 2, demands: [tech], is_just_in_time: true },
      Task { id: "use", duration: 2, after: ["cure", "mix"], demands: [tech] },
    ],
  }

  for id, slot in scheduler.schedule(project).slots {
    Console.print("{id}: {slot.start} to {slot.end}")
  }
}
```
```text
cure: 8 to 59
mix: 57 to 59
use: 59 to 61
```

The schedule is worked out as if there were no marks. Then each marked task moves, whole, to the latest start that it can have without changing the finish, and a chain of marked tasks closes up. The other tasks keep their starts. A marked task ends up with no slack.

**A mark doesn't promise a short gap.** The task still needs working time and its resources, and no unmarked task makes way for it. If the curing above took 47 hours, use would start at 56, first thing in the morning, so mix would be from 38 to 40 and the sample would stand all night.

**A mark can open a gap too.** A marked task may move away from its predecessor, if that one isn't marked or can't follow. It may also take the place that another marked task wanted: of two that want one place, the one that starts later gets it, even if nothing waits for it.

demo/main.stet draws a larger plan as a chart, with `#` for work, `~` for unattended time and `.` for slack, and handles each kind of failure. Build it with `stet build demo/main.stet -o tmp/demo`. To copy it into your own program, change its import to `local/scheduler`.

## Describing a project
- **Times and amounts** are Ints that aren't negative, in any unit. A period includes its `from` but not its `to`. A negative number or a reversed period panics where you write it, so check outside input first, as with `scheduler.Time.of(n)`.
- **An id** can be of any type that's `Key + Copy + Owned`, such as Int, Text or a record of those. Use Text for a name, since a Str is only borrowed.
- **Working time** is a list of periods, and is unbroken by default. A task runs without a break, and its `duration` is within both the project's working time and its own. Give a task one period to set a release date and a deadline for its duration.
- **Unattended time** begins the instant that a task's duration is over, and runs on the clock. The task ends when it does. That's its slot's `end`, which its successors wait for, and which has to be within the horizon. A task may have `unattended` time and no duration.
- **A demand** is held for the task's duration, or from its start to its end if it `is_kept`.
- **A wait** makes the task that it names a predecessor, and is the least time from that one's end to this one's start. It's on the clock, and holds nothing. Of several waits for one task, the longest holds.
- **A resource** has a `capacity`, and `exceptions` for the periods when it has more or less. Where exceptions overlap, the last one listed holds. They all hold outside working time too, so an oven that's serviced at night can't run then.
- **Priority** decides which task is placed next, among those whose predecessors are placed. The highest goes first. By default, and in a tie, it's the task whose latest possible start is soonest, allowing for unattended time and waits.
- **Effort** limits the search: up to 50 `retries` of each kind when a task is crowded out (see below), and up to 10 `rounds` of improvement. Both may override priorities, so set both to 0 to keep strictly to yours.

## When there's no schedule
| Failure | Meaning |
|-|-|
| `:invalid(mistake)` | An id, a resource or a demand is repeated, or names something that isn't there. |
| `:impossible(:cycle(ids))` | These tasks wait for each other. |
| `:impossible(:no_room(id))` | This task wouldn't fit even if it had every resource to itself. |
| `:impossible(:overloaded(name))` | There's more work for this resource than it can do within the horizon, either in working time or, with what's kept, around the clock. |
| `:unplaced(id)` | The search gave up, and a schedule may still exist. Try more retries or rounds, other priorities or another horizon. |

A failure, a mistake or an obstacle prints as a short message, as in `"{failure}"`, if your ids can be printed.

### How retries work
Tasks are placed in the order of their priorities. If one is crowded out, a retry changes the order and starts over. There are three stages, and each may make as many retries as `retries` says. With 0, there are none.
1. The task that was crowded out moves to the front.
2. If that doesn't get a schedule, the project is split into *parts* that can't affect each other, such as the days of a year of bookings, and stage 1 is made for each by itself. Two tasks are in one part if one waits for the other, or if they could hold the same resource at the same time.
3. In a part that still has no schedule, every task that's crowded out moves at once, either to the front or just ahead of one of the tasks in its way. That's chosen by a fixed sequence of random numbers, so the answer is always the same.

So parts that each get a schedule alone, without the horizon being lifted, also get one together, however many there are. Days that are tied together, as by a task that waits for them all, are one part. Stage 3 still works on all of them at once.

**A schedule can still be missed,** most often when one part has many tasks and little time to spare. More retries often help, but may never find it. **A later horizon may lose a schedule** that an earlier one gets, since it changes which tasks are crowded out, and so which orders are tried. If an earlier date gets a schedule, that one is valid for the later date too.

### Lifting the horizon
Before it answers `:unplaced`, the package searches again with the horizon lifted to the largest time that there is, using the same priorities and effort. If that schedule finishes by your horizon, you get it. So you can give your real deadline as the horizon. Only the horizon is lifted: working time and capacities hold as you wrote them, also past it. If your shifts stop at the horizon, the second search gains nothing, so list shifts well beyond the date.

## What's proved
These hold for what `schedule` and `schedule_by` return, for any project as you wrote it, with any priorities and effort. The claims are in scheduler.stet and proved.stet, and meaning.stet defines their terms.
- The schedule is *valid*: it respects the horizon, the working time, every precedence, every wait and every capacity. So no task starts before its predecessors' unattended time and its own waits are over, and nothing that's kept is overbooked, by day or night.
- Every task has a slot as long as its duration plus its unattended time, and `finish` is when the last one ends.
- No valid schedule finishes before the lower bound.
- If you delay one whole task by up to its slack, and move nothing else, the schedule is still valid and has the same finish. Delaying two tasks at once may break it.
- In a project with no marks, no task could start earlier with the others left where they are.
- No marked task could start later and still end by the finish, with the others left where they are.
- You get `:invalid` exactly when the project has a mistake, and the one that's named is real.
- After `:no_room` or `:overloaded`, no valid schedule exists.
- The call ends, and doesn't overflow or panic, apart from the two checks below.

These compare two calls that differ in just one thing:
- Marks never change the finish, the lower bound or whether you get a schedule. A marked task never starts earlier than it would with no marks, and every other task starts exactly when it would. **This doesn't cover a priority function that reads the marks,** since marking then changes your priorities too.
- Allowing more `rounds` never loses a schedule or gives one that finishes later. So improvement never makes the finish later.
- If the project with its horizon lifted gets a schedule that finishes by some time, you get a schedule with that time as the horizon. It may be a different one.

These are proved of the search inside the package, before any marked task moves (engine/search.stet, engine/retry.stet and engine/serial.stet):
- Every schedule is made by placing the tasks one at a time in some order, each as early as those before it allow.
- The search only gives up on a task if, in some such order, the tasks before it leave it no start.
- Stages 2 and 3 of the retries never change a schedule that stage 1 finds.
- The horizon is only lifted when the search within it gives up. If the second search finishes in time, its answer is used. Otherwise the task that the first one gave up on is named.
- With no retries and no rounds, no task is placed ahead of one that has a higher priority and whose predecessors are all placed. A task that's placed later may still start sooner.

### Where the proofs stop
- They're made for Int and Text ids, and those that compare two calls for Int ids only. Other types run the same code. To prove a rule for yours, claim it on your own function that calls the package.
- Your priority function is taken to return a number, and to do nothing else.
- They assume that Stet's standard and graph libraries work as their authors say, and that memory doesn't run out.
- The search may miss a schedule that exists, or a shorter one. How well it does is only tested, and so is that the lower bound and the slack are ever more than 0.

## What's checked on every call
Both of these panic if they fail.
- A cycle is found by the graph library, and is checked against the precedences before it's reported. It's proved that one which passes is a cycle of your tasks, and that no valid schedule exists unless all of them, and the waits between them, take no time (see NOTES.md).
- A project has at most 2^30 tasks, and as many precedences and waits together, which is the graph library's limit.

## What's only tested
Most of these are compared with a checker that looks at each unit of time, with an exhaustive search, or with a plain version of the whole search, on generated projects (tests/):
- The default priority and its ties, which tasks a retry moves, how many retries are made, and the order of each pass.
- How a project is split into parts, and that parts which each get a schedule alone get one together.
- Which marked task gets a place that several could use (see NOTES.md), and that a failure is the very same one with marks as without.
- Which task or resource `:no_room`, `:overloaded` and `:unplaced` name, and which of several failures is reported. That a cycle, a task with no room or an overloaded resource always gives `:impossible`, and not `:unplaced`.
- That slack is as long as it can be (but see NOTES.md for a task with no duration), and that the bound allows for every chain and for both workloads of each resource.
- That the search usually succeeds. It has to schedule 99% of the test projects of up to six tasks that have a schedule. It also has to schedule nine in ten drawn years of ordinary bookings, and, with 1,000 retries, every one of 12,000 small projects that are known to have a schedule. That says little of a large part with no time to spare.
- That the passes really shorten a schedule, also with unattended time and waits, that the slots are in the order of the tasks, and that your priority function is called once for each task.
- That the time which marks take grows with the square, on three daily patterns (test/marks.stet).
- That the examples above and the demo work in a project that has added the package (test/added.sh), and that such a project can be released, with claims of its own or without (test/released.sh).

## Speed
Time depends on the number of tasks and calendar entries, and not on the unit of time. On a crowded project it grows with about the square of their number. With eight busy resources, test/large.stet took up to 0.05 s for 1,000 tasks, 11 s for 10,000 and two minutes (in 83 MB) for 30,000. A project that needs the horizon lifted takes longer, since it uses up its retries first and is then searched again: up to 0.5 s for 1,000 tasks and 80 s for 10,000. With unattended time and waits on two thirds of the tasks, it took up to 0.07 s for 1,000 and 11 s for 10,000. Marking three quarters of those tasks added up to 0.02 s for 1,000 and 1 s for 10,000.

Marked tasks take turns until none can move, and some daily patterns need a round of turns for each day. Time then grows with about the square too, however the tasks are listed. The yard in test/marks.stet took 2 s for 5,000 tasks and 8 s for 10,000, and the slowest pattern that was found took 18 s (in 140 MB) for 10,000. **One rare kind of project still takes the cube:** there are that many rounds, a good share of the tasks move in every one, and hardly any two have the same times and demands. The slowest of those took 5 s for 2,000 tasks.

A resource's exceptions cost the square of their number too, if they're out of order or fall among many working periods, and so do one task's demands. 10,000 exceptions took 0.1 s and 100,000 took 9 s. Memory grows with the resources times the project's working periods, including those past the horizon: 1,000 resources and ten years of daily shifts took 250 MB.
