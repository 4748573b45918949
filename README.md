# scheduler

A Stet package that gives start times to tasks which compete for limited resources, such as crews, cranes or instruments. It places each task at its earliest feasible time, shortens the result with backward and forward passes, and reports each task's slack and a lower bound on the finish. It uses no ports.

Add it to a program with `stet add PATH/TO/THIS/FOLDER local/scheduler`, and then:

```stet
import local/scheduler { Demand, Period, Project, Resource, Task }

fn main() {
  crane = Demand { resource: "crane", amount: 1 }
  project = Project<Text> {
    horizon: 24,
    working_time: [Period { from: 0, to: 8 }, Period { from: 12, to: 20 }],
    resources: [Resource { name: "crane", capacity: 1 }],
    tasks: [
      Task { id: "walls", duration: 5, demands: [crane] },
      Task { id: "roof", duration: 4, after: ["walls"], demands: [crane] },
      Task { id: "unload", duration: 2, demands: [crane] },
    ],
  }

  plan = scheduler.schedule(project)
  for id, slot in plan.slots {
    Console.print("{id}: {slot.start} to {slot.end}, slack {slot.slack}")
  }

  Console.print("finish {plan.finish}, lower bound {plan.lower_bound}")

  // The same, with your own priorities and effort. Here the shortest task goes first.
  other = scheduler.schedule_by(project, task => -task.duration, scheduler.Effort { rounds: 0 })
  Console.print("shortest first: finish {other.finish}")
}
```
```text
walls: 0 to 5, slack 0
roof: 12 to 16, slack 0
unload: 5 to 7, slack 1
finish 16, lower bound 16
shortest first: finish 16
```

demo/main.stet draws a larger plan as a chart, and handles each kind of failure. Build it with `stet build demo/main.stet -o tmp/demo`.

## Describing a project
- **Times and amounts** are Ints that aren't negative, in any unit. A period includes its `from` but not its `to`. A negative number or a reversed period panics where you write it, so check outside input first, as with `scheduler.Time.of(n)`.
- **An id** can be of any type that can be a Map's key.
- **Working time** is a list of periods, and is unbroken by default. A task runs without a break, within both the project's working time and its own. Give a task one period to set a release date and a deadline.
- **A resource** has a `capacity`, and `exceptions` for the periods when it has more or less. Where exceptions overlap, the last one listed holds.
- **Priority** decides which task is placed next, among those whose predecessors are placed. The highest goes first. By default, and in a tie, it's the task whose latest possible start is soonest.
- **Effort** limits the search: up to 50 `retries` when a task is crowded out, and up to 10 `rounds` of improvement. Both may override priorities, so set both to 0 to keep strictly to yours.

## When there's no schedule
| Failure | Meaning |
|-|-|
| `:invalid(mistake)` | An id, a resource or a demand is repeated, or names something that isn't there. |
| `:impossible(:cycle(ids))` | These tasks wait for each other. |
| `:impossible(:no_room(id))` | This task wouldn't fit even if it had every resource to itself. |
| `:impossible(:overloaded(name))` | There's more work for this resource than it can do within the horizon. |
| `:unplaced(id)` | The search gave up, and a schedule may still exist. Try more retries, other priorities or a later horizon. Improvement only begins once every task is placed, so a generous horizon helps. |

## What's proved
The package first numbers a project's tasks and resources, joins its working periods and applies its exceptions. These hold for every project in that form (engine/search.stet and engine/improve.stet):
- A returned schedule respects the horizon, the working time, every precedence and every capacity, and its `finish` is when its last task ends.
- Improvement never makes it finish later.
- No valid schedule finishes before the lower bound.
- Delaying one task by any time up to its slack leaves a valid schedule with the same finish.
- After `:no_room` or `:overloaded`, no valid schedule exists.

## What's only tested
Most of these are compared with a checker that looks at each unit of time, and with an exhaustive search, on generated projects (tests/):
- Turning a project into that form, and the answer back into your ids.
- Finding cycles and mistakes, and following priorities.
- That no task could start earlier, that slack is as long as it can be, and that the bound allows for every chain and workload.
- That the search ends and usually succeeds. It has to schedule 99% of the small test projects that have a schedule.
- That the passes really shorten a schedule, which a few examples show.
- That nothing overflows, up to the largest Int.

It's checked on every call that each task is placed once and after its predecessors, and that the passes find room for every task. Only a bug in the package could fail those checks, which panic.

## Speed
Time depends on the number of tasks and calendar entries, and not on the unit of time. On a crowded project it grows with about the square of their number. With eight busy resources, test/large.stet took up to 0.05 s for 1,000 tasks, 11 s for 10,000 and two minutes (in 83 MB) for 30,000.
