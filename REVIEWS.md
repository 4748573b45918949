# Reviews

## 2027-01-06, at 8240c99 (after just-in-time tasks)
**No bug found.**

### What was tried
Everything was run from separate programs that had added the package.
- 40,000 projects of up to nine tasks, each built around a known schedule, with marks, waits, kept demands, milestones, and unsorted, overlapping and empty periods. A checker written for this review looked at each unit of time. Every schedule, slack, earliest start and latest start was right, no bound passed the known finish, and no project was called impossible. With the default effort, 14 of 20,090 were `:unplaced`.
- The same projects with no marks, which changed only the marked starts and the slacks, and with all times and amounts 2 × 10^17 times as large, which gave the same starts to scale.
- 100,000 projects with numbers from 0 to the largest Int. None panicked.
- Ids that are variants, tuples, lists, optionals, Bools and odd text, and blank resource names. A user's own claim was proved for variant ids.
- Twenty shapes of 10,000 tasks, some with every task tied: under 5 s each, of which marks added at most 2.4 s. Chains, a star and a cycle of 200,000 tasks: under 1 s each.

### For the owner to decide
These aren't bugs, since README.md or NOTES.md names each gap, but they could hurt a user. The first four have one tech, one oven and work from 8 to 16 on five days. "1+49" is a duration and its unattended time.

1. **Marks can open a gap that wasn't there.** cure takes 1+49 and is unrelated. mix and then use each take 2 with the tech. With no marks they run from 8 to 10 and 10 to 12. With both marked, mix is 38 to 40 and use is 56 to 58, so the sample stands all night. With only use marked, it stands for 46 hours. Should a marked task hold back when its predecessor can't follow?
2. **A marked chore can take a sample's place.** cure takes 1+49, mix takes 2 and is marked, and use takes 2 after both. sweep takes 1 and nothing waits for it. All but cure need the tech. mix is 56 to 58, just before use. Mark sweep too, and it gets 57 to 58, which leaves mix at 38 to 40. A *higher* priority for sweep gives mix its place back. Should a task with a successor choose first? This is the first open question in NOTES.md.
3. **A priority that reads the mark lets marking delay the finish.** Three tasks take 1, 3 and 5 with the tech, and the priority is -1 if marked and otherwise 0. Marking the longest moves the finish from 33 to 37. The ticket says that marking never changes the finish. Should the function see tasks unmarked? This is the second open question.
4. **What's kept is free before anyone can empty it.** A bake takes 1+16 and keeps the oven, which is serviced from 26 to 28. It's planned for 8 to 25, so the load is still inside during the service, as nobody is in until 32. Should a demand be able to last until the next working period?
5. **The 50 retries are shared by the whole project, so a long, easy one can be `:unplaced`.** Each day has two tasks for one tech: 5 hours within 9 to 16, and 2 hours within 8 to 14. Fifty such days get a schedule. Fifty-one don't, even with the horizon lifted, though the short task just has to go first. With 250 retries, 250 days take 0.05 s. Should the default grow with the project?
6. **Exceptions that are listed newest first are slow.** 100,000 on one resource took 0.04 s in order and 21 s in reverse, where README.md gives 9 s. Does anyone have that many?

A cycle of two milestones also prints "no schedule exists", though they could share an instant. The owner has already chosen that rule.

## 2027-01-07, at e944fd2 (a second look)
**One bug found.** No answer was wrong, but marks can make one take minutes.

### Bug: marks take 8 minutes on a project that needs under a second
**Input.** A yard works from 8 to 16 with a crew of 2, one of whom leaves at 14 each day. Materials come at 10. Each day has a check of 2 hours, due that day, and a build of 6, which the next day's check comes after. Both are marked. A handover ends the last day.

```stet
import local/scheduler { Demand, Exception, Period, Project, Resource, Task }

fn hours(day: Int, from: Int, to: Int) -> Period {
  Period { from: 24 * day + from, to: 24 * day + to }
}

fn main() {
  days = 2500
  horizon = 24 * (days + 1)
  var tasks = List<Task<Text>>()
  for day in 0..days {
    tasks.push(Task {
      id: "check {day}",
      duration: 2,
      after: if day == 0 { [] } else { ["build {day - 1}"] },
      demands: [Demand { resource: "crew" }],
      working_time: [hours(day, 10, 16)],
      is_just_in_time: true,
    })

    tasks.push(Task {
      id: "build {day}",
      duration: 6,
      demands: [Demand { resource: "crew" }],
      working_time: [Period { from: 24 * day + 10, to: horizon }],
      is_just_in_time: true,
    })
  }

  tasks.push(Task { id: "handover", duration: 1, working_time: [hours(days, 15, 16)] })
  exceptions = List.filled_by(days + 1, day => {
    Exception { period: hours(day, 14, 16), capacity: 1 }
  })

  plan = scheduler.schedule(Project {
    horizon,
    tasks,
    working_time: List.filled_by(days + 1, day => hours(day, 8, 16)),
    resources: [Resource { name: "crew", capacity: 2, exceptions }],
  })

  Console.print("finish {plan.finish}")
}
```

**The right answer** is the schedule that it gives, in a second or so. README.md says that time grows with about the square of the number of tasks, and that marks added 1 s for 10,000. And with each day's build listed before its check, the package gives the very same slots at once.

**What it did,** built with `stet build`. Twice the tasks take about eight times as long.

| Days | Tasks | No marks | Marked, build listed first | Marked, as above |
|-|-|-|-|-|
| 500 | 1,001 | 0.002 s | 0.005 s | 0.5 s |
| 1,000 | 2,001 | 0.003 s | 0.01 s | 3.4 s |
| 2,500 | 5,001 | 0.02 s | 0.07 s | **56 s** |
| 5,000 | 10,001 | 0.07 s | 0.3 s | **490 s** |

It needn't be that many days. Two years of this, beside 8,500 marked tasks that share eight other resources, took 47 s, against 0.2 s with the builds first. A daily pattern with unattended time and kept demands took 257 s for 5,001 tasks, against 0.24 s with no marks. Such shapes are rare: none of 17,000 drawn daily patterns stood out, and it took a directed search to find the first.

### What else was tried
- 10,000 projects of 10 to 35 tasks, against a whole second scheduler that follows the rules in README.md and NOTES.md a unit of time at a time. They had tight horizons, marks, tied and extreme priorities, and several efforts. Every start, slack, finish, bound and kind of failure was the same, as was each unplaced task and overloaded resource.
- 30,000 projects with no marks, against the package from before marks (751b17d): the same answers, as fast.
- 100,000 tangled sets of precedences and waits, with repeats and tasks that wait for themselves. Every cycle was reported, and was real.
- 20,000 small projects, each with seven horizons around its finish.
- `stet prove deps` in a program that had added the package, which passed.

### For the owner to decide
These aren't bugs, since README.md says that the search may miss a schedule. But they go against its advice for `:unplaced`.

1. **A later horizon can lose a schedule.** With a crew of 2, where "4×2" takes 4 and needs 2: a 2×1, b 4×2 after a, c 4×1, d 5×1 and e 2×2. Horizon 12 gets a schedule, 13 and 14 are `:unplaced`, and 15 gets one that finishes at 15. So a planner whose date is 14 is refused, though 12 can be met. 29 of the 20,000 projects lost a schedule like this. Should a later date always keep one?
2. **No number of retries helps when a task's own predecessors are in the wrong order.** There's one tech, and the horizon is 100. x takes 5 with the tech, within 1 to 20, and y takes 2 with the tech. z takes 1, comes after both and is due by 8. z is `:unplaced` even with a million retries, though y at 0, x at 2 and z at 7 would do. Should a retry be able to reorder predecessors?
