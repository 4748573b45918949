# Notes
README.md explains the terms that are used here. A task ends when its unattended time does.

## Rules that must always hold
1. A schedule that I'm given can be carried out. Every task runs unbroken, with its duration in working time, and ends within the horizon. It starts only once its predecessors have ended and its own waits are over. No resource is ever overbooked, by day or night, counting what's kept.
2. Improving a schedule never makes it finish later. Allowing more rounds never loses a schedule, nor gives one that finishes later.
3. No schedule at all, however clever, finishes before the lower bound.
4. If I delay one task by no more than its slack, and move nothing else, all of rule 1 still holds and the finishing time stays the same.
5. I'm only told that my project is impossible if it is. A search that merely gave up says so. The one exception is a cycle of tasks that take no time (see below).
6. Serial generation starts each task as early as the tasks placed before it allow.
7. If my project, with the horizon lifted to the largest time that there is, gets a schedule that finishes by some time, then I get a schedule when I give that time as the horizon.
8. With the same priorities, marks only delay the marked tasks. They never change the finish or whether I get a schedule, a marked task never starts earlier than it would with no marks, and every other task starts exactly when it would.
9. If each part of my project gets a schedule by itself, without its horizon being lifted, then the whole gets one with the same priorities and effort, however many parts there are.

## Other rules
### Projects
- Working periods that touch or overlap are one period, so a task may run across them.
- A predecessor that's listed twice counts once, and a wait of 0 is an ordinary precedence.
- Working time binds a task with no duration, whether or not it has unattended time: it has to start in a working period, or on either end of one. So a deadline on a milestone is never ignored.
- A task with no duration holds only what it keeps, and so nothing if it has no unattended time either. Its slack ends where its working period does.
- A project with no tasks finishes at 0.

### Failures and the lower bound
- Only one failure is reported. Mistakes come first, then a cycle, a task with no room and an overloaded resource.
- A task can't demand one resource twice, even if it keeps only one of the two.
- Every cycle is impossible, even one of tasks that take no time and have no waits between them, which could all share one instant.
- Unattended time or a wait that's too long for the horizon, however long, gives `:no_room`.
- The lower bound allows for two workloads of each resource: what's held during durations, against its capacity in working time, and all that's held, against its capacity around the clock.
- The task that `:unplaced` names is in the first part that got no schedule within the horizon. Lifting the horizon never turns that failure into `:impossible`.

### The search
- The same project, priorities and effort always give the same answer. Tasks that tie on priority and on latest start are placed in the order that they're listed.
- A task that a retry moves takes with it the tasks that it has to wait for. Tasks that move to the same place keep their order.
- Each stage of retries, in each part, begins again from the order of the priorities.
- When a project is split into parts, two tasks could hold a resource at the same time if that's so of the earliest and latest starts that they'd have with no resource shared. It doesn't matter how much of it there is.
- In stage 3, a task is also crowded out if it could only start too late for its successors. Those go on as if it had its earliest start. A task that's in the way on two resources has two chances of being overtaken.
- Improvement stops at the first round that gains nothing, and keeps the schedule from before that round.
- With unattended time, a backward pass can crowd a task out. That pass is then made again, moving one task at a time around all the others, so improvement goes on.

### Marks
- A priority function is given each task as it was written, so it sees the mark.
- In each lap of the marked tasks' turns, the one that starts last goes first. In a tie, a task goes before its predecessors, and otherwise the one that's listed first does.
- Slack is that of the schedule after the marked tasks have moved, so a task that isn't marked may have more or less than with no marks.
