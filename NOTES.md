# Notes

## Open questions
- Is it enough that a program which only builds projects and reads schedules is unchanged? Task and Demand have new fields. So a pattern that lists all of their old fields now needs a `..`, and a user's claim that every slot ends at `start + duration` has to add `unattended` before it can be released. Avoiding that would take a second set of types for projects that wait.

## Rules that must always hold
1. A schedule that I'm given can be carried out: every task runs unbroken, with its duration in working time, ends within the horizon and starts after its predecessors, and no resource is ever overbooked.
2. Improving a schedule never makes it finish later. Allowing more rounds never loses a schedule, nor gives one that finishes later.
3. No schedule at all, however clever, finishes before the lower bound.
4. If I delay one task by no more than its slack, and move nothing else, nothing breaks, nothing runs past my horizon and the finishing time stays the same.
5. I'm only told that my project is impossible if it is. A search that merely gave up says so. The one exception is a cycle of tasks that take no time (see below).
6. Serial generation starts each task as early as the tasks placed before it allow.
7. If my project, with the horizon lifted to the largest time that there is, gets a schedule that finishes by some time, then I get a schedule when I give that time as the horizon.
8. No task starts before its predecessors' unattended time and its own waits are over.
9. Nothing that's kept is ever overbooked, by day or night, even if I delay one task by its slack.

In all of these, a task ends when its unattended time does.

## Other rules
- The same project, priorities and effort always give the same answer. Tasks that tie on priority and on latest start are placed in the order that they're listed.
- Working periods that touch or overlap are one period, so a task may run across them.
- Every cycle is impossible, even one of tasks that take no time and have no waits between them, which could all share one instant.
- Working time binds a task with no duration, whether or not it has unattended time: it has to start in a working period, or on either end of one. So a deadline on a milestone is never ignored.
- A task with no duration holds only what it keeps, and so nothing if it has no unattended time either. Its slack ends where its working period does.
- A retry moves the task that was crowded out to the front of the order, behind only the tasks that it has to wait for.
- A schedule that's found within the horizon is kept, even if lifting the horizon would give a shorter one.
- If lifting the horizon doesn't help, `:unplaced` names the task that the search within the horizon gave up on. It never turns into `:impossible`.
- A predecessor that's listed twice counts once. Of several waits for one task, the longest holds, and a wait of 0 is an ordinary precedence.
- A task can't demand one resource twice, even if it keeps only one of the two.
- Unattended time or a wait that's too long for the horizon, however long, gives `:no_room`.
- The lower bound allows for two workloads of each resource: what's held during durations, against its capacity in working time, and all that's held, against its capacity around the clock. If either doesn't fit within the horizon, the resource is overloaded.
- Improvement stops at the first round that gains nothing, and keeps the schedule from before that round.
- With unattended time, a backward pass can crowd a task out. That pass is then made again, moving one task at a time around all the others, so improvement goes on.
- A project with no tasks finishes at 0.
- Only one failure is reported. Mistakes come first, then a cycle, a task with no room and an overloaded resource.
