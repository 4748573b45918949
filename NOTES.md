# Notes

## Open questions
- Which of two marked tasks should get a late place that only one can have? The ticket doesn't say. It's the one that starts later, so work tends to keep its order (see below).
- Should a priority function see a task's mark? It does, since it's given the task as you wrote it. One that reads the mark gives other priorities when the marks change, so rules 10 and 11 compare schedules with the same priorities.

## Rules that must always hold
1. A schedule that I'm given can be carried out: every task runs unbroken, with its duration in working time, ends within the horizon and starts after its predecessors, and no resource is ever overbooked.
2. Improving a schedule never makes it finish later. Allowing more rounds never loses a schedule, nor gives one that finishes later.
3. No schedule at all, however clever, finishes before the lower bound.
4. If I delay one task by no more than its slack, and move nothing else, nothing breaks, nothing runs past my horizon and the finishing time stays the same.
5. I'm only told that my project is impossible if it is. A search that merely gave up says so. The one exception is a cycle of tasks that take no time (see below).
6. Serial generation starts each task as early as the tasks placed before it allow.
7. If my project, with the horizon lifted to the largest time that there is, gets a schedule that finishes by some time, then I get a schedule when I give that time as the horizon.
8. No task starts before its predecessors' unattended time and its own waits are over.
9. Nothing that's kept is ever overbooked, by day or night, even if I delay one task by its slack.
10. Marking tasks as just in time never changes the finish, or whether I get a schedule.
11. A marked task never starts earlier than it would with no marks, and every other task starts exactly when it would.
12. If each part of my project gets a schedule by itself, without its horizon being lifted, then the whole gets one with the same priorities and effort, however many parts there are.

In all of these, a task ends when its unattended time does.

## Other rules
- The same project, priorities and effort always give the same answer. Tasks that tie on priority and on latest start are placed in the order that they're listed.
- Working periods that touch or overlap are one period, so a task may run across them.
- Every cycle is impossible, even one of tasks that take no time and have no waits between them, which could all share one instant.
- Working time binds a task with no duration, whether or not it has unattended time: it has to start in a working period, or on either end of one. So a deadline on a milestone is never ignored.
- A task with no duration holds only what it keeps, and so nothing if it has no unattended time either. Its slack ends where its working period does.
- A task that a retry moves takes with it the tasks that it has to wait for. Tasks that move to the same place keep their order.
- Each part, and each kind of retry, begins again from the order of the priorities.
- Two tasks could hold a resource at the same time if that's so of the earliest and latest starts that they'd have with no resource shared. It doesn't matter how much of it there is.
- In an overtaking retry, a task is also crowded out if it could only start too late for its successors. Those go on as if it had its earliest start. A task that's in the way on two resources has two chances of being overtaken.
- A schedule that's found within the horizon is kept, even if lifting the horizon would give a shorter one.
- If lifting the horizon doesn't help, `:unplaced` names the task that the search within the horizon gave up on, which is in the first part that got no schedule. It never turns into `:impossible`.
- A predecessor that's listed twice counts once. Of several waits for one task, the longest holds, and a wait of 0 is an ordinary precedence.
- A task can't demand one resource twice, even if it keeps only one of the two.
- Unattended time or a wait that's too long for the horizon, however long, gives `:no_room`.
- The lower bound allows for two workloads of each resource: what's held during durations, against its capacity in working time, and all that's held, against its capacity around the clock. If either doesn't fit within the horizon, the resource is overloaded.
- Improvement stops at the first round that gains nothing, and keeps the schedule from before that round.
- With unattended time, a backward pass can crowd a task out. That pass is then made again, moving one task at a time around all the others, so improvement goes on.
- Marked tasks move one at a time, each to its latest start with all the others where they are. The one that starts last goes first. In a tie, a task goes before its predecessors, and otherwise the one that's listed first does. That's repeated until none can move, since one may leave a place that another can use.
- Slack is that of the schedule after the marked tasks have moved. So a marked task has none, and another task may have more or less than with no marks.
- A project with no tasks finishes at 0.
- Only one failure is reported. Mistakes come first, then a cycle, a task with no room and an overloaded resource.
- When a type gains a field, a program that only builds projects and reads schedules builds unchanged. A pattern that lists all the old fields, or a user's own claim, may need an edit.
