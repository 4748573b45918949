# Reviews

## 2027-01-06, at 8240c99 (after just-in-time tasks)
**No bug found.**

### What was tried
Everything was run from separate programs that had added the package.
- 40,000 projects of up to nine tasks, each built around a known schedule, with marks, waits, kept demands, milestones, and unsorted, overlapping and empty periods. A checker written for this review looked at each unit of time. Every schedule, slack, earliest start and latest start was right, no bound passed the known finish, and no project was called impossible. With the default effort, 14 of 20,090 were `:unplaced`.
- The same projects with no marks, which changed only the marked starts and the slacks, and with all times and amounts 2 × 10^17 times as large, which gave the same starts to scale.
- 100,000 projects with numbers from 0 to the largest Int. None panicked.
- Ids that are variants, tuples, lists, optionals, Bools and odd text, and blank resource names. A user's own claim was proved for variant ids.
- Twenty shapes of 10,000 tasks, some with every task tied: under 5 s each, of which marks added at most 2.4 s. Chains, a star and a cycle of 200,000 tasks: under 1 s each.

### For the owner to decide
These aren't bugs, since README.md or NOTES.md names each gap, but they could hurt a user. The first four have one tech, one oven and work from 8 to 16 on five days. "1+49" is a duration and its unattended time.

1. **Marks can open a gap that wasn't there.** cure takes 1+49 and is unrelated. mix and then use each take 2 with the tech. With no marks they run from 8 to 10 and 10 to 12. With both marked, mix is 38 to 40 and use is 56 to 58, so the sample stands all night. With only use marked, it stands for 46 hours. Should a marked task hold back when its predecessor can't follow?
2. **A marked chore can take a sample's place.** cure takes 1+49, mix takes 2 and is marked, and use takes 2 after both. sweep takes 1 and nothing waits for it. All but cure need the tech. mix is 56 to 58, just before use. Mark sweep too, and it gets 57 to 58, which leaves mix at 38 to 40. A *higher* priority for sweep gives mix its place back. Should a task with a successor choose first? This is the first open question in NOTES.md.
3. **A priority that reads the mark lets marking delay the finish.** Three tasks take 1, 3 and 5 with the tech, and the priority is -1 if marked and otherwise 0. Marking the longest moves the finish from 33 to 37. The ticket says that marking never changes the finish. Should the function see tasks unmarked? This is the second open question.
4. **What's kept is free before anyone can empty it.** A bake takes 1+16 and keeps the oven, which is serviced from 26 to 28. It's planned for 8 to 25, so the load is still inside during the service, as nobody is in until 32. Should a demand be able to last until the next working period?
5. **The 50 retries are shared by the whole project, so a long, easy one can be `:unplaced`.** Each day has two tasks for one tech: 5 hours within 9 to 16, and 2 hours within 8 to 14. Fifty such days get a schedule. Fifty-one don't, even with the horizon lifted, though the short task just has to go first. With 250 retries, 250 days take 0.05 s. Should the default grow with the project?
6. **Exceptions that are listed newest first are slow.** 100,000 on one resource took 0.04 s in order and 21 s in reverse, where README.md gives 9 s. Does anyone have that many?

A cycle of two milestones also prints "no schedule exists", though they could share an instant. The owner has already chosen that rule.
