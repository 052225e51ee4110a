# Reviews

## 2027-01-07, at fd33e54
**No bug was found.** Everything was tried from a separate program that imports the package.

- 30,000 random sets of up to 33 tasks were compared with a new model in Python. Many were full to the last tick, or one tick over, with many ties and with periods of up to 2^62 − 1. About 15,700 were driven by hand, with withdrawals, patient tasks and refused calls, 11,200 were simulated, with costs from 0 to the largest, and the rest were rejected. Every fraction, line of the log, refusal, turn and tally agreed, and no job was late. The model took its rule for holds from NOTES.md.
- README.md's four examples run, and print what it shows.
- The compiler doesn't let a caller forge a plan or a task, or pass a `log` that could fail in the middle of a call.
- With periods that share few factors, accepting 10,000 tasks takes 0.2 s, or 0.6 s if the periods are near 2^62. It grows with the square of their number, to 15 s for 100,000. Printing a load of that set takes 2 s, and simulating a job or two of each task takes 0.1 s.

### For the owner to decide
These were all seen, and follow the rules in README.md and NOTES.md, but could hurt a user. Unless it says otherwise, each has the ticket's tasks: vital flame (20, 4, 10), routine count (25, 5) and routine gas (50, 8).

1. **A real car can still go uncounted after a withdrawal, even with ample time.** Release count and gas, let 2 ticks pass, withdraw count, let 1 pass, and release count. The ticket allows that release, but it's refused as too soon until tick 10. Nothing else is pending but 7 ticks of gas, due at tick 50. This is the open question in NOTES.md, and it isn't confined to full sets: this one's usual load is 56%.
2. **A flicker during an overrun costs a whole period.** Release flame, let 4 ticks pass so that it overruns, release count, and finish flame after 2 more. Withdrawing count is refused both during the overrun and after it, as the ticket asks. So a real car at tick 7 is refused until tick 29, with the processor idle. If count is patient, the false job also runs, and catches up at tick 11.
3. **After a withdrawal, `too_soon` gives the wrong reason.** In item 1 it prints "the task's period isn't over until tick 10", though the period is 25. Withdraw after 4 ticks instead, and it names tick 20, but a release succeeds at tick 12, once gas is done. A caller that waits for the tick that's named loses 8 ticks.
4. **Only the first vital job to overrun is logged as overrunning.** Take vital a (20, 1, 3), vital b (20, 1, 10) and routine c (10, 1). Release a and b, which take 2 and 10 ticks, and release c at tick 5. It's shed "because a #0 overran at tick 1", though a was done at tick 2. No line of a report's log names b, which took 10 of the pause's 11 ticks, so someone who reads it would tune the wrong task.
5. **A timer that's one tick late stops the controller.** Release flame, whose budget is 4, and call `advance(5, log)`. That panics, though flame is well within its pessimistic cost, and the message names neither the budget nor the ticks.
6. **A vital job that passes its pessimistic cost is dropped.** Release flame, and advance 4 ticks and then 6. It's cut off at tick 10 and routine work resumes, with 10 ticks left until its deadline. The `cut_off` event is the only warning that the burner wasn't checked. Commit 775e0d7 closed this question as settled.
