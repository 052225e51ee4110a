# Reviews

## 2027-01-07, at fd33e54
**No bug was found.** Everything was tried from a separate program that imports the package.

- 30,000 random sets of up to 33 tasks were compared with a new model in Python. Many were full to the last tick, or one tick over, with many ties and with periods of up to 2^62 − 1. About 15,700 were driven by hand, with withdrawals, patient tasks and refused calls, 11,200 were simulated, with costs from 0 to the largest, and the rest were rejected. Every fraction, line of the log, refusal, turn and tally agreed, and no job was late. The model took its rule for holds from NOTES.md.
- README.md's four examples run, and print what it shows.
- The compiler doesn't let a caller forge a plan or a task, or pass a `log` that could fail in the middle of a call.
- With periods that share few factors, accepting 10,000 tasks takes 0.2 s, or 0.6 s if the periods are near 2^62. It grows with the square of their number, to 15 s for 100,000. Printing a load of that set takes 2 s, and simulating a job or two of each task takes 0.1 s.

### For the owner to decide
These were all seen, and follow the rules in README.md and NOTES.md, but could hurt a user. Unless it says otherwise, each has the ticket's tasks: vital flame (20, 4, 10), routine count (25, 5) and routine gas (50, 8).

1. **A real car can still go uncounted after a withdrawal, even with ample time.** Release count and gas, let 2 ticks pass, withdraw count, let 1 pass, and release count. The ticket allows that release, but it's refused as too soon until tick 10. Nothing else is pending but 7 ticks of gas, due at tick 50. This is the open question in NOTES.md, and it isn't confined to full sets: this one's usual load is 56%.
2. **A flicker during an overrun costs a whole period.** Release flame, let 4 ticks pass so that it overruns, release count, and finish flame after 2 more. Withdrawing count is refused both during the overrun and after it, as the ticket asks. So a real car at tick 7 is refused until tick 29, with the processor idle. If count is patient, the false job also runs, and catches up at tick 11.
3. **After a withdrawal, `too_soon` gives the wrong reason.** In item 1 it prints "the task's period isn't over until tick 10", though the period is 25. Withdraw after 4 ticks instead, and it names tick 20, but a release succeeds at tick 12, once gas is done. A caller that waits for the tick that's named loses 8 ticks.
4. **Only the first vital job to overrun is logged as overrunning.** Take vital a (20, 1, 3), vital b (20, 1, 10) and routine c (10, 1). Release a and b, which take 2 and 10 ticks, and release c at tick 5. It's shed "because a #0 overran at tick 1", though a was done at tick 2. No line of a report's log names b, which took 10 of the pause's 11 ticks, so someone who reads it would tune the wrong task.
5. **A timer that's one tick late stops the controller.** Release flame, whose budget is 4, and call `advance(5, log)`. That panics, though flame is well within its pessimistic cost, and the message names neither the budget nor the ticks.
6. **A vital job that passes its pessimistic cost is dropped.** Release flame, and advance 4 ticks and then 6. It's cut off at tick 10 and routine work resumes, with 10 ticks left until its deadline. The `cut_off` event is the only warning that the burner wasn't checked. Commit 775e0d7 closed this question as settled.

## 2027-01-07, at 9a1b05a
**No bug was found.** This review looked where the one above didn't, again from a separate program.

- **Runs that should agree.** On 20,000 random sets, a kernel that was told of one tick at a time gave the same events as `simulate_into`, and the same as `simulate`'s report. A longer run began as the shorter one did, and every job ended once. With irregular releases and withdrawals, nothing changed when the run was moved to the end of the clock, `advance(0)` was called throughout, or copies of the kernel were edited. Listing the tasks backwards, with every number 2^52 times larger, gave the same fractions.
- **Other builds.** 300 of those sets gave the same output optimized, unoptimized, as JavaScript and as WebAssembly. A 64-bit ARM build compiles, but wasn't run. `stet release` passes for the package and for a program that adds it, and so does `stet prove deps` there, without the saved proofs.
- **Fractions.** For 3,000 sets of up to 1,000 tasks, whose periods were Fibonacci numbers, powers of ten, or at or near powers of two, the printed fractions and percentages agreed with Python's, at up to 16,000 digits.
- **Odd use.** An empty plan, `until: 0`, a simulation inside `cost_of`, a second kernel driven from `log`, and three tasks sharing one kernel all worked. The compiler refuses a `log` that calls its own kernel. Names are printed as they are, so one with a line break splits its line of the log.
- **Size.** 596 million events through `simulate_into` took 9 s and 13 MB. A million patient jobs with the same deadline were put aside in 0.1 s, and caught up in the order of listing.
- **The switch.** bench/main.stet gave 300 to 740 ns with 10,000 tasks, where README.md has 70 ns. That looks like this machine's cache misses, since test/switch_steps.sh still counts the same instructions for 4 tasks and 4,096.

### For the owner to decide
These were all seen, and follow README.md's account of the calls, but could hurt a user. They're numbered on from those above, and have the same tasks unless they say otherwise.

7. **`finish` can mark a vital job as done when it never ran.** It doesn't name a job, so it ends whichever one is to run by then, and a caller's slip gives no warning. Release count, let 2 ticks pass, release flame, and only then report count's last tick with `finish(1, log)`. The event is "flame #0 finished in 1 tick", and count is still pending. The same happens if a job reports that it's done just after it was cut off or withdrawn: release count and gas, let 2 ticks pass, withdraw count and call `finish(0, log)`, and "gas #0 finished in 0 ticks". README.md doesn't warn that ticks have to be reported before a release.
8. **Reporting a job's last tick and its end separately sheds routine work.** Release all three, and call `advance(4, log)` and then `finish(0, log)`, as a controller might whose timer reports each tick. Flame "overran its usual 4 ticks" and "finished in 4 ticks", and count and gas are shed for a pause of 0 ticks. `advance` does say that the job isn't done, so the last tick has to go through `finish`.
9. **One late release costs a vital task a whole job.** Release flame from a 20-tick timer that fires at ticks 0, 21, 40 and 60. The release at 40 is refused as too soon until 41, and nothing is logged or tallied. Unless the caller tries again, the burner goes unchecked from tick 25 to 60. Trying again moves every later release too, so a timer with jitter needs a declared period that's shorter than its own.
10. **A short simulation can report too fast a response.** Releases stop at `until`, so the last jobs have the processor to themselves. Take vital flame (10, 4, 4) and routine chart (100, 50), at their usual costs. With `until: 10`, chart's slowest response is 54, but in a controller that keeps running, that same job takes 86.
11. **A `Report` grows without limit, and its log can't be emptied without losing its tallies.** With count patient and every job at its pessimistic cost, a day of 1 ms ticks keeps 13.8 million events, in 1.5 GB. README.md warns of this for simulations, but its example of withdrawing by hand records into a `Report`, and a controller could copy that.
