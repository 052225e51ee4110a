# Notes

## Open questions about the spec
None.

## Rules that must always hold
1. In an accepted set, a vital job that stays within its pessimistic cost is done by its real deadline, whatever the other jobs do.
2. Routine work is shed only after a vital job has overrun its usual cost. Until then it meets its deadlines too.
3. Routine work resumes at the next idle moment.
4. A set is accepted or rejected by exact fractions. No rounding lets in a set that's too heavy, or keeps out one that just fits.
5. The switch takes the same time however many tasks and jobs there are, counting those put aside.
6. No job vanishes: each one that's shed is in the log, with the overrun that caused it.
7. Catching up costs nobody else anything: every job that isn't put aside runs at the same ticks, and ends the same way, as if no task were patient.
8. A job put aside never runs past its deadline, and ends exactly once, in the log.
9. A withdrawn job gets no more ticks, and ends exactly once, in the log.
10. A refused call changes nothing, logs nothing and lets no time pass.
11. Driven by hand, a job finishes or catches up only if the caller named it.
12. Every vital job that takes more than its usual cost is named in a report's log by its end.

## Other rules
- Periods and declared costs are from 1 to 2^62 − 1 ticks, and no job is released after that tick. A job's real cost may be 0, and then it's done as soon as its turn comes.
- A job that takes exactly its usual cost hasn't overrun.
- A routine job that passes its cost is cut off, and nothing is shed. The same goes for a vital job whose two costs are equal.
- The idle moment is when the last pending vital job ends. In a simulation, a job that's released at that very tick comes after it, so a routine one runs. If you drive a kernel yourself, the order of your calls decides.
- A second vital job that passes its usual cost before the idle moment changes nothing in what runs, and is logged only when it ends. That includes a later job of the task that started the overrun.
- A suspended job that isn't patient is shed, and its task resumes with the next job that it releases.
- Suspended jobs are logged as shed or put aside at the idle moment, by deadline and then by listing, so they may come after jobs that were released later.
- Of two jobs that are due at the same tick, the one whose task was listed first runs, even if the other has started.
- Vital deadlines are shortened even if the set would fit without that. With no vital tasks, the factor is 1.
- Finishing a job of a task that isn't in the plan is refused like any other wrong job, and doesn't panic.
- Names are only for the log, and needn't differ.
- A patient job is put aside where another would be shed, if its deadline is still ahead. It then runs only in spare time, until it catches up, is cut off or is shed.
- A patient job that's still suspended when its task releases the next one hasn't been put aside. So it's shed at the idle moment, and not at that release.
- Time is spare from the moment that the last other job ends. In a simulation, that comes before the releases of the same tick.
- A job put aside gets no turn at its deadline. So if time is next spare just then, it's shed, even if its real cost is 0.
- A job put aside that's shed after all names the overrun that put it aside, whatever has overrun since.
- A routine task's pending job can be withdrawn, unless an overrun is in force or the job is put aside. The task may then release again from the tick after that job's release, unless it's held.
- Deadlines outrank an early release, so a hold looks at no other job's slack, and refuses some releases that would have done no harm.
- A task is held only if another job was waiting when its withdrawn job last ran. Jobs put aside don't count as waiting.
- A hold lasts for the same share of the period as the job used of its cost, counted from the job's release and rounded up to a tick. So it never outlasts the period.
- A hold is over as soon as time is spare or an overrun starts, which may be before the tick that the refusal named.
