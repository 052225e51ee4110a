# Notes

## Open questions about the spec
None.

## Rules that must always hold
1. In an accepted set, a vital job that stays within its pessimistic cost is done by its real deadline, whatever the other jobs do.
2. Routine work is shed only after a vital job has overrun its usual cost. Until then it meets its deadlines too.
3. Routine work resumes at the next idle moment.
4. A set is accepted or rejected by exact fractions. No rounding lets in a set that's too heavy, or keeps out one that just fits.
5. The switch takes the same time however many tasks and jobs there are, counting those put aside.
6. No job vanishes. One that's shed, put aside or withdrawn ends exactly once, in the log, and one that's shed names the overrun that caused it.
7. Catching up costs nobody else anything: every job that isn't put aside runs at the same ticks, and ends the same way, as if no task were patient.
8. A job gets no tick after its deadline, even if it was put aside, and none after it's withdrawn.
9. A refused call changes nothing, logs nothing and lets no time pass.
10. Driven by hand, a job finishes or catches up only if the caller named it.
11. Every vital job that takes more than its usual cost is named in a report's log by its end.

## Other rules
- Periods and declared costs are from 1 to 2^62 − 1 ticks. A job's real cost may be 0, and then it's done as soon as its turn comes.
- Names are only for the log, and needn't differ.
- Vital deadlines are shortened even if the set would fit without that. With no vital tasks, the factor is 1.
- A tie goes to the task that was listed first even if the other job has started.
- Suspended jobs are logged as shed or put aside at the idle moment, by deadline and then by listing, so they may come after jobs that were released later. That holds even for a patient job whose task has released the next one.
- A job put aside gets no turn at its deadline. So if time is next spare just then, it's shed, even if its real cost is 0.
- Deadlines outrank an early release, so a hold looks at no other job's slack, and refuses some releases that would have done no harm.
