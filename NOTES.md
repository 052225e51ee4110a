# Notes

## Open questions about the spec
- **Does a suspended job carry on after the idle moment?** Here it doesn't. It's shed, and its task resumes with the next job that it releases. The acceptance test leaves no room for a stale job, whose deadline may be close and whose work is all still to do. Take a routine task with period 4 and cost 2, and then a vital one with period 3 and costs 1 and 2. That set is accepted, but if suspended jobs carried on and every vital job ran long, one would miss its deadline at tick 9.
- **What happens to a vital job that passes its pessimistic cost?** Here it's cut off and logged, so that it can't make the other vital jobs late. A plant may prefer to let it run, or to trip the burner.
- **Can a deadline be shorter than a period?** Here a job is always due one period after its release.

## Rules that must always hold
1. In an accepted set, a vital job that stays within its pessimistic cost is done by its real deadline, whatever the other jobs do.
2. Routine work is shed only after a vital job has overrun its usual cost. Until then it meets its deadlines too.
3. Routine work resumes at the next idle moment.
4. A set is accepted or rejected by exact fractions. No rounding lets in a set that's too heavy, or keeps out one that just fits.
5. The switch takes the same time however many tasks and jobs there are.
6. No job vanishes: each one that's shed is in the log, with the overrun that caused it.

## Other rules
- Periods and declared costs are from 1 to 2^62 − 1 ticks, and no job is released after that tick. A job's real cost may be 0, and then it's done as soon as its turn comes.
- A job that takes exactly its usual cost hasn't overrun.
- A routine job that passes its cost is cut off, and nothing is shed. The same goes for a vital job whose two costs are equal.
- The idle moment is when the last pending vital job ends. In a simulation, a job that's released at that very tick comes after it, so a routine one runs. If you drive a kernel yourself, the order of your calls decides.
- Only the overrun that starts the shedding is logged. Another before the idle moment changes nothing.
- Suspended jobs are logged as shed at the idle moment, so they may come after jobs that were shed on release.
- Of two jobs that are due at the same tick, the one whose task was listed first runs, even if the other has started.
- Vital deadlines are shortened even if the set would fit without that. With no vital tasks, the factor is 1.
- Names are only for the log, and needn't differ.
