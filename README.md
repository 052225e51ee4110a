# kiln
This Stet package decides which job a processor should run next, when some of its work matters more than the rest. It was written for a kiln's controller, which has to supervise a burner on time, and keeps statistics too. It tells you whether a set of tasks fits, and you can then simulate that set or schedule real jobs with it.

A *task* releases a *job* at most once a period, and each job is due one period after its release. A *vital* task declares a usual cost and a pessimistic one, and a *routine* task declares one cost. When a vital job runs long, the package drops routine work for a while, and logs what it dropped and why. It's proved that vital jobs meet their deadlines whenever they stay within their pessimistic costs. [What's proved](#whats-proved) and [What's only tested](#whats-only-tested) say more, and there are three [limits](#limits) to know of before you rely on it.

## Simulate a set of tasks
In your own project, run `stet add DIR plant/kiln`, where DIR is this folder. Then save this program as main.stet, and run `stet run main.stet`. Time is in whole ticks of any length.

```stet
import plant/kiln { Plan, Task }

fn main() {
  // This fails with an Overload, which says how much is needed, if the set doesn't fit.
  plan = Plan([
    Task.vital("flame", period: 10, usual: 1, pessimistic: 8),
    Task.routine("tally", period: 9, cost: 4),
  ])

  // The closure gives each job's real cost. Here flame's second job runs long.
  report = kiln.simulate(plan, until: 30, job => {
    task = plan.tasks[job.task]
    if job.number == 1 { task.pessimistic_cost } else { task.usual_cost }
  })

  for event in report.log { Console.print(event.explain(plan)) }
}
```
```text
tick 11: flame #1 overran its usual 1 tick, so routine work is suspended, with 1 job waiting
tick 18: tally #1 was shed after 1 tick of work, because flame #1 overran at tick 11
tick 18: no vital job is left, so routine work resumes after 7 ticks
```

Every task is released at tick 0 and then once a period, before the tick `until`, and the run goes on until all of those jobs have ended. `report.log` has every event but `finished`, and `report.tallies` counts how each task's jobs ended. For a long run, `simulate_into` passes you each event and keeps none. For a larger example, run `stet run demo/main.stet` in this folder.

## How jobs are scheduled
The job that's due first runs, and a tie goes to the task that was listed first. A vital job counts as due at a *virtual deadline*, which is earlier than its real one, so that there's room for it to run long. This method is known as earliest deadline first with virtual deadlines (EDF-VD).

- A vital job *overruns* if it has used its usual cost, isn't done and has some of its pessimistic cost left. One that takes exactly its usual cost hasn't overrun.
- The kernel then *switches* to running only vital jobs, by their real deadlines. The routine jobs that were waiting, and any that are released meanwhile, are *shed*, which means that they're never done. A *patient* task's jobs get a second chance, as the next section shows.
- The overrun ends at the *idle moment*, when the last pending vital job ends. Each routine task resumes with the next job that it releases. In a simulation, jobs end before the releases of the same tick, so a routine job that's released at the idle moment runs.
- A job that reaches the most that its task declared and isn't done is *cut off*. That doesn't start an overrun, so nothing is shed for a routine job, or for a vital one whose two costs are equal.

A job that's shed names the overrun that started the pause, but other vital jobs may run long before it's over, including later ones of the same task. Each of those gets an `also_overran` event just after its `finished`, before anything is shed or put aside or resumes. No tally counts that event, and a job that's cut off gets just `cut_off`.

```stet
import plant/kiln { Plan, Task }

fn main() {
  plan = Plan([
    Task.vital("flame", period: 20, usual: 1, pessimistic: 3),
    Task.vital("trim", period: 20, usual: 1, pessimistic: 10),
    Task.routine("count", period: 20, cost: 1),
  ])

  // Flame takes 2 ticks, and trim takes 10.
  report = kiln.simulate(plan, until: 20, job => [2, 10, 1][job.task])
  for event in report.log { Console.print(event.explain(plan)) }
}
```
```text
tick 1: flame #0 overran its usual 1 tick, so routine work is suspended, with 1 job waiting
tick 12: trim #0 also overran its usual 1 tick, and took 10 ticks
tick 12: count #0 was shed after 0 ticks of work, because flame #0 overran at tick 1
tick 12: no vital job is left, so routine work resumes after 11 ticks
```

## Let patient jobs catch up
A short overrun can throw away work that there was ample time for. Declare a routine task `patient: true`, and where its job would be shed, it's *put aside* instead, if its deadline is still ahead. It keeps the work that it has done, and a later overrun leaves it as it is.

```stet
import plant/kiln { Plan, Task }

fn main() {
  plan = Plan([
    Task.vital("flame", period: 10, usual: 1, pessimistic: 8),
    Task.routine("tally", period: 9, cost: 4, patient: true),
  ])

  // Flame's second job takes 4 ticks.
  report = kiln.simulate(plan, until: 20, job => {
    if job.task == 0 and job.number == 1 { 4 } else { plan.tasks[job.task].usual_cost }
  })

  for event in report.log { Console.print(event.explain(plan)) }
  tally = report.tallies[1]
  Console.print("{tally.finished} finished, of which {tally.caught_up} caught up")
}
```
```text
tick 11: flame #1 overran its usual 1 tick, so routine work is suspended, with 1 job waiting
tick 14: tally #1 was put aside after 1 tick of work, because flame #1 overran at tick 11
tick 14: no vital job is left, so routine work resumes after 3 ticks
tick 17: tally #1 caught up, with 1 tick to spare
3 finished, of which 1 caught up
```

Jobs put aside run only in *spare* time, which starts the moment that no other job is pending, and the one that's due first goes first. They give way to any other job at once, so patience costs the other jobs nothing, and doesn't affect which sets are accepted. It's no promise that a job will be done, since one that's put aside ends in one of three ways:

| Event | When |
|-|-|
| `caught_up` | It's done by its deadline, or exactly at it. It's tallied as finished, and counts towards the slowest response. |
| `cut_off` | It has used its whole declared cost, and isn't done. |
| `shed` | Its deadline has come, and then either time is spare or its task releases the next job. The event names the overrun that put it aside, whatever has overrun since. |

## Drive the kernel yourself
Use a `Kernel` if jobs come at irregular times, or if you only learn a job's cost by running it. A task is known by its position in the plan, and its jobs are numbered from 0. Each call passes its events to the closure that you give it, which the table below calls `log`.

```stet
import plant/kiln { Event, Kernel, Plan, Task }

fn main() {
  plan = Plan([Task.vital("flame", period: 10, usual: 1, pessimistic: 8)])
  var kernel = Kernel(plan), events = List<Event>()
  kernel.release(0, event => events.push(event))

  // The job turns out to need 3 ticks.
  var needed = 3
  while kernel.running() is some(turn) {
    if needed <= turn.budget {
      kernel.finish(turn.job.task, turn.job.number, needed, event => events.push(event))
    } else {
      kernel.advance(turn.budget, event => events.push(event))
      needed -= turn.budget
    }
  }

  for event in events { Console.print(event.explain(plan)) }
}
```
```text
tick 1: flame #0 overran its usual 1 tick, so routine work is suspended, with 0 jobs waiting
tick 3: flame #0 finished in 3 ticks, with 7 to spare
tick 3: no vital job is left, so routine work resumes after 2 ticks
```

| Call | What it does |
|-|-|
| `release(task, log)` | Releases a job now. It fails with `too_soon` and the period's end if the task's last one was less than a period ago, unless that was withdrawn. After tick 2^62 − 1, it fails with `clock_ran_out`. |
| `withdraw(task, log)` | Ends a routine task's pending job now, as the next section shows. |
| `running()` | Returns the job to run and its *budget*, which is the most ticks that it may run before you tell the kernel. It returns none if there's no job. |
| `advance(ticks, log)` | Time has passed, and the running job, if any, isn't done. |
| `finish(task, number, ticks, log)` | Time has passed, and the job that you name is done. It fails with `wrong_job` unless that's the job to run, even if the task isn't in the plan. |

Both `advance` and `finish` fail with `over_budget` and the job's budget if you pass more ticks than that, though `wrong_job` comes first. A refused call changes nothing, so if your timer was late, advance by the budget and carry on from `running()`. A vital job that overruns then has the rest of its pessimistic cost.

**The order of your calls matters,** since `advance` names no job, and counts its ticks against whichever is to run.
- Report the ticks that have passed before any release or withdrawal, which may change the job to run.
- Report a job's last tick by `finish`, and not by `advance`, or else the job may overrun or be cut off.

Jobs put aside need no other calls. In spare time `running()` returns one, and its budget is what's left of its cost, or the ticks until its deadline if that's less. `release` may shed the task's previous job, so check which job an event names.

Releasing or withdrawing a task that isn't in the plan, passing ticks that aren't from 0 to 2^62 − 1, or idling past tick 2^63 − 1 is a mistake of the caller's, and panics.

## Withdraw a job after a false trigger
If a routine job shouldn't have been released, withdraw it, whether it's waiting or running. That takes no time, and its task may then release again without waiting out the period, though never twice in one tick.

```stet
import plant/kiln { Kernel, Plan, Report, Task }

const count = 1

fn main() {
  plan = Plan([
    Task.vital("flame", period: 20, usual: 4, pessimistic: 10),
    Task.routine("count", period: 25, cost: 5),
  ])

  var kernel = Kernel(plan), report = Report(plan)

  // The light barrier trips, and two ticks later that turns out to have been a flicker.
  kernel.release(count, event => report.record(event))
  kernel.advance(2, event => report.record(event))
  kernel.withdraw(count, event => report.record(event))

  // The real kiln car passes.
  kernel.advance(1, event => report.record(event))
  job = kernel.release(count, event => report.record(event))
  kernel.finish(count, job.number, ticks: 5, event => report.record(event))

  for event in report.log { Console.print(event.explain(plan)) }
  Console.print("count #{job.number} was due at tick {job.deadline}")
  tally = report.tallies[count]
  Console.print("{tally.finished} finished, {tally.withdrawn} withdrawn")
}
```
```text
tick 2: count #0 was withdrawn after 2 ticks of work
count #1 was due at tick 28
1 finished, 1 withdrawn
```

The new job has the next number and its whole cost, and its period counts from its own release. If a withdrawal leaves time spare, any jobs put aside whose deadlines have come are shed just after it. `withdraw` returns the job, or fails with the first `WithdrawError` that applies:

| Error | When |
|-|-|
| `vital` | The task is vital. |
| `suspended` | An overrun is in force. |
| `no_job` | The task has no pending job, or only one that's put aside. |

**The next release may still have to wait.** The ticks that a withdrawn job used can't be given back, and a whole new job on top of them could make another job late, even a vital one. So if another job was waiting when the withdrawn one last ran, its task is *held* for the same share of its period as the job used of its cost, counted from the job's release and rounded up. Had count kept a job waiting above, it would have been held until tick 10, for 2 ticks of its 5. So a hold never outlasts the period, and a job that did no work leaves none. It ends sooner if time becomes spare or an overrun starts, and jobs put aside don't count as waiting.

During a hold, or in the tick of the withdrawn job's release, `release` fails with `after_withdrawal` and the tick by which the wait will be over. That prints as "the task must wait after a withdrawal, until tick 10 at the latest", and it may be worth trying again before then. If that tick is the period's end, it fails with `too_soon` as usual.

## Keep a report for a long run
A report's log grows with every event that it keeps. `take_log()` returns those events in order, and leaves the log empty and the tallies as they were. Call it regularly, and memory doesn't grow however long the controller runs.

```stet
import plant/kiln { Plan, Report, Task }

fn main() {
  plan = Plan([
    Task.vital("flame", period: 20, usual: 4, pessimistic: 10),
    Task.routine("count", period: 25, cost: 5, patient: true),
    Task.routine("gas", period: 50, cost: 8),
  ])

  // A day of 1 ms ticks, in which every job takes its pessimistic cost.
  day = 86_400_000
  var report = Report(plan), taken = 0
  kiln.simulate_into(
    plan,
    day,
    job => plan.tasks[job.task].pessimistic_cost,
    event => {
      report.record(event)

      // A real controller would write these events out.
      if report.log.size >= 1000 { taken += report.take_log().size }
    },
  )

  taken += report.take_log().size
  Console.print("{taken} events, and flame finished {report.tallies[0].finished} jobs")
}
```
```text
13824000 events, and flame finished 4320000 jobs
```

If you drive a kernel yourself, do the same between its calls.

## Which sets are accepted
A load is a sum of cost / period. Let R be the routine load, U the usual vital load and P the pessimistic one. A vital task's virtual deadline is its period times x = U / (1 − R), rounded down to a tick. A set is accepted if R + U ≤ 1 and xR + P ≤ 1, in fractions of any size. That test is sufficient but not necessary, so a set that it rejects might still have worked.

A plan has x as `factor`, R + U as `usual_load` and xR + P as `overrun_load`. Each is a `Fraction`, which you can print, compare with `==`, or take apart with `lowest_terms()`.

## Limits
- **A timer with jitter has to declare its shortest gap as the period.** Otherwise a release may be refused, with nothing logged. If a task's period is 20 and its timer fires at ticks 0, 21 and 40, the third release is refused as too soon until tick 41. With a period of 19, it's let in.
- **A short simulation can report too fast a response,** since its last jobs meet no later releases. Take a vital task with period 10 and cost 4, and a routine one with period 100 and cost 50. The routine job's response is 54 ticks if you simulate until tick 10, but 86 if you simulate until tick 100.
- **A withdrawal names only a task, so a late one can end that task's next job.** If count #0 has finished and count #1 has been released, withdrawing count ends #1. The job that `withdraw` returns tells you which it was.

## What's proved
In short, a vital job in an accepted set is never late if it stays within its pessimistic cost. Routine work is shed only after an overrun, and resumes at the idle moment. Sets are accepted by exact fractions. The compiler proves these rules and the ones below for any number of tasks, and any pattern of releases, withdrawals and costs.

- **Deadlines.** A vital job ends by its real deadline, and only when you finish it or it has used all of its pessimistic cost. A routine job ends by its deadline too, unless an overrun sheds it or puts it aside. No job is given a tick after its deadline. The proof, in core/workload.stet, includes rounding virtual deadlines down, and doesn't assume the published theorem.
- **Acceptance.** A set is accepted exactly when it meets the two conditions above, so one that fits with no shedding is never rejected. A plan's factor, loads and virtual deadlines are the ones given there, and each virtual deadline lies between its task's usual cost and its period. A rejection names the first condition that fails, with its exact load.
- **Which job runs.** It's the one described above, by the plan's costs and periods, and ticks count against that job alone. The processor is idle only if there's no job at all.
- **Refusals.** Each call is refused exactly when this page says, with that error and its tick or budget, and then changes nothing and logs nothing. A job finishes or catches up only in a call of `finish` that names it.
- **Shedding.** It starts exactly at an overrun, and stops exactly at the idle moment. Just the routine jobs described above are shed or put aside. The switch changes no queue, and no job but the one that overran.
- **Patience.** A job is put aside, runs and ends exactly as described above. That costs the other jobs nothing: given the same releases, withdrawals and costs, they run just as they would if no task were patient.
- **Withdrawal.** A withdrawn job gets no more ticks, no later overrun counts it, and no other pending job changes. Its task is held exactly as described above.
- **Events.** No job leaves the kernel, and shedding never starts or stops, without an event. Each event comes once, with the right tick, job, work and cause, and the number of suspended jobs is exact. A vital job that takes more than its usual cost is named by its end, in an event that a report keeps.
- **Reports.** A `Report` counts each event for the right task, and keeps all but `finished`. `take_log` returns just those, in order, empties the log and changes no tally.
- **Panics and memory.** Making a plan or a kernel doesn't panic, unless memory or the stack runs out, and making a plan always ends. A kernel then never allocates, hangs or panics, unless your `log` does or you make one of the three mistakes above that panic.

The proofs are about `Plan`, `Kernel` and `Report`, and the ticks that you report. The kernel's own work counts as taking no time, so on a real processor, add it to the costs.

## What's only tested
- **That the switch takes constant time.** One script times it with 4 tasks and with 200,000. Another, which is skipped without valgrind, checks that it runs exactly as many instructions with 4,096 tasks as with 4, and again with 4,096 more whose jobs are put aside.
- **That your `log` gets the kernel's events and no others,** and their order within a tick. The proofs only say which events the kernel makes.
- **That a simulation drives the proved kernel as described.** It releases each task once a period, gives each job the cost that you asked for, ends the jobs of a tick before its releases, withdraws nothing, and goes on until the jobs put aside have ended. `simulate` records every event in its report.
- **That taking a report's events keeps memory from growing.** A script checks that the log stays short for a day of 1 ms ticks, and the memory itself was measured by hand.
- **The wording** of the log and of refusals, and how a fraction is printed, reduced and compared.

For 4,107 full sets of two or three small tasks, the tests try every pattern of releases, withdrawals and costs, and check the rules from the events alone, both with patient tasks and without. On random sets of up to eight tasks, the kernel and the simulation give the same events as a plain model, patience changes no other job's events, and simulations run to the last tick of the clock. A script runs a full set of 5,000 tasks, with and without patience, and with half of its routine jobs withdrawn.

To check all of this yourself, run `stet prove --thorough` and `stet test --thorough --scripts` in this folder.

## Speed
Releasing, withdrawing or ending a job takes O(log n) for n tasks. The jobs that a switch suspends are logged at the idle moment, for O(log n) each, and shedding a job that was put aside takes O(log n) too.

These times are from 24 runs of bench/main.stet on one core, with no patient tasks, and periods that share few factors. Each is the median, followed by the range.

| Tasks | Acceptance (ms) | A simulated job (ns) | A switch (ns) |
|-:|-:|-:|-:|
| 6 | 0.012 (0.010 to 0.016) | 47 (45 to 54) | 10 (10 to 15) |
| 100 | 0.038 (0.035 to 0.052) | 69 (65 to 80) | 25 (15 to 60) |
| 1,000 | 1.8 (1.7 to 2.1) | 85 (81 to 101) | 80 (70 to 255) |
| 10,000 | 167 (160 to 197) | 138 (126 to 177) | 105 (90 to 580) |

A switch's time varies the most, by about six times from one run to another with 10,000 tasks. Its instructions don't depend on the number of tasks, but each switch is timed in a separate kernel, so the larger sets' times include cache misses.
