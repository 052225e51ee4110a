# kiln
A mixed-criticality scheduler for one processor, such as a kiln's controller that both supervises a burner and keeps statistics. It's earliest deadline first with virtual deadlines (EDF-VD).

A *vital* task declares a usual cost and a pessimistic one, and a *routine* task declares one cost. Vital jobs are scheduled by shortened deadlines, which keeps room for them to run long. When one does, the kernel switches to a second queue that has only vital jobs, sheds routine work until the next idle moment, and logs what was shed and why. A routine task can be *patient*, and then its jobs get a second chance in spare time.

## Simulate a set of tasks
Add the package with `stet add DIR plant/kiln`, where DIR is this folder. Time is in whole ticks of any length, and a job is due one period after its release.

```stet
import plant/kiln { Plan, Task }

fn main() {
  // This fails with an Overload, which says how much is needed, if the set doesn't fit.
  plan = Plan([
    Task.vital("flame", period: 10, usual: 1, pessimistic: 8),
    Task.routine("tally", period: 9, cost: 4),
  ])

  // The closure gives each job's real cost. Here flame's second job runs long.
  report = kiln.simulate(plan, until: 30, job => {
    task = plan.tasks[job.task]
    if job.number == 1 { task.pessimistic_cost } else { task.usual_cost }
  })

  for event in report.log { Console.print(event.explain(plan)) }
}
```
```text
tick 11: flame #1 overran its usual 1 tick, so routine work is suspended, with 1 job waiting
tick 18: tally #1 was shed after 1 tick of work, because flame #1 overran at tick 11
tick 18: no vital job is left, so routine work resumes after 7 ticks
```

Every task is released at tick 0 and then once a period, and the run goes on until all of those jobs have ended. `report.tallies` counts how each task's jobs ended. For a long run, `simulate_into` passes you each event and keeps none. demo/main.stet is a larger example.

A job that's shed names the overrun that started the pause, but other vital jobs may run long before it's over. Each of those gets an `also_overran` event just after its `finished`, before anything is shed or put aside or resumes. The log keeps it, and no tally counts it. One that's cut off is named by that instead.

```text
tick 12: trim #0 also overran its usual 1 tick, and took 10 ticks
```

## Let patient jobs catch up
A short overrun can throw away work that there was ample time for. Declare a routine task `patient: true`, and where its job would be shed, it's *put aside* instead, if its deadline is still ahead. It keeps the work that it has done.

```stet
import plant/kiln { Plan, Task }

fn main() {
  plan = Plan([
    Task.vital("flame", period: 10, usual: 1, pessimistic: 8),
    Task.routine("tally", period: 9, cost: 4, patient: true),
  ])

  // Flame's second job takes 4 ticks.
  report = kiln.simulate(plan, until: 20, job => {
    if job.task == 0 and job.number == 1 { 4 } else { plan.tasks[job.task].usual_cost }
  })

  for event in report.log { Console.print(event.explain(plan)) }
  tally = report.tallies[1]
  Console.print("{tally.finished} finished, of which {tally.caught_up} caught up")
}
```
```text
tick 11: flame #1 overran its usual 1 tick, so routine work is suspended, with 1 job waiting
tick 14: tally #1 was put aside after 1 tick of work, because flame #1 overran at tick 11
tick 14: no vital job is left, so routine work resumes after 3 ticks
tick 17: tally #1 caught up, with 1 tick to spare
3 finished, of which 1 caught up
```

Jobs put aside run only in *spare* time, when no other job is pending, with the earliest deadline first. They give way to any other job at once, so patience costs the other jobs nothing, and doesn't affect which sets are accepted. It's no promise that a job will be done, since one that's put aside ends in one of three ways:

| Event | When |
|-|-|
| `caught_up` | It's done by its deadline, or exactly at it. It's tallied as finished, and counts towards the slowest response. |
| `cut_off` | It has used its whole declared cost, and isn't done. |
| `shed` | Its deadline has come, and then either time is spare or its task releases the next job. |

## Drive the kernel yourself
Use a `Kernel` if jobs come at irregular times, or if you only learn a job's cost by running it. A task is known by its position in the plan.

```stet
import plant/kiln { Event, Kernel, Plan, Task }

fn main() {
  plan = Plan([Task.vital("flame", period: 10, usual: 1, pessimistic: 8)])
  var kernel = Kernel(plan), events = List<Event>()
  kernel.release(0, event => events.push(event))

  var needed = 3
  while kernel.running() is some(turn) {
    if needed <= turn.budget {
      kernel.finish(turn.job.task, turn.job.number, needed, event => events.push(event))
    } else {
      kernel.advance(turn.budget, event => events.push(event))
      needed -= turn.budget
    }
  }

  for event in events { Console.print(event.explain(plan)) }
}
```

| Call | What it does |
|-|-|
| `release(task, log)` | Releases a job now. It fails with `too_soon` and the period's end if the task's last one was less than a period ago, unless that was withdrawn. |
| `withdraw(task, log)` | Ends a routine task's pending job now, as the next section shows. |
| `running()` | Returns the job to run and its budget, or none if there's no job. |
| `advance(ticks, log)` | Time has passed, and the running job, if any, isn't done. |
| `finish(task, number, ticks, log)` | Time has passed, and the job that you name is done. It fails with `wrong_job` unless that's the job to run. |

Both `advance` and `finish` fail with `over_budget` and the job's budget if you pass more ticks than that, though `wrong_job` comes first. A refused call changes nothing, so if your timer was late, advance by the budget and carry on from `running()`. A vital job that overruns then has the rest of its pessimistic cost.

**The order of your calls matters,** since `advance` names no job, and counts its ticks against whichever is to run.
- Report the ticks that have passed before any release or withdrawal, which may change the job to run.
- Report a job's last tick by `finish`, and not by `advance`, or else the job may overrun or be cut off.

Jobs put aside need no other calls. In spare time `running()` returns one, and its budget is what's left of its cost, or the ticks until its deadline if that's less. `release` may shed the task's previous job, so check which job an event names.

Releasing or withdrawing a task that isn't in the plan, passing ticks that aren't from 0 to 2^62 − 1, or idling past tick 2^63 − 1 is a mistake of the caller's, and panics. A job that reaches the most that its task declared and isn't done is cut off.

## Withdraw a job after a false trigger
If a routine job shouldn't have been released, withdraw it, whether it's waiting or running. That takes no time, and its task may then release again without waiting out the period, though never twice in one tick.

```stet
import plant/kiln { Kernel, Plan, Report, Task }

const count = 1

fn main() {
  plan = Plan([
    Task.vital("flame", period: 20, usual: 4, pessimistic: 10),
    Task.routine("count", period: 25, cost: 5),
  ])

  var kernel = Kernel(plan), report = Report(plan)

  // The light barrier trips, and two ticks later that turns out to have been a flicker.
  kernel.release(count, event => report.record(event))
  kernel.advance(2, event => report.record(event))
  kernel.withdraw(count, event => report.record(event))

  // The real kiln car passes.
  kernel.advance(1, event => report.record(event))
  job = kernel.release(count, event => report.record(event))
  kernel.finish(count, job.number, ticks: 5, event => report.record(event))

  for event in report.log { Console.print(event.explain(plan)) }
  Console.print("count #{job.number} was due at tick {job.deadline}")
  tally = report.tallies[count]
  Console.print("{tally.finished} finished, {tally.withdrawn} withdrawn")
}
```
```text
tick 2: count #0 was withdrawn after 2 ticks of work
count #1 was due at tick 28
1 finished, 1 withdrawn
```

The new job has the next number and its whole cost, and its period counts from its own release. If a withdrawal leaves time spare, any jobs put aside whose deadlines have come are shed just after it. `withdraw` returns the job, or fails with the first `WithdrawError` that applies:

| Error | When |
|-|-|
| `vital` | The task is vital. |
| `suspended` | An overrun is in force. |
| `no_job` | The task has no pending job, or only one that's put aside. |

**The next release may still have to wait.** The ticks that a withdrawn job used can't be given back, and a whole new job on top of them could make another job late, even a vital one. So if another job was waiting when the withdrawn one last ran, its task is *held* for the same share of its period as the job used of its cost, counted from the job's release and rounded up. Had count kept a job waiting above, it would have been held until tick 10, for 2 ticks of its 5. A hold ends sooner if time becomes spare or an overrun starts, and jobs put aside don't count as waiting.

During a hold, or in the tick of the withdrawn job's release, `release` fails with `after_withdrawal` and the tick by which the wait will be over. It may be worth trying again before then. If that tick is the period's end, it fails with `too_soon` as usual.

```text
the task must wait after a withdrawal, until tick 10 at the latest
```

## Keep a report for a long run
A report's log grows with every event that it keeps. `take_log()` returns those events in order, and leaves the log empty and the tallies as they were. Call it regularly, and memory doesn't grow however long the controller runs.

```stet
import plant/kiln { Plan, Report, Task }

fn main() {
  plan = Plan([
    Task.vital("flame", period: 20, usual: 4, pessimistic: 10),
    Task.routine("count", period: 25, cost: 5, patient: true),
    Task.routine("gas", period: 50, cost: 8),
  ])

  // A day of 1 ms ticks, in which every job takes its pessimistic cost.
  day = 86_400_000
  var report = Report(plan), taken = 0
  kiln.simulate_into(
    plan,
    day,
    job => plan.tasks[job.task].pessimistic_cost,
    event => {
      report.record(event)

      // A real controller would write these events out.
      if report.log.size >= 1000 { taken += report.take_log().size }
    },
  )

  taken += report.take_log().size
  Console.print("{taken} events, and flame finished {report.tallies[0].finished} jobs")
}
```
```text
13824000 events, and flame finished 4320000 jobs
```

If you drive a kernel yourself, do the same between its calls.

## Which sets are accepted
A load is a sum of cost / period. Let R be the routine load, U the usual vital load and P the pessimistic one. A vital task's virtual deadline is its period times x = U / (1 − R), rounded down to a tick. A set is accepted if R + U ≤ 1 and xR + P ≤ 1, in fractions of any size. That test is sufficient but not necessary, so a set that it rejects might still have worked.

A plan has x as `factor`, R + U as `usual_load` and xR + P as `overrun_load`. Each is a `Fraction`, which you can print, compare with `==`, or take apart with `lowest_terms()`.

## What's proved
These hold for any number of tasks, and any pattern of releases, withdrawals and costs.

**Deadlines**
- In an accepted set, no vital job is still pending at its real deadline. It ends only when you finish it, or when it has used all of its pessimistic cost. So one that stays within that cost is done in time.
- A routine job ends by its deadline too, unless an overrun sheds it or puts it aside. No job is ever given a tick after its deadline.
- The proof includes rounding virtual deadlines down to a tick, and doesn't assume the published theorem for EDF-VD. core/workload.stet has the argument.
- Once it's made, a kernel doesn't panic or hang, unless your `log` does or you make one of the three mistakes above that panic. So its own checks for a late job never fail.

**Acceptance**
- A set is accepted exactly when it meets the two conditions above, with no rounding. So its vital tasks fit at their pessimistic costs, and a set that fits with no shedding is never rejected.
- Each virtual deadline is the one given above, and lies between the task's usual cost and its period.
- A plan's factor and loads are the exact ones, and a rejection names the first condition that fails, with its exact load.
- Making a plan or a kernel doesn't panic, unless memory or the stack runs out, and making a plan always ends.

**Which job runs**
- It's the pending job with the earliest virtual deadline, or during an overrun the vital job with the earliest real one. If only jobs put aside are left, it's the one of those with the earliest deadline.
- A tie goes to the task that was listed first. The processor is idle only if there's no job at all.
- The kernel keeps the plan's costs and periods, and counts ticks against the running job alone.

**Reporting ticks**
- A job finishes or catches up only in a call of `finish` that names it.
- `finish` is refused exactly when it doesn't name the job to run, or else passes more ticks than that job's budget. `advance` is refused exactly when there's a job to run and it passes more than the budget. `over_budget` has that budget.
- A refusal changes nothing, logs nothing and lets no time pass.

**Releases**
- A release is refused exactly when it's too soon, or after tick 2^62 − 1. A refusal changes nothing and logs nothing.
- It's too soon within a period of the task's last release. If that job was withdrawn, it's too soon only in the tick of that release, or during a hold.
- The refusal has the tick by which the wait will be over, though a hold may end before then. It's `too_soon` if that's the period's end, and `after_withdrawal` if it's earlier.
- A task's jobs are numbered 0, 1, 2 and so on.

**Shedding**
- Shedding starts exactly when the running job is vital, has used its usual cost, isn't done and has some pessimistic cost left. It stops exactly when the last pending vital job ends.
- The jobs that an overrun sheds or puts aside are exactly the routine ones that were pending at the switch and not already put aside, or were released before the idle moment. Each is reported once as shed or put aside, with that overrun.
- No job leaves the kernel, and shedding never starts or stops, without an event. Each event has the right tick and job, and the number of suspended jobs is exact.
- A vital job that takes more than its usual cost is named by the time that it ends, in an event that a `Report` keeps. It gets `also_overran` exactly when it finishes and didn't start the overrun.
- A `Report` counts each event for the right task, and keeps all but `finished` in its log. `take_log` returns just what the log has, in order, empties it and changes no tally.
- The switch changes no queue, and no job but the one that overran.
- Once it's made, a kernel allocates no memory. Your `log` may, as it does if it records events in a `Report`.

**Patience**
- A job that an overrun would shed is put aside instead exactly when its task is patient and its deadline is still ahead. It keeps its work, and no vital task is patient.
- It runs only in spare time, with the budget given above, and catches up, is cut off or is shed exactly as the table of those events says. Its end is reported once, with all of its work. If it's shed, the event names the overrun that put it aside.
- Catching up costs nobody else anything. Take a second kernel in which no task is patient, and give it the same releases, withdrawals and costs. After every call, the two have the same overrun and the same jobs, with the same work done, but for those put aside. Outside spare time they run the same job, with the same budget.

**Withdrawal**
- A withdrawal is refused exactly as the table of errors says, and then changes nothing and logs nothing.
- A withdrawn job leaves the kernel, so it gets no more ticks and no later overrun counts it. Its end is reported once, with all of its work. No time passes, and no other pending job changes.
- If a withdrawal leaves time spare, just the jobs put aside whose deadlines have come are shed, and each is reported once, after the withdrawal.
- A task is held exactly as described above. So a job that did no work leaves no hold, and no withdrawal makes a task wait longer than its period.

**Where the proofs stop.** They're about `Plan`, `Kernel` and `Report`, and the ticks that you report. The kernel's own work counts as taking no time, so on a real processor, add it to the costs. Wherever a rule above says what's reported or logged, it's proved that the kernel makes just those events. That they reach your `log`, and that nothing else does, is only tested.

## What's only tested
- **That the switch takes constant time.** One script times it with 4 tasks and with 200,000. Another, which is skipped without valgrind, checks that it runs exactly as many instructions with 4,096 tasks as with 4, and again with 4,096 more whose jobs are put aside.
- That `simulate` and `simulate_into` release each task once a period, give each job the cost that you asked for, end the jobs of a tick before its releases, withdraw nothing, and go on until the jobs put aside have ended. They run the proved kernel.
- That `simulate` records every event in its report.
- That your `log` gets the kernel's events and no others, and the order of the events at one tick.
- That taking a report's events regularly keeps memory from growing. A script checks that the log stays short for a day of 1 ms ticks, and the memory itself was measured by hand.
- The wording of the log and of refusals, and how a fraction is printed, reduced and compared.

For 4,107 full sets of two or three small tasks, the tests try every pattern of releases, withdrawals and costs, and check the rules from the events alone, both with patient tasks and without. On random sets of up to eight tasks, the kernel and the simulation give the same events as a plain model, patience changes no other job's events, and simulations run to the last tick of the clock. A script runs a full set of 5,000 tasks, with and without patience, and with half of its routine jobs withdrawn.

## Speed
Releasing, withdrawing or ending a job takes O(log n) for n tasks. The jobs that a switch suspends are reported at the idle moment, for O(log n) each, and shedding a job that was put aside takes O(log n) too. These times are from bench/main.stet on one core, with no patient tasks, and periods that share few factors. Each switch is timed in a separate kernel, so the larger sets' times include cache misses.

| Tasks | Acceptance | A simulated job | A switch |
|-:|-:|-:|-:|
| 6 | 0.02 ms | 70 ns | 10 ns |
| 100 | 0.06 ms | 100 ns | 70 ns |
| 1,000 | 3 ms | 130 ns | 70 ns |
| 10,000 | 250 ms | 200 ns | 70 ns |
