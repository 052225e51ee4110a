// A mixed-criticality scheduler for one processor: earliest deadline first, with virtual deadlines
// (EDF-VD).

pub module

import ./core/event
import ./core/fraction
import ./core/kernel
import ./core/plan
import ./core/refusal
import ./core/report
import ./core/simulation
import ./core/task

// Declaring tasks.
pub type Task = task.Task
pub type Ticks = task.Ticks
pub type Span = task.Span
pub type InvalidTask = task.InvalidTask
pub type Flaw = task.Flaw

// Accepting a set of them.
pub type Plan = plan.Plan
pub type Overload = plan.Overload
pub type Fraction = fraction.Fraction

// Running an accepted set, one step at a time.
pub type Kernel = kernel.Kernel
pub type Turn = kernel.Turn
pub type ReleaseError = refusal.ReleaseError
pub type WithdrawError = refusal.WithdrawError
pub type TurnError = refusal.TurnError
pub type Job = event.Job
pub type Event = event.Event
pub type Happening = event.Happening
pub type Overrun = event.Overrun

// Keeping what happened.
pub type Report = report.Report
pub type Tally = report.Tally

// Releases each task at tick 0 and then once a period, before the tick `until`, and runs until all
// of those jobs have ended. `cost_of` is asked once for each job, at its release, how many ticks it
// really needs.
pub fn simulate(plan: Plan, until: Ticks, cost_of: fn(Job) -> Ticks) -> Report {
  var report = Report(plan)
  simulate_into(plan, until, cost_of, event => report.record(event))
  report
}

// Does the same, but passes each event to `log` and keeps none, so a longer run needs no more
// memory.
pub fn simulate_into(plan: Plan, until: Ticks, cost_of: fn(Job) -> Ticks, log: fn(Event)) {
  simulation.run(plan, until, cost_of, log)
}
