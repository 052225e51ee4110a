// A mixed-criticality scheduler for one processor: earliest deadline first, with virtual deadlines
// (EDF-VD).

pub module

import ./core/event
import ./core/fraction
import ./core/kernel
import ./core/plan
import ./core/task

// Declaring tasks.
pub type Task = task.Task
pub type Ticks = task.Ticks
pub type Span = task.Span
pub type InvalidTask = task.InvalidTask
pub type Flaw = task.Flaw

// Accepting a set of them.
pub type Plan = plan.Plan
pub type Overload = plan.Overload
pub type Fraction = fraction.Fraction

// Running an accepted set, one step at a time.
pub type Kernel = kernel.Kernel
pub type Turn = kernel.Turn
pub type ReleaseError = kernel.ReleaseError
pub type Job = event.Job
pub type Event = event.Event
pub type Happening = event.Happening
pub type Overrun = event.Overrun
