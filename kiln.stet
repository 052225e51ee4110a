// A mixed-criticality scheduler for one processor: earliest deadline first, with virtual deadlines
// (EDF-VD).

pub module

import ./core/task

pub type Flaw = task.Flaw

pub type Span = task.Span

pub type Ticks = task.Ticks
pub type Task = task.Task
pub type InvalidTask = task.InvalidTask
