// For tests that drive a kernel by hand.

import kiln { Job, Kernel, Plan, Report, Task, Ticks }

pub const flame = 0
pub const count = 1
pub const gas = 2

// A kernel, and a report of all its events.
pub data Bench { plan: Plan, kernel: Kernel, report: Report }

pub fn Bench.new(set: [Task]) -> Bench {
  plan = Plan(set)
  Bench { plan, kernel: Kernel(plan), report: Report(plan) }
}

pub fn usual_bench() -> Bench {
  Bench([Task.vital("flame", 20, 4, 10), Task.routine("count", 25, 5), Task.routine("gas", 50, 8)])
}

pub fn Bench.release(edit self, task: Size) -> ignorable Job {
  @kernel.release(task, event => @report.record(event))
}

pub fn Bench.withdraw(edit self, task: Size) -> ignorable Job {
  @kernel.withdraw(task, event => @report.record(event))
}

pub fn Bench.advance(edit self, ticks: Ticks) {
  @kernel.advance(ticks, event => @report.record(event))
}

pub fn Bench.finish(edit self, task: Size, number: Int, ticks: Ticks) {
  @kernel.finish(task, number, ticks, event => @report.record(event))
}

pub fn Bench.is_to_run(self, task: Int, number: Int, budget: Int) -> Bool {
  @kernel.running() is some(turn)
    and (turn.job.task, turn.job.number, turn.budget) == (task, number, budget)
}

pub fn Bench.lines(self) -> List<Text> { @report.log.map(event => event.explain(@plan)) }

pub fn Bench.take_lines(edit self) -> List<Text> {
  @report.take_log().map(event => event.explain(@plan))
}
