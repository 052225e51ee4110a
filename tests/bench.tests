// For tests that drive a kernel by hand.

import kiln { Event, Job, Kernel, Plan, Report, Task, Ticks }

// A kernel, all of its events, and a report of them.
pub data Bench {
  plan: Plan,
  kernel: Kernel,
  report: Report,
  events: List<Event> = [],
  // How many of the events came before the last call.
  earlier_count: Size = 0,
}

pub fn Bench.new(set: [Task]) -> Bench {
  plan = Plan(set)
  Bench { plan, kernel: Kernel(plan), report: Report(plan) }
}

// ## The kernel's calls

pub fn Bench.release(edit self, task: Size) -> ignorable Job {
  @earlier_count = @events.size
  @kernel.release(task, event => keep(event, edit @events, edit @report))
}

pub fn Bench.withdraw(edit self, task: Size) -> ignorable Job {
  @earlier_count = @events.size
  @kernel.withdraw(task, event => keep(event, edit @events, edit @report))
}

pub fn Bench.advance(edit self, ticks: Ticks) {
  @earlier_count = @events.size
  @kernel.advance(ticks, event => keep(event, edit @events, edit @report))
}

pub fn Bench.finish(edit self, task: Size, number: Int, ticks: Ticks) {
  @earlier_count = @events.size
  @kernel.finish(task, number, ticks, event => keep(event, edit @events, edit @report))
}

fn keep(event: Event, edit events: List<Event>, edit report: Report) {
  events.push(event)
  report.record(event)
}

// ## What they did

pub fn Bench.is_to_run(self, task: Int, number: Int, budget: Int) -> Bool {
  @kernel.running() is some(turn)
    and (turn.job.task, turn.job.number, turn.budget) == (task, number, budget)
}

// The report's log, which leaves out `finished`.
pub fn Bench.log_lines(self) -> List<Text> { @explain(@report.log) }

pub fn Bench.take_log_lines(edit self) -> List<Text> {
  taken = @report.take_log()
  @explain(taken)
}

pub fn Bench.all_lines(self) -> List<Text> { @explain(@events) }

// Every event of the last call, even if that was refused.
pub fn Bench.last_call_lines(self) -> List<Text> { @explain(@events[@earlier_count..]) }

fn Bench.explain(self, events: [Event]) -> List<Text> { events.map(event => event.explain(@plan)) }

// ## Setups that several topics use

pub const flame = 0
pub const count = 1
pub const gas = 2

pub fn usual_bench() -> Bench {
  Bench([Task.vital("flame", 20, 4, 10), Task.routine("count", 25, 5), Task.routine("gas", 50, 8)])
}

pub const a = 0
pub const b = 1
pub const c = 2

pub fn abc_tasks() -> List<Task> {
  [Task.vital("a", 20, 1, 3), Task.vital("b", 20, 1, 10), Task.routine("c", 10, 1)]
}

// At tick 5, a #0 has overrun and finished, b #0 has had 3 ticks, and c #0 has been shed.
pub fn with_b_running_long() -> Bench {
  var bench = Bench(abc_tasks())
  bench.release(a)
  bench.release(b)
  bench.advance(1)
  bench.finish(a, 0, ticks: 1)
  bench.advance(3)
  bench.release(c)
  bench
}
