import ./task { Task }

const flame = 0
const tally = 1
const trend = 2

// A kernel, and a line for each event that it has reported.
type Bench { kernel: Kernel, lines: List<Text> = [] }

// x is 1/2, so a job of flame counts as due after 10 ticks.
fn Bench.new() -> Bench {
  plan = Plan([
    Task.vital("flame", period: 20, usual: 4, pessimistic: 14),
    Task.routine("tally", period: 5, cost: 2),
    Task.routine("trend", period: 15, cost: 3),
  ])

  Bench { kernel: Kernel(plan) }
}

fn line(event: Event) -> Text {
  name = ["flame", "tally", "trend"][event.job.task]
  "{event.at} {name}#{event.job.number} {event.what} after {event.job.ticks_used}"
}

fn Bench.release(edit self, tasks: [Size]) {
  for task in tasks { @kernel.release(task) }
}

fn Bench.advance(edit self, ticks: Ticks) {
  @kernel.advance(ticks, event => @lines.push(line(event)))
}

fn Bench.finish(edit self, ticks: Ticks) {
  @kernel.finish(ticks, event => @lines.push(line(event)))
}

fn Bench.running(self) -> Int? { @kernel.running()?.job.task }

test "a vital job goes ahead of a routine one that's really due sooner" {
  var bench = Bench()
  bench.release([trend, flame])
  expect bench.running() == flame
  bench.finish(4)
  expect bench.running() == trend
  bench.finish(3)
  expect bench.running() is none
}

test "a job that's due sooner preempts, and the other keeps what's left of its budget" {
  var bench = Bench()
  bench.release([trend])
  bench.advance(1)
  bench.release([tally])
  expect bench.running() == tally
  bench.finish(2)
  job = Job { task: trend, number: 0, released: 0, deadline: 15, ticks_used: 1 }
  expect bench.kernel.running() == Turn { job, budget: 2 }
}

test "a tie goes to the task that was listed first, whichever was released first" {
  var kernel = Kernel(Plan([Task.routine("a", 4, 1), Task.routine("b", 5, 2)]))
  kernel.release(1)
  kernel.advance(1, _ => {})
  kernel.release(0)
  expect kernel.running()?.job.task == 0
}

test "a routine job that passes its cost is cut off, and nothing else suffers" {
  var bench = Bench()
  bench.release([tally, trend])
  bench.advance(2)
  bench.finish(3)
  expect bench.lines == ["2 tally#0 cut_off after 2", "5 trend#0 finished after 3"]
}

test "a job can't be released within a period of the last, but may come later" {
  var bench = Bench()
  bench.release([tally])
  bench.finish(1)
  bench.advance(3)
  before = bench.kernel
  expect bench.release([tally]) fails :too_soon(5)
  expect bench.kernel == before
  bench.advance(3)
  bench.release([tally])
  expect bench.kernel.running()?.job.deadline == 12
}

test "the longest job can be released at the last tick, and no job after that" {
  var kernel = Kernel(Plan([Task.routine("a", max_ticks, max_ticks)]))
  kernel.advance(max_ticks, _ => {})
  kernel.release(0)
  kernel.finish(max_ticks, _ => {})
  expect kernel.now == 2 * max_ticks
  expect kernel.release(0) fails :clock_ran_out
}
