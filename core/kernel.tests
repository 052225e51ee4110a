import ./task { Task }

const flame = 0
const tally = 1
const trend = 2

// A kernel, and a line for each event that it has reported.
type Bench { kernel: Kernel, lines: List<Text> = [] }

// x is 1/2, so a job of flame counts as due after 10 ticks.
fn Bench.new() -> Bench {
  plan = Plan([
    Task.vital("flame", period: 20, usual: 4, pessimistic: 14),
    Task.routine("tally", period: 5, cost: 2),
    Task.routine("trend", period: 15, cost: 3),
  ])

  Bench { kernel: Kernel(plan) }
}

fn line(event: Event) -> Text {
  name = ["flame", "tally", "trend"][event.job.task]
  what = match event.what {
    :finished => "finished"
    :caught_up => "caught up"
    :cut_off => "cut off"
    :withdrawn => "withdrawn"
    :overran(overrun) => "suspended {overrun.suspended}"
    :also_overran => "also overran"
    :shed(cause) => "shed for {cause.at}"
    :put_aside(cause) => "put aside for {cause.at}"
    :resumed(cause) => "ended {cause.at}"
  }

  "{event.at} {name}#{event.job.number} {what} after {event.job.ticks_used}"
}

fn Bench.release(edit self, tasks: [Size]) {
  for task in tasks { @kernel.release(task, event => @lines.push(line(event))) }
}

fn Bench.withdraw(edit self, task: Size) {
  @kernel.withdraw(task, event => @lines.push(line(event)))
}

fn Bench.advance(edit self, ticks: Ticks) {
  @kernel.advance(ticks, event => @lines.push(line(event)))
}

fn Bench.finish(edit self, ticks: Ticks) {
  job = @kernel.running()?.job else panic("there's a job to finish")
  @kernel.finish(job.task, job.number, ticks, event => @lines.push(line(event)))
}

fn Bench.running(self) -> Int? { @kernel.running()?.job.task }

// Every field of the kernel but the one for proofs, which can't be compared.
fn Bench.state(self) -> (Int, Overrun?, List<Slot>, Queue, Queue, Backlog, Int, Int) {
  Kernel {
    now,
    overrun,
    slots,
    usual_queue,
    vital_queue,
    backlog,
    routine_count,
    spare_at,
    regime: _,
  } = @kernel

  (now, overrun, slots, usual_queue, vital_queue, backlog, routine_count, spare_at)
}

test "a vital job goes ahead of a routine one that's really due sooner" {
  var bench = Bench()
  bench.release([trend, flame])
  expect bench.running() == flame
  bench.finish(4)
  expect bench.running() == trend
  bench.finish(3)
  expect bench.running() is none
}

test "a job that's due sooner preempts, and the other keeps what's left of its budget" {
  var bench = Bench()
  bench.release([trend])
  bench.advance(1)
  bench.release([tally])
  expect bench.running() == tally
  bench.finish(2)
  job = Job { task: trend, number: 0, released: 0, deadline: 15, ticks_used: 1 }
  expect bench.kernel.running() == Turn { job, budget: 2 }
}

test "a tie goes to the task that was listed first, whichever was released first" {
  var kernel = Kernel(Plan([Task.routine("a", 4, 1), Task.routine("b", 5, 2)]))
  kernel.release(1, _ => {})
  kernel.advance(1, _ => {})
  kernel.release(0, _ => {})
  expect kernel.running()?.job.task == 0
}

test "a routine job that passes its cost is cut off, and nothing else suffers" {
  var bench = Bench()
  bench.release([tally, trend])
  bench.advance(2)
  bench.finish(3)
  expect bench.lines == ["2 tally#0 cut off after 2", "5 trend#0 finished after 3"]
}

test "a job can't be released within a period of the last, but may come later" {
  var bench = Bench()
  bench.release([tally])
  bench.finish(1)
  bench.advance(3)
  before = bench.state()
  expect bench.release([tally]) fails :too_soon(5)
  expect bench.state() == before
  bench.advance(3)
  bench.release([tally])
  expect bench.kernel.running()?.job.deadline == 12
}

test "a job that's shed on release still starts a period, and a refusal logs nothing" {
  var bench = Bench()
  bench.release([flame])
  bench.advance(4)
  bench.release([tally])
  expect bench.release([tally]) fails :too_soon(9)
  expect bench.lines == ["4 flame#0 suspended 0 after 4", "4 tally#0 shed for 4 after 0"]
}

test "the longest job can be released at the last tick, and no job after that" {
  var kernel = Kernel(Plan([Task.routine("a", max_ticks, max_ticks)]))
  kernel.advance(max_ticks, _ => {})
  kernel.release(0, _ => {})
  kernel.finish(0, 0, ticks: max_ticks, _ => {})
  expect kernel.now == 2 * max_ticks
  expect kernel.release(0, _ => {}) fails :clock_ran_out
}

test "a vital job that takes exactly its usual cost sheds nothing" {
  var bench = Bench()
  bench.release([flame, trend])
  bench.finish(4)
  expect bench.kernel.overrun is none and bench.running() == trend
}

test "an overrun sheds routine work until the next idle moment" {
  var bench = Bench()
  bench.release([trend])
  bench.advance(1)
  bench.release([flame])
  bench.advance(4)
  bench.release([tally])
  expect bench.kernel.running() is some(turn) and turn.job.task == flame and turn.budget == 10
  bench.finish(5)
  expect bench.running() is none
  bench.release([tally])
  bench.finish(2)
  expect bench.lines == [
    "5 flame#0 suspended 1 after 4",
    "5 tally#0 shed for 5 after 0",
    "10 flame#0 finished after 9",
    "10 trend#0 shed for 5 after 1",
    "10 flame#0 ended 5 after 9",
    "12 tally#1 finished after 2",
  ]
}

test "a suspended job is reported even if its task has released another since" {
  var bench = Bench()
  bench.release([trend])
  bench.advance(2)
  bench.release([flame])
  bench.advance(4)
  bench.advance(9)
  bench.release([trend])
  bench.finish(1)
  expect bench.lines.filter(text => text.contains("trend"))
    == ["15 trend#1 shed for 6 after 0", "16 trend#0 shed for 6 after 2"]
}

test "a vital job is cut off at its pessimistic cost, and routine work resumes" {
  var bench = Bench()
  bench.release([flame])
  bench.advance(4)
  bench.advance(10)
  expect bench.lines[1..] == ["14 flame#0 cut off after 14", "14 flame#0 ended 4 after 14"]
  expect bench.kernel.overrun is none
}

test "a vital job whose two costs are equal is cut off without shedding anything" {
  var kernel = Kernel(Plan([Task.vital("a", 10, 2, 2), Task.routine("b", 10, 5)]))
  var seen = List<Event>()
  for task in 0..2 { kernel.release(task, event => seen.push(event)) }
  kernel.advance(2, event => seen.push(event))
  expect seen.map(event => event.what) == [:cut_off] and kernel.running()?.job.task == 1
}

test "after the switch, vital jobs go by their real deadlines" {
  // x is 3/20, so the first is due after 6 ticks or 40, and the second after 1 or 10.
  var kernel = Kernel(Plan([Task.vital("a", 40, 2, 20), Task.vital("b", 10, 1, 5)]))
  kernel.release(0, _ => {})
  kernel.advance(2, _ => {})
  kernel.advance(10, _ => {})
  kernel.release(1, _ => {})
  expect kernel.running()?.job.task == 1
  kernel.finish(1, 0, ticks: 5, _ => {})
  expect kernel.running()?.job.task == 0 and kernel.overrun is not none
}

test "a refused withdrawal changes nothing and logs nothing" {
  var bench = Bench()
  bench.release([flame, trend])
  before = bench.state()
  expect bench.withdraw(flame) fails :vital
  expect bench.withdraw(tally) fails :no_job
  expect bench.state() == before and bench.lines == []

  bench.advance(4)
  overrun = bench.state()
  expect bench.withdraw(trend) fails :suspended
  expect bench.state() == overrun and bench.lines == ["4 flame#0 suspended 1 after 4"]
}
