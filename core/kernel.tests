import /tests/bench { Bench }

const flame = 0
const tally = 1
const trend = 2

// x is 1/2, so a job of flame counts as due after 10 ticks.
fn with_released(tasks: [Size]) -> Bench {
  var bench = Bench([
    Task.vital("flame", period: 20, usual: 4, pessimistic: 14),
    Task.routine("tally", period: 5, cost: 2),
    Task.routine("trend", period: 15, cost: 3),
  ])

  for task in tasks { bench.release(task) }
  bench
}

// Every field but the one for proofs, which can't be compared.
fn Kernel.state(self) -> (Int, Overrun?, List<Slot>, Queue, Queue, Backlog, Int, Int) {
  Kernel {
    now,
    overrun,
    slots,
    usual_queue,
    vital_queue,
    backlog,
    routine_count,
    spare_at,
    regime: _,
  } = self

  (now, overrun, slots, usual_queue, vital_queue, backlog, routine_count, spare_at)
}

test "a vital job goes ahead of a routine one that's really due sooner" {
  var bench = with_released([trend, flame])
  expect bench.is_to_run(flame, number: 0, budget: 4)
  bench.finish(flame, 0, ticks: 4)
  expect bench.is_to_run(trend, number: 0, budget: 3)
  bench.finish(trend, 0, ticks: 3)
  expect bench.kernel.running() is none
}

test "a job that's due sooner preempts, and the other keeps what's left of its budget" {
  var bench = with_released([trend])
  bench.advance(1)
  bench.release(tally)
  expect bench.is_to_run(tally, number: 0, budget: 2)
  bench.finish(tally, 0, ticks: 2)
  job = Job { task: trend, number: 0, released: 0, deadline: 15, ticks_used: 1 }
  expect bench.kernel.running() == Turn { job, budget: 2 }
}

test "a tie goes to the task that was listed first, whichever was released first" {
  var kernel = Kernel(Plan([Task.routine("a", 4, 1), Task.routine("b", 5, 2)]))
  kernel.release(1, _ => {})
  kernel.advance(1, _ => {})
  kernel.release(0, _ => {})
  expect kernel.running()?.job.task == 0
}

test "a routine job that passes its cost is cut off, and nothing else suffers" {
  var bench = with_released([tally, trend])
  bench.advance(2)
  bench.finish(trend, 0, ticks: 3)
  expect bench.all_lines() == [
    "tick 2: tally #0 was cut off: it wasn't done in 2 ticks, the most that its task declared",
    "tick 5: trend #0 finished in 3 ticks, with 10 to spare",
  ]
}

test "a job can't be released within a period of the last, but may come later" {
  var bench = with_released([tally])
  bench.finish(tally, 0, ticks: 1)
  bench.advance(3)
  before = bench.kernel.state()
  expect bench.release(tally) fails :too_soon(5)
  expect bench.kernel.state() == before
  bench.advance(3)
  bench.release(tally)
  expect bench.kernel.running()?.job.deadline == 12
}

test "a job that's shed on release still starts a period, and a refusal logs nothing" {
  var bench = with_released([flame])
  bench.advance(4)
  bench.release(tally)
  expect bench.release(tally) fails :too_soon(9)
  expect bench.all_lines() == [
    "tick 4: flame #0 overran its usual 4 ticks, so routine work is suspended, with 0 jobs waiting",
    "tick 4: tally #0 was shed on release, because flame #0 overran at tick 4",
  ]

  expect bench.events[1].job.ticks_used == 0
}

test "the longest job can be released at the last tick, and no job after that" {
  var kernel = Kernel(Plan([Task.routine("a", max_ticks, max_ticks)]))
  kernel.advance(max_ticks, _ => {})
  kernel.release(0, _ => {})
  kernel.finish(0, 0, ticks: max_ticks, _ => {})
  expect kernel.now == 2 * max_ticks
  expect kernel.release(0, _ => {}) fails :clock_ran_out
}

test "a vital job that takes exactly its usual cost sheds nothing" {
  var bench = with_released([flame, trend])
  bench.finish(flame, 0, ticks: 4)
  expect bench.kernel.overrun is none and bench.is_to_run(trend, number: 0, budget: 3)
}

test "an overrun sheds routine work until the next idle moment" {
  var bench = with_released([trend])
  bench.advance(1)
  bench.release(flame)
  bench.advance(4)
  bench.release(tally)
  expect bench.is_to_run(flame, number: 0, budget: 10)
  bench.finish(flame, 0, ticks: 5)
  expect bench.kernel.running() is none
  bench.release(tally)
  bench.finish(tally, 1, ticks: 2)
  expect bench.all_lines() == [
    "tick 5: flame #0 overran its usual 4 ticks, so routine work is suspended, with 1 job waiting",
    "tick 5: tally #0 was shed on release, because flame #0 overran at tick 5",
    "tick 10: flame #0 finished in 9 ticks, with 11 to spare",
    "tick 10: trend #0 was shed after 1 tick of work, because flame #0 overran at tick 5",
    "tick 10: no vital job is left, so routine work resumes after 5 ticks",
    "tick 12: tally #1 finished in 2 ticks, with 3 to spare",
  ]

  // The lines leave these out.
  expect bench.events[1].job.ticks_used == 0 and bench.events[4].job == bench.events[2].job
}

test "a suspended job is reported even if its task has released another since" {
  var bench = with_released([trend])
  bench.advance(2)
  bench.release(flame)
  bench.advance(4)
  bench.advance(9)
  bench.release(trend)
  bench.finish(flame, 0, ticks: 1)
  expect bench.all_lines().filter(text => text.contains("trend")) == [
    "tick 15: trend #1 was shed on release, because flame #0 overran at tick 6",
    "tick 16: trend #0 was shed after 2 ticks of work, because flame #0 overran at tick 6",
  ]

  expect bench.events[1].job.ticks_used == 0
}

test "a vital job is cut off at its pessimistic cost, and routine work resumes" {
  var bench = with_released([flame])
  bench.advance(4)
  bench.advance(10)
  expect bench.all_lines()[1..] == [
    "tick 14: flame #0 was cut off: it wasn't done in 14 ticks, the most that its task declared",
    "tick 14: no vital job is left, so routine work resumes after 10 ticks",
  ]

  expect bench.events[2].job == bench.events[1].job and bench.kernel.overrun is none
}

test "a vital job whose two costs are equal is cut off without shedding anything" {
  var kernel = Kernel(Plan([Task.vital("a", 10, 2, 2), Task.routine("b", 10, 5)]))
  var seen = List<Event>()
  for task in 0..2 { kernel.release(task, event => seen.push(event)) }
  kernel.advance(2, event => seen.push(event))
  expect seen.map(event => event.what) == [:cut_off] and kernel.running()?.job.task == 1
}

test "after the switch, vital jobs go by their real deadlines" {
  // x is 3/20, so the first is due after 6 ticks or 40, and the second after 1 or 10.
  var kernel = Kernel(Plan([Task.vital("a", 40, 2, 20), Task.vital("b", 10, 1, 5)]))
  kernel.release(0, _ => {})
  kernel.advance(2, _ => {})
  kernel.advance(10, _ => {})
  kernel.release(1, _ => {})
  expect kernel.running()?.job.task == 1
  kernel.finish(1, 0, ticks: 5, _ => {})
  expect kernel.running()?.job.task == 0 and kernel.overrun is not none
}

test "a refused withdrawal changes nothing and logs nothing" {
  var bench = with_released([flame, trend])
  before = bench.kernel.state()
  expect bench.withdraw(flame) fails :vital
  expect bench.withdraw(tally) fails :no_job
  expect bench.kernel.state() == before and bench.events == []

  bench.advance(4)
  overrun = bench.kernel.state()
  expect bench.withdraw(trend) fails :suspended
  expect bench.kernel.state() == overrun
  expect bench.all_lines() == [
    "tick 4: flame #0 overran its usual 4 ticks, so routine work is suspended, with 1 job waiting",
  ]
}
