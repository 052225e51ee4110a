// Jobs that are put aside in a kernel that's driven by hand.

import kiln { Kernel, Plan, Task, Ticks }

const flame = 0
const count = 1
const gas = 2

// A kernel, and the lines of its last call.
type Bench { plan: Plan, kernel: Kernel, lines: List<Text> = [] }

fn Bench.new() -> Bench {
  plan = Plan([
    Task.vital("flame", 20, 1, 10),
    Task.routine("count", 20, 6),
    Task.routine("gas", 8, 3, patient: true),
  ])

  Bench { plan, kernel: Kernel(plan) }
}

fn Bench.release(edit self, task: Size) {
  @lines.clear()
  @kernel.release(task, event => @lines.push(event.explain(@plan)))
}

fn Bench.advance(edit self, ticks: Ticks) {
  @lines.clear()
  @kernel.advance(ticks, event => @lines.push(event.explain(@plan)))
}

fn Bench.finish(edit self, ticks: Ticks) {
  @lines.clear()
  job = @kernel.running()?.job else panic("there's a job to finish")
  @kernel.finish(job.task, job.number, ticks, event => @lines.push(event.explain(@plan)))
}

fn Bench.is_to_run(self, task: Int, budget: Int) -> Bool {
  @kernel.running() is some(turn) and turn.job.task == task and turn.budget == budget
}

// At tick 1, flame has overrun, and gas #0 has been put aside. It's due at tick 9.
fn with_gas_put_aside() -> Bench {
  var bench = Bench()
  bench.release(flame)
  bench.advance(1)
  bench.release(gas)
  expect bench.lines
    == ["tick 1: gas #0 was put aside on release, because flame #0 overran at tick 1"]
  bench
}

test "a job whose deadline passes while others run is shed once time is spare" {
  var bench = with_gas_put_aside()
  bench.finish(6)
  expect bench.kernel.now == 7 and bench.is_to_run(gas, budget: 2)
  bench.advance(1)
  bench.release(count)
  expect bench.is_to_run(count, budget: 6)
  bench.finish(6)
  expect bench.lines == [
    "tick 14: count #0 finished in 6 ticks, with 14 to spare",
    "tick 14: gas #0 was shed after 1 tick of work, because flame #0 overran at tick 1",
  ]

  expect bench.kernel.running() is none
}

test "a release sheds the task's job that was put aside, unless it's refused" {
  var bench = with_gas_put_aside()
  bench.advance(7)
  expect bench.release(gas) fails :too_soon(9)
  expect bench.lines == []
  bench.advance(1)
  bench.release(gas)
  expect bench.lines == [
    "tick 9: gas #0 was shed after 0 ticks of work, because flame #0 overran at tick 1",
    "tick 9: gas #1 was put aside on release, because flame #0 overran at tick 1",
  ]
}

test "a task can have a suspended job and a later one that's put aside" {
  var bench = Bench()
  bench.release(gas)
  bench.advance(2)
  bench.release(flame)
  bench.advance(1)
  bench.advance(5)
  bench.release(gas)
  expect bench.lines
    == ["tick 8: gas #1 was put aside on release, because flame #0 overran at tick 3"]
  bench.finish(1)
  expect bench.lines[1..] == [
    "tick 9: gas #0 was shed after 2 ticks of work, because flame #0 overran at tick 3",
    "tick 9: no vital job is left, so routine work resumes after 6 ticks",
  ]

  expect bench.is_to_run(gas, budget: 3)
  bench.finish(3)
  expect bench.lines == ["tick 12: gas #1 caught up, with 4 ticks to spare"]
}

test "a job gets no turn at its deadline" {
  var bench = with_gas_put_aside()
  bench.finish(8)
  expect bench.lines[1..] == [
    "tick 9: no vital job is left, so routine work resumes after 8 ticks",
    "tick 9: gas #0 was shed after 0 ticks of work, because flame #0 overran at tick 1",
  ]

  expect bench.kernel.running() is none
}
