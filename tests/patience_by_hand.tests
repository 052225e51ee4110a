// Jobs that are put aside in a kernel that's driven by hand.

import kiln { Task }
import ./bench { Bench, count, flame, gas }

fn with_gas_patient() -> Bench {
  Bench([
    Task.vital("flame", 20, 1, 10),
    Task.routine("count", 20, 6),
    Task.routine("gas", 8, 3, patient: true),
  ])
}

// At tick 1, flame has overrun, and gas #0 has been put aside. It's due at tick 9.
fn with_gas_put_aside() -> Bench {
  var bench = with_gas_patient()
  bench.release(flame)
  bench.advance(1)
  bench.release(gas)
  expect bench.last_call_lines()
    == ["tick 1: gas #0 was put aside on release, because flame #0 overran at tick 1"]
  bench
}

test "a job whose deadline passes while others run is shed once time is spare" {
  var bench = with_gas_put_aside()
  bench.finish(flame, 0, ticks: 6)
  expect bench.kernel.now == 7 and bench.is_to_run(gas, number: 0, budget: 2)
  bench.advance(1)
  bench.release(count)
  expect bench.is_to_run(count, number: 0, budget: 6)
  bench.finish(count, 0, ticks: 6)
  expect bench.last_call_lines() == [
    "tick 14: count #0 finished in 6 ticks, with 14 to spare",
    "tick 14: gas #0 was shed after 1 tick of work, because flame #0 overran at tick 1",
  ]

  expect bench.kernel.running() is none
}

test "a release sheds the task's job that was put aside, unless it's refused" {
  var bench = with_gas_put_aside()
  bench.advance(7)
  expect bench.release(gas) fails :too_soon(9)
  expect bench.last_call_lines() == []
  bench.advance(1)
  bench.release(gas)
  expect bench.last_call_lines() == [
    "tick 9: gas #0 was shed after 0 ticks of work, because flame #0 overran at tick 1",
    "tick 9: gas #1 was put aside on release, because flame #0 overran at tick 1",
  ]
}

test "a task can have a suspended job and a later one that's put aside" {
  var bench = with_gas_patient()
  bench.release(gas)
  bench.advance(2)
  bench.release(flame)
  bench.advance(1)
  bench.advance(5)
  bench.release(gas)
  expect bench.last_call_lines()
    == ["tick 8: gas #1 was put aside on release, because flame #0 overran at tick 3"]
  bench.finish(flame, 0, ticks: 1)
  expect bench.last_call_lines()[1..] == [
    "tick 9: gas #0 was shed after 2 ticks of work, because flame #0 overran at tick 3",
    "tick 9: no vital job is left, so routine work resumes after 6 ticks",
  ]

  expect bench.is_to_run(gas, number: 1, budget: 3)
  bench.finish(gas, 1, ticks: 3)
  expect bench.last_call_lines() == ["tick 12: gas #1 caught up, with 4 ticks to spare"]
}

test "a job gets no turn at its deadline" {
  var bench = with_gas_put_aside()
  bench.finish(flame, 0, ticks: 8)
  expect bench.last_call_lines()[1..] == [
    "tick 9: no vital job is left, so routine work resumes after 8 ticks",
    "tick 9: gas #0 was shed after 0 ticks of work, because flame #0 overran at tick 1",
  ]

  expect bench.kernel.running() is none
}
