// Jobs that are withdrawn from a kernel that's driven by hand.

import kiln { Job, Tally, Task, Ticks }
import sim
import tasks
import ./bench { Bench, count, flame, gas, usual_bench }

fn count_job(number: Int, released: Int, deadline: Int, ticks_used: Int = 0) -> Job {
  Job { task: count, number, released, deadline, ticks_used }
}

test "a task whose waiting job is withdrawn may release again, and a period counts from there" {
  var bench = usual_bench()
  bench.release(flame)
  bench.release(count)
  bench.advance(2)
  bench.withdraw(count)
  expect bench.is_to_run(flame, number: 0, budget: 2)
  bench.advance(1)
  expect bench.release(count) == count_job(1, released: 3, deadline: 28)
  expect bench.release(count) fails :too_soon(28)
  bench.finish(flame, 0, ticks: 1)
  expect bench.is_to_run(count, number: 1, budget: 5)
  bench.finish(count, 1, ticks: 5)
  expect bench.log_lines() == ["tick 2: count #0 was withdrawn after 0 ticks of work"]
  expect bench.report.tallies[count] == Tally { finished: 1, withdrawn: 1, slowest_response: 6 }
}

test "a task never releases twice in one tick" {
  var bench = usual_bench()
  bench.release(count)
  bench.withdraw(count)
  expect bench.kernel.running() is none
  expect bench.release(count) fails :after_withdrawal(1)
  expect bench.withdraw(count) fails :no_job
  bench.advance(1)
  expect bench.release(count) == count_job(1, released: 1, deadline: 26)
}

test "a running job that's withdrawn gives way to the next" {
  var bench = usual_bench()
  bench.release(count)
  bench.release(gas)
  bench.advance(2)
  expect bench.withdraw(count) == count_job(0, released: 0, deadline: 25, ticks_used: 2)
  expect bench.log_lines() == ["tick 2: count #0 was withdrawn after 2 ticks of work"]
  expect bench.is_to_run(gas, number: 0, budget: 8)
  bench.finish(gas, 0, ticks: 8)
  expect bench.kernel.running() is none
  bench.advance(15)
  expect bench.release(count) == count_job(1, released: 25, deadline: 50)
}

test "a withdrawal is refused for the first reason that applies" {
  var bench = usual_bench()
  expect bench.withdraw(flame) fails :vital
  expect bench.withdraw(count) fails :no_job
  bench.release(flame)
  bench.release(count)
  bench.advance(4)
  expect bench.withdraw(flame) fails :vital
  expect bench.withdraw(count) fails :suspended
  expect bench.withdraw(gas) fails :suspended
  bench.finish(flame, 0, ticks: 2)
  expect bench.log_lines() == [
    "tick 4: flame #0 overran its usual 4 ticks, so routine work is suspended, with 1 job waiting",
    "tick 6: count #0 was shed after 0 ticks of work, because flame #0 overran at tick 4",
    "tick 6: no vital job is left, so routine work resumes after 2 ticks",
  ]
}

test "a later overrun doesn't count a withdrawn job as waiting" {
  var bench = usual_bench()
  for task in [flame, count, gas] { bench.release(task) }
  bench.advance(1)
  bench.withdraw(count)
  bench.advance(3)
  bench.release(count)
  bench.finish(flame, 0, ticks: 2)
  expect bench.log_lines() == [
    "tick 1: count #0 was withdrawn after 0 ticks of work",
    "tick 4: flame #0 overran its usual 4 ticks, so routine work is suspended, with 1 job waiting",
    "tick 4: count #1 was shed on release, because flame #0 overran at tick 4",
    "tick 6: gas #0 was shed after 0 ticks of work, because flame #0 overran at tick 4",
    "tick 6: no vital job is left, so routine work resumes after 2 ticks",
  ]
}

test "a job put aside can't be withdrawn, and is shed if a withdrawal leaves time spare too late" {
  var bench = Bench([
    Task.vital("flame", 20, 1, 10),
    Task.routine("count", 20, 6),
    Task.routine("gas", 8, 3, patient: true),
  ])

  bench.release(flame)
  bench.advance(1)
  expect bench.release(gas).deadline == 9
  bench.finish(flame, 0, ticks: 6)
  expect bench.withdraw(gas) fails :no_job
  expect bench.is_to_run(gas, number: 0, budget: 2)
  bench.advance(1)
  bench.release(count)
  bench.advance(2)
  bench.withdraw(count)
  expect bench.last_call_lines() == [
    "tick 10: count #0 was withdrawn after 2 ticks of work",
    "tick 10: gas #0 was shed after 1 tick of work, because flame #0 overran at tick 1",
  ]

  expect bench.kernel.running() is none
}

test "naming a task that isn't in the plan is the caller's mistake" {
  sim.allow_panics(1)
  expect tasks.isolated(() => {
    var bench = usual_bench()
    bench.withdraw(3)
  }) fails tasks.StopReport { .. }
}

// Released again at tick 4, count would run until tick 9, and flame until 17.
test "a task is held where releasing it at once would make another job late" {
  other = each(Task.vital("flame", 16, 8, 8), Task.routine("flame", 16, 8))
  var bench = Bench([other, Task.routine("count", 10, 5)])
  bench.release(flame)
  bench.release(count)
  bench.advance(4)
  bench.withdraw(count)
  expect bench.release(count) fails :after_withdrawal(8)
  bench.advance(3)
  expect bench.release(count) fails :after_withdrawal(8)
  bench.advance(1)
  expect bench.release(count) == count_job(1, released: 8, deadline: 18)
  bench.finish(flame, 0, ticks: 4)
  bench.finish(count, 1, ticks: 5)
  expect bench.report.tallies[flame] == Tally { finished: 1, slowest_response: 12 }
  expect bench.report.tallies[count] == Tally { finished: 1, withdrawn: 1, slowest_response: 9 }
}

test "a job that delayed no other leaves no hold, even if one has come since" {
  var bench = usual_bench()
  bench.release(count)
  bench.advance(4)
  if each(false, true) {
    bench.release(gas)
    bench.advance(0)
  }

  bench.withdraw(count)
  expect bench.release(count) == count_job(1, released: 4, deadline: 29)
  expect bench.is_to_run(count, number: 1, budget: 5)
}

// Count has run for 4 ticks while gas waited, so it's held until tick 20.
fn with_count_held() -> Bench {
  var bench = usual_bench()
  bench.release(count)
  bench.release(gas)
  bench.advance(4)
  bench.withdraw(count)
  expect bench.release(count) fails :after_withdrawal(20)
  bench
}

test "a hold is over for good once time has been spare" {
  var bench = with_count_held()
  if each(false, true) { bench.finish(gas, 0, ticks: 0) } else { bench.withdraw(gas) }
  bench.release(flame)
  expect bench.release(count) == count_job(1, released: 4, deadline: 29)
}

test "a hold is over once an overrun starts" {
  var bench = with_count_held()
  bench.release(flame)
  bench.advance(4)
  bench.release(count)
  expect bench.log_lines().last()
    == "tick 8: count #1 was shed on release, because flame #0 overran at tick 8"
}

test "two tasks can be held at once, each until its own tick" {
  var bench = Bench(usual_bench().plan.tasks + [Task.routine("trend", 200, 20)])
  trend = 3
  for task in [count, gas, trend] { bench.release(task) }
  bench.advance(2)
  bench.withdraw(count)
  bench.advance(2)
  bench.withdraw(gas)
  expect bench.release(count) fails :after_withdrawal(10)
  expect bench.release(gas) fails :after_withdrawal(13)
  bench.advance(6)
  expect bench.release(count) == count_job(1, released: 10, deadline: 35)
  expect bench.release(gas) fails :after_withdrawal(13)
  bench.advance(3)
  expect bench.release(gas)
    == Job { task: gas, number: 1, released: 13, deadline: 63, ticks_used: 0 }
}

// Count runs for 2 ticks while gas waits, and then for these ticks alone, before it's withdrawn.
fn with_count_withdrawn(ticks_alone: Ticks) -> Bench {
  var bench = usual_bench()
  bench.release(count)
  bench.release(gas)
  bench.advance(2)
  bench.withdraw(gas)
  if ticks_alone > 0 { bench.advance(ticks_alone) }
  bench.release(flame)
  bench.withdraw(count)
  bench
}

test "a task is held only if another job was waiting when its job last ran" {
  var free = with_count_withdrawn(ticks_alone: 1), held = with_count_withdrawn(ticks_alone: 0)
  expect free.release(count) == count_job(1, released: 3, deadline: 28)
  expect refusal_of(edit held, count)
    == "the task must wait after a withdrawal, until tick 10 at the latest"
}

test "a hold is rounded up, and exact for the longest periods" {
  longest = (1 << 62) - 1
  var bench = Bench([Task.routine("a", longest, 1), Task.routine("count", longest - 1, 1 << 61)])
  bench.release(0)
  bench.release(count)
  bench.advance((1 << 60) + 1)
  bench.withdraw(count)
  expect bench.release(count) fails :after_withdrawal(until) and until == (1 << 61) + 1
}

fn refusal_of(edit bench: Bench, task: Size) -> Text {
  bench.release(task) catch error { return "{error}" }
  panic("the release was let in")
}

test "a refusal blames the period only if it names the period's end" {
  var bench = with_count_held()
  bench.advance(1)
  expect refusal_of(edit bench, count)
    == "the task must wait after a withdrawal, until tick 20 at the latest"
  bench.finish(gas, 0, ticks: 7)
  expect bench.release(count) == count_job(1, released: 12, deadline: 37)
  expect refusal_of(edit bench, count) == "the task's period isn't over until tick 37"
  bench.withdraw(count)
  expect refusal_of(edit bench, count)
    == "the task must wait after a withdrawal, until tick 13 at the latest"
}

test "a wait after a withdrawal that lasts the whole period is blamed on the period" {
  var bench = Bench([Task.routine("count", 1, 1)])
  bench.release(0)
  bench.withdraw(0)
  expect bench.release(0) fails :too_soon(1)
}

test "a withdrawal isn't blamed once the task has released again, even if that job was shed" {
  var bench = with_count_held()
  bench.release(flame)
  bench.advance(4)
  bench.release(count)
  expect bench.release(count) fails :too_soon(33)
  bench.finish(flame, 0, ticks: 1)
  expect bench.release(count) fails :too_soon(33)
}
