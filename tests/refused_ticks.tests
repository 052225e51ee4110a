// Reporting ticks to a kernel that's driven by hand, and above all the calls that it refuses.

import kiln { Tally, Task }
import ./bench { Bench, count, flame, gas, usual_bench }

test "a job that's reported done too late doesn't finish the one that preempted it" {
  var bench = usual_bench()
  bench.release(count)
  bench.advance(2)
  bench.release(flame)
  expect bench.finish(count, 0, ticks: 1) fails :wrong_job
  expect bench.report.tallies[flame] == Tally {}
  expect bench.kernel.now == 2 and bench.is_to_run(flame, number: 0, budget: 4)
  bench.finish(flame, 0, ticks: 4)
  expect bench.is_to_run(count, number: 0, budget: 3)
  bench.finish(count, 0, ticks: 1)
  expect bench.kernel.now == 7 and bench.kernel.running() is none
  expect bench.finish(count, 0, ticks: 0) fails error
    and "{error}" == "that job isn't the one to run"
}

test "a job that's reported done after it was cut off doesn't finish the next" {
  var bench = usual_bench()
  bench.release(count)
  bench.release(gas)
  bench.advance(5)
  expect bench.finish(count, 0, ticks: 0) fails :wrong_job
  expect bench.is_to_run(gas, number: 0, budget: 8)
}

test "a job that's reported done after it was withdrawn doesn't finish its task's next" {
  var bench = usual_bench()
  bench.release(count)
  bench.withdraw(count)
  bench.advance(1)
  bench.release(count)
  expect bench.finish(count, 0, ticks: 9) fails :wrong_job
  expect bench.is_to_run(count, number: 1, budget: 5)
}

test "a job put aside catches up only if it's named, and time is spare" {
  var bench = Bench([Task.vital("flame", 20, 4, 10), Task.routine("count", 25, 5, patient: true)])
  bench.release(flame)
  bench.advance(4)
  bench.release(count)
  expect bench.finish(count, 0, ticks: 1) fails :wrong_job
  bench.finish(flame, 0, ticks: 1)
  expect bench.finish(flame, 0, ticks: 1) fails :wrong_job
  bench.finish(count, 0, ticks: 1)
  expect bench.log_lines().last() == "tick 6: count #0 caught up, with 23 ticks to spare"
}

test "a job that can't exist isn't the one to run either" {
  var bench = usual_bench()
  bench.release(flame)
  (task, number) = each((3, 0), (0, -1))
  expect bench.finish(task, number, ticks: 1) fails :wrong_job
}

test "a timer that's one tick late is refused, and the job carries on" {
  var bench = usual_bench()
  bench.release(flame)
  expect bench.advance(5) fails late and "{late}" == "the job's budget is only 4 ticks"
  expect bench.finish(flame, 0, ticks: 5) fails done
    and "{done}" == "the job's budget is only 4 ticks"
  expect bench.kernel.now == 0 and bench.kernel.overrun is none
  bench.advance(4)
  expect bench.advance(7) fails later and "{later}" == "the job's budget is only 6 ticks"
  bench.finish(flame, 0, ticks: 1)
  expect bench.log_lines() == [
    "tick 4: flame #0 overran its usual 4 ticks, so routine work is suspended, with 0 jobs waiting",
    "tick 5: no vital job is left, so routine work resumes after 1 tick",
  ]
}

test "a job put aside can't be given a tick after its deadline" {
  var bench = Bench([Task.vital("flame", 20, 1, 10), Task.routine("count", 8, 3, patient: true)])
  bench.release(flame)
  bench.advance(1)
  bench.release(count)
  bench.finish(flame, 0, ticks: 7)
  expect bench.finish(count, 0, ticks: 2) fails :over_budget(1)
  expect bench.advance(2) fails error and "{error}" == "the job's budget is only 1 tick"
}

test "any number of ticks may pass while idle, but not while a job is to run" {
  longest = (1 << 62) - 1
  var bench = usual_bench()
  bench.advance(longest)
  bench.release(gas)
  expect bench.advance(longest) fails :over_budget(8)
  expect bench.finish(gas, 0, ticks: longest) fails :over_budget(8)
}

test "a job overruns if its last tick is reported by advance, but not if it's by finish" {
  var bench = usual_bench()
  for task in [flame, count, gas] { bench.release(task) }
  var in_one_call = copy bench
  in_one_call.finish(flame, 0, ticks: 4)
  expect in_one_call.log_lines() == []

  bench.advance(4)
  bench.finish(flame, 0, ticks: 0)
  expect bench.report.tallies[flame].finished == 1
  expect bench.log_lines() == [
    "tick 4: flame #0 overran its usual 4 ticks, so routine work is suspended, with 2 jobs waiting",
    "tick 4: count #0 was shed after 0 ticks of work, because flame #0 overran at tick 4",
    "tick 4: gas #0 was shed after 0 ticks of work, because flame #0 overran at tick 4",
    "tick 4: no vital job is left, so routine work resumes after 0 ticks",
  ]
}
