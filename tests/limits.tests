// The limits that README.md warns of.

import kiln { Plan, Task }
import ./bench { Bench, count, flame, usual_bench }

// A timer for every 20 ticks fired on time at tick 0, and late at tick 21. It's now tick 40.
fn after_a_late_release(period: Int) -> Bench {
  var bench = Bench([
    Task.vital("flame", period, 4, 10),
    Task.routine("count", 25, 5),
    Task.routine("gas", 50, 8),
  ])

  bench.release(flame)
  bench.finish(flame, 0, ticks: 4)
  bench.advance(17)
  bench.release(flame)
  bench.finish(flame, 1, ticks: 4)
  bench.advance(15)
  bench
}

test "after a late release, one that's on time is refused, and nothing is logged" {
  var bench = after_a_late_release(period: 20)
  expect bench.release(flame) fails error
    and "{error}" == "the task's period isn't over until tick 41"
  expect bench.log_lines() == []
}

test "it's let in if the period is the timer's shortest gap" {
  var bench = after_a_late_release(period: 19)
  job = bench.release(flame)
  expect job.number == 2 and job.deadline == 59
}

test "a short simulation reports a faster response than a long one" {
  (until, slowest) = each((10, 54), (100, 86))
  plan = Plan([Task.vital("flame", 10, 4, 4), Task.routine("chart", 100, 50)])
  chart = kiln.simulate(plan, until, job => plan.tasks[job.task].usual_cost).tallies[1]
  expect chart.finished == 1 and chart.slowest_response == slowest
}

test "a late withdrawal ends the task's next job" {
  var bench = usual_bench()
  bench.release(count)
  bench.finish(count, 0, ticks: 5)
  bench.advance(20)
  bench.release(count)
  job = bench.withdraw(count)
  expect job.task == count and job.number == 1
  expect bench.report.tallies[count].finished == 1 and bench.report.tallies[count].withdrawn == 1
  expect bench.log_lines() == ["tick 25: count #1 was withdrawn after 0 ticks of work"]
}
