// Calls that name the wrong job, in a kernel that's driven by hand.

import kiln { Tally }
import ./bench { count, flame, gas, usual_bench }

test "a job that's reported done too late doesn't finish the one that preempted it" {
  var bench = usual_bench()
  bench.release(count)
  bench.advance(2)
  bench.release(flame)
  bench.finish(count, 0, ticks: 1)
  expect bench.report.tallies[flame] == Tally {}
}

test "a job that's reported done after it was cut off doesn't finish the next" {
  var bench = usual_bench()
  bench.release(count)
  bench.release(gas)
  bench.advance(5)
  bench.finish(count, 0, ticks: 0)
  expect bench.is_to_run(gas, number: 0, budget: 8)
}
