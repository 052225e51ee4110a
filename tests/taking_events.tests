// Taking the events out of a report, while recording goes on.

import kiln { Event, Plan, Report }
import random
import ./bench { a, b, c, with_b_running_long }
import ./sets

test "taking the events empties the log, and leaves the tallies" {
  var bench = with_b_running_long(), untouched = with_b_running_long()
  expect bench.take_log_lines() == [
    "tick 1: a #0 overran its usual 1 tick, so routine work is suspended, with 0 jobs waiting",
    "tick 5: c #0 was shed on release, because a #0 overran at tick 1",
  ]

  expect bench.report.log.is_empty()
  expect bench.report.tallies[a].finished == 1 and bench.report.tallies[c].shed == 1
  bench.finish(b, 0, ticks: 7)
  expect bench.take_log_lines() == [
    "tick 12: b #0 also overran its usual 1 tick, and took 10 ticks",
    "tick 12: no vital job is left, so routine work resumes after 11 ticks",
  ]

  expect bench.take_log_lines() == []
  untouched.finish(b, 0, ticks: 7)
  expect bench.report.tallies == untouched.report.tallies
}

test "whenever events are taken, each comes out once and in order, and none is kept" (seed: u64) {
  var rng = random.new(seed), moments = random.new(~seed)
  tasks = sets.tight_set(edit rng)
  plan = Plan(tasks)
  var report = Report(plan), taken = List<Event>()
  for event in sets.random_events(tasks, until: 300, rng) {
    report.record(event)
    while moments.below(8) == 0 {
      taken += report.take_log()
      expect report.log.is_empty()
    }
  }

  whole = kiln.simulate(plan, until: 300, job => sets.random_cost(edit rng, tasks[job.task]))
  expect taken + report.log == whole.log
  expect report.tallies == whole.tallies
}
