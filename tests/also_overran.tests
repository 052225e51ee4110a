// Vital jobs that pass their usual costs while another's overrun is in force.

import kiln { Plan, Task, Ticks }
import ./bench { Bench, a, abc_tasks, b, with_b_running_long }

test "a second job that runs long is named when it finishes" {
  var bench = with_b_running_long()
  bench.finish(b, 0, ticks: 7)
  expect bench.log_lines() == [
    "tick 1: a #0 overran its usual 1 tick, so routine work is suspended, with 0 jobs waiting",
    "tick 5: c #0 was shed on release, because a #0 overran at tick 1",
    "tick 12: b #0 also overran its usual 1 tick, and took 10 ticks",
    "tick 12: no vital job is left, so routine work resumes after 11 ticks",
  ]

  expect bench.report.tallies.map(tally => tally.finished) == [1, 1, 0]
}

test "one that's cut off is named just by that" {
  var bench = with_b_running_long()
  bench.advance(7)
  expect bench.log_lines()[2..] == [
    "tick 12: b #0 was cut off: it wasn't done in 10 ticks, the most that its task declared",
    "tick 12: no vital job is left, so routine work resumes after 11 ticks",
  ]
}

test "a later job of the task that started the overrun is named too" {
  var bench = Bench([Task.vital("a", 10, 2, 4), Task.vital("b", 40, 4, 20)])
  bench.release(a)
  bench.release(b)
  bench.advance(2)
  bench.finish(a, 0, ticks: 1)
  bench.advance(7)
  bench.release(a)
  bench.finish(a, 1, ticks: 3)
  expect bench.log_lines()[1..]
    == ["tick 13: a #1 also overran its usual 2 ticks, and took 3 ticks"]
}

fn simulated_lines(cost_of_b: Ticks) -> List<Text> {
  plan = Plan(abc_tasks())
  report = kiln.simulate(plan, until: 10, job => [2, cost_of_b, 1][job.task])
  report.log.map(event => event.explain(plan))
}

test "a simulation names it before anything is shed" {
  expect simulated_lines(cost_of_b: 10) == [
    "tick 1: a #0 overran its usual 1 tick, so routine work is suspended, with 1 job waiting",
    "tick 12: b #0 also overran its usual 1 tick, and took 10 ticks",
    "tick 12: c #0 was shed after 0 ticks of work, because a #0 overran at tick 1",
    "tick 12: no vital job is left, so routine work resumes after 11 ticks",
  ]
}

test "a simulation names it before anything is put aside" {
  plan = Plan([
    Task.vital("a", 20, 1, 3),
    Task.vital("b", 20, 1, 10),
    Task.routine("c", 20, 1, patient: true),
  ])

  report = kiln.simulate(plan, until: 20, job => [2, 10, 1][job.task])
  expect report.log.map(event => event.explain(plan)) == [
    "tick 1: a #0 overran its usual 1 tick, so routine work is suspended, with 1 job waiting",
    "tick 12: b #0 also overran its usual 1 tick, and took 10 ticks",
    "tick 12: c #0 was put aside after 0 ticks of work, because a #0 overran at tick 1",
    "tick 12: no vital job is left, so routine work resumes after 11 ticks",
    "tick 13: c #0 caught up, with 7 ticks to spare",
  ]
}

test "a job that takes just its usual cost during an overrun isn't named" {
  expect simulated_lines(cost_of_b: 1)[1..] == [
    "tick 3: c #0 was shed after 0 ticks of work, because a #0 overran at tick 1",
    "tick 3: no vital job is left, so routine work resumes after 2 ticks",
  ]
}
