// Simulations in which jobs are put aside.

import kiln { Plan, Report, Tally, Task, Ticks }

// Each job takes its usual cost, unless `costs` has (task, number, cost) for it.
fn run(plan: Plan, until: Ticks, costs: [(Int, Int, Ticks)]) -> Report {
  kiln.simulate(plan, until, job => {
    given = costs.first_where(((task, number, _)) => task == job.task and number == job.number)
    if given is some((_, _, cost)) { cost } else { plan.tasks[job.task].usual_cost }
  })
}

fn lines(plan: Plan, report: Report) -> List<Text> { report.log.map(event => event.explain(plan)) }

fn two_tasks(patient: Bool = true) -> Plan {
  Plan([Task.vital("flame", 10, 1, 8), Task.routine("tally", 9, 4, patient)])
}

test "a suspended job is put aside at the idle moment, keeps its work and catches up" {
  report = run(two_tasks(), until: 20, [(0, 1, 4)])
  expect lines(two_tasks(), report) == [
    "tick 11: flame #1 overran its usual 1 tick, so routine work is suspended, with 1 job waiting",
    "tick 14: tally #1 was put aside after 1 tick of work, because flame #1 overran at tick 11",
    "tick 14: no vital job is left, so routine work resumes after 3 ticks",
    "tick 17: tally #1 caught up, with 1 tick to spare",
  ]

  expect report.tallies[1] == Tally { finished: 3, caught_up: 1, slowest_response: 8 }
}

test "a job put aside is cut off at its cost, even at its deadline" {
  (flame_cost, at) = each((4, 17), (5, 18))
  expect lines(two_tasks(), run(two_tasks(), until: 20, [(0, 1, flame_cost), (1, 1, 5)]))[3..] == [
    "tick {at}: tally #1 was cut off: it wasn't done in 4 ticks, the most that its task declared",
  ]
}

test "a job that's done exactly at its deadline has caught up" {
  expect lines(two_tasks(), run(two_tasks(), until: 20, [(0, 1, 5)])).last()
    == "tick 18: tally #1 caught up, with 0 ticks to spare"
}

test "a job put aside that isn't done at its deadline is shed" {
  report = run(two_tasks(), until: 20, [(0, 1, 6)])
  expect lines(two_tasks(), report)[1..] == [
    "tick 16: tally #1 was put aside after 1 tick of work, because flame #1 overran at tick 11",
    "tick 16: no vital job is left, so routine work resumes after 5 ticks",
    "tick 18: tally #1 was shed after 3 ticks of work, because flame #1 overran at tick 11",
  ]

  expect report.tallies[1] == Tally { finished: 2, shed: 1, slowest_response: 5 }
}

test "a job that's due at the idle moment isn't put aside" {
  report = run(two_tasks(), until: 20, [(0, 1, 8)])
  expect report.log == run(two_tasks(patient: false), until: 20, [(0, 1, 8)]).log
  expect report.log[1].at == 18 and report.log[1].what is :shed(_)
}

fn four_tasks() -> Plan {
  Plan([
    Task.vital("flame", 10, 1, 5),
    Task.routine("count", 8, 1),
    Task.routine("gas", 20, 3, patient: true),
    Task.routine("trend", 20, 4, patient: true),
  ])
}

test "jobs put aside take turns, and give way to any other job" {
  report = run(four_tasks(), until: 20, [(0, 0, 3)])
  expect lines(four_tasks(), report)[1..] == [
    "tick 3: count #0 was shed after 0 ticks of work, because flame #0 overran at tick 1",
    "tick 3: gas #0 was put aside after 0 ticks of work, because flame #0 overran at tick 1",
    "tick 3: trend #0 was put aside after 0 ticks of work, because flame #0 overran at tick 1",
    "tick 3: no vital job is left, so routine work resumes after 2 ticks",
    "tick 6: gas #0 caught up, with 14 ticks to spare",
    "tick 12: trend #0 caught up, with 8 ticks to spare",
  ]

  expect report.tallies[1] == Tally { finished: 2, shed: 1, slowest_response: 1 }
}

test "a later overrun leaves a job put aside as it is, and doesn't count it as waiting" {
  expect lines(four_tasks(), run(four_tasks(), until: 20, [(0, 0, 3), (0, 1, 3)]))[6..] == [
    "tick 11: flame #1 overran its usual 1 tick, so routine work is suspended, with 0 jobs waiting",
    "tick 13: no vital job is left, so routine work resumes after 2 ticks",
    "tick 14: trend #0 caught up, with 6 ticks to spare",
  ]
}

test "a job that's shed after all names the overrun that put it aside" {
  plan = Plan([Task.routine("tally", 4, 2, patient: true), Task.vital("flame", 3, 1, 2)])
  var report = Report(plan), finishes = List<Int>()
  kiln.simulate_into(
    plan,
    until: 12,
    _ => 2,
    event => {
      report.record(event)
      if event.what is :finished { finishes.push(event.at) }
    },
  )

  expect finishes == [2, 5, 8, 11]
  expect lines(plan, report) == [
    "tick 1: flame #0 overran its usual 1 tick, so routine work is suspended, with 1 job waiting",
    "tick 2: tally #0 was put aside after 0 ticks of work, because flame #0 overran at tick 1",
    "tick 2: no vital job is left, so routine work resumes after 1 tick",
    "tick 4: flame #1 overran its usual 1 tick, so routine work is suspended, with 0 jobs waiting",
    "tick 4: tally #0 was shed after 1 tick of work, because flame #0 overran at tick 1",
    "tick 4: tally #1 was put aside on release, because flame #1 overran at tick 4",
    "tick 5: no vital job is left, so routine work resumes after 1 tick",
    "tick 7: flame #2 overran its usual 1 tick, so routine work is suspended, with 0 jobs waiting",
    "tick 8: no vital job is left, so routine work resumes after 1 tick",
    "tick 8: tally #1 was shed after 1 tick of work, because flame #1 overran at tick 4",
    "tick 10: flame #3 overran its usual 1 tick, so routine work is suspended, with 1 job waiting",
    "tick 11: tally #2 was put aside after 1 tick of work, because flame #3 overran at tick 10",
    "tick 11: no vital job is left, so routine work resumes after 1 tick",
    "tick 12: tally #2 caught up, with 0 ticks to spare",
  ]
}

test "a long job that every overrun used to shed always catches up" {
  patient = each(false, true)
  plan = Plan([
    Task.vital("flame", 20, 2, 3),
    Task.routine("count", 25, 2),
    Task.routine("trend", 1000, 100, patient),
  ])

  report = kiln.simulate(plan, until: 60_000, job => {
    if job.task == 0 and job.number % 4 == 0 { 3 } else { plan.tasks[job.task].usual_cost }
  })

  expect report.tallies[0].finished == 3000
  expect report.tallies[1].finished == 2250 and report.tallies[1].shed == 150
  expect report.tallies[2]
    == if patient {
      Tally { finished: 60, caught_up: 60, slowest_response: 128 }
    } else {
      Tally { shed: 60 }
    }
}

test "a simulation goes on until the jobs put aside have ended" {
  report = run(four_tasks(), until: 1, [(0, 0, 3)])
  expect lines(four_tasks(), report).last() == "tick 10: trend #0 caught up, with 10 ticks to spare"
}
