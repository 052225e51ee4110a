import ./core/task { max_ticks }

fn two_tasks() -> Plan {
  Plan([
    Task.routine("tally", period: 9, cost: 4),
    Task.vital("flame", period: 10, usual: 1, pessimistic: 8),
  ])
}

test "with usual costs, nothing is shed" {
  plan = two_tasks()
  report = simulate(plan, 90, job => plan.tasks[job.task].usual_cost)
  expect report.log == []
  expect report.tallies
    == [Tally { finished: 10, slowest_response: 5 }, Tally { finished: 9, slowest_response: 1 }]
}

// By real deadlines, tally would run first, and flame would be done at tick 12.
test "a virtual deadline keeps room for a job's pessimistic cost" {
  plan = two_tasks()
  report = simulate(plan, 1, job => plan.tasks[job.task].pessimistic_cost)
  expect report.tallies == [Tally { shed: 1 }, Tally { finished: 1, slowest_response: 8 }]
}

test "a routine job that's released at the idle moment runs" {
  plan = Plan([Task.routine("tally", 4, 1), Task.vital("flame", 8, 1, 4)])
  report = simulate(plan, 8, job => plan.tasks[job.task].pessimistic_cost)
  expect report.tallies[0] == Tally { finished: 1, shed: 1, slowest_response: 1 }
}

// flame is done at tick 4, and the job of spare that's behind it has nothing to do.
test "a vital job that costs nothing doesn't put off the idle moment" {
  plan = Plan([
    Task.routine("tally", period: 4, cost: 1),
    Task.vital("flame", period: 8, usual: 1, pessimistic: 4),
    Task.vital("spare", period: 40, usual: 1, pessimistic: 1),
  ])

  report = simulate(plan, 8, job => [1, 4, 0][job.task])
  expect report.tallies[0] == Tally { finished: 1, shed: 1, slowest_response: 1 }
}

test "a job may cost nothing, or never end" {
  report = simulate(two_tasks(), 90, job => if job.task == 0 { max_ticks } else { 0 })
  expect report.tallies == [Tally { cut_off: 10 }, Tally { finished: 9 }]
}

test "there may be no tasks, or no time" {
  expect simulate(Plan([]), 100, _ => 1).tallies == []
  expect simulate(two_tasks(), 0, _ => 1).tallies == [Tally {}, Tally {}]
}

test "the longest periods run for the longest time" {
  period = max_ticks - 1
  plan = Plan([Task.vital("a", period, 1, period)])
  report = simulate(plan, max_ticks, _ => period)
  expect report.tallies == [Tally { finished: 2, slowest_response: period }]
}

test "two plans that are half full have equal loads" {
  expect Plan([Task.routine("a", 2, 1)]).usual_load == Plan([Task.routine("a", 4, 2)]).usual_load
}
