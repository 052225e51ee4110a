import ./task { max_ticks }

test "vital deadlines are shortened, and routine ones aren't" {
  plan = Plan([
    Task.vital("flame", period: 10, usual: 1, pessimistic: 3),
    Task.vital("burner", period: 25, usual: 3, pessimistic: 11),
    Task.routine("tally", period: 10, cost: 5),
  ])

  expect "{plan.factor} {plan.usual_load} {plan.overrun_load}" == "11/25 18/25 24/25"
  expect plan.virtual_deadlines == [4, 11, 10]
}

test "a set may be empty, all routine or all vital" {
  expect Plan([]).virtual_deadlines == []
  expect Plan([Task.routine("a", 3, 1), Task.routine("b", 3, 2)]).virtual_deadlines == [3, 3]
  expect Plan([Task.vital("a", 8, 1, 4), Task.vital("b", 4, 1, 2)]).virtual_deadlines == [3, 1]
}

fn verdict(tasks: [Task]) -> Text {
  _ = Plan(tasks) catch e { return "{e}" }
  "accepted"
}

test "a rejection says which load is too much" {
  expect verdict([Task.routine("a", 2, 2), Task.vital("b", 10, 1, 1)])
    == "the usual costs need 110.00% of the processor"

  expect verdict([Task.routine("a", 2, 1), Task.vital("b", 10, 2, 9)])
    == "to be safe after an overrun takes 110.00% of the processor"

  expect verdict([Task.vital("a", 10, 1, 11)])
    == "to be safe after an overrun takes 110.00% of the processor"
}

test "a set that floats would add up to more than 1 is accepted" {
  expect 9.0 / 28.0 + 18.0 / 28.0 + 1.0 / 28.0 > 1.0
  expect Plan([9, 18, 1].map(cost => Task.routine("a", 28, cost))) succeeds
}

test "one part in 2^124 decides the usual test" {
  nearly_all = Task.routine("a", max_ticks - 1, max_ticks - 2)
  expect Plan([nearly_all, Task.routine("b", max_ticks, 1)]) succeeds
  expect Plan([nearly_all, Task.routine("b", max_ticks - 1, 1)]) succeeds
  expect Plan([nearly_all, Task.routine("b", max_ticks - 2, 1)]) fails :usually(_)
}

test "one tick in 2^61 decides the overrun test" {
  // R is 1/2 and U is 1/4, so x is 1/2 and P may be up to 3/4.
  quarter = 1 << 59
  half = Task.routine("a", 2, 1)
  expect Plan([half, Task.vital("b", 4 * quarter, quarter, 3 * quarter)]) succeeds
  expect Plan([half, Task.vital("b", 4 * quarter, quarter, 3 * quarter + 1)]) fails :after_overrun(
    _
  )
}

test "the order of the tasks changes nothing" {
  tasks = [Task.vital("a", 7, 1, 2), Task.routine("b", 11, 4), Task.vital("c", 13, 2, 5)]
  expect Plan(tasks.reversed()).virtual_deadlines == Plan(tasks).virtual_deadlines.reversed()
}
