test "a routine task's one cost is both of its budgets" {
  task = Task.routine("tally", period: 10, cost: 3)
  expect not task.is_vital and task.usual_cost == 3 and task.pessimistic_cost == 3
}

test "only a routine task that asks to be is patient" {
  expect Task.routine("tally", period: 10, cost: 3, patient: true).is_patient
  expect not Task.routine("tally", period: 10, cost: 3).is_patient
  expect not Task.vital("flame", period: 10, usual: 1, pessimistic: 3).is_patient
}

// The claims and the other tests all take this limit from the code.
expect max_ticks == 4_611_686_018_427_387_903

test "a number that's out of range is refused" {
  bad = each(Int.min_value(), -1, 0, max_ticks + 1, Int.max_value())
  expect Task.routine("a", bad, 1) fails InvalidTask { flaw: :period_out_of_range, .. }
  expect Task.routine("a", 9, bad) fails InvalidTask { flaw: :cost_out_of_range, .. }
  expect Task.vital("a", bad, 1, 2) fails InvalidTask { flaw: :period_out_of_range, .. }
  expect Task.vital("a", 9, bad, 2) fails InvalidTask { flaw: :cost_out_of_range, .. }
  expect Task.vital("a", 9, 1, bad) fails InvalidTask { flaw: :cost_out_of_range, .. }
}

test "swapped costs are refused, and the message names the task" {
  expect Task.vital("flame", 10, 3, 2) fails InvalidTask { flaw: :pessimistic_below_usual, .. }
  problem = InvalidTask { name: "flame", flaw: :pessimistic_below_usual }
  expect "{problem}" == "flame: the pessimistic cost is below the usual one"
}

test "the message for a number that's out of range gives the range" {
  period = InvalidTask { name: "a", flaw: :period_out_of_range }
  cost = InvalidTask { name: "a", flaw: :cost_out_of_range }
  expect "{period}" == "a: a period has to be from 1 to {max_ticks} ticks"
  expect "{cost}" == "a: a cost has to be from 1 to {max_ticks} ticks"
}
