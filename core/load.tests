import ./task { max_ticks }

test "loads are counted over the least common period" {
  loads = loads_of([Task.vital("a", 4, 1, 2), Task.vital("b", 6, 1, 3), Task.routine("c", 10, 3)])
  expect loads.whole.to_int() == 60 and loads.routine.to_int() == 18
  expect loads.usual.to_int() == 25 and loads.pessimistic.to_int() == 60
}

test "the common period can outgrow a machine word" {
  loads = loads_of([Task.routine("a", max_ticks, 1), Task.routine("b", max_ticks - 1, 1)])
  expect loads.whole.to_i128() == i128(max_ticks) * (max_ticks - 1)
  expect loads.routine.to_int() == 2 * max_ticks - 1
}
