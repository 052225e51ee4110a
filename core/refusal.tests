test "a refused release says when the task can be released" {
  expect "{ReleaseError.too_soon(5)}" == "the task's period isn't over until tick 5"
  expect "{ReleaseError.clock_ran_out}" == "no job can be released after tick {max_ticks}"
}

test "a refused withdrawal says why" {
  expect "{WithdrawError.vital}" == "a vital job can't be withdrawn"
  expect "{WithdrawError.suspended}" == "routine work is suspended"
  expect "{WithdrawError.no_job}" == "the task has no job to withdraw"
}
