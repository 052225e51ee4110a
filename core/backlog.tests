fn aside(task: Size, deadline: Int, ticks_used: Int = 0) -> Aside {
  job = Job { task, number: 0, released: 0, deadline, ticks_used }
  Aside { job, cause: Overrun { at: task, job, suspended: 0 } }
}

test "jobs come out by deadline and then by listing, each with its own cause" {
  var backlog = Backlog(4)
  for entry in [aside(3, 7), aside(0, 9), aside(1, 7)] { backlog.put(entry) }
  expect backlog.remove(2) is none
  for entry in [aside(1, 7), aside(3, 7), aside(0, 9)] {
    expect backlog.first() == entry
    expect backlog.remove(entry.job.task) == entry
  }

  expect backlog.first() is none
}

test "a job can be put back with more work done" {
  var backlog = Backlog(1)
  backlog.put(aside(0, 9))
  backlog.put(aside(0, 9, ticks_used: 2))
  expect backlog.remove(0) == aside(0, 9, ticks_used: 2)
  expect backlog.first() is none
}

expect Backlog(0).first() is none
