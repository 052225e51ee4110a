import ./event { Job, Overrun }
import ./task { Task }

test "catching up is tallied as finishing, being put aside isn't tallied, and both are logged" {
  var report = Report(Plan([Task.routine("tally", 9, 4, patient: true)]))
  job = Job { task: 0, number: 1, released: 9, deadline: 18, ticks_used: 4 }
  put_aside = Event { at: 14, job, what: :put_aside(Overrun { at: 11, job, suspended: 1 }) }
  caught_up = Event { at: 17, job, what: :caught_up }
  report.record(put_aside)
  expect report.tallies == [Tally {}]
  report.record(caught_up)
  expect report.tallies == [Tally { finished: 1, caught_up: 1, slowest_response: 8 }]
  expect report.log == [put_aside, caught_up]
}

test "a job that also overran is logged, and not tallied" {
  var report = Report(Plan([Task.vital("flame", 9, 1, 4)]))
  job = Job { task: 0, number: 1, released: 9, deadline: 18, ticks_used: 2 }
  also_overran = Event { at: 14, job, what: :also_overran }
  report.record(also_overran)
  expect report.tallies == [Tally {}] and report.log == [also_overran]
}

test "a withdrawal is logged, and tallied in no other way" {
  var report = Report(Plan([Task.routine("tally", 9, 4)]))
  job = Job { task: 0, number: 1, released: 9, deadline: 18, ticks_used: 2 }
  withdrawn = Event { at: 14, job, what: :withdrawn }
  report.record(withdrawn)
  expect report.tallies == [Tally { withdrawn: 1 }] and report.log == [withdrawn]
}
