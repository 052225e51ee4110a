// Keeps a report for a day of 1 ms ticks, in which every job takes its pessimistic cost, and takes
// its events once a second. Left alone, the log would have 13.8 million.

import kiln { Plan, Report, Task }

const day = 86_400_000

fn main() {
  plan = Plan([
    Task.vital("flame", period: 20, usual: 4, pessimistic: 10),
    Task.routine("count", period: 25, cost: 5, patient: true),
    Task.routine("gas", period: 50, cost: 8),
  ])

  var report = Report(plan), taken = 0, next_take = 1000
  kiln.simulate_into(
    plan,
    day,
    job => plan.tasks[job.task].pessimistic_cost,
    event => {
      report.record(event)
      if report.log.size > 1000 { panic("the log grows") }
      if event.at >= next_take {
        taken += report.take_log().size
        next_take += 1000
      }
    },
  )

  if taken + report.log.size != 13_824_000 { panic("an event was lost, or taken twice") }
  for at, tally in report.tallies {
    if tally.finished + tally.shed != day / plan.tasks[at].period { panic("a tally lost a job") }
  }
}
