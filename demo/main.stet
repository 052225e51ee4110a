// One second in a tableware kiln's controller, with a tick for each millisecond. Reserving the
// pessimistic costs all the time would take 123% of the processor, but the set is accepted.

import kiln { Job, Plan, Report, Task, Ticks }

fn controller_tasks() -> List<Task> {
  [
    Task.vital("flame watch", period: 20, usual: 2, pessimistic: 6),
    Task.vital("burner trim", period: 50, usual: 5, pessimistic: 15),
    Task.vital("heat limit", period: 100, usual: 5, pessimistic: 15),
    Task.routine("ware count", period: 25, cost: 5),
    Task.routine("gas totals", period: 50, cost: 8),
    Task.routine("trend chart", period: 200, cost: 24),
  ]
}

// At 400 ms the flame flickers, and for 50 ms every vital job takes as long as it ever can.
fn real_cost(plan: Plan, job: Job) -> Ticks {
  task = plan.tasks[job.task]
  if 400 <= job.released < 450 { task.pessimistic_cost } else { task.usual_cost }
}

fn print_row(name: Str, cells: [Text]) {
  Console.print(name.pad_end(12) + cells.map(cell => cell.pad_start(10)).join(""))
}

fn print_tallies(plan: Plan, report: Report) {
  print_row("task", ["deadline", "virtual", "slowest", "finished", "shed"])
  for at, task in plan.tasks {
    tally = report.tallies[at]
    virtual = if task.is_vital { "{plan.virtual_deadlines[at]}" } else { "-" }
    print_row(task.name, [
      "{task.period}",
      virtual,
      "{tally.slowest_response}",
      "{tally.finished}",
      "{tally.shed}",
    ])
  }
}

fn main() {
  plan = Plan(controller_tasks())
  Console.print("The usual costs take {plan.usual_load.percent()} of the processor.")
  Console.print("To be safe after an overrun takes {plan.overrun_load.percent()}.")
  Console.print("Vital deadlines are shortened to {plan.factor} of their periods.\n")

  report = kiln.simulate(plan, until: 1000, job => real_cost(plan, job))
  for event in report.log { Console.print(event.explain(plan)) }
  Console.print("")
  print_tallies(plan, report)
}
