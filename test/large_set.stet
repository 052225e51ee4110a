// Runs 5,000 tasks with unrelated periods for about two million jobs. The set is filled to the last
// tick that's accepted, and for long stretches every vital job takes its pessimistic cost. It's
// then run again with half of the routine tasks patient, and again with false triggers.

import kiln { Kernel, Plan, Report, Task }
import random

const count = 5000
const until = 3_000_000_000

fn task_set(last_cost: Int) -> List<Task> {
  var rng = random.new(7)
  var tasks = List.filled_by(count - 1, at => {
    period = 5_000_000 + rng.below(5_000_000)
    share = period / count
    if at % 2 == 0 {
      Task.vital("vital", period, usual: share / 2, pessimistic: share * 7 / 5)
    } else {
      Task.routine("routine", period, cost: share)
    }
  })

  tasks.push(Task.vital("last", 7_000_001, usual: 1, pessimistic: last_cost))
  tasks
}

fn fullest_plan() -> Plan {
  var accepted = 1, rejected = 7_000_001
  while rejected - accepted > 1 {
    middle = (accepted + rejected) / 2
    _ = Plan(task_set(middle)) catch kiln.Overload(_) {
      rejected = middle
      continue
    }

    accepted = middle
  }

  Plan(task_set(accepted))
}

fn run(plan: Plan) -> Report {
  kiln.simulate(plan, until, job => {
    task = plan.tasks[job.task]
    if job.released / 100_000_000 % 3 == 1 { task.pessimistic_cost } else { task.usual_cost }
  })
}

fn check_patience(plan: Plan, report: Report) {
  tasks = List.filled_by(count, at => {
    task = plan.tasks[at]
    if at % 4 == 1 {
      Task.routine("patient", task.period, task.usual_cost, patient: true)
    } else {
      task
    }
  })

  tallies = run(Plan(tasks)).tallies
  if tallies.all(tally => tally.caught_up == 0) { panic("no job caught up") }
  for at, task in tasks {
    (tally, plain) = (tallies[at], report.tallies[at])
    if not task.is_patient and tally != plain { panic("patience changed another task's jobs") }
    if tally.finished - tally.caught_up != plain.finished {
      panic("patience changed a job that wasn't put aside")
    }

    if tally.caught_up + tally.shed != plain.shed { panic("a job put aside didn't end once") }
    if tally.slowest_response > task.period { panic("a job caught up late") }
  }
}

// Every other routine job is withdrawn a tick before it would be done, and each task releases as
// soon as it may. No job overruns, so all the others have to be done in time.
fn check_withdrawals(plan: Plan) {
  var kernel = Kernel(plan), report = Report(plan), tries = Heap<(Int, Int)>()
  var next_try = List.filled(count, 0), released = List.filled(count, 0)
  for task in 0..count { tries.push((0, task), (a, b) => a < b) }

  while kernel.now < until or kernel.running() is not none {
    stop = if kernel.now < until { tries.peek()?.0 else until } else { Int.max_value() }
    if stop <= kernel.now {
      (time, task) = tries.pop((a, b) => a < b) else panic("each task has a next try")
      if time != next_try[task] { continue }

      next_try[task] = try_release(edit kernel, task, edit released, edit report)
      tries.push((next_try[task], task), (a, b) => a < b)
    } else if run_until(edit kernel, plan, stop, edit report) is some(task) {
      next_try[task] = kernel.now
      tries.push((kernel.now, task), (a, b) => a < b)
    }
  }

  for at, task in plan.tasks {
    tally = report.tallies[at]
    if tally.finished + tally.withdrawn != released[at] { panic("a job didn't end once") }
    if tally.slowest_response > task.period { panic("a withdrawal made a job late") }
    if task.is_vital == (tally.withdrawn > 0) { panic("the wrong task was withdrawn, or wasn't") }
  }
}

// Returns the tick at which to try again.
fn try_release(edit kernel: Kernel, task: Size, edit released: [Int], edit report: Report) -> Int {
  job = kernel.release(task, event => report.record(event)) catch error {
    match error {
      :too_soon(tick) | :after_withdrawal(tick) => return tick
      :clock_ran_out => panic("the run ends long before the clock does")
    }
  }

  released[task] += 1
  job.deadline
}

// Runs one job until it ends or the tick `stop`, and returns its task if it was withdrawn.
fn run_until(edit kernel: Kernel, plan: Plan, stop: Int, edit report: Report) -> Size? {
  turn = kernel.running() else {
    kernel.advance(stop - kernel.now, event => report.record(event))
    return none
  }

  is_false = not plan.tasks[turn.job.task].is_vital and turn.job.number % 2 == 0
  needed = turn.budget - Int(is_false)
  if needed > stop - kernel.now {
    kernel.advance(stop - kernel.now, event => report.record(event))
  } else if is_false {
    kernel.advance(needed, event => report.record(event))
    return kernel.withdraw(turn.job.task, event => report.record(event)).task
  } else {
    kernel.finish(turn.job.task, turn.job.number, needed, event => report.record(event))
  }

  none
}

fn main() {
  plan = fullest_plan()
  report = run(plan)
  check_patience(plan, report)
  check_withdrawals(plan)
  for at, task in plan.tasks {
    tally = report.tallies[at]
    if tally.finished + tally.shed != until.ceil_div(task.period) { panic("a job was lost") }
    if tally.slowest_response > task.period { panic("a job was late") }
    if task.is_vital == (tally.shed > 0) { panic("the wrong task was shed, or wasn't") }
  }
}
