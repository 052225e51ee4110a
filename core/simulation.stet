// Drives a kernel with periodic releases. It jumps from one release or end of a job to the next, so
// its time depends on the number of jobs, and not on the number of ticks.

import ./event { Event, Job }
import ./kernel { Kernel }
import ./plan { Plan }
import ./queue { Queue }
import ./task { Ticks }

pub fn run(plan: Plan, until: Ticks, cost_of: fn(Job) -> Ticks, log: fn(Event)) {
  if until == 0 { return }

  count = plan.tasks.size
  var kernel = Kernel(plan), releases = Queue(count), costs = List.filled(count, 0)
  for task in 0..count { releases.put(task, 0) }

  while releases.first() is some(next) {
    // No job runs between the releases of one tick.
    if kernel.now < next.time { run_jobs(edit kernel, costs, next.time, log) }
    if kernel.now < next.time {
      kernel.advance(next.time - kernel.now, log) catch _ { panic("idling is never refused") }
    }

    job = kernel.release(next.task, log) catch _ { panic("a periodic release is never refused") }
    costs[job.task] = cost_of(job)
    if job.deadline < until {
      releases.put(job.task, job.deadline)
    } else {
      releases.remove(job.task)
    }
  }

  run_jobs(edit kernel, costs, Int.max_value(), log)
}

// Runs jobs until there are none, or the next one needs time after the tick `stop`. So all that can
// end at that tick does, and an idle moment there comes before its releases.
fn run_jobs(edit kernel: Kernel, costs: [Int], stop: Int, log: fn(Event)) {
  while kernel.running() is some(turn) {
    needed = costs[turn.job.task] - turn.job.ticks_used
    if needed > 0 and kernel.now == stop { return }

    allowed = min(turn.budget, stop - kernel.now)
    if needed <= allowed {
      kernel.finish(turn.job.task, turn.job.number, needed, log) catch _ {
        panic("the running job is within its budget")
      }
    } else {
      kernel.advance(allowed, log) catch _ { panic("the running job is within its budget") }
    }
  }
}
