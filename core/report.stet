// Collects a kernel's events.

import ./event { Event }
import ./plan { Plan }

// How one task's jobs ended. A response is the time from a job's release until it's finished.
// `caught_up` says how many of the finished jobs had been put aside.
pub data Tally {
  finished: Int = 0,
  caught_up: Int = 0,
  cut_off: Int = 0,
  shed: Int = 0,
  withdrawn: Int = 0,
  slowest_response: Int = 0,
}

pub type Report {
  // One for each task, in the plan's order.
  pub readonly tallies: List<Tally>,
  // Every event but `finished` since the log was last taken, in order.
  pub readonly log: List<Event> = [],
}

pub fn Report.new(plan: Plan) -> Report {
  claim result.log.is_empty() and result.tallies.size == plan.tasks.size
  claim every tally in result.tallies { tally == Tally {} }

  Report { tallies: List.filled(plan.tasks.size, Tally {}) }
}

pub fn Report.record(edit self, event: Event) {
  require event.job.task < @tallies.size
  claim @log == if event.what is :finished { old @log } else { old @log + [event] }

  // Each way that a job can end is counted once, and only for its own task.
  claim @tallies.size == (old @tallies).size
  claim every at, earlier in old @tallies {
    later = @tallies[at]
    is_own = at == event.job.task
    is_finished = is_own and event.what is :finished | :caught_up
    response = if is_finished { event.at - event.job.released } else { earlier.slowest_response }

    later.finished == earlier.finished + Int(is_finished)
      and later.caught_up == earlier.caught_up + Int(is_own and event.what is :caught_up)
      and later.cut_off == earlier.cut_off + Int(is_own and event.what is :cut_off)
      and later.shed == earlier.shed + Int(is_own and event.what is :shed(_))
      and later.withdrawn == earlier.withdrawn + Int(is_own and event.what is :withdrawn)
      and later.slowest_response == max(earlier.slowest_response, response)
  }

  edit tally = @tallies[event.job.task]
  match event.what {
    :finished | :caught_up => {
      tally.finished += 1
      tally.slowest_response = max(tally.slowest_response, event.at - event.job.released)
      if event.what is :finished { return }
      tally.caught_up += 1
    }
    :cut_off => tally.cut_off += 1
    :shed(_) => tally.shed += 1
    :withdrawn => tally.withdrawn += 1
    :overran(_) | :also_overran | :put_aside(_) | :resumed(_) => {}
  }

  @log.push(event)
}

// Takes the events out of the log, and leaves the tallies. Call this regularly in a long run, or
// the log grows without limit.
pub fn Report.take_log(edit self) -> List<Event> {
  claim result == old @log and @log.is_empty() and @tallies == old @tallies

  replace(edit @log, [])
}
