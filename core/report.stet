// Collects a kernel's events.

import ./event { Event }
import ./plan { Plan }

// How one task's jobs ended. A response is the time from a job's release until it's finished.
pub data Tally { finished: Int = 0, cut_off: Int = 0, shed: Int = 0, slowest_response: Int = 0 }

pub type Report {
  // One for each task, in the plan's order.
  pub readonly tallies: List<Tally>,
  // Every event but `finished`, in order.
  pub readonly log: List<Event> = [],
}

pub fn Report.new(plan: Plan) -> Report {
  Report { tallies: List.filled(plan.tasks.size, Tally {}) }
}

pub fn Report.record(edit self, event: Event) {
  require event.job.task < @tallies.size
  claim @log == if event.what is :finished { old @log } else { old @log + [event] }

  edit tally = @tallies[event.job.task]
  match event.what {
    :finished => {
      tally.finished += 1
      tally.slowest_response = max(tally.slowest_response, event.at - event.job.released)
      return
    }
    :cut_off => tally.cut_off += 1
    :shed(_) => tally.shed += 1
    :overran(_) | :resumed(_) => {}
  }

  @log.push(event)
}
