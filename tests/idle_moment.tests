// Checks when shedding stops from a simulation's events alone, with no model.

import kiln { Event, Plan, Task }
import random { Rng }
import ./sets

// Releases come every few ticks, so they often fall on the tick at which a job ends.
fn crowded_set(edit rng: Rng) -> List<Task> {
  var tasks: List<Task> = [Task.routine("routine", period: 3 + rng.below(3), cost: 1)]
  for _ in 0..3 {
    period = 12 + rng.below(30)
    tasks.push(Task.vital("vital", period, usual: 1, pessimistic: period / 4))
  }

  rng.shuffle(edit tasks)
  tasks
}

// Whether a vital job that came before this tick still has work to do after it.
fn has_vital_work_across(tick: Int, plan: Plan, events: [Event]) -> Bool {
  events.any(event => {
    job = event.job
    plan.tasks[job.task].is_vital and job.ticks_used > 0 and job.released < tick < event.at
  })
}

test "routine work is never held back once the vital work has run out" (seed: u64) {
  var rng = random.new(seed)
  plan = Plan(crowded_set(edit rng))
  events = sets.events_of(plan, until: 500, job => {
    if rng.below(3) == 0 { 0 } else { sets.random_cost(edit rng, plan.tasks[job.task]) }
  })

  for event in events {
    if event.what is :resumed(cause) {
      for tick in cause.at..event.at { expect has_vital_work_across(tick, plan, events) }
    }

    if event.what is :shed(_) and event.job.released == event.at {
      expect has_vital_work_across(event.at, plan, events)
    }
  }
}
