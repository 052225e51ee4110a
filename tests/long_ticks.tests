// The model takes a step for each tick, so it can't follow a simulation to the end of the clock.

import kiln { Plan, Task }
import random
import ./sets

// Each period is below 64 of these, so the last jobs are due well after the last tick for a
// release.
const unit = 1 << 56
const until = (1 << 62) - 1

fn stretched(task: Task) -> Task {
  period = task.period * unit
  usual = task.usual_cost * unit
  if not task.is_vital {
    return Task.routine(task.name, period, usual, task.is_patient)
  }

  Task.vital(task.name, period, usual, task.pessimistic_cost * unit)
}

test "at the largest times, each job comes on time, gets its cost and ends once" (seed: u64) {
  var rng = random.new(seed)
  tasks = sets.tight_set(edit rng)
  plan = Plan(tasks.map(task => stretched(task)))
  var costs = Map<(Int, Int), Int>()
  events = sets.events_of(plan, until, job => {
    cost = sets.random_cost(edit rng, tasks[job.task]) * unit
    costs[(job.task, job.number)] = cost
    cost
  })

  expect costs.size == plan.tasks.sum(task => until.ceil_div(task.period))
  for event in events {
    if event.what is :overran(_) | :also_overran | :put_aside(_) | :resumed(_) { continue }

    job = event.job
    task = plan.tasks[job.task]
    cost = costs.swap_remove((job.task, job.number)) else panic("a job ended twice")
    expect job.released == job.number * task.period
    match event.what {
      :finished | :caught_up => expect job.ticks_used == cost and event.at <= job.deadline
      :cut_off => expect cost > job.ticks_used and job.ticks_used == task.pessimistic_cost
      else => expect not task.is_vital
    }
  }

  expect costs.is_empty()
}
