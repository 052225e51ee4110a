// Makes sets of tasks for the other tests, and simulates them.

import kiln { Event, Job, Plan, Task, Ticks }
import random { Rng }
import ./model

pub fn random_task(edit rng: Rng) -> Task {
  period = 2 + rng.below(40)
  usual = 1 + rng.below(period / 4 + 1)
  if rng.below(2) == 0 {
    return Task.routine("routine", period, usual, patient: rng.below(2) == 0)
  }

  Task.vital("vital", period, usual, usual + rng.below(period / 2))
}

// Returns an accepted set that has been filled until little more would fit, since a scheduler's
// mistakes only show when there's no slack.
pub fn tight_set(edit rng: Rng) -> List<Task> {
  var tasks = List<Task>()
  for _ in 0..1 + rng.below(12) {
    larger = tasks + [random_task(edit rng)]
    if larger.size <= 8 and model.virtual_deadlines(larger) is not none { tasks = larger }
  }

  for _ in 0..10 * tasks.size {
    var heavier = copy tasks
    at = rng.below(tasks.size)
    heavier[at] = one_tick_more(tasks[at])
    if model.virtual_deadlines(heavier) is not none { tasks = heavier }
  }

  tasks
}

pub fn one_tick_more(task: Task) -> Task {
  if not task.is_vital {
    return Task.routine(task.name, task.period, task.usual_cost + 1, task.is_patient)
  }

  Task.vital(task.name, task.period, task.usual_cost, task.pessimistic_cost + 1)
}

pub fn without_patience(tasks: [Task]) -> List<Task> {
  tasks.map(task => if task.is_patient {
    Task.routine(task.name, task.period, task.usual_cost)
  } else {
    task
  })
}

// Half of the jobs take exactly their usual cost. A few take more than they declared, or nothing.
pub fn random_cost(edit rng: Rng, task: Task) -> Int {
  match rng.below(10) {
    0 => task.pessimistic_cost
    1 => task.pessimistic_cost + 1
    2 | 3 => 1 + rng.below(task.pessimistic_cost)
    4 => 0
    else => task.usual_cost
  }
}

// Every event of a simulation, including the `finished` ones that a report leaves out.
pub fn events_of(plan: Plan, until: Ticks, cost_of: fn(Job) -> Ticks) -> List<Event> {
  var events = List<Event>()
  kiln.simulate_into(plan, until, cost_of, event => events.push(event))
  events
}

// The same, with random costs. The caller's `rng` is left as it was, so it can draw them again.
pub fn random_events(tasks: [Task], until: Ticks, rng: Rng) -> List<Event> {
  var costs = copy rng
  events_of(Plan(tasks), until, job => random_cost(edit costs, tasks[job.task]))
}
