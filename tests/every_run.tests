// Tries everything that can happen to small sets: every time at which each job can be released or
// withdrawn, and every cost that it can have, for ever. An onlooker checks the rules from the
// events alone.

import kiln { Job, Kernel, Plan, Task, Ticks }
import ./model
import ./onlooker { Onlooker }
import ./sets

// A kernel, and what an onlooker has seen of it.
type World { kernel: Kernel, seen: Onlooker }

// ## The worlds that are one call away

fn World.successors(self, tasks: [Task]) -> List<World> {
  var worlds = List<World>()
  for at in 0..tasks.size {
    if @after_withdrawal(tasks, at) is some(next) { worlds.push(next) }
    if @after_release(tasks, at) is some(next) { worlds.push(next) }
  }

  running = @kernel.running()
  @seen.check_turn(tasks, running, @kernel.now)
  if running is some(turn) {
    worlds.push(@after_finishing(tasks, turn.job, ticks: 0))
    worlds.push(@after_a_tick(tasks, turn.job))
    worlds.push(@after_finishing(tasks, turn.job, ticks: 1))
  } else {
    worlds.push(@after_a_tick(tasks, running: none))
  }

  for edit next in worlds { next.seen.end_call(next.kernel.now) }
  worlds
}

// This is none if the task has no job that can be withdrawn.
fn World.after_withdrawal(self, tasks: [Task], task: Size) -> World? {
  if tasks[task].is_vital or @seen.views[task].pending is none { return none }

  var next = copy self
  next.kernel.withdraw(task, event => next.seen.hear(tasks, event))
  expect next.seen.views[task].pending is none
  next
}

// This is none if the task has to wait.
fn World.after_release(self, tasks: [Task], task: Size) -> World? {
  view = @seen.views[task]
  if @kernel.now < view.earliest_release { return none }

  var next = copy self
  if view.held_until is some(until) and @kernel.now < until {
    expect next.kernel.release(task, _ => {}) fails :after_withdrawal(tick) and tick == until
    return none
  }

  job = next.seen.note_release(tasks, task, @kernel.now)
  next.kernel.release(task, event => next.seen.hear(tasks, event))
  expect next.seen.aside.all(aside => aside.job.task != task or aside.job.number == job.number)
  next
}

fn World.after_a_tick(self, tasks: [Task], running: Job?) -> World {
  var next = copy self
  if running is some(job) { next.seen.note_tick(job) }
  next.kernel.advance(1, event => next.seen.hear(tasks, event))
  next
}

fn World.after_finishing(self, tasks: [Task], job: Job, ticks: Ticks) -> World {
  var next = copy self
  for _ in 0..ticks { next.seen.note_tick(job) }
  next.kernel.finish(job.task, job.number, ticks, event => next.seen.hear(tasks, event))
  next
}

// ## The search

// Worlds with the same summary differ only by a shift in time, and in what their events will say.
data Summary { is_shedding: Bool, first_to_overrun: Int?, tasks: List<TaskSummary> }

data TaskSummary {
  ticks_until_release: Int,
  ticks_held: Int,
  would_be_held: Bool,
  suspended_count: Int,
  // The work that its jobs have done. A suspended one's only matters if it can still be put aside.
  pending_work: Int?,
  suspended_work: Int?,
  aside_work: Int?,
}

fn World.summary(self, tasks: [Task]) -> Summary {
  Summary {
    is_shedding: @seen.overrun_at is not none,
    first_to_overrun: @seen.first_to_overrun,
    tasks: List.filled_by(tasks.size, at => @task_summary(tasks[at], at)),
  }
}

fn World.task_summary(self, task: Task, at: Size) -> TaskSummary {
  now = @kernel.now
  view = @seen.views[at]
  in_time = @seen.suspended.first_where(job => job.task == at and job.deadline > now)
  TaskSummary {
    ticks_until_release: max(view.earliest_release - now, 0),
    ticks_held: max((view.held_until else now) - now, 0),
    would_be_held: not task.is_vital and view.pending is not none and view.has_delayed_another,
    suspended_count: @seen.suspended.count(job => job.task == at),
    pending_work: view.pending?.ticks_used,
    suspended_work: if task.is_patient { in_time?.ticks_used } else { none },
    aside_work: @seen.aside.first_where(aside => aside.job.task == at)?.job.ticks_used,
  }
}

fn try_every_run(tasks: [Task]) {
  var waiting: List<World> = [World { kernel: Kernel(Plan(tasks)), seen: Onlooker(tasks.size) }]
  var visited = Set<Summary>()
  while waiting.pop() is some(world) {
    for next in take world.successors(tasks) {
      summary = next.summary(tasks)
      if visited.has(summary) { continue }
      visited.add(summary)
      waiting.push(next)
    }
  }
}

// ## The sets

fn vital_tasks(longest: Int) -> List<Task> {
  var tasks = List<Task>()
  for period in 1..=longest {
    for pessimistic in 1..=period {
      for usual in 1..=pessimistic { tasks.push(Task.vital("vital", period, usual, pessimistic)) }
    }
  }

  tasks
}

fn routine_tasks(longest: Int, patient: Bool = false) -> List<Task> {
  var tasks = List<Task>()
  for period in 1..=longest {
    for cost in 1..=period { tasks.push(Task.routine("routine", period, cost, patient)) }
  }

  tasks
}

// Whether a set is accepted, and wouldn't be if any task's highest cost were a tick more.
fn is_full(tasks: [Task]) -> Bool {
  if model.virtual_deadlines(tasks) is none { return false }
  for at, task in tasks {
    var heavier = copy tasks
    heavier[at] = sets.one_tick_more(task)
    if model.virtual_deadlines(heavier) is not none { return false }
  }

  true
}

// Tries each full set that has one task from each of the lists, and returns how many there were.
fn try_full_sets(choices: [List<Task>], chosen: [Task]) -> Int {
  if model.virtual_deadlines(chosen) is none { return 0 }
  if chosen.size < choices.size {
    return choices[chosen.size].sum(task => try_full_sets(choices, chosen + [task]))
  }

  if not is_full(chosen) { return 0 }
  try_every_run(chosen)
  1
}

// The routine tasks are listed first, so that ties go against the vital ones.
test "no run of a routine task and a vital one breaks a rule" {
  set_time_limit(120s)
  expect try_full_sets([routine_tasks(12), vital_tasks(12)], []) == 1656
}

test "no run of a routine task and two vital ones breaks a rule" {
  set_time_limit(120s)
  expect try_full_sets([routine_tasks(7), vital_tasks(7), vital_tasks(7)], []) == 1519
}

test "no run of two routine tasks and a vital one breaks a rule" {
  set_time_limit(120s)
  expect try_full_sets([routine_tasks(7), routine_tasks(7), vital_tasks(7)], []) == 932
}

test "no run of a patient task and a vital one breaks a rule" {
  set_time_limit(120s)
  expect try_full_sets([routine_tasks(12, patient: true), vital_tasks(12)], []) == 1656
}

test "no run of a patient task and two vital ones breaks a rule" {
  set_time_limit(120s)
  expect try_full_sets([routine_tasks(7, patient: true), vital_tasks(7), vital_tasks(7)], [])
    == 1519
}

test "no run of a patient task, another routine one and a vital one breaks a rule" {
  set_time_limit(120s)
  other = routine_tasks(7, patient: each(false, true))
  expect try_full_sets([routine_tasks(7, patient: true), other, vital_tasks(7)], []) == 932
}
