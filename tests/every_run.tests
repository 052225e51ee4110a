// Tries everything that can happen to small sets: every time at which each job can be released or
// withdrawn, and every cost that it can have, for ever. The rules are checked from the events
// alone.

import kiln { Event, Job, Kernel, Plan, Task }
import ./model
import ./sets

// A kernel, and what its events have told an onlooker.
type World { kernel: Kernel, seen: Onlooker }

type Onlooker {
  pending: List<Job?>,
  earliest_release: List<Int>,
  release_counts: List<Int>,
  // Whether another job was waiting when each task's job last ran, and when each hold ends.
  has_held_up: List<Bool>,
  held_until: List<Int>,
  overrun_at: Int? = none,
  // The task whose pending job started the overrun.
  first_to_overrun: Int? = none,
  // The event that has to come next, since a job that ran long has finished without being named.
  owed: Event? = none,
  // Routine jobs that were pending at the switch, and haven't been reported as shed or put aside.
  suspended: List<Job> = [],
  aside: List<Aside> = [],
}

data Aside { job: Job, overrun_at: Int }

fn Onlooker.is_spare(self) -> Bool { @overrun_at is none and @pending.all(job => job is none) }

// Hears of the end of a job that was put aside.
fn Onlooker.hear_last(edit self, task: Task, aside: Aside, event: Event) {
  job = event.job
  expect job == aside.job
  match event.what {
    :caught_up => expect event.at <= job.deadline
    :cut_off => expect event.at <= job.deadline and job.ticks_used == task.usual_cost
    :shed(cause) => {
      expect cause.at == aside.overrun_at and job.ticks_used < task.usual_cost
      expect event.at >= job.deadline
      expect @is_spare() or @pending[job.task]?.released == event.at
    }
    else => panic("only its end can happen to a job that was put aside")
  }
}

fn Onlooker.hear(edit self, tasks: [Task], event: Event) {
  job = event.job
  task = tasks[job.task]
  if @owed.take() is some(owed) {
    expect event == owed
    return
  }

  if @aside.find_where(other => other.job.task == job.task and other.job.number == job.number)
      is some(at) {
    @hear_last(task, @aside.remove(at), event)
    return
  }

  match event.what {
    :finished | :cut_off => {
      expect @pending[job.task] == job and event.at <= job.deadline
      if event.what is :cut_off { expect job.ticks_used == task.pessimistic_cost }
      @pending[job.task] = none
      if @first_to_overrun == job.task {
        @first_to_overrun = none
      } else if event.what is :finished and job.ticks_used > task.usual_cost {
        @owed = Event { ..event, what: :also_overran }
      }
    }
    :overran(overrun) => {
      expect @overrun_at is none and task.is_vital and @pending[job.task] == job
      expect job.ticks_used == task.usual_cost
      @overrun_at = event.at
      @first_to_overrun = job.task
      for at, other in tasks {
        if not other.is_vital and @pending[at].take() is some(routine) { @suspended.push(routine) }
      }

      expect overrun.suspended == @suspended.size
    }
    :shed(cause) | :put_aside(cause) => {
      expect @overrun_at == cause.at and not task.is_vital
      expect (event.what is :put_aside(_)) == (task.is_patient and event.at < job.deadline)
      if event.what is :put_aside(_) { @aside.push(Aside { job, overrun_at: cause.at }) }
      if @pending[job.task] == job {
        @pending[job.task] = none
      } else {
        _ = @suspended.remove(@suspended.find(job) else panic("it was never released"))
      }
    }
    :resumed(cause) => {
      expect @overrun_at == cause.at and @suspended.is_empty()
      expect @pending.all(other => other is none)
      @overrun_at = none
    }
    :also_overran => panic("no job that ran long has just finished unnamed")
    :caught_up => panic("it was never put aside")
    :withdrawn => {
      expect @pending[job.task] == job and not task.is_vital and @overrun_at is none
      @pending[job.task] = none
      @earliest_release[job.task] = job.released + 1
      if @has_held_up[job.task] {
        wait = (job.ticks_used * task.period).ceil_div(task.usual_cost)
        @held_until[job.task] = job.released + wait
      }
    }
  }

  if @is_spare() or @overrun_at is not none {
    for edit tick in @held_until { tick = 0 }
  }
}

// Returns the worlds that are one call away.
fn World.successors(self, tasks: [Task]) -> List<World> {
  now = @kernel.now
  var worlds = List<World>()
  for at, task in tasks {
    if not task.is_vital and @seen.pending[at] is not none {
      var next = copy self
      next.kernel.withdraw(at, event => next.seen.hear(tasks, event))
      expect next.seen.pending[at] is none
      worlds.push(next)
    }

    if now < @seen.earliest_release[at] { continue }
    var next = copy self
    if now < @seen.held_until[at] {
      expect next.kernel.release(at, _ => {}) fails :after_withdrawal(tick)
        and tick == @seen.held_until[at]
      continue
    }

    number = @seen.release_counts[at]
    deadline = now + task.period
    next.seen.pending[at] = Job { task: at, number, released: now, deadline, ticks_used: 0 }
    next.seen.earliest_release[at] = deadline
    next.seen.release_counts[at] += 1
    next.seen.has_held_up[at] = false
    next.kernel.release(at, event => next.seen.hear(tasks, event))
    expect next.seen.aside.all(aside => aside.job.task != at or aside.job.number == number)
    worlds.push(next)
  }

  var next = copy self
  turn = @kernel.running() else {
    expect @seen.is_spare() and @seen.aside.is_empty()
    next.kernel.advance(1, event => next.seen.hear(tasks, event))
    return worlds + [next]
  }

  if @seen.is_spare() {
    expect @seen.aside.min_by(aside => (aside.job.deadline, aside.job.task))?.job == turn.job
    left = tasks[turn.job.task].usual_cost - turn.job.ticks_used
    expect turn.budget == min(left, turn.job.deadline - now) and turn.budget > 0
  } else {
    expect @seen.pending[turn.job.task] == turn.job
  }

  next.kernel.finish(
    turn.job.task,
    turn.job.number,
    ticks: 0,
    event => next.seen.hear(tasks, event),
  )
  worlds.push(next)

  for is_done in [false, true] {
    next = copy self
    if edit next.seen.aside.first_where(aside => aside.job == turn.job) is some(aside) {
      aside.job.ticks_used += 1
    } else {
      next.seen.pending[turn.job.task] = Job { ..turn.job, ticks_used: turn.job.ticks_used + 1 }
      next.seen.has_held_up[turn.job.task] = @seen.pending.count(job => job is not none) > 1
    }

    if is_done {
      next.kernel.finish(
        turn.job.task,
        turn.job.number,
        ticks: 1,
        event => next.seen.hear(tasks, event),
      )
    } else {
      next.kernel.advance(1, event => next.seen.hear(tasks, event))
    }

    worlds.push(next)
  }

  worlds
}

// Worlds with the same summary differ only by a shift in time, and in what their events will say.
fn World.summary(self, tasks: [Task]) -> List<Int> {
  var parts: List<Int> = [Int(@seen.overrun_at is none), @seen.first_to_overrun else -1]
  for at, job in @seen.pending {
    parts.push(max(@seen.earliest_release[at] - @kernel.now, 0))
    parts.push(job?.ticks_used else -1)
    parts.push(@seen.suspended.count(other => other.task == at))
    if tasks[at].is_vital { continue }

    parts.push(Int(job is not none and @seen.has_held_up[at]))
    parts.push(max(@seen.held_until[at] - @kernel.now, 0))
    if not tasks[at].is_patient { continue }

    in_time =
      @seen.suspended.first_where(other => other.task == at and other.deadline > @kernel.now)
    parts.push(in_time?.ticks_used else -1)
    parts.push(@seen.aside.first_where(aside => aside.job.task == at)?.job.ticks_used else -1)
  }

  parts
}

fn try_every_run(tasks: [Task]) {
  seen = Onlooker {
    pending: List<Job?>.filled(tasks.size, none),
    earliest_release: List.filled(tasks.size, 0),
    release_counts: List.filled(tasks.size, 0),
    has_held_up: List.filled(tasks.size, false),
    held_until: List.filled(tasks.size, 0),
  }

  var waiting: List<World> = [World { kernel: Kernel(Plan(tasks)), seen }]
  var visited = Set<List<Int>>()
  while waiting.pop() is some(world) {
    for next in take world.successors(tasks) {
      expect next.seen.pending.all(job => (job?.deadline else Int.max_value()) > next.kernel.now)
      expect next.seen.owed is none
      summary = next.summary(tasks)
      if visited.has(summary) { continue }
      visited.add(summary)
      waiting.push(next)
    }
  }
}

fn vital_tasks(longest: Int) -> List<Task> {
  var tasks = List<Task>()
  for period in 1..=longest {
    for pessimistic in 1..=period {
      for usual in 1..=pessimistic { tasks.push(Task.vital("vital", period, usual, pessimistic)) }
    }
  }

  tasks
}

fn routine_tasks(longest: Int, patient: Bool = false) -> List<Task> {
  var tasks = List<Task>()
  for period in 1..=longest {
    for cost in 1..=period { tasks.push(Task.routine("routine", period, cost, patient)) }
  }

  tasks
}

// Whether a set is accepted, and wouldn't be if any task's highest cost were a tick more.
fn is_full(tasks: [Task]) -> Bool {
  if model.virtual_deadlines(tasks) is none { return false }
  for at, task in tasks {
    var heavier = copy tasks
    heavier[at] = sets.one_tick_more(task)
    if model.virtual_deadlines(heavier) is not none { return false }
  }

  true
}

// Tries each full set that has one task from each of the lists, and returns how many there were.
fn try_full_sets(choices: [List<Task>], chosen: [Task]) -> Int {
  if model.virtual_deadlines(chosen) is none { return 0 }
  if chosen.size < choices.size {
    return choices[chosen.size].sum(task => try_full_sets(choices, chosen + [task]))
  }

  if not is_full(chosen) { return 0 }
  try_every_run(chosen)
  1
}

// The routine tasks are listed first, so that ties go against the vital ones.
test "no run of a routine task and a vital one breaks a rule" {
  set_time_limit(120s)
  expect try_full_sets([routine_tasks(12), vital_tasks(12)], []) == 1656
}

test "no run of a routine task and two vital ones breaks a rule" {
  set_time_limit(120s)
  expect try_full_sets([routine_tasks(7), vital_tasks(7), vital_tasks(7)], []) == 1519
}

test "no run of two routine tasks and a vital one breaks a rule" {
  set_time_limit(120s)
  expect try_full_sets([routine_tasks(7), routine_tasks(7), vital_tasks(7)], []) == 932
}

test "no run of a patient task and a vital one breaks a rule" {
  set_time_limit(120s)
  expect try_full_sets([routine_tasks(12, patient: true), vital_tasks(12)], []) == 1656
}

test "no run of a patient task and two vital ones breaks a rule" {
  set_time_limit(120s)
  expect try_full_sets([routine_tasks(7, patient: true), vital_tasks(7), vital_tasks(7)], [])
    == 1519
}

test "no run of a patient task, another routine one and a vital one breaks a rule" {
  set_time_limit(120s)
  other = routine_tasks(7, patient: each(false, true))
  expect try_full_sets([routine_tasks(7, patient: true), other, vital_tasks(7)], []) == 932
}
