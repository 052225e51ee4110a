// Checks a kernel from outside. It's told of each call and hears each event, and shares no logic
// with the kernel or the model.

import kiln { Event, Job, Overrun, Task, Turn }

pub data Onlooker {
  // One for each task, in the plan's order.
  views: List<TaskView>,
  overrun_at: Int? = none,
  // The task whose pending job started the overrun.
  first_to_overrun: Int? = none,
  // The event that has to come next, since a job that ran long has finished without being named.
  owed: Event? = none,
  // Routine jobs that were pending at the switch, and haven't been shed or put aside.
  suspended: List<Job> = [],
  aside: List<Aside> = [],
}

pub data TaskView {
  pending: Job? = none,
  release_count: Int = 0,
  // The first tick at which it may release, unless it's held.
  earliest_release: Int = 0,
  // Whether another job was waiting when its job last ran.
  has_delayed_another: Bool = false,
  held_until: Int? = none,
}

pub data Aside { job: Job, overrun_at: Int }

pub fn Onlooker.new(task_count: Size) -> Onlooker {
  Onlooker { views: List.filled(task_count, TaskView {}) }
}

fn Onlooker.pending_count(self) -> Int { @views.count(view => view.pending is not none) }

fn Onlooker.is_spare(self) -> Bool { @overrun_at is none and @pending_count() == 0 }

fn Onlooker.find_aside(self, job: Job) -> Int? {
  @aside.find_where(other => other.job.task == job.task and other.job.number == job.number)
}

// ## Before and after a call

pub fn Onlooker.check_turn(self, tasks: [Task], running: Turn?, now: Int) {
  turn = running else {
    expect @is_spare() and @aside.is_empty()
    return
  }

  if @is_spare() {
    expect @aside.min_by(aside => (aside.job.deadline, aside.job.task))?.job == turn.job
    left = tasks[turn.job.task].usual_cost - turn.job.ticks_used
    expect turn.budget == min(left, turn.job.deadline - now) and turn.budget > 0
  } else {
    expect @views[turn.job.task].pending == turn.job
  }
}

// Returns the job that the release has to make.
pub fn Onlooker.note_release(edit self, tasks: [Task], task: Size, now: Int) -> Job {
  number = @views[task].release_count
  job = Job { task, number, released: now, deadline: now + tasks[task].period, ticks_used: 0 }
  @views[task] = TaskView {
    pending: job,
    release_count: number + 1,
    earliest_release: job.deadline,
  }

  job
}

pub fn Onlooker.note_tick(edit self, running: Job) {
  if @find_aside(running) is some(at) {
    @aside[at].job.ticks_used += 1
  } else {
    @views[running.task].pending = Job { ..running, ticks_used: running.ticks_used + 1 }
    @views[running.task].has_delayed_another = @pending_count() > 1
  }
}

// Checks that no job is late and no event is owed, and lifts the holds if it's time to.
pub fn Onlooker.end_call(edit self, now: Int) {
  for view in @views {
    if view.pending is some(job) { expect now < job.deadline }
  }

  expect @owed is none
  if @is_spare() or @overrun_at is not none {
    for edit view in @views { view.held_until = none }
  }
}

// ## Events

pub fn Onlooker.hear(edit self, tasks: [Task], event: Event) {
  task = tasks[event.job.task]
  is_aside = @find_aside(event.job) is not none
  expect @owed is none or @owed == event
  match event.what {
    :caught_up | :cut_off | :shed(_) if is_aside => @hear_end_aside(task, event)
    :caught_up => panic("it was never put aside")
    :finished | :cut_off => @hear_end(task, event)
    :withdrawn => @hear_withdrawal(task, event.job)
    :overran(overrun) => @hear_switch(tasks, event, overrun)
    :also_overran => expect @owed.take() == event
    :shed(cause) | :put_aside(cause) => @hear_turned_away(task, event, cause)
    :resumed(cause) => @hear_resumption(task, cause)
  }
}

fn Onlooker.hear_end(edit self, task: Task, event: Event) {
  job = event.job
  expect @views[job.task].pending.take() == job and event.at <= job.deadline
  if event.what is :cut_off { expect job.ticks_used == task.pessimistic_cost }
  if @first_to_overrun == job.task {
    @first_to_overrun = none
  } else if event.what is :finished and job.ticks_used > task.usual_cost {
    @owed = Event { ..event, what: :also_overran }
  }
}

fn Onlooker.hear_end_aside(edit self, task: Task, event: Event) {
  job = event.job
  aside = @aside.remove(@find_aside(job) else panic("it was put aside"))
  expect job == aside.job
  if event.what is :shed(cause) {
    expect cause.at == aside.overrun_at and job.ticks_used < task.usual_cost
    expect event.at >= job.deadline
    expect @is_spare() or @views[job.task].pending?.released == event.at
  } else {
    expect event.at <= job.deadline
    if event.what is :cut_off { expect job.ticks_used == task.usual_cost }
  }
}

fn Onlooker.hear_withdrawal(edit self, task: Task, job: Job) {
  expect not task.is_vital and @overrun_at is none
  edit view = @views[job.task]
  expect view.pending.take() == job
  view.earliest_release = job.released + 1
  if view.has_delayed_another {
    view.held_until = job.released + (job.ticks_used * task.period).ceil_div(task.usual_cost)
  }
}

fn Onlooker.hear_switch(edit self, tasks: [Task], event: Event, overrun: Overrun) {
  job = event.job
  expect @overrun_at is none and tasks[job.task].is_vital and @views[job.task].pending == job
  expect job.ticks_used == tasks[job.task].usual_cost
  @overrun_at = event.at
  @first_to_overrun = job.task
  for at, task in tasks {
    if not task.is_vital and @views[at].pending.take() is some(routine) { @suspended.push(routine) }
  }

  expect overrun.suspended == @suspended.size
}

// Hears of a job that's shed or put aside, either on release or after being suspended.
fn Onlooker.hear_turned_away(edit self, task: Task, event: Event, cause: Overrun) {
  job = event.job
  expect @overrun_at == cause.at and not task.is_vital
  expect (event.what is :put_aside(_)) == (task.is_patient and event.at < job.deadline)
  if event.what is :put_aside(_) { @aside.push(Aside { job, overrun_at: cause.at }) }
  if @views[job.task].pending == job {
    @views[job.task].pending = none
  } else {
    _ = @suspended.remove(@suspended.find(job) else panic("it's neither pending nor suspended"))
  }
}

fn Onlooker.hear_resumption(edit self, last_task: Task, cause: Overrun) {
  expect last_task.is_vital and @overrun_at == cause.at
  expect @suspended.is_empty() and @pending_count() == 0
  @overrun_at = none
}
