// A slow, plain scheduler, written from the spec. It has one list of jobs, searches it at every
// tick, and shares no code with the package.

import kiln { Event, Happening, Job, Overrun, ReleaseError, Task, WithdrawError }

// Returns each task's virtual deadline, or none if the set isn't accepted. The product of the
// periods has to be below 2^50.
pub fn virtual_deadlines(tasks: [Task]) -> List<Int>? {
  var whole: i128 = 1, routine: i128 = 0, usual: i128 = 0, pessimistic: i128 = 0
  for task in tasks { whole *= task.period }
  for task in tasks {
    if task.is_vital {
      usual += whole / task.period * task.usual_cost
      pessimistic += whole / task.period * task.pessimistic_cost
    } else {
      routine += whole / task.period * task.usual_cost
    }
  }

  spare = whole - routine
  if usual > spare or usual * routine > (whole - pessimistic) * spare { return none }
  tasks.map(task => if task.is_vital { Int(usual * task.period / spare) } else { Int(task.period) })
}

data Pending {
  job: Job,
  cost: Int,
  put_aside_by: Overrun? = none,
  has_delayed_another: Bool = false,
}

pub type Model {
  tasks: List<Task>,
  virtual_deadlines: List<Int>,
  now: Int = 0,
  pending: List<Pending> = [],
  released: List<Job> = [],
  withdrawn: List<Job> = [],
  // The withdrawn jobs that delayed another, since time was last spare or an overrun was in force.
  holds: List<Job> = [],
  overrun: Overrun? = none,
  pub readonly events: List<Event> = [],
}

pub fn Model.new(tasks: [Task], virtual_deadlines: [Int]) -> Model {
  Model { tasks, virtual_deadlines }
}

// Why a task may not release a job now, or none if it may.
pub fn Model.refusal(self, task: Size) -> ReleaseError? {
  last = try @released.last_where(job => job.task == task)
  tick = @next_release(last)
  if @now >= tick { return none }
  if tick < last.released + @tasks[task].period { :after_withdrawal(tick) } else { :too_soon(tick) }
}

// The tick before which a task may not release the job after its last.
fn Model.next_release(self, last: Job) -> Int {
  task = last.task
  job = @withdrawn.first_where(job => job.task == task and job.number == last.number)
    else return last.deadline

  var wait = 1
  while @holds.has(job) and wait * @tasks[task].usual_cost < job.ticks_used * @tasks[task].period {
    wait += 1
  }

  job.released + wait
}

// Withdraws a task's job, or returns why it can't.
pub fn Model.withdraw(edit self, task: Size) -> WithdrawError? {
  if @tasks[task].is_vital { return :vital }
  if @overrun is not none { return :suspended }
  at = @pending.find_where(other => other.job.task == task and other.put_aside_by is none)
    else return :no_job

  ended = @pending.remove(at)
  @withdrawn.push(ended.job)
  if ended.has_delayed_another { @holds.push(ended.job) }
  @events.push(Event { at: @now, job: ended.job, what: :withdrawn })
  @tidy_up()
  none
}

pub fn Model.release(edit self, task: Size, cost: Int) {
  number = @released.count(job => job.task == task)
  job = Job { task, number, released: @now, deadline: @now + @tasks[task].period, ticks_used: 0 }
  @released.push(job)
  @give_up_on(other => other.task == task)
  if @overrun is some(cause) and not @tasks[task].is_vital {
    @turn_away(Pending { job, cost }, cause)
  } else {
    @pending.push(Pending { job, cost })
  }
}

fn Model.turn_away(edit self, routine: Pending, cause: Overrun) {
  job = routine.job
  if @tasks[job.task].is_patient and job.deadline > @now {
    @pending.push(Pending { ..routine, put_aside_by: cause })
    @events.push(Event { at: @now, job, what: :put_aside(cause) })
  } else {
    @events.push(Event { at: @now, job, what: :shed(cause) })
  }
}

// Sheds the chosen jobs among those put aside, if their deadlines have come.
fn Model.give_up_on(edit self, is_chosen: fn(Job) -> Bool) {
  for each_job in @pending.sorted_by(each_job => @rank(each_job)) {
    job = each_job.job
    if each_job.put_aside_by is some(cause) and job.deadline <= @now and is_chosen(job) {
      @pending.retain(other => other != each_job)
      @events.push(Event { at: @now, job, what: :shed(cause) })
    }
  }
}

pub fn Model.is_idle(self) -> Bool { @pending.is_empty() }

// Runs one tick, and returns the task that got it.
pub fn Model.tick(edit self) -> Int? {
  @finish_empty_jobs()
  @now += 1
  at = try @first()
  task = @pending[at].job.task
  @pending[at].job.ticks_used += 1
  @pending[at].has_delayed_another = @ordinary_count() > 1
  @settle(at)
  @finish_empty_jobs()
  task
}

fn Model.first(self) -> Int? { @pending.find_min_by(each_job => @rank(each_job)) }

// A job that costs nothing is done as soon as its turn comes.
fn Model.finish_empty_jobs(edit self) {
  while @first() is some(at) and @pending[at].cost == 0 { @settle(at) }
}

// Works out what follows from the time that a pending job has had.
fn Model.settle(edit self, at: Int) {
  Pending { job, cost, put_aside_by, has_delayed_another: _ } = @pending[at]
  task = @tasks[job.task]
  if job.ticks_used == cost or job.ticks_used == task.pessimistic_cost {
    _ = @pending.remove(at)
    done: Happening = if put_aside_by is none { :finished } else { :caught_up }
    @events.push(Event {
      at: @now,
      job,
      what: if job.ticks_used == cost { done } else { :cut_off },
    })

    if job.ticks_used == cost and cost > task.usual_cost {
      has_started_overrun = @events.any(event => {
        event.what is :overran(_) and event.job.task == job.task and event.job.number == job.number
      })

      if not has_started_overrun { @events.push(Event { at: @now, job, what: :also_overran }) }
    }
  } else if job.ticks_used == task.usual_cost and @overrun is none {
    overrun = Overrun { at: @now, job, suspended: @ordinary_count() - @vital_count() }
    @overrun = overrun
    @events.push(Event { at: @now, job, what: :overran(overrun) })
  }

  if @overrun is some(cause) and @vital_count() == 0 {
    waiting = @pending.filter(each_job => each_job.put_aside_by is none)
    @pending.retain(each_job => each_job.put_aside_by is not none)
    for suspended in waiting.sorted_by(each_job => @rank(each_job)) { @turn_away(suspended, cause) }

    @overrun = none
    @events.push(Event { at: @now, job, what: :resumed(cause) })
  }

  @tidy_up()
}

fn Model.tidy_up(edit self) {
  if @ordinary_count() == 0 { @give_up_on(_ => true) }
  if @ordinary_count() == 0 or @overrun is not none { @holds.clear() }
}

// How many pending jobs haven't been put aside.
fn Model.ordinary_count(self) -> Int { @pending.count(each_job => each_job.put_aside_by is none) }

fn Model.vital_count(self) -> Int {
  @pending.count(each_job => @tasks[each_job.job.task].is_vital)
}

// The job with the least rank runs. During an overrun, no routine job has that.
fn Model.rank(self, pending: Pending) -> (Int, Int, Int) {
  job = pending.job
  if pending.put_aside_by is not none { return (2, job.deadline, job.task) }
  if @overrun is none {
    return (0, job.released + @virtual_deadlines[job.task], job.task)
  }

  (Int(not @tasks[job.task].is_vital), job.deadline, job.task)
}
