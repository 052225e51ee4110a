// A slow, plain scheduler, written from the spec. It has one list of jobs, searches it at every
// tick, and shares no code with the package.

import kiln { Event, Job, Overrun, Task }

// Returns each task's virtual deadline, or none if the set isn't accepted. The product of the
// periods has to be below 2^50.
pub fn virtual_deadlines(tasks: [Task]) -> List<Int>? {
  var whole: i128 = 1, routine: i128 = 0, usual: i128 = 0, pessimistic: i128 = 0
  for task in tasks { whole *= task.period }
  for task in tasks {
    if task.is_vital {
      usual += whole / task.period * task.usual_cost
      pessimistic += whole / task.period * task.pessimistic_cost
    } else {
      routine += whole / task.period * task.usual_cost
    }
  }

  spare = whole - routine
  if usual > spare or usual * routine > (whole - pessimistic) * spare { return none }
  tasks.map(task => if task.is_vital { Int(usual * task.period / spare) } else { Int(task.period) })
}

data Pending { job: Job, cost: Int }

pub type Model {
  tasks: List<Task>,
  virtual_deadlines: List<Int>,
  now: Int = 0,
  pending: List<Pending> = [],
  released: List<Job> = [],
  overrun: Overrun? = none,
  pub readonly events: List<Event> = [],
}

pub fn Model.new(tasks: [Task], virtual_deadlines: [Int]) -> Model {
  Model { tasks, virtual_deadlines }
}

pub fn Model.may_release(self, task: Size) -> Bool {
  @released.all(job => job.task != task or job.deadline <= @now)
}

pub fn Model.release(edit self, task: Size, cost: Int) {
  number = @released.count(job => job.task == task)
  job = Job { task, number, released: @now, deadline: @now + @tasks[task].period, ticks_used: 0 }
  @released.push(job)
  if @overrun is some(cause) and not @tasks[task].is_vital {
    @events.push(Event { at: @now, job, what: :shed(cause) })
  } else {
    @pending.push(Pending { job, cost })
  }
}

pub fn Model.is_idle(self) -> Bool { @pending.is_empty() }

// Runs one tick, and returns the task that got it.
pub fn Model.tick(edit self) -> Int? {
  @finish_empty_jobs()
  @now += 1
  at = try @first()
  task = @pending[at].job.task
  @pending[at].job.ticks_used += 1
  @settle(at)
  @finish_empty_jobs()
  task
}

fn Model.first(self) -> Int? { @pending.find_min_by(each_job => @rank(each_job.job)) }

// A job that costs nothing is done as soon as its turn comes.
fn Model.finish_empty_jobs(edit self) {
  while @first() is some(at) and @pending[at].cost == 0 { @settle(at) }
}

// Works out what follows from the time that a pending job has had.
fn Model.settle(edit self, at: Int) {
  Pending { job, cost } = @pending[at]
  task = @tasks[job.task]
  if job.ticks_used == cost or job.ticks_used == task.pessimistic_cost {
    _ = @pending.remove(at)
    @events.push(Event {
      at: @now,
      job,
      what: if job.ticks_used == cost { :finished } else { :cut_off },
    })
  } else if job.ticks_used == task.usual_cost and @overrun is none {
    overrun = Overrun { at: @now, job, suspended: @pending.size - @vital_count() }
    @overrun = overrun
    @events.push(Event { at: @now, job, what: :overran(overrun) })
  }

  if @overrun is some(cause) and @vital_count() == 0 {
    for suspended in @pending.sorted_by(each_job => @rank(each_job.job)) {
      @events.push(Event { at: @now, job: suspended.job, what: :shed(cause) })
    }

    @pending.clear()
    @overrun = none
    @events.push(Event { at: @now, job, what: :resumed(cause) })
  }
}

fn Model.vital_count(self) -> Int {
  @pending.count(each_job => @tasks[each_job.job.task].is_vital)
}

// The job with the least rank runs. During an overrun, no routine job has that.
fn Model.rank(self, job: Job) -> (Bool, Int, Int) {
  if @overrun is none {
    return (false, job.released + @virtual_deadlines[job.task], job.task)
  }

  (not @tasks[job.task].is_vital, job.deadline, job.task)
}
