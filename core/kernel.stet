// A deadline kernel on a simulated clock. Its caller releases jobs, asks which one to run and says
// how that went. The kernel never knows a job's cost in advance.

import ./event { Event, Job }
import ./plan { Plan }
import ./queue { Queue }
import ./task { Span, Ticks, max_ticks }

pub type Kernel {
  pub readonly now: Int = 0,
  slots: List<Slot>,
  // Every pending job, by its virtual deadline.
  usual_queue: Queue,
}

// A task and its latest job. No job outlasts its period, so a task never has two that are pending.
type Slot {
  period: Span,
  virtual_deadline: Span,
  usual_cost: Span,
  pessimistic_cost: Span,
  job: Job,
  release_count: Int = 0,
  earliest_release: Int = 0,
}

// The job that should be running, and the most ticks that it may run before the kernel is told.
pub data Turn { job: Job, budget: Int }

// Why a job wasn't released. `too_soon` has the earliest time at which it can be.
pub type ReleaseError = too_soon(Int) | clock_ran_out

pub ReleaseError is Shown {
  fn text(self) -> Text {
    match self {
      :too_soon(earliest) => "the task's period isn't over until tick {earliest}"
      :clock_ran_out => "no job can be released after tick {max_ticks}"
    }
  }
}

// Starts idle, at tick 0. This is the only call that allocates.
pub fn Kernel.new(plan: Plan) -> Kernel {
  count = plan.tasks.size
  slots = List.filled_by(count, at => Slot {
    period: plan.tasks[at].period,
    virtual_deadline: plan.virtual_deadlines[at],
    usual_cost: plan.tasks[at].usual_cost,
    pessimistic_cost: plan.tasks[at].pessimistic_cost,
    job: Job { task: at, number: 0, released: 0, deadline: 0, ticks_used: 0 },
  })

  Kernel { slots, usual_queue: Queue(count) }
}

// Returns the job that should be running now, or none if the processor is idle.
pub fn Kernel.running(self) -> Turn? {
  first = try @usual_queue.first()
  slot = @slots[first.task]
  Turn { job: slot.job, budget: slot.pessimistic_cost - slot.job.ticks_used }
}

// Releases a task's next job now. If that fails, nothing changes.
pub fn Kernel.release(edit self, task: Size) fails ReleaseError {
  require task < @slots.size

  edit slot = @slots[task]
  if @now < slot.earliest_release { fail :too_soon(slot.earliest_release) }
  if @now > max_ticks { fail :clock_ran_out }
  if @usual_queue.has(task) { panic("a job in an accepted set outlasted its period") }

  deadline = @now + slot.period
  slot.job = Job { task, number: slot.release_count, released: @now, deadline, ticks_used: 0 }
  slot.release_count += 1
  slot.earliest_release = deadline
  @usual_queue.put(task, @now + slot.virtual_deadline)
}

// Says that some ticks have passed, and that the running job, if there is one, isn't done.
pub fn Kernel.advance(edit self, ticks: Ticks, log: fn(Event)) {
  require if @running() is some(turn) { ticks <= turn.budget }

  @now += ticks
  turn = @running() else return
  task = turn.job.task
  @slots[task].job.ticks_used += ticks
  if ticks == turn.budget { @retire(task, is_done: false, log) }
}

// Says that some ticks have passed, and that the running job was done at the end of them.
pub fn Kernel.finish(edit self, ticks: Ticks, log: fn(Event)) {
  require @running() is some(turn) and ticks <= turn.budget

  turn = @running() else never
  task = turn.job.task
  @now += ticks
  @slots[task].job.ticks_used += ticks
  @retire(task, is_done: true, log)
}

fn Kernel.retire(edit self, task: Size, is_done: Bool, log: fn(Event)) {
  job = @slots[task].job
  if @now > job.deadline { panic("a job in an accepted set missed its deadline") }
  @usual_queue.remove(task)
  log(Event { at: @now, job, what: if is_done { :finished } else { :cut_off } })
}
