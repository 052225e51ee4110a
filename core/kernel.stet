// A deadline kernel on a simulated clock. Its caller releases jobs, asks which one to run and says
// how that went. The kernel never knows a job's cost in advance.
//
// Each vital job is put in two queues when it's released, so when one overruns there's nothing to
// sort or remove: the kernel just reads the other queue. The usual queue is then left as it was,
// as the record of what was suspended, and is emptied at the next idle moment.
//
// A patient job that would be shed goes to the backlog instead. Its jobs only run when neither
// queue has one to offer, so they can't delay another job, and the switch needn't look at them.

part kernel_slot, kernel_pacing, kernel_jobs, kernel_ticks, kernel_shedding
part kernel_terms, kernel_event_terms, kernel_proofs

import ./backlog { Aside, Backlog }
import ./event { Event, Job, Overrun }
import ./plan { Plan }
import ./queue { Queue }
import ./refusal { ReleaseError, TurnError, WithdrawError }
import ./regime { Regime, Share }
import ./task { Span, Task, Ticks, max_ticks }
import ./workload {
  Progress, Workload, idle_is_safe, jobs_are_in_time, release_is_safe, running_is_safe,
  switch_is_safe, withdrawal_is_safe,
}

pub type Kernel {
  pub readonly now: Int = 0,
  // Why routine work is being shed, or none if it isn't.
  pub readonly overrun: Overrun? = none,
  slots: List<Slot>,
  // Every pending job that hasn't been put aside, by its virtual deadline.
  usual_queue: Queue,
  // The pending vital jobs, by their real deadlines.
  vital_queue: Queue,
  backlog: Backlog,
  // How many routine jobs are in the usual queue, so that the switch needn't count them.
  routine_count: Int = 0,
  // The last tick at which time became spare, which `is_hold_lifted` goes by.
  spare_at: Int = 0,
  // The plan's exact loads, which only proofs read.
  regime: ProofOnly<Regime>,
}
  // No job is late. A ready one can use all of its budget and still be done when it's due, and
  // that's no later than its real deadline. A pending vital job is always ready.
  claim every at, slot in @slots {
    if @is_ready(at) { @now + @budget(at) <= @due(at) <= slot.job.deadline }
  }

  // That follows from these, by the argument in workload.stet.
  claim @regime.fits() and @regime.shares.size == @slots.size
  claim every at, slot in @slots { slot.has_share(@regime.shares[at]) }
  claim @workload().is_safe()

  // The queues, the count and the clock agree with the slots.
  claim @usual_queue.places() == max(@slots.size, 1)
  claim @vital_queue.places() == max(@slots.size, 1)
  claim @backlog.places() == @slots.size
  claim if @slots.is_empty() {
    @usual_queue.time_of(0) is none and @vital_queue.time_of(0) is none
  }
  claim every at, slot in @slots { slot.job.task == at }
  claim every at in 0..@slots.size { @is_queued_rightly(at) }
  claim every at in 0..@slots.size {
    if @is_ready(at) { @is_under_way(at) }
  }
  claim @routine_count == routine_jobs(@slots, @usual_queue)
  claim 0 <= @spare_at <= @now
  claim every slot in @slots { 0 <= slot.job.deadline <= @now + slot.period }

  // Routine work is never shed while the processor is idle.
  claim if @overrun is not none {
    any at in 0..@slots.size { @is_ready(at) }
  }

  // A job put aside has some of its cost left, and if time is spare, its deadline is still ahead.
  claim every at in 0..@slots.size { @is_aside_rightly(at) }
  claim if @is_spare() {
    every at in 0..@slots.size {
      if @backlog.of(at) is some(aside) { @now < aside.job.deadline }
    }
  }

  // No call changes what a task declared.
  claim every method {
    @slots.size == (old @slots).size and every at, slot in @slots {
      earlier = (old @slots)[at]
      slot.is_vital == earlier.is_vital
        and slot.is_patient == earlier.is_patient
        and slot.period == earlier.period
        and slot.virtual_deadline == earlier.virtual_deadline
        and slot.usual_cost == earlier.usual_cost
        and slot.pessimistic_cost == earlier.pessimistic_cost
    }
  }

  // Only a release changes the number of a task's next job, or the end of its period.
  claim every method except [release] {
    every at, slot in old @slots {
      @slots.get(at)?.release_count == slot.release_count
        and @slots.get(at)?.pacing.period_end == slot.pacing.period_end
    }
  }

  // Only a release or a withdrawal changes the ticks that a task has to wait for.
  claim every method except [release, withdraw] {
    every at, slot in old @slots {
      @slots.get(at)?.is_withdrawn() == slot.is_withdrawn()
        and if slot.is_withdrawn() { @slots.get(at)?.pacing == slot.pacing }
    }
  }

  // A job finishes or catches up only if the caller names it, which only `finish` does.
  claim every pub method except [finish] {
    before emit(event, _) { event.what is not :finished | :caught_up }
  }

// The job that should be running, and the most ticks that it may run before the kernel is told.
pub data Turn { job: Job, budget: Int }

// Starts idle, at tick 0. This is the only call that allocates.
pub fn Kernel.new(plan: Plan) -> Kernel {
  claim never panics
  claim result.now == 0 and result.overrun is none and result.slots.size == plan.tasks.size
  claim result.spare_at == 0
  claim every at, slot in result.slots {
    slot.is_for(plan.tasks[at])
      and slot.virtual_deadline == plan.virtual_deadlines[at]
      and slot.release_count == 0
      and slot.pacing == Pacing { period_end: 0 }
      and not result.is_pending(at)
      and result.backlog.of(at) is none
  }

  count = plan.tasks.size
  slots = List.filled_by(count, at => Slot {
    is_vital: plan.tasks[at].is_vital,
    is_patient: plan.tasks[at].is_patient,
    period: plan.tasks[at].period,
    virtual_deadline: plan.virtual_deadlines[at],
    usual_cost: plan.tasks[at].usual_cost,
    pessimistic_cost: plan.tasks[at].pessimistic_cost,
    job: Job { task: at, number: 0, released: 0, deadline: 0, ticks_used: 0 },
  })

  usual_queue = Queue(count)
  proof empty_queue_has_no_jobs(slots, usual_queue)
  kernel = Kernel {
    slots,
    usual_queue,
    vital_queue: Queue(count),
    backlog: Backlog(count),
    regime: proof_only(plan.regime()),
  }

  proof idle_is_safe(kernel.workload())
  kernel
}

// Returns the job that should be running now, or none if the processor is idle.
pub fn Kernel.running(self) -> Turn? {
  claim result == if @is_spare() { @spare_turn() } else { @ready_turn() }

  // No job is ever given a tick after its deadline.
  claim if result is some(turn) { 0 < turn.budget <= turn.job.deadline - @now }
  claim never allocates

  @ready_turn() else @spare_turn()
}

// The job that should be running, unless time is spare.
fn Kernel.ready_turn(self) -> Turn? {
  claim (result is none) == @is_spare()
  claim if result is some(turn) {
    task = turn.job.task
    @is_ready(task) and turn.job == @slots[task].job and turn.budget == @budget(task)
  }

  // It's the ready job that's due first, and a tie goes to the task that was listed first.
  claim if result is some(turn) {
    due = @due(turn.job.task)
    every other in 0..@slots.size {
      if @is_ready(other) {
        due < @due(other) or (due == @due(other) and turn.job.task <= other)
      }
    }
  }

  claim if result is some(turn) { turn.budget > 0 }

  is_shedding = @overrun is not none
  first = try if is_shedding { @vital_queue.first() } else { @usual_queue.first() }
  slot = @slots[first.task]
  limit = if is_shedding { slot.pessimistic_cost } else { slot.usual_cost }
  Turn { job: slot.job, budget: limit - slot.job.ticks_used }
}

// The job that should be running if time is spare.
fn Kernel.spare_turn(self) -> Turn? {
  proved require @is_spare()
  claim (result is none) == every task in 0..@slots.size { @backlog.of(task) is none }

  // It's the job put aside that's due first, and a tie goes to the task that was listed first.
  claim if result is some(turn) {
    job = turn.job
    @backlog.of(job.task)?.job == job
      and turn.budget == min(@slots[job.task].usual_cost - job.ticks_used, job.deadline - @now)
      and every other in 0..@slots.size {
        if @backlog.of(other) is some(aside) { not is_due_before(aside.job, job) }
      }
  }

  job = try @backlog.first()?.job
  Turn { job, budget: min(@slots[job.task].usual_cost - job.ticks_used, job.deadline - @now) }
}

// Every event goes through here, since a claim can't name the calls of a closure.
pub fn emit(event: Event, log: fn(Event)) { log(event) }
