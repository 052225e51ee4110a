// The terms for claims about the kernel's state, by topic. Within a topic, those for one moment
// come before those for what some ticks do.

part of kernel

// ## What the tasks declared

pub spec fn Kernel.task_count(self) -> Int { @slots.size }

spec fn Slot.is_for(self, task: Task) -> Bool {
  @is_vital == task.is_vital
    and @is_patient == task.is_patient
    and @period == task.period
    and @usual_cost == task.usual_cost
    and @pessimistic_cost == task.pessimistic_cost
}

// ## Pending jobs

// Whether a task has a job that hasn't ended, or been shed or put aside.
spec fn Kernel.is_pending(self, task: Int) -> Bool {
  @slots.get(task) is some(slot)
    and (if slot.is_vital { @vital_queue.time_of(task) } else { @usual_queue.time_of(task) })
      is not none
}

spec fn Kernel.pending(self, task: Int) -> Job? {
  if @is_pending(task) { @slots[task].job } else { none }
}

// Whether a task has a pending job that isn't suspended.
spec fn Kernel.is_ready(self, task: Int) -> Bool {
  @is_pending(task) and (@slots[task].is_vital or @overrun is none)
}

// Whether there are no jobs but those put aside. If a job is suspended, a vital one is ready.
spec fn Kernel.is_spare(self) -> Bool {
  every task in 0..@slots.size { not @is_ready(task) }
}

spec fn Kernel.has_ready_besides(self, task: Int) -> Bool {
  any other in 0..@slots.size { other != task and @is_ready(other) }
}

// When a task's job counts as due: at its virtual deadline, or after an overrun at its real one.
spec fn Kernel.due(self, task: Int) -> Int {
  slot = @slots.get(task) else return 0
  slot.job.released + if @overrun is none { slot.virtual_deadline } else { slot.period }
}

// What a task's job has left of its usual cost, or after an overrun of its pessimistic one.
spec fn Kernel.budget(self, task: Int) -> Int {
  slot = @slots.get(task) else return 0
  (if @overrun is none { slot.usual_cost } else { slot.pessimistic_cost }) - slot.job.ticks_used
}

// The vital queue has only vital jobs, by their real deadlines. Until an overrun, the usual queue
// has every pending job, by its virtual deadline.
spec fn Kernel.is_queued_rightly(self, task: Int) -> Bool {
  slot = @slots.get(task) else return false
  (if @vital_queue.time_of(task) is some(time) { slot.is_vital and time == slot.job.deadline })
    and if @overrun is none {
      match @usual_queue.time_of(task) {
        some(time) => @is_pending(task) and time == @due(task)
        none => not @is_pending(task)
      }
    }
}

// A job is its task's latest, was released since time was last spare, has some budget left, and is
// due when its task may next release one.
spec fn Kernel.is_under_way(self, task: Int) -> Bool {
  slot = @slots.get(task) else return false
  0 <= slot.job.ticks_used <= @now - slot.job.released
    and @budget(task) > 0
    and slot.job.deadline == slot.job.released + slot.period
    and slot.pacing.period_end == slot.job.deadline
    and not slot.is_withdrawn()
    and slot.release_count <= slot.job.released + 1
    and @spare_at <= slot.job.released
}

spec fn is_routine_job(slots: [Slot], queue: Queue, task: Int) -> Bool {
  slots.get(task) is some(slot) and not slot.is_vital and queue.time_of(task) is not none
}

// How many routine jobs are in a queue.
spec fn routine_jobs(slots: [Slot], queue: Queue) -> Int {
  opaque

  claim 0 <= result <= slots.size

  range_list(0, slots.size).sum(task => Int(is_routine_job(slots, queue, task)))
}

spec fn queued_jobs(queue: Queue) -> Int {
  claim result >= 0

  range_list(0, queue.places()).count(task => queue.time_of(task) is not none)
}

// Whether these ticks would bring a vital job to its usual cost, with some of its pessimistic cost
// still left.
spec fn Kernel.would_overrun(self, ticks: Int) -> Bool {
  @ready_turn() is some(turn)
    and @slots.get(turn.job.task) is some(slot)
    and slot.is_vital
    and turn.job.ticks_used + ticks == slot.usual_cost
    and slot.usual_cost < slot.pessimistic_cost
}

// Whether these ticks would leave a vital job past its usual cost, though it didn't start the
// overrun.
spec fn Kernel.would_run_long(self, ticks: Int) -> Bool {
  @ready_turn() is some(turn)
    and @slots.get(turn.job.task) is some(slot)
    and slot.is_vital
    and turn.job.ticks_used + ticks > slot.usual_cost
    and not (@overrun is some(overrun) and is_same_job(overrun.job, turn.job))
}

spec fn is_same_job(job: Job, other: Job) -> Bool {
  job.task == other.task and job.number == other.number
}

// Whether the running job ends after these ticks: it's done, or has used the most that it declared.
spec fn Kernel.would_end(self, ticks: Int, is_done: Bool) -> Bool {
  @ready_turn() is some(turn)
    and @slots.get(turn.job.task) is some(slot)
    and (is_done or turn.job.ticks_used + ticks == slot.pessimistic_cost)
}

// Whether these ticks bring the idle moment, by ending the last vital job of an overrun.
spec fn Kernel.would_resume(self, ticks: Int, is_done: Bool) -> Bool {
  @overrun is not none and @would_end(ticks, is_done) and every task in 0..@slots.size {
    if @is_ready(task) { @ready_turn()?.job.task == task }
  }
}

// Whether `job` is the running one, with these ticks counted against it.
spec fn Kernel.has_run(self, job: Job, ticks: Int) -> Bool {
  @ready_turn() is some(turn)
    and job.ticks_used == turn.job.ticks_used + ticks
    and job == Job { ..turn.job, ticks_used: job.ticks_used }
}

// What some ticks do to the clock and the pending jobs. Only the running job is charged for them,
// and no other job goes until the idle moment.
spec fn Kernel.follows(self, earlier: Kernel, ticks: Int, is_done: Bool) -> Bool {
  opaque
  resumes = earlier.would_resume(ticks, is_done)
  @now == earlier.now + ticks
    and (if earlier.overrun is not none { (@overrun is none) == resumes })
    and every task in 0..@slots.size {
      if resumes {
        @pending(task) is none
      } else if earlier.ready_turn()?.job.task != task {
        @pending(task) == earlier.pending(task)
      } else if earlier.would_end(ticks, is_done) {
        @pending(task) is none
      } else {
        @pending(task) is some(job) and earlier.has_run(job, ticks)
      }
    }
}

// ## Jobs put aside

// The order in which jobs put aside run, and are shed.
spec fn is_due_before(job: Job, other: Job) -> Bool {
  job.deadline < other.deadline or (job.deadline == other.deadline and job.task < other.task)
}

// Whether a task has a job put aside, which is the one that's running.
spec fn Kernel.is_catching_up(self, task: Int) -> Bool {
  @is_spare() and @spare_turn()?.job.task == task
}

// Only a patient task's latest job is put aside. An earlier one may still be suspended, but then
// it's too late to put that one aside.
spec fn Kernel.is_aside_rightly(self, task: Int) -> Bool {
  slot = @slots.get(task) else return false
  (if @backlog.of(task) is some(aside) {
    slot.is_patient
      and slot.is_latest(aside.job)
      and if @is_pending(task) {
        slot.job.deadline <= @now and slot.job.deadline < aside.job.deadline
      }
  })
    and (if @is_pending(task) and @now < slot.job.deadline { slot.is_latest(slot.job) })
    and (if @is_pending(task) { not slot.is_withdrawn() })
}

// The queue and the backlog fit the slots, and no job is in both.
spec fn can_shed_from(queue: Queue, backlog: Backlog, slots: [Slot], now: Int) -> Bool {
  queue.places() == slots.size
    and backlog.places() == slots.size
    and now >= 0
    and every at, slot in slots {
      slot.job.task == at
        and slot.job.deadline < Int.max_value()
        and if is_routine_job(slots, queue, at) { backlog.of(at)?.job != slot.job }
    }
}

spec fn aside_jobs(backlog: Backlog) -> Int {
  claim result >= 0

  range_list(0, backlog.places()).count(task => backlog.of(task) is not none)
}

// Whether `job` was put aside by `cause`, and has had these ticks only if it's the running one.
spec fn Kernel.has_waited(self, job: Job, cause: Overrun, ticks: Int) -> Bool {
  @backlog.of(job.task) is some(aside)
    and aside.cause == cause
    and job.ticks_used == aside.job.ticks_used + (if @is_catching_up(job.task) { ticks } else { 0 })
    and job == Job { ..aside.job, ticks_used: job.ticks_used }
}

// Whether these ticks bring the idle moment, and a task's suspended job can then be put aside.
spec fn Kernel.would_put_aside(self, task: Int, ticks: Int, is_done: Bool) -> Bool {
  @would_resume(ticks, is_done)
    and @pending(task) is some(job)
    and @slots[task].is_patient
    and @now + ticks < job.deadline
}

// Whether a task's job put aside runs for these ticks, and is then done or has used all its cost.
spec fn Kernel.would_end_aside(self, task: Int, ticks: Int, is_done: Bool) -> Bool {
  @backlog.of(task) is some(aside)
    and @is_catching_up(task)
    and (is_done or aside.job.ticks_used + ticks == @slots[task].usual_cost)
}

// Whether it's shed instead, since its deadline has come after these ticks, and time is then spare.
spec fn Kernel.would_shed_aside(self, task: Int, ticks: Int, is_done: Bool) -> Bool {
  @backlog.of(task) is some(aside)
    and aside.job.deadline <= @now + ticks
    and not @would_end_aside(task, ticks, is_done)
    and every other in 0..@slots.size {
      if @is_ready(other) {
        @ready_turn()?.job.task == other and @would_end(ticks, is_done)
      }
    }
}

// What some ticks do to the jobs put aside.
spec fn Kernel.backlog_follows(self, earlier: Kernel, ticks: Int, is_done: Bool) -> Bool {
  opaque
  every task in 0..@slots.size {
    later = @backlog.of(task)
    if earlier.would_put_aside(task, ticks, is_done) {
      later is some(aside) and earlier.pending(task) == aside.job and earlier.overrun == aside.cause
    } else if earlier.backlog.of(task) is none
        or earlier.would_end_aside(task, ticks, is_done)
        or earlier.would_shed_aside(task, ticks, is_done) {
      later is none
    } else {
      later is some(aside) and earlier.has_waited(aside.job, aside.cause, ticks)
    }
  }
}

// ## Pacing and holds

spec fn Slot.latest_release(self) -> Int { @pacing.period_end - @period }

spec fn Slot.is_withdrawn(self) -> Bool { @pacing.latest_job is :withdrawn | :withdrawn_owing(_) }

spec fn Slot.has_delayed_another(self) -> Bool {
  @pacing.latest_job is :delayed_another | :withdrawn_owing(_)
}

// Whether a job is due when its task may next release one, and has some of its cost left.
spec fn Slot.is_latest(self, job: Job) -> Bool {
  job.deadline == @pacing.period_end
    and not @is_withdrawn()
    and 0 <= job.ticks_used < @pessimistic_cost
}

// The slot's job is no later than its task's latest. If that one has delayed another or been
// withdrawn, it's routine, and is the slot's job. A task releases at most once in a tick, so its
// count of releases can't overflow.
spec fn Slot.is_paced_rightly(self) -> Bool {
  Pacing { period_end, latest_job } = @pacing
  @job.deadline <= period_end < Int.max_value()
    and @release_count <= (if @is_withdrawn() { @job.released + 1 } else { period_end })
    and (if latest_job is not :kept {
      not @is_vital and period_end == @job.deadline == @job.released + @period
    })
    and (if latest_job is :delayed_another { @job.ticks_used > 0 })
    and (if latest_job is :withdrawn_owing(paid_at) { @job.released < paid_at <= period_end })
}

// Whether as much of the period has passed by a tick as the job has used of its cost.
spec fn Slot.covers(self, job: Job, tick: Int) -> Bool {
  (tick - job.released) * @usual_cost >= job.ticks_used * @period
}

// The tick before which a task may not release a job. A hold only counts until time is spare or an
// overrun starts.
spec fn Kernel.may_release_at(self, task: Int) -> Int {
  slot = @slots.get(task) else return 0
  next_tick = slot.latest_release() + 1
  is_lifted = @overrun is not none or @spare_at >= next_tick
  match slot.pacing.latest_job {
    :kept | :delayed_another => slot.pacing.period_end
    :withdrawn => next_tick
    :withdrawn_owing(paid_at) => if is_lifted { next_tick } else { max(next_tick, paid_at) }
  }
}

// What some ticks do to the facts that a hold depends on.
spec fn Kernel.holds_follow(self, earlier: Kernel, ticks: Int, is_done: Bool) -> Bool {
  opaque
  @spare_at == (if @is_spare() and not earlier.is_spare() { @now } else { earlier.spare_at })
    and every task, slot in earlier.slots {
      carries_on = earlier.ready_turn()?.job.task == task and not earlier.would_end(ticks, is_done)
      @slots.get(task)?.has_delayed_another()
        == if carries_on and ticks > 0 and not slot.is_vital {
          earlier.has_ready_besides(task)
        } else {
          slot.has_delayed_another()
        }
    }
}

// ## For the proof of deadlines

spec fn Slot.has_share(self, share: Share) -> Bool {
  @is_vital == share.is_vital
    and @period == share.period
    and @virtual_deadline == share.window
    and @usual_cost == share.cost
    and @pessimistic_cost == share.worst_cost
}

// The deadline of a task's last queued job, or the tick that a withdrawal brought it forward to.
spec fn Kernel.quiet_until(self, task: Int) -> Int {
  slot = @slots.get(task) else return 0
  if @overrun is none { min(slot.job.deadline, @may_release_at(task)) } else { slot.job.deadline }
}

// The kernel's state, as the proof of deadlines sees it.
spec fn Kernel.workload(self) -> Workload {
  Workload {
    regime: if @overrun is none { @regime } else { @regime.after_switch() },
    now: @now,
    jobs: range_list(0, @slots.size).map(task => Progress {
      is_ready: @is_ready(task),
      deadline: @quiet_until(task),
      left: @budget(task),
      has_delayed_another: @is_ready(task) and @slots[task].has_delayed_another(),
    }),
  }
}

// ## For the proof that patience costs other jobs nothing

// Whether `plain` has no patient task, and differs only in that and in having no jobs put aside.
pub spec fn Kernel.is_like(self, plain: Kernel) -> Bool {
  @now == plain.now
    and @overrun == plain.overrun
    and @spare_at == plain.spare_at
    and @slots.size == plain.slots.size
    and every task, slot in @slots {
      other = plain.slots[task]
      other == Slot { ..slot, is_patient: false, job: other.job }
        and plain.pending(task) == @pending(task)
    }
}

// The job to run, unless it's one that was put aside.
pub spec fn Kernel.ordinary_turn(self) -> Turn? {
  if @is_spare() { none } else { @running() }
}
