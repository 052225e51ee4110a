// The terms that the kernel's claims use.

part of kernel

pub spec fn Kernel.task_count(self) -> Int { @slots.size }

// Whether a task has a job that hasn't ended, or been shed or put aside.
spec fn Kernel.is_pending(self, task: Int) -> Bool {
  @slots.get(task) is some(slot)
    and (if slot.is_vital { @vital_queue.time_of(task) } else { @usual_queue.time_of(task) })
      is not none
}

spec fn Kernel.pending(self, task: Int) -> Job? {
  if @is_pending(task) { @slots[task].job } else { none }
}

spec fn queued_jobs(queue: Queue) -> Int {
  claim result >= 0

  range_list(0, queue.places()).count(task => queue.time_of(task) is not none)
}

spec fn aside_jobs(backlog: Backlog) -> Int {
  claim result >= 0

  range_list(0, backlog.places()).count(task => backlog.of(task) is not none)
}

// How many routine jobs are in a queue.
spec fn routine_jobs(slots: [Slot], queue: Queue) -> Int {
  opaque

  claim 0 <= result <= slots.size

  range_list(0, slots.size).sum(task => Int(is_routine_job(slots, queue, task)))
}

spec fn is_routine_job(slots: [Slot], queue: Queue, task: Int) -> Bool {
  slots.get(task) is some(slot) and not slot.is_vital and queue.time_of(task) is not none
}

// Whether a task has a pending job that isn't suspended.
spec fn Kernel.is_ready(self, task: Int) -> Bool {
  @is_pending(task) and (@slots[task].is_vital or @overrun is none)
}

// Whether there are no jobs but those put aside. If a job is suspended, a vital one is ready.
spec fn Kernel.is_spare(self) -> Bool {
  every task in 0..@slots.size { not @is_ready(task) }
}

spec fn Kernel.has_ready_besides(self, task: Int) -> Bool {
  any other in 0..@slots.size { other != task and @is_ready(other) }
}

// The order in which jobs put aside run, and are shed.
spec fn is_due_before(job: Job, other: Job) -> Bool {
  job.deadline < other.deadline or (job.deadline == other.deadline and job.task < other.task)
}

// When a task's job counts as due: at its virtual deadline, or after an overrun at its real one.
spec fn Kernel.due(self, task: Int) -> Int {
  slot = @slots.get(task) else return 0
  slot.job.released + if @overrun is none { slot.virtual_deadline } else { slot.period }
}

// What a task's job has left of its usual cost, or after an overrun of its pessimistic one.
spec fn Kernel.budget(self, task: Int) -> Int {
  slot = @slots.get(task) else return 0
  (if @overrun is none { slot.usual_cost } else { slot.pessimistic_cost }) - slot.job.ticks_used
}

// The vital queue has only vital jobs, by their real deadlines. Until an overrun, the usual queue
// has every pending job, by its virtual deadline.
spec fn Kernel.is_queued_rightly(self, task: Int) -> Bool {
  slot = @slots.get(task) else return false
  (if @vital_queue.time_of(task) is some(time) { slot.is_vital and time == slot.job.deadline })
    and if @overrun is none {
      match @usual_queue.time_of(task) {
        some(time) => @is_pending(task) and time == @due(task)
        none => not @is_pending(task)
      }
    }
}

// A job is its task's latest, was released since time was last spare, has some budget left, and is
// due when its task may next release one.
spec fn Kernel.is_under_way(self, task: Int) -> Bool {
  slot = @slots.get(task) else return false
  0 <= slot.job.ticks_used <= @now - slot.job.released
    and @budget(task) > 0
    and slot.job.deadline == slot.job.released + slot.period
    and slot.pacing.period_end == slot.job.deadline
    and not slot.is_withdrawn()
    and slot.release_count <= slot.job.released + 1
    and @spare_at <= slot.job.released
}

// Only a patient task's latest job is put aside. An earlier one may still be suspended, but then
// it's too late to put that one aside.
spec fn Kernel.is_aside_rightly(self, task: Int) -> Bool {
  slot = @slots.get(task) else return false
  (if @backlog.of(task) is some(aside) {
    slot.is_patient
      and slot.is_latest(aside.job)
      and if @is_pending(task) {
        slot.job.deadline <= @now and slot.job.deadline < aside.job.deadline
      }
  })
    and (if @is_pending(task) and @now < slot.job.deadline { slot.is_latest(slot.job) })
    and (if @is_pending(task) { not slot.is_withdrawn() })
}

// Whether a job is due when its task may next release one, and has some of its cost left.
spec fn Slot.is_latest(self, job: Job) -> Bool {
  job.deadline == @pacing.period_end
    and not @is_withdrawn()
    and 0 <= job.ticks_used < @pessimistic_cost
}

spec fn Slot.latest_release(self) -> Int { @pacing.period_end - @period }

spec fn Slot.is_withdrawn(self) -> Bool { @pacing.latest_job is :withdrawn | :withdrawn_owing(_) }

spec fn Slot.has_delayed_another(self) -> Bool {
  @pacing.latest_job is :delayed_another | :withdrawn_owing(_)
}

// The tick before which a task may not release a job. A hold only counts until time is spare or an
// overrun starts.
spec fn Kernel.may_release_at(self, task: Int) -> Int {
  slot = @slots.get(task) else return 0
  next_tick = slot.latest_release() + 1
  is_lifted = @overrun is not none or @spare_at >= next_tick
  match slot.pacing.latest_job {
    :kept | :delayed_another => slot.pacing.period_end
    :withdrawn => next_tick
    :withdrawn_owing(paid_at) => if is_lifted { next_tick } else { max(next_tick, paid_at) }
  }
}

// Whether as much of the period has passed by a tick as the job has used of its cost.
spec fn Slot.covers(self, job: Job, tick: Int) -> Bool {
  (tick - job.released) * @usual_cost >= job.ticks_used * @period
}

// The deadline of a task's last queued job, or the tick that a withdrawal brought it forward to.
spec fn Kernel.quiet_until(self, task: Int) -> Int {
  slot = @slots.get(task) else return 0
  if @overrun is none { min(slot.job.deadline, @may_release_at(task)) } else { slot.job.deadline }
}

// The kernel's state, as the proof of deadlines sees it.
spec fn Kernel.workload(self) -> Workload {
  Workload {
    regime: if @overrun is none { @regime } else { @regime.after_switch() },
    now: @now,
    jobs: range_list(0, @slots.size).map(task => Progress {
      is_ready: @is_ready(task),
      deadline: @quiet_until(task),
      left: @budget(task),
      has_delayed_another: @is_ready(task) and @slots[task].has_delayed_another(),
    }),
  }
}

spec fn Slot.has_share(self, share: Share) -> Bool {
  @is_vital == share.is_vital
    and @period == share.period
    and @virtual_deadline == share.window
    and @usual_cost == share.cost
    and @pessimistic_cost == share.worst_cost
}

spec fn Slot.is_for(self, task: Task) -> Bool {
  @is_vital == task.is_vital
    and @is_patient == task.is_patient
    and @period == task.period
    and @usual_cost == task.usual_cost
    and @pessimistic_cost == task.pessimistic_cost
}

spec fn Slot.declares_same(self, other: Slot) -> Bool {
  @is_vital == other.is_vital
    and @is_patient == other.is_patient
    and @period == other.period
    and @virtual_deadline == other.virtual_deadline
    and @usual_cost == other.usual_cost
    and @pessimistic_cost == other.pessimistic_cost
}

// Whether these ticks would bring a vital job to its usual cost, with some of its pessimistic cost
// still left.
spec fn Kernel.would_overrun(self, ticks: Int) -> Bool {
  @ready_turn() is some(turn)
    and @slots.get(turn.job.task) is some(slot)
    and slot.is_vital
    and turn.job.ticks_used + ticks == slot.usual_cost
    and slot.usual_cost < slot.pessimistic_cost
}

// Whether these ticks would leave a vital job past its usual cost, though it didn't start the
// overrun.
spec fn Kernel.would_run_long(self, ticks: Int) -> Bool {
  @ready_turn() is some(turn)
    and @slots.get(turn.job.task) is some(slot)
    and slot.is_vital
    and turn.job.ticks_used + ticks > slot.usual_cost
    and not (@overrun is some(overrun) and is_same_job(overrun.job, turn.job))
}

spec fn is_same_job(job: Job, other: Job) -> Bool {
  job.task == other.task and job.number == other.number
}

// Whether the running job ends after these ticks: it's done, or has used the most that it declared.
spec fn Kernel.would_end(self, ticks: Int, is_done: Bool) -> Bool {
  @ready_turn() is some(turn)
    and @slots.get(turn.job.task) is some(slot)
    and (is_done or turn.job.ticks_used + ticks == slot.pessimistic_cost)
}

// Whether these ticks bring the idle moment, by ending the last vital job of an overrun.
spec fn Kernel.would_resume(self, ticks: Int, is_done: Bool) -> Bool {
  @overrun is not none and @would_end(ticks, is_done) and every task in 0..@slots.size {
    if @is_ready(task) { @ready_turn()?.job.task == task }
  }
}

// Whether `job` is the running one, with these ticks counted against it.
spec fn Kernel.has_run(self, job: Job, ticks: Int) -> Bool {
  @ready_turn() is some(turn)
    and job.ticks_used == turn.job.ticks_used + ticks
    and job == Job { ..turn.job, ticks_used: job.ticks_used }
}

// What some ticks do to the clock and the pending jobs. Only the running job is charged for them,
// and no other job goes until the idle moment.
spec fn Kernel.follows(self, earlier: Kernel, ticks: Int, is_done: Bool) -> Bool {
  opaque
  resumes = earlier.would_resume(ticks, is_done)
  @now == earlier.now + ticks
    and (if earlier.overrun is not none { (@overrun is none) == resumes })
    and every task in 0..@slots.size {
      if resumes {
        @pending(task) is none
      } else if earlier.ready_turn()?.job.task != task {
        @pending(task) == earlier.pending(task)
      } else if earlier.would_end(ticks, is_done) {
        @pending(task) is none
      } else {
        @pending(task) is some(job) and earlier.has_run(job, ticks)
      }
    }
}

// Whether a task has a job put aside, which is the one that's running.
spec fn Kernel.is_catching_up(self, task: Int) -> Bool {
  @is_spare() and @spare_turn()?.job.task == task
}

// Whether `job` was put aside by `cause`, and has had these ticks only if it's the running one.
spec fn Kernel.has_waited(self, job: Job, cause: Overrun, ticks: Int) -> Bool {
  @backlog.of(job.task) is some(aside)
    and aside.cause == cause
    and job.ticks_used == aside.job.ticks_used + (if @is_catching_up(job.task) { ticks } else { 0 })
    and job == Job { ..aside.job, ticks_used: job.ticks_used }
}

// Whether these ticks bring the idle moment, and a task's suspended job can then be put aside.
spec fn Kernel.would_put_aside(self, task: Int, ticks: Int, is_done: Bool) -> Bool {
  @would_resume(ticks, is_done)
    and @pending(task) is some(job)
    and @slots[task].is_patient
    and @now + ticks < job.deadline
}

// Whether a task's job put aside runs for these ticks, and is then done or has used all its cost.
spec fn Kernel.would_end_aside(self, task: Int, ticks: Int, is_done: Bool) -> Bool {
  @backlog.of(task) is some(aside)
    and @is_catching_up(task)
    and (is_done or aside.job.ticks_used + ticks == @slots[task].usual_cost)
}

// Whether it's shed instead, since its deadline has come after these ticks, and time is then spare.
spec fn Kernel.would_shed_aside(self, task: Int, ticks: Int, is_done: Bool) -> Bool {
  @backlog.of(task) is some(aside)
    and aside.job.deadline <= @now + ticks
    and not @would_end_aside(task, ticks, is_done)
    and every other in 0..@slots.size {
      if @is_ready(other) {
        @ready_turn()?.job.task == other and @would_end(ticks, is_done)
      }
    }
}

// What some ticks do to the jobs put aside.
spec fn Kernel.backlog_follows(self, earlier: Kernel, ticks: Int, is_done: Bool) -> Bool {
  opaque
  every task in 0..@slots.size {
    later = @backlog.of(task)
    if earlier.would_put_aside(task, ticks, is_done) {
      later is some(aside) and earlier.pending(task) == aside.job and earlier.overrun == aside.cause
    } else if earlier.backlog.of(task) is none
        or earlier.would_end_aside(task, ticks, is_done)
        or earlier.would_shed_aside(task, ticks, is_done) {
      later is none
    } else {
      later is some(aside) and earlier.has_waited(aside.job, aside.cause, ticks)
    }
  }
}

// What some ticks do to the facts that a hold depends on.
spec fn Kernel.holds_follow(self, earlier: Kernel, ticks: Int, is_done: Bool) -> Bool {
  opaque
  @spare_at == (if @is_spare() and not earlier.is_spare() { @now } else { earlier.spare_at })
    and every task, slot in earlier.slots {
      carries_on = earlier.ready_turn()?.job.task == task and not earlier.would_end(ticks, is_done)
      @slots.get(task)?.has_delayed_another()
        == if carries_on and ticks > 0 and not slot.is_vital {
          earlier.has_ready_besides(task)
        } else {
          slot.has_delayed_another()
        }
    }
}

// Whether an event really happens at the end of these ticks. So a job is only shed or put aside for
// the overrun that's in force, or the one that put it aside.
spec fn Kernel.is_true_event(self, event: Event, ticks: Int, is_done: Bool) -> Bool {
  opaque
  job = event.job
  has_run = @has_run(job, ticks)
  is_suspended = @pending(job.task) == job and not @slots[job.task].is_vital
  ends_aside = @would_end_aside(job.task, ticks, is_done)
    and @backlog.of(job.task) is some(aside)
    and @has_waited(job, aside.cause, ticks)

  event.at == @now + ticks and match event.what {
    :finished => has_run and is_done
    :caught_up => ends_aside and is_done
    :cut_off => not is_done and (ends_aside or (has_run and @would_end(ticks, is_done)))
    :overran(overrun) => not is_done and overrun.job == job and @is_true_overrun(overrun, ticks)
    :also_overran => has_run and is_done and @would_run_long(ticks)
    :shed(cause) => if is_suspended {
      @overrun == cause
        and @would_resume(ticks, is_done)
        and not @would_put_aside(job.task, ticks, is_done)
    } else {
      @has_waited(job, cause, ticks) and @would_shed_aside(job.task, ticks, is_done)
    }
    :put_aside(cause) =>
      is_suspended and @overrun == cause and @would_put_aside(job.task, ticks, is_done)
    :resumed(cause) => has_run and @overrun == cause and @would_resume(ticks, is_done)
    :withdrawn => false
  }
}

spec fn Kernel.is_true_overrun(self, overrun: Overrun, ticks: Int) -> Bool {
  @overrun is none
    and @would_overrun(ticks)
    and overrun.at == @now + ticks
    and @has_run(overrun.job, ticks)
    and overrun.suspended == routine_jobs(@slots, @usual_queue)
}

// Whether the call hasn't emitted this event yet. Claimed of every event, it says that none is
// repeated.
spec fn is_new_event(event: Event) -> Bool {
  every emit(earlier, _) returned _ { earlier != event }
}

// Whether an event has said that a job ended or was put aside. No two of a task's jobs in a kernel
// have the same deadline.
spec fn has_emitted_fate(job: Job) -> Bool {
  any emit(event, _) returned _ {
    event.job.task == job.task
      and event.job.deadline == job.deadline
      and event.what is not :overran(_) | :also_overran | :resumed(_)
  }
}

// Whether no job that's still put aside has been emitted as shed. If one is shed later in the call,
// that event is then a new one.
spec fn has_shed_none_of(backlog: Backlog) -> Bool {
  every emit(event, _) returned _ {
    if event.what is :shed(_) { backlog.of(event.job.task)?.job != event.job }
  }
}

// No job has vanished, and shedding hasn't started or stopped, without an event that says so.
spec fn Kernel.has_emitted_changes(self, earlier: Kernel) -> Bool {
  (every task in 0..@slots.size {
    if earlier.pending(task) is some(job) { @is_pending(task) or has_emitted_fate(job) }
  })
    and (every task in 0..@slots.size {
      if earlier.backlog.of(task) is some(aside) {
        @backlog.of(task) is not none or has_emitted_fate(aside.job)
      }
    })
    and (@overrun == earlier.overrun or any emit(event, _) returned _ {
      match event.what {
        :overran(overrun) => @overrun == overrun
        :resumed(_) => @overrun is none
        else => false
      }
    })
}

// If these ticks end a vital job that has taken more than its usual cost, a report's log names it.
// The job that started the overrun was named then. A report doesn't keep `finished`, and the line
// for `resumed` names no job.
spec fn Kernel.has_named_long_job(self, ticks: Int, is_done: Bool) -> Bool {
  if @would_end(ticks, is_done) and @would_run_long(ticks) and @ready_turn() is some(turn) {
    any emit(event, _) returned _ {
      is_same_job(event.job, turn.job) and event.what is not :finished | :resumed(_)
    }
  }
}

// Whether `plain` has no patient task, and differs only in that and in having no jobs put aside.
pub spec fn Kernel.is_like(self, plain: Kernel) -> Bool {
  @now == plain.now
    and @overrun == plain.overrun
    and @spare_at == plain.spare_at
    and @slots.size == plain.slots.size
    and every task, slot in @slots {
      other = plain.slots[task]
      other == Slot { ..slot, is_patient: false, job: other.job }
        and plain.pending(task) == @pending(task)
    }
}

// The job to run, unless it's one that was put aside.
pub spec fn Kernel.ordinary_turn(self) -> Turn? {
  if @is_spare() { none } else { @running() }
}
