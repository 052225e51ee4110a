// The calls that release a job and withdraw one. No time passes in them.

part of kernel

// Releases a task's next job now, and returns it. If that fails, nothing changes.
pub fn Kernel.release(edit self, task: Size, log: fn(Event)) -> ignorable Job fails ReleaseError {
  require task < @slots.size
  claim if fails { self == old self and emit never called }
  claim @overrun == old @overrun and @spare_at == old @spare_at

  // Any job that the task had put aside is shed first. Then the new one is shed or put aside,
  // exactly when it's routine and an overrun is in force.
  spec last = (old @backlog).of(task)
  claim if succeeds {
    emit.calls.size
      == Int(last is not none) + Int(@overrun is not none and not @slots[task].is_vital)
  }

  claim before emit(event, _) {
    if last is some(aside) and emit never called {
      event.job == aside.job and event.what == :shed(aside.cause) and aside.job.deadline <= event.at
    } else {
      old @overrun is some(cause)
        and event.at < event.job.deadline
        and event.what
          == if (old @slots)[task].is_patient { :put_aside(cause) } else { :shed(cause) }
    }
  }

  claim if succeeds {
    every emit(event, _) returned _ {
      event.at == @now and (event.job == result or event.job == last?.job)
    }
  }

  claim every at in 0..@slots.size {
    if fails or at != task {
      @backlog.of(at) == (old @backlog).of(at)
    } else if @slots[task].is_patient and @overrun is some(cause) {
      @backlog.of(at) == Aside { job: result, cause }
    } else {
      @backlog.of(at) is none
    }
  }

  // A task's jobs are at least a period apart, unless one is withdrawn, and each is due a period
  // after its release.
  claim fails == (old @now < (old self).may_release_at(task) or old @now > max_ticks)
  claim if old @now < (old self).may_release_at(task) {
    fails :too_soon(tick) | :after_withdrawal(tick) and tick == (old self).may_release_at(task)
  } else {
    succeeds or fails :clock_ran_out
  }

  // A refusal blames the period only if it names the tick at which that ends, and a withdrawal only
  // if it names an earlier one.
  claim if fails :too_soon(earliest) { earliest == @slots[task].pacing.period_end }
  claim if fails :after_withdrawal(latest) { latest < @slots[task].pacing.period_end }

  claim if succeeds {
    result.task == task
      and result.released == @now
      and result.deadline == @now + @slots[task].period
      and result.ticks_used == 0
      and @slots[task].pacing == Pacing { period_end: result.deadline }
  }

  // A task's jobs are numbered in order, whether or not they're shed.
  claim if succeeds {
    result.number == (old @slots)[task].release_count
      and @slots[task].release_count == result.number + 1
  }

  claim every at, slot in old @slots { at == task or @slots.get(at) == slot }

  // The job is pending unless it was shed or put aside, and it displaces no other.
  claim @now == old @now
  claim every at in 0..@slots.size {
    if succeeds and at == task and (@slots[task].is_vital or @overrun is none) {
      @pending(at) == result and (old self).pending(at) is none
    } else {
      @pending(at) == (old self).pending(at)
    }
  }

  if @release_refusal(task) is some(refusal) { fail refusal }

  edit slot = @slots[task]
  deadline = @now + slot.period
  job = Job { task, number: slot.release_count, released: @now, deadline, ticks_used: 0 }
  slot.release_count += 1
  slot.pacing = Pacing { period_end: deadline }

  // The task's last job is due by now, so it's too late for that one to catch up.
  if slot.is_patient and @backlog.remove(task) is some(aside) {
    emit(Event { at: @now, job: aside.job, what: :shed(aside.cause) }, log)
  }

  // The slot's own job is left alone, as it may be a suspended one that's still to be shed.
  if not slot.is_vital and @overrun is some(cause) {
    shed_or_put_aside(edit @backlog, job, slot.is_patient, @now, cause, log)
    proof count_changes_at(old @slots, old @usual_queue, @slots, @usual_queue, task)
    prove @workload() == (old self).workload()
    return job
  }

  is_pending = if slot.is_vital { @vital_queue.has(task) } else { @usual_queue.has(task) }
  if is_pending { panic("a job in an accepted set outlasted its period") }

  slot.job = job
  if slot.is_vital { @vital_queue.put(task, deadline) } else { @routine_count += 1 }
  if @overrun is none { @usual_queue.put(task, @now + slot.virtual_deadline) }
  proof count_changes_at(old @slots, old @usual_queue, @slots, @usual_queue, task)
  proof release_is_safe((old self).workload(), @workload(), task)
  proof jobs_are_in_time(@workload())
  job
}

// Ends a routine task's pending job now, and returns it. The task needn't wait out the period, but
// it's held for a part of it if the job has delayed another. If this fails, nothing changes.
pub fn Kernel.withdraw(edit self, task: Size, log: fn(Event)) -> ignorable Job fails WithdrawError {
  require task < @slots.size
  claim if fails { self == old self and emit never called }
  claim if (old @slots)[task].is_vital {
    fails :vital
  } else if old @overrun is not none {
    fails :suspended
  } else if (old self).pending(task) is none {
    fails :no_job
  } else {
    succeeds and (old self).pending(task) == result
  }

  // The job is gone, so it can get no more ticks, and no other pending job is touched.
  claim @now == old @now and @overrun == old @overrun
  claim if succeeds { @pending(task) is none and @backlog.of(task) is none }
  claim every at, slot in old @slots {
    at == task or (@slots.get(at) == slot and @pending(at) == (old self).pending(at))
  }

  // If that leaves time spare, the jobs put aside whose deadlines have come are shed.
  claim every at in 0..@slots.size {
    earlier = (old @backlog).of(at)
    is_overdue = @is_spare() and earlier is some(aside) and aside.job.deadline <= @now
    @backlog.of(at) == if is_overdue { none } else { earlier }
  }

  // The withdrawal is emitted first, and then just those jobs, each once.
  claim if succeeds { has_emitted_fate(result) }
  claim @has_emitted_changes(old self)
  claim before emit(event, _) {
    event.at == old @now
      and if emit never called {
        event.what is :withdrawn and (old self).pending(task) == event.job
      } else {
        (old @backlog).of(event.job.task) is some(aside)
          and event.job == aside.job
          and event.what == :shed(aside.cause)
          and aside.job.deadline <= event.at
          and not (old self).has_ready_besides(task)
      }
  }

  claim before emit(event, _) { is_new_event(event) }

  // The task may release from the tick after the job's release, unless the job has delayed another.
  claim if succeeds {
    slot = @slots[task]
    slot.latest_release() == result.released
      and @spare_at == (if @is_spare() { @now } else { old @spare_at })
      and if (old @slots)[task].has_delayed_another() {
        slot.pacing.latest_job is :withdrawn_owing(paid_at)
          and slot.covers(result, paid_at)
          and not slot.covers(result, paid_at - 1)
      } else {
        slot.pacing.latest_job is :withdrawn
      }
  }

  // So a job that did no work leaves no hold, nor does one that leaves time spare, and no
  // withdrawal makes a task wait longer than it would have.
  claim if succeeds {
    @may_release_at(task) <= result.deadline
      and if result.ticks_used == 0 or @is_spare() { @may_release_at(task) == result.released + 1 }
  }

  edit slot = @slots[task]
  if slot.is_vital { fail :vital }
  if @overrun is not none { fail :suspended }
  if not @usual_queue.has(task) { fail :no_job }

  job = slot.job
  slot.note_withdrawal()
  @usual_queue.remove(task)
  @routine_count -= 1
  proof count_changes_at(old @slots, old @usual_queue, @slots, @usual_queue, task)
  proof hold_pays_for_work(@slots[task], @quiet_until(task))
  proof withdrawal_is_safe((old self).workload(), @workload(), task)
  emit(Event { at: @now, job, what: :withdrawn }, log)
  if @usual_queue.is_empty() {
    start_spare_time(edit @spare_at, edit @backlog, @now, log)
    proof idle_is_safe(@workload())
  }

  job
}
