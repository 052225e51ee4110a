// The calls that release a job and withdraw one. No time passes in them.

part of kernel

// Releases a task's next job now, and returns it. If that fails, nothing changes.
pub fn Kernel.release(edit self, task: Size, log: fn(Event)) -> ignorable Job fails ReleaseError {
  require task < @slots.size
  claim if fails { self == old self and emit never called }
  claim @overrun == old @overrun and @spare_at == old @spare_at

  // Any job that the task had put aside is shed first. Then the new one is shed or put aside,
  // exactly when it's routine and an overrun is in force.
  spec last = (old @backlog).of(task)
  claim if succeeds {
    emit.calls.size
      == Int(last is not none) + Int(@overrun is not none and not @slots[task].is_vital)
  }

  claim before emit(event, _) {
    if last is some(aside) and emit never called {
      event.job == aside.job and event.what == :shed(aside.cause) and aside.job.deadline <= event.at
    } else {
      old @overrun is some(cause)
        and event.at < event.job.deadline
        and event.what
          == if (old @slots)[task].is_patient { :put_aside(cause) } else { :shed(cause) }
    }
  }

  claim if succeeds {
    every emit(event, _) returned _ {
      event.at == @now and (event.job == result or event.job == last?.job)
    }
  }

  claim every at in 0..@slots.size {
    if fails or at != task {
      @backlog.of(at) == (old @backlog).of(at)
    } else if @slots[task].is_patient and @overrun is some(cause) {
      @backlog.of(at) == Aside { job: result, cause }
    } else {
      @backlog.of(at) is none
    }
  }

  // A task's jobs are at least a period apart, unless one is withdrawn, and each is due a period
  // after its release.
  claim fails == (old @now < (old self).may_release_at(task) or old @now > max_ticks)
  claim if old @now < (old self).may_release_at(task) {
    fails :too_soon(tick) | :after_withdrawal(tick) and tick == (old self).may_release_at(task)
  } else {
    succeeds or fails :clock_ran_out
  }

  // A refusal blames the period only if it names the tick at which that ends, and a withdrawal only
  // if it names an earlier one.
  claim if fails :too_soon(earliest) { earliest == @slots[task].period_end() }
  claim if fails :after_withdrawal(latest) { latest < @slots[task].period_end() }

  claim if succeeds {
    result.task == task
      and result.released == @now
      and result.deadline == @now + @slots[task].period
      and result.ticks_used == 0
      and @slots[task].period_end() == result.deadline
      and @slots[task].earliest_release == result.deadline
      and @slots[task].held_until == 0
      and not @slots[task].has_held_up
  }

  // A task's jobs are numbered in order, whether or not they're shed.
  claim if succeeds {
    result.number == (old @slots)[task].release_count
      and @slots[task].release_count == result.number + 1
  }

  claim every at, slot in old @slots { at == task or @slots.get(at) == slot }

  // The job is pending unless it was shed or put aside, and it displaces no other.
  claim @now == old @now
  claim every at in 0..@slots.size {
    if succeeds and at == task and (@slots[task].is_vital or @overrun is none) {
      @pending(at) == result and (old self).pending(at) is none
    } else {
      @pending(at) == (old self).pending(at)
    }
  }

  next_release = @next_release(task)
  if @now < next_release {
    if next_release < @slots[task].job.deadline { fail :after_withdrawal(next_release) }
    fail :too_soon(next_release)
  }

  if @now > max_ticks { fail :clock_ran_out }

  edit slot = @slots[task]
  deadline = @now + slot.period
  job = Job { task, number: slot.release_count, released: @now, deadline, ticks_used: 0 }
  slot.release_count += 1
  slot.earliest_release = deadline
  slot.has_held_up = false
  slot.held_until = 0

  // The task's last job is due by now, so it's too late for that one to catch up.
  if slot.is_patient and @backlog.remove(task) is some(aside) {
    emit(Event { at: @now, job: aside.job, what: :shed(aside.cause) }, log)
  }

  // The slot's own job is left alone, as it may be a suspended one that's still to be shed.
  if not slot.is_vital and @overrun is some(cause) {
    shed_or_put_aside(edit @backlog, job, slot.is_patient, @now, cause, log)
    proof count_changes_at(old @slots, old @usual_queue, @slots, @usual_queue, task)
    prove @workload() == (old self).workload()
    return job
  }

  is_pending = if slot.is_vital { @vital_queue.has(task) } else { @usual_queue.has(task) }
  if is_pending { panic("a job in an accepted set outlasted its period") }

  slot.job = job
  if slot.is_vital { @vital_queue.put(task, deadline) } else { @routine_count += 1 }
  if @overrun is none { @usual_queue.put(task, @now + slot.virtual_deadline) }
  proof count_changes_at(old @slots, old @usual_queue, @slots, @usual_queue, task)
  proof release_is_safe((old self).workload(), @workload(), task)
  proof jobs_are_in_time(@workload())
  job
}

// The first tick at which a task may release a job, as things stand. An overrun lifts a hold, since
// a routine job that's released then takes no time from another.
fn Kernel.next_release(self, task: Size) -> Int {
  slot = @slots[task]
  is_held = slot.earliest_release < slot.held_until
    and @spare_at < slot.earliest_release
    and @overrun is none
  if is_held { slot.held_until } else { slot.earliest_release }
}

// Ends a routine task's pending job now, and returns it. The task needn't wait out the period, but
// it's held for a part of it if the job has held up another. If this fails, nothing changes.
pub fn Kernel.withdraw(edit self, task: Size, log: fn(Event)) -> ignorable Job fails WithdrawError {
  require task < @slots.size
  claim if fails { self == old self and emit never called }
  claim if (old @slots)[task].is_vital {
    fails :vital
  } else if old @overrun is not none {
    fails :suspended
  } else if (old self).pending(task) is none {
    fails :no_job
  } else {
    succeeds and (old self).pending(task) == result
  }

  // The job is gone, so it can get no more ticks, and no other pending job is touched.
  claim @now == old @now and @overrun == old @overrun
  claim if succeeds { @pending(task) is none and @backlog.of(task) is none }
  claim every at, slot in old @slots {
    at == task or (@slots.get(at) == slot and @pending(at) == (old self).pending(at))
  }

  // If that leaves time spare, the jobs put aside whose deadlines have come are shed.
  claim every at in 0..@slots.size {
    earlier = (old @backlog).of(at)
    is_overdue = @is_spare() and earlier is some(aside) and aside.job.deadline <= @now
    @backlog.of(at) == if is_overdue { none } else { earlier }
  }

  // The withdrawal is emitted first, and then just those jobs, each once.
  claim if succeeds { has_emitted_fate(result) }
  claim @has_emitted_changes(old self)
  claim before emit(event, _) {
    event.at == old @now
      and if emit never called {
        event.what is :withdrawn and (old self).pending(task) == event.job
      } else {
        (old @backlog).of(event.job.task) is some(aside)
          and event.job == aside.job
          and event.what == :shed(aside.cause)
          and aside.job.deadline <= event.at
          and not (old self).has_ready_besides(task)
      }
  }

  claim before emit(event, _) { is_new_event(event) }

  // The task may release from the tick after the job's release, unless the job has held up another.
  claim if succeeds {
    slot = @slots[task]
    slot.earliest_release == result.released + 1
      and slot.has_held_up == (old @slots)[task].has_held_up
      and @spare_at == (if @is_spare() { @now } else { old @spare_at })
      and if slot.has_held_up {
        slot.covers(result, slot.held_until) and not slot.covers(result, slot.held_until - 1)
      } else {
        slot.held_until == 0
      }
  }

  // So a job that did no work leaves no hold, nor does one that leaves time spare, and no
  // withdrawal makes a task wait longer than it would have.
  claim if succeeds {
    @may_release_at(task) <= result.deadline
      and if result.ticks_used == 0 or @is_spare() { @may_release_at(task) == result.released + 1 }
  }

  edit slot = @slots[task]
  if slot.is_vital { fail :vital }
  if @overrun is not none { fail :suspended }
  if not @usual_queue.has(task) { fail :no_job }

  job = slot.job
  slot.earliest_release = job.released + 1
  if slot.has_held_up { slot.held_until = slot.end_of_hold() }
  @usual_queue.remove(task)
  @routine_count -= 1
  proof count_changes_at(old @slots, old @usual_queue, @slots, @usual_queue, task)
  proof hold_pays_for_work(@slots[task], @quiet_until(task))
  proof withdrawal_is_safe((old self).workload(), @workload(), task)
  emit(Event { at: @now, job, what: :withdrawn }, log)
  if @usual_queue.is_empty() {
    @spare_at = @now
    proof idle_is_safe(@workload())
    shed_overdue(edit @backlog, @now, log)
  }

  job
}

// The first tick by which as much of the period has passed as the job has used of its cost. Were
// the task to release sooner, it would take more of the processor than its set was accepted with.
fn Slot.end_of_hold(self) -> Int {
  proved require 0 <= @job.ticks_used < @usual_cost
  claim @covers(@job, result) and not @covers(@job, result - 1)
  claim result <= @job.released + @period

  wait = @period.mul_div(@job.ticks_used, @usual_cost, :ceiling)
  @job.released + (wait else panic("a job is within its cost"))
}
