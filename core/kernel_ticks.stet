// The calls that let time pass, and so the switch and the idle moment.

part of kernel

// Says that some ticks have passed, and that the running job, if there is one, isn't done. If this
// fails, nothing changes.
pub fn Kernel.advance(edit self, ticks: Ticks, log: fn(Event)) fails TurnError {
  claim if fails { self == old self and emit never called }
  claim if (old self).running() is some(turn) and ticks > turn.budget {
    fails :over_budget(budget) and budget == turn.budget
  } else {
    succeeds
  }

  // Shedding starts exactly when a vital job overruns, and stops when the last vital job ends.
  claim if old @overrun is none { (@overrun is not none) == (old self).would_overrun(ticks) }
  claim if old @overrun is none and @overrun is some(overrun) {
    (old self).is_true_overrun(overrun, ticks)
  }

  claim if old @overrun is not none and (old self).running() is not none {
    @overrun == if @vital_queue.is_empty() { none } else { old @overrun }
  }

  claim if succeeds { @follows(old self, ticks, is_done: false) }
  claim if succeeds { @backlog_follows(old self, ticks, is_done: false) }
  claim if succeeds { @holds_follow(old self, ticks, is_done: false) }
  claim before emit(event, _) { (old self).is_true_event(event, ticks, is_done: false) }
  claim before emit(event, _) { is_new_event(event) }
  claim @has_emitted_changes(old self)
  claim if succeeds { (old self).has_named_long_job(ticks, is_done: false) }

  if @running() is some(turn) and ticks > turn.budget { fail :over_budget(turn.budget) }

  turn = @ready_turn() else {
    @spend_spare_time(ticks, is_done: false, log)
    return
  }

  if turn.job.ticks_used + ticks == @slots[turn.job.task].pessimistic_cost {
    @retire(turn, ticks, is_done: false, log)
  } else if @charge(turn, ticks) is some(overrun) {
    emit(Event { at: @now, job: overrun.job, what: :overran(overrun) }, log)
  }
}

// Says that some ticks have passed, and that a task's job with this number was done at the end of
// them. If this fails, nothing changes.
pub fn Kernel.finish(edit self, task: Size, number: Int, ticks: Ticks, log: fn(Event))
    fails TurnError {
  claim if fails { self == old self and emit never called }
  claim if (old self).running() is some(turn)
      and turn.job.task == task
      and turn.job.number == number {
    if ticks > turn.budget {
      fails :over_budget(budget) and budget == turn.budget
    } else {
      succeeds
    }
  } else {
    fails :wrong_job
  }

  claim before emit(event, _) {
    if event.what is :finished | :caught_up {
      event.job.task == task and event.job.number == number
    }
  }

  // Finishing a job never starts shedding, and stops it if that was the last vital job.
  claim @overrun == if @vital_queue.is_empty() { none } else { old @overrun }

  claim if succeeds { @follows(old self, ticks, is_done: true) }
  claim if succeeds { @backlog_follows(old self, ticks, is_done: true) }
  claim if succeeds { @holds_follow(old self, ticks, is_done: true) }
  claim before emit(event, _) { (old self).is_true_event(event, ticks, is_done: true) }
  claim before emit(event, _) { is_new_event(event) }
  claim @has_emitted_changes(old self)
  claim if succeeds { (old self).has_named_long_job(ticks, is_done: true) }

  turn = @running() else fail :wrong_job
  if turn.job.task != task or turn.job.number != number { fail :wrong_job }
  if ticks > turn.budget { fail :over_budget(turn.budget) }

  if @ready_turn() is not none {
    @retire(turn, ticks, is_done: true, log)
  } else {
    @spend_spare_time(ticks, is_done: true, log)
  }
}

// Counts some ticks against the first job that's been put aside, if there is one.
fn Kernel.spend_spare_time(edit self, ticks: Ticks, is_done: Bool, log: fn(Event)) {
  proved require @is_spare()
  proved require if @spare_turn() is some(turn) { ticks <= turn.budget } else { not is_done }
  claim @overrun is none
  claim @follows(old self, ticks, is_done)
  claim @backlog_follows(old self, ticks, is_done)
  claim @holds_follow(old self, ticks, is_done)
  claim before emit(event, _) { (old self).is_true_event(event, ticks, is_done) }
  claim before emit(event, _) { is_new_event(event) }
  claim @has_emitted_changes(old self)

  @now += ticks
  proof idle_is_safe(@workload())
  first = @backlog.first() else return
  job = Job { ..first.job, ticks_used: first.job.ticks_used + ticks }
  if is_done or job.ticks_used == @slots[job.task].usual_cost {
    @backlog.remove(job.task)
    emit(Event { at: @now, job, what: if is_done { :caught_up } else { :cut_off } }, log)
  } else {
    @backlog.put(Aside { job, cause: first.cause })
  }

  shed_overdue(edit @backlog, @now, log)
}

// Counts some ticks against a job that carries on, and makes the switch if it has overrun.
fn Kernel.charge(edit self, turn: Turn, ticks: Ticks) -> Overrun? {
  proved require @ready_turn() == turn and ticks <= turn.budget
  proved require turn.job.ticks_used + ticks < @slots[turn.job.task].pessimistic_cost

  claim @follows(old self, ticks, is_done: false)
  claim @backlog_follows(old self, ticks, is_done: false)
  claim @holds_follow(old self, ticks, is_done: false)
  claim match result {
    none =>
      @overrun == old @overrun and not (old @overrun is none and (old self).would_overrun(ticks))
    some(overrun) => @overrun == overrun and (old self).is_true_overrun(overrun, ticks)
  }

  // This has to take constant time, so it has no loop, changes no queue and stays off the heap.
  // The scripts in test/ time it and count its instructions.
  claim @usual_queue == old @usual_queue and @vital_queue == old @vital_queue
  claim @backlog == old @backlog
  claim every at, slot in old @slots { turn.job.task == at or @slots.get(at) == slot }
  claim never allocates
  claim never frees

  @now += ticks
  proof count_shows_others(@slots, @usual_queue, turn.job.task)
  edit slot = @slots[turn.job.task]
  slot.job.ticks_used += ticks
  if not slot.is_vital and ticks > 0 {
    slot.pacing.note_run(is_another_waiting: @routine_count > 1 or not @vital_queue.is_empty())
  }

  proof count_changes_at(old @slots, old @usual_queue, @slots, @usual_queue, turn.job.task)
  spec charged = @workload()
  proof running_is_safe((old self).workload(), charged, turn.job.task, ticks)
  proof jobs_are_in_time(charged)
  if ticks < turn.budget { return none }

  // This is the whole switch. From here on, `running` reads the vital queue.
  overrun = Overrun { at: @now, job: slot.job, suspended: @routine_count }
  @overrun = overrun
  proof switch_is_safe(charged, @workload())
  proof jobs_are_in_time(@workload())
  overrun
}

// Ends the running job after some last ticks. That may bring the idle moment, or leave time spare.
// The kernel's claims don't hold between those steps, so each is given just the fields it needs.
// They're `inline`, since this takes three times as long to prove otherwise.
fn Kernel.retire(edit self, turn: Turn, ticks: Ticks, is_done: Bool, log: fn(Event)) {
  proved require @ready_turn() == turn and ticks <= turn.budget
  proved require is_done or turn.job.ticks_used + ticks == @slots[turn.job.task].pessimistic_cost
  claim @overrun == if @vital_queue.is_empty() { none } else { old @overrun }
  claim @follows(old self, ticks, is_done)
  claim @backlog_follows(old self, ticks, is_done)
  claim @holds_follow(old self, ticks, is_done)
  claim before emit(event, _) { (old self).is_true_event(event, ticks, is_done) }
  claim before emit(event, _) { is_new_event(event) }
  claim @has_emitted_changes(old self)
  claim (old self).has_named_long_job(ticks, is_done)

  task = turn.job.task
  @now += ticks
  @slots[task].job.ticks_used += ticks
  job = @slots[task].job
  if @now > job.deadline { panic("a job in an accepted set missed its deadline") }
  if @slots[task].is_vital { @vital_queue.remove(task) } else { @routine_count -= 1 }
  if @overrun is none { @usual_queue.remove(task) }
  proof count_changes_at(old @slots, old @usual_queue, @slots, @usual_queue, task)
  proof running_is_safe((old self).workload(), @workload(), task, ticks)
  proof jobs_are_in_time(@workload())
  emit_end(@slots[task], @now, is_done, @overrun, log)

  if @overrun is some(cause) and @vital_queue.is_empty() {
    // This says which events have come so far, so that `is_new_event` needs no long search.
    prove every emit(event, _) returned _ { event.what is :finished | :cut_off | :also_overran }
    resume_routine_work(edit @usual_queue, edit @backlog, @slots, job, @now, cause, log)
    @routine_count = 0
    @overrun = none
    proof empty_queue_has_no_jobs(@slots, @usual_queue)
    prove every at in 0..@slots.size { not @is_ready(at) }
    proof idle_is_safe(@workload())
  }

  if @overrun is none and @usual_queue.is_empty() {
    prove has_shed_none_of(@backlog)
    start_spare_time(edit @spare_at, edit @backlog, @now, log)
    proof idle_is_safe(@workload())
  }
}

// Says how a slot's job has ended.
inline fn emit_end(slot: Slot, now: Int, is_done: Bool, overrun: Overrun?, log: fn(Event)) {
  emit(Event { at: now, job: slot.job, what: if is_done { :finished } else { :cut_off } }, log)
  if is_done and overrun is some(cause) and slot.has_also_overrun(cause) {
    emit(Event { at: now, job: slot.job, what: :also_overran }, log)
  }
}

// Whether the slot's job has taken more than its usual cost, though another started the overrun.
fn Slot.has_also_overrun(self, cause: Overrun) -> Bool {
  has_started_it = cause.job.task == @job.task and cause.job.number == @job.number
  @job.ticks_used > @usual_cost and not has_started_it
}
