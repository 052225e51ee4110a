// The terms that the kernel's claims use.

part of kernel

// Whether a task has a job that hasn't ended or been reported as shed.
spec fn Kernel.is_pending(self, task: Int) -> Bool {
  @slots.get(task) is some(slot)
    and (if slot.is_vital { @vital_queue.time_of(task) } else { @usual_queue.time_of(task) })
      is not none
}

// Whether a task has a pending job that isn't suspended.
spec fn Kernel.is_ready(self, task: Int) -> Bool {
  @is_pending(task) and (@slots[task].is_vital or @overrun is none)
}

// When a task's job counts as due: at its virtual deadline, or after an overrun at its real one.
spec fn Kernel.due(self, task: Int) -> Int {
  slot = @slots.get(task) else return 0
  slot.job.released + if @overrun is none { slot.virtual_deadline } else { slot.period }
}

// What a task's job has left of its usual cost, or after an overrun of its pessimistic one.
spec fn Kernel.budget(self, task: Int) -> Int {
  slot = @slots.get(task) else return 0
  (if @overrun is none { slot.usual_cost } else { slot.pessimistic_cost }) - slot.job.ticks_used
}

// The vital queue has only vital jobs, by their real deadlines. Until an overrun, the usual queue
// has every pending job, by its virtual deadline.
spec fn Kernel.is_queued_rightly(self, task: Int) -> Bool {
  slot = @slots.get(task) else return false
  (if @vital_queue.time_of(task) is some(time) { slot.is_vital and time == slot.job.deadline })
    and if @overrun is none {
      match @usual_queue.time_of(task) {
        some(time) => @is_pending(task) and time == @due(task)
        none => not @is_pending(task)
      }
    }
}

// A job has been released, has some budget left, and is due when its task may next release one.
spec fn Kernel.is_under_way(self, task: Int) -> Bool {
  slot = @slots.get(task) else return false
  0 <= slot.job.ticks_used <= @now - slot.job.released
    and @budget(task) > 0
    and slot.job.deadline == slot.job.released + slot.period
    and slot.earliest_release == slot.job.deadline
}

spec fn Slot.is_for(self, task: Task) -> Bool {
  @is_vital == task.is_vital
    and @period == task.period
    and @usual_cost == task.usual_cost
    and @pessimistic_cost == task.pessimistic_cost
}

spec fn Slot.declares_same(self, other: Slot) -> Bool {
  @is_vital == other.is_vital
    and @period == other.period
    and @virtual_deadline == other.virtual_deadline
    and @usual_cost == other.usual_cost
    and @pessimistic_cost == other.pessimistic_cost
}

// Whether these ticks would bring a vital job to its usual cost, with some of its pessimistic cost
// still left.
spec fn Kernel.would_overrun(self, ticks: Int) -> Bool {
  @running() is some(turn)
    and @slots.get(turn.job.task) is some(slot)
    and slot.is_vital
    and turn.job.ticks_used + ticks == slot.usual_cost
    and slot.usual_cost < slot.pessimistic_cost
}
