// Lemmas for the kernel's claims.

part of kernel

proof fn count_changes_at(
  slots: [Slot],
  queue: Queue,
  later_slots: [Slot],
  later_queue: Queue,
  task: Int,
) {
  require 0 <= task < slots.size, later_slots.size == slots.size
  require every other in 0..slots.size {
    other == task
      or is_routine_job(slots, queue, other) == is_routine_job(later_slots, later_queue, other)
  }

  claim routine_jobs(slots, queue) - Int(is_routine_job(slots, queue, task))
    == routine_jobs(later_slots, later_queue) - Int(is_routine_job(later_slots, later_queue, task))

  sum_differs_at(
    range_list(0, slots.size),
    task,
    at => Int(is_routine_job(slots, queue, at)),
    at => Int(is_routine_job(later_slots, later_queue, at)),
  )
}

// The count is above 1 exactly when a routine job isn't the only one.
proof fn count_shows_others(slots: [Slot], queue: Queue, task: Int) {
  claim if is_routine_job(slots, queue, task) {
    (routine_jobs(slots, queue) > 1)
      == any other in 0..slots.size { other != task and is_routine_job(slots, queue, other) }
  }

  if is_routine_job(slots, queue, task) {
    sum_differs_at(
      range_list(0, slots.size),
      task,
      at => Int(is_routine_job(slots, queue, at)),
      at => Int(at != task and is_routine_job(slots, queue, at)),
    )
  }
}

proof fn empty_queue_has_no_jobs(slots: [Slot], queue: Queue) {
  require every task in 0..queue.places() { queue.time_of(task) is none }
  claim routine_jobs(slots, queue) == 0
}

proof fn removal_shortens(queue: Queue, later: Queue, task: Int) {
  require later.places() == queue.places()
  require queue.time_of(task) is not none, later.time_of(task) is none
  require every other in 0..queue.places() {
    other == task or later.time_of(other) == queue.time_of(other)
  }

  claim queued_jobs(later) == queued_jobs(queue) - 1

  count_differs_at(
    range_list(0, queue.places()),
    task,
    at => queue.time_of(at) is not none,
    at => later.time_of(at) is not none,
  )
}

proof fn shedding_shortens(backlog: Backlog, later: Backlog, task: Int) {
  require later.places() == backlog.places()
  require backlog.of(task) is not none, later.of(task) is none
  require every other in 0..backlog.places() {
    other == task or later.of(other) == backlog.of(other)
  }

  claim aside_jobs(later) == aside_jobs(backlog) - 1

  count_differs_at(
    range_list(0, backlog.places()),
    task,
    at => backlog.of(at) is not none,
    at => later.of(at) is not none,
  )
}

pub proof fn alike_kernels_agree(kernel: Kernel, plain: Kernel) {
  require kernel.is_like(plain)
  claim plain.ready_turn() == kernel.ready_turn()
  claim routine_jobs(plain.slots, plain.usual_queue)
    == routine_jobs(kernel.slots, kernel.usual_queue)

  prove every task in 0..kernel.slots.size {
    is_routine_job(plain.slots, plain.usual_queue, task)
      == is_routine_job(kernel.slots, kernel.usual_queue, task)
  }
}

// The part of the period that a hold lets off is no more than the part of the cost that was left.
proof fn hold_pays_for_work(slot: Slot, until: Int) {
  spec job = slot.job

  require job.deadline == job.released + slot.period and job.ticks_used <= slot.usual_cost
  require if slot.pacing.latest_job is :withdrawn_owing(paid_at) {
    slot.covers(job, paid_at) and until >= min(job.deadline, paid_at)
  }

  claim if slot.pacing.latest_job is :withdrawn_owing(_) {
    (job.deadline - until) * slot.usual_cost <= (slot.usual_cost - job.ticks_used) * slot.period
  }
}

// After the same ticks, two kernels that were alike have the same jobs, and so the same holds.
pub proof fn alike_kernels_follow(
  kernel: Kernel,
  plain: Kernel,
  later: Kernel,
  later_plain: Kernel,
  ticks: Int,
  is_done: Bool,
) {
  spec plain_is_done = is_done and not plain.is_spare()

  require kernel.is_like(plain), later.overrun == later_plain.overrun
  require later.slots.size == kernel.slots.size, later_plain.slots.size == plain.slots.size
  require later.follows(kernel, ticks, is_done), later.holds_follow(kernel, ticks, is_done)
  require later_plain.follows(plain, ticks, plain_is_done)
  require later_plain.holds_follow(plain, ticks, plain_is_done)
  require every task, slot in later.slots { slot.is_vital == later_plain.slots[task].is_vital }

  claim every task in 0..later.slots.size { later.pending(task) == later_plain.pending(task) }
  claim later.spare_at == later_plain.spare_at
  claim every task, slot in later.slots {
    slot.has_delayed_another() == later_plain.slots[task].has_delayed_another()
  }

  alike_kernels_agree(kernel, plain)
  prove every task in 0..kernel.slots.size { kernel.is_ready(task) == plain.is_ready(task) }

  // The same jobs are left in both.
  prove every task in 0..later.slots.size { later.pending(task) == later_plain.pending(task) }

  // And so the same ones are ready.
  prove every task in 0..later.slots.size { later.is_ready(task) == later_plain.is_ready(task) }
  if kernel.ready_turn() is some(turn) {
    prove kernel.has_ready_besides(turn.job.task) == plain.has_ready_besides(turn.job.task)

    // The running job ends in both or in neither.
    prove kernel.would_end(ticks, is_done) == plain.would_end(ticks, plain_is_done)
  }
}

// The same ticks start an overrun in two kernels that were alike, and leave a vital job in both or
// in neither.
pub proof fn alike_kernels_switch(
  kernel: Kernel,
  plain: Kernel,
  later: Kernel,
  later_plain: Kernel,
  ticks: Int,
  is_done: Bool,
) {
  require kernel.is_like(plain)
  require later.slots.size == kernel.slots.size, later_plain.slots.size == plain.slots.size
  require later.follows(kernel, ticks, is_done)
  require later_plain.follows(plain, ticks, is_done and not plain.is_spare())
  require every task, slot in later.slots {
    slot.is_vital == kernel.slots[task].is_vital
      and slot.is_vital == later_plain.slots[task].is_vital
  }

  claim later.vital_queue.is_empty() == later_plain.vital_queue.is_empty()
  claim kernel.would_overrun(ticks) == plain.would_overrun(ticks)

  alike_kernels_agree(kernel, plain)
  prove every task in 0..later.slots.size {
    later.vital_queue.has(task) == later_plain.vital_queue.has(task)
  }
}
