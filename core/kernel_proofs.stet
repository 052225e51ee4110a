// Lemmas for the kernel's claims.

part of kernel

proof fn count_changes_at(
  slots: [Slot],
  queue: Queue,
  later_slots: [Slot],
  later_queue: Queue,
  task: Int,
) {
  require 0 <= task < slots.size, later_slots.size == slots.size
  require every other in 0..slots.size {
    other == task
      or is_routine_job(slots, queue, other) == is_routine_job(later_slots, later_queue, other)
  }

  claim routine_jobs(slots, queue) - Int(is_routine_job(slots, queue, task))
    == routine_jobs(later_slots, later_queue) - Int(is_routine_job(later_slots, later_queue, task))

  sum_differs_at(
    range_list(0, slots.size),
    task,
    at => Int(is_routine_job(slots, queue, at)),
    at => Int(is_routine_job(later_slots, later_queue, at)),
  )
}

// The count is above 1 exactly when a routine job isn't the only one.
proof fn count_shows_others(slots: [Slot], queue: Queue, task: Int) {
  claim if is_routine_job(slots, queue, task) {
    (routine_jobs(slots, queue) > 1)
      == any other in 0..slots.size { other != task and is_routine_job(slots, queue, other) }
  }

  if is_routine_job(slots, queue, task) {
    sum_differs_at(
      range_list(0, slots.size),
      task,
      at => Int(is_routine_job(slots, queue, at)),
      at => Int(at != task and is_routine_job(slots, queue, at)),
    )
  }
}

proof fn empty_queue_has_no_jobs(slots: [Slot], queue: Queue) {
  require every task in 0..queue.places() { queue.time_of(task) is none }
  claim routine_jobs(slots, queue) == 0
}

proof fn removal_shortens(queue: Queue, later: Queue, task: Int) {
  require later.places() == queue.places()
  require queue.time_of(task) is not none, later.time_of(task) is none
  require every other in 0..queue.places() {
    other == task or later.time_of(other) == queue.time_of(other)
  }

  claim queued_jobs(later) == queued_jobs(queue) - 1

  count_differs_at(
    range_list(0, queue.places()),
    task,
    at => queue.time_of(at) is not none,
    at => later.time_of(at) is not none,
  )
}

proof fn shedding_shortens(backlog: Backlog, later: Backlog, task: Int) {
  require later.places() == backlog.places()
  require backlog.of(task) is not none, later.of(task) is none
  require every other in 0..backlog.places() {
    other == task or later.of(other) == backlog.of(other)
  }

  claim aside_jobs(later) == aside_jobs(backlog) - 1

  count_differs_at(
    range_list(0, backlog.places()),
    task,
    at => backlog.of(at) is not none,
    at => later.of(at) is not none,
  )
}

pub proof fn alike_kernels_agree(kernel: Kernel, plain: Kernel) {
  require kernel.is_like(plain)
  claim plain.ready_turn() == kernel.ready_turn()
  claim routine_jobs(plain.slots, plain.usual_queue)
    == routine_jobs(kernel.slots, kernel.usual_queue)

  prove every task in 0..kernel.slots.size {
    is_routine_job(plain.slots, plain.usual_queue, task)
      == is_routine_job(kernel.slots, kernel.usual_queue, task)
  }
}

// The part of the period that a hold lets off is no more than the part of the cost that was left.
proof fn hold_pays_for_work(slot: Slot, until: Int) {
  spec job = slot.job

  require job.deadline == job.released + slot.period and job.ticks_used <= slot.usual_cost
  require if slot.has_held_up {
    slot.covers(job, slot.held_until) and until >= min(job.deadline, slot.held_until)
  }

  claim if slot.has_held_up {
    (job.deadline - until) * slot.usual_cost <= (slot.usual_cost - job.ticks_used) * slot.period
  }
}
