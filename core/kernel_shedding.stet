// What becomes of the routine jobs that an overrun keeps from running.

part of kernel

// Deals with the suspended jobs at the idle moment, and says that routine work resumes. `last` is
// the vital job that has just ended.
inline fn resume_routine_work(
  edit queue: Queue,
  edit backlog: Backlog,
  slots: [Slot],
  last: Job,
  now: Int,
  cause: Overrun,
  log: fn(Event),
) {
  proved require can_shed_from(queue, backlog, slots, now)

  shed_suspended(edit queue, edit backlog, slots, now, cause, log)
  emit(Event { at: now, job: last, what: :resumed(cause) }, log)
}

// Empties the usual queue. Its vital jobs have all ended since the switch.
fn shed_suspended(
  edit queue: Queue,
  edit backlog: Backlog,
  slots: [Slot],
  now: Int,
  cause: Overrun,
  log: fn(Event),
) {
  proved require can_shed_from(queue, backlog, slots, now)
  claim has_shed_none_of(backlog)

  // This follows from the next claim, but it's the form that the proof of `retire` needs.
  claim every emit(event, _) returned _ { event.what is :shed(_) | :put_aside(_) }

  claim before emit(event, _) {
    slots.get(event.job.task) is some(slot)
      and is_routine_job(slots, old queue, event.job.task)
      and event.at == now
      and event.job == slot.job
      and event.what
        == if slot.is_patient and now < slot.job.deadline {
          :put_aside(cause)
        } else {
          :shed(cause)
        }
  }

  claim before emit(event, _) {
    every emit(earlier, _) returned _ { earlier.job.task != event.job.task }
  }

  claim queue.places() == (old queue).places() and backlog.places() == slots.size
  claim every at, slot in slots {
    if is_routine_job(slots, old queue, at) and slot.is_patient and now < slot.job.deadline {
      backlog.of(at) == Aside { job: slot.job, cause }
    } else {
      backlog.of(at) == (old backlog).of(at)
    }
  }

  claim every task in 0..queue.places() { queue.time_of(task) is none }
  claim every at, slot in slots {
    if not slot.is_vital and (old queue).time_of(at) is not none { has_emitted_fate(slot.job) }
  }

  while queue.first() is some(first) {
    decreases queued_jobs(queue)
    invariant every at, slot in slots {
      if is_routine_job(slots, old queue, at)
          and queue.time_of(at) is none
          and slot.is_patient
          and now < slot.job.deadline {
        backlog.of(at) == Aside { job: slot.job, cause }
      } else {
        backlog.of(at) == (old backlog).of(at)
      }
    }

    invariant every task in 0..queue.places() {
      queue.time_of(task) is none or queue.time_of(task) == (old queue).time_of(task)
    }

    invariant every at, slot in slots {
      if not slot.is_vital and (old queue).time_of(at) is not none and queue.time_of(at) is none {
        has_emitted_fate(slot.job)
      }
    }

    invariant every emit(event, _) returned _ { queue.time_of(event.job.task) is none }

    spec fuller = queue
    queue.remove(first.task)
    proof removal_shortens(fuller, queue, first.task)
    slot = slots[first.task]
    if not slot.is_vital {
      shed_or_put_aside(edit backlog, slot.job, slot.is_patient, now, cause, log)
    }
  }
}

// Deals with a routine job that an overrun has kept from running.
fn shed_or_put_aside(
  edit backlog: Backlog,
  job: Job,
  is_patient: Bool,
  now: Int,
  cause: Overrun,
  log: fn(Event),
) {
  proved require job.task < backlog.places() and now >= 0 and job.deadline < Int.max_value()

  if is_patient and now < job.deadline {
    backlog.put(Aside { job, cause })
    emit(Event { at: now, job, what: :put_aside(cause) }, log)
  } else {
    emit(Event { at: now, job, what: :shed(cause) }, log)
  }
}

// Follows the end or the withdrawal of the last pending job. That lifts every hold, and the jobs
// put aside get their turn, unless it's too late.
inline fn start_spare_time(edit spare_at: Int, edit backlog: Backlog, now: Int, log: fn(Event)) {
  spare_at = now
  shed_overdue(edit backlog, now, log)
}

// Sheds the jobs put aside whose deadlines have come. It's for when time is spare.
fn shed_overdue(edit backlog: Backlog, now: Int, log: fn(Event)) {
  claim backlog.places() == (old backlog).places()
  claim every task in 0..backlog.places() {
    if (old backlog).of(task) is some(aside) and aside.job.deadline <= now {
      backlog.of(task) is none and has_emitted_fate(aside.job)
    } else {
      backlog.of(task) == (old backlog).of(task)
    }
  }

  // This follows from the next claim, but it's the form that the proof of `retire` needs.
  claim before emit(event, _) {
    event.what is :shed(_) and (old backlog).of(event.job.task)?.job == event.job
  }

  claim before emit(event, _) {
    (old backlog).of(event.job.task) is some(aside)
      and aside.job.deadline <= now
      and event == Event { at: now, job: aside.job, what: :shed(aside.cause) }
  }

  claim before emit(event, _) {
    every emit(earlier, _) returned _ { is_due_before(earlier.job, event.job) }
  }

  while backlog.first() is some(first) and first.job.deadline <= now {
    decreases aside_jobs(backlog)
    invariant backlog.places() == (old backlog).places()
    invariant every task in 0..backlog.places() {
      backlog.of(task) == (old backlog).of(task)
        or (backlog.of(task) is none
          and (old backlog).of(task) is some(aside)
          and aside.job.deadline <= now
          and has_emitted_fate(aside.job))
    }

    invariant every emit(event, _) returned _ {
      every task in 0..backlog.places() {
        if backlog.of(task) is some(aside) { is_due_before(event.job, aside.job) }
      }
    }

    spec fuller = backlog
    backlog.remove(first.job.task)
    proof shedding_shortens(fuller, backlog, first.job.task)
    emit(Event { at: now, job: first.job, what: :shed(first.cause) }, log)
  }
}
