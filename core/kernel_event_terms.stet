// The terms for claims about the events that a call emits.

part of kernel

// ## Each event is true

// Whether an event really happens at the end of these ticks. So a job is only shed or put aside for
// the overrun that's in force, or the one that put it aside.
spec fn Kernel.is_true_event(self, event: Event, ticks: Int, is_done: Bool) -> Bool {
  opaque
  job = event.job
  has_run = @has_run(job, ticks)
  is_suspended = @pending(job.task) == job and not @slots[job.task].is_vital
  ends_aside = @would_end_aside(job.task, ticks, is_done)
    and @backlog.of(job.task) is some(aside)
    and @has_waited(job, aside.cause, ticks)

  event.at == @now + ticks and match event.what {
    :finished => has_run and is_done
    :caught_up => ends_aside and is_done
    :cut_off => not is_done and (ends_aside or (has_run and @would_end(ticks, is_done)))
    :overran(overrun) => not is_done and overrun.job == job and @is_true_overrun(overrun, ticks)
    :also_overran => has_run and is_done and @would_run_long(ticks)
    :shed(cause) => if is_suspended {
      @overrun == cause
        and @would_resume(ticks, is_done)
        and not @would_put_aside(job.task, ticks, is_done)
    } else {
      @has_waited(job, cause, ticks) and @would_shed_aside(job.task, ticks, is_done)
    }
    :put_aside(cause) =>
      is_suspended and @overrun == cause and @would_put_aside(job.task, ticks, is_done)
    :resumed(cause) => has_run and @overrun == cause and @would_resume(ticks, is_done)
    :withdrawn => false
  }
}

spec fn Kernel.is_true_overrun(self, overrun: Overrun, ticks: Int) -> Bool {
  @overrun is none
    and @would_overrun(ticks)
    and overrun.at == @now + ticks
    and @has_run(overrun.job, ticks)
    and overrun.suspended == routine_jobs(@slots, @usual_queue)
}

// ## None is repeated

// Whether the call hasn't emitted this event yet. Claimed of every event, it says that none is
// repeated.
spec fn is_new_event(event: Event) -> Bool {
  every emit(earlier, _) returned _ { earlier != event }
}

// Whether no job that's still put aside has been emitted as shed. If one is shed later in the call,
// that event is then a new one.
spec fn has_shed_none_of(backlog: Backlog) -> Bool {
  every emit(event, _) returned _ {
    if event.what is :shed(_) { backlog.of(event.job.task)?.job != event.job }
  }
}

// ## None is missing

// Whether an event has said that a job ended or was put aside. No two of a task's jobs in a kernel
// have the same deadline.
spec fn has_emitted_fate(job: Job) -> Bool {
  any emit(event, _) returned _ {
    event.job.task == job.task
      and event.job.deadline == job.deadline
      and event.what is not :overran(_) | :also_overran | :resumed(_)
  }
}

// No job has vanished, and shedding hasn't started or stopped, without an event that says so.
spec fn Kernel.has_emitted_changes(self, earlier: Kernel) -> Bool {
  (every task in 0..@slots.size {
    if earlier.pending(task) is some(job) { @is_pending(task) or has_emitted_fate(job) }
  })
    and (every task in 0..@slots.size {
      if earlier.backlog.of(task) is some(aside) {
        @backlog.of(task) is not none or has_emitted_fate(aside.job)
      }
    })
    and (@overrun == earlier.overrun or any emit(event, _) returned _ {
      match event.what {
        :overran(overrun) => @overrun == overrun
        :resumed(_) => @overrun is none
        else => false
      }
    })
}

// If these ticks end a vital job that has taken more than its usual cost, a report's log names it.
// The job that started the overrun was named then. A report doesn't keep `finished`, and the line
// for `resumed` names no job.
spec fn Kernel.has_named_long_job(self, ticks: Int, is_done: Bool) -> Bool {
  if @would_end(ticks, is_done) and @would_run_long(ticks) and @ready_turn() is some(turn) {
    any emit(event, _) returned _ {
      is_same_job(event.job, turn.job) and event.what is not :finished | :resumed(_)
    }
  }
}
