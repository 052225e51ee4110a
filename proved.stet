// This file is only here for its claims. It has no "pub module" line, so the package's users can't
// import it.

import ./core/event { Event }
import ./core/kernel {
  Kernel, alike_kernels_agree, alike_kernels_follow, alike_kernels_switch, emit,
}
import ./core/plan { Plan }
import ./core/task { Ticks }

// A kernel that has been made never touches the heap or hangs, unless its caller's log does. The
// claims are here, and not on its methods, so that a caller's log is free to.
pub fn make_every_call(edit kernel: Kernel, task: Size, number: Int, ticks: Ticks) {
  claim never allocates
  claim never frees
  claim terminates

  kernel.release(task, _ => {})
  kernel.withdraw(task, _ => {})
  kernel.advance(ticks, _ => {})
  kernel.finish(task, number, ticks, _ => {})
}

// A caller that keeps to the rules never sees a panic. So the kernel's own checks for a late job
// never fail, and its claims don't hold merely because of them.
pub fn release_any_task(edit kernel: Kernel, task: Size) {
  proved require task < kernel.task_count()
  claim never panics

  kernel.release(task, _ => {})
}

pub fn withdraw_any_task(edit kernel: Kernel, task: Size) {
  proved require task < kernel.task_count()
  claim never panics

  kernel.withdraw(task, _ => {})
}

pub fn advance_any_ticks(edit kernel: Kernel, ticks: Ticks) {
  proved require if kernel.running() is none { ticks <= Int.max_value() - kernel.now }
  claim never panics

  kernel.advance(ticks, _ => {})
}

pub fn finish_any_job(edit kernel: Kernel, task: Size, number: Int, ticks: Ticks) {
  claim never panics

  kernel.finish(task, number, ticks, _ => {})
}

// The kernel's claims are about its calls of `emit`, which passes each event on, once and as it is.
pub fn hear(event: Event) -> List<Event> {
  claim result == [event]

  var heard = List<Event>()
  emit(event, each_event => heard.push(each_event))
  heard
}

// Catching up costs nobody else anything. Take two kernels whose tasks differ only in that none of
// the second's is patient. They start alike, run the same job while they are, and stay alike.
pub fn start_both(plan: Plan, plain_plan: Plan) -> (Kernel, Kernel) {
  proved require plan.virtual_deadlines == plain_plan.virtual_deadlines
  proved require every at, task in plan.tasks {
    other = plain_plan.tasks[at]
    not other.is_patient
      and other.is_vital == task.is_vital
      and other.period == task.period
      and other.usual_cost == task.usual_cost
      and other.pessimistic_cost == task.pessimistic_cost
  }

  claim result.0.is_like(result.1)

  (Kernel(plan), Kernel(plain_plan))
}

pub proof fn both_run_the_same_job(kernel: Kernel, plain: Kernel) {
  require kernel.is_like(plain)
  claim plain.running() == kernel.ordinary_turn()
}

pub fn release_in_both(edit kernel: Kernel, edit plain: Kernel, task: Size) {
  proved require kernel.is_like(plain)
  claim kernel.is_like(plain)

  _ = kernel.release(task, _ => {}) catch _ {}
  _ = plain.release(task, _ => {}) catch _ {}
}

pub fn withdraw_in_both(edit kernel: Kernel, edit plain: Kernel, task: Size) {
  proved require kernel.is_like(plain)
  claim kernel.is_like(plain)

  _ = kernel.withdraw(task, _ => {}) catch _ {}
  _ = plain.withdraw(task, _ => {}) catch _ {}
}

// While a job put aside runs in one, the other is idle.
pub fn run_both(edit kernel: Kernel, edit plain: Kernel, ticks: Ticks, is_done: Bool) {
  proved require kernel.is_like(plain)
  claim kernel.is_like(plain)

  proof both_run_the_same_job(kernel, plain)
  proof alike_kernels_agree(kernel, plain)
  if is_done {
    job = kernel.running()?.job else return
    kernel.finish(job.task, job.number, ticks, _ => {})
  } else {
    kernel.advance(ticks, _ => {})
  }

  if is_done and plain.running() is some(turn) {
    plain.finish(turn.job.task, turn.job.number, ticks, _ => {})
  } else {
    plain.advance(ticks, _ => {})
  }

  // Without these steps, the proof needs a long search.
  proof alike_kernels_switch(old kernel, old plain, kernel, plain, ticks, is_done)
  proof alike_kernels_follow(old kernel, old plain, kernel, plain, ticks, is_done)
}
