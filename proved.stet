// This file is only here for its claims. It has no "pub module" line, so the package's users can't
// import it.

import ./core/event { Event }
import ./core/kernel { Kernel, report }
import ./core/task { Ticks }

// A kernel that has been made never touches the heap or hangs, unless its caller's log does. The
// claims are here, and not on its methods, so that a caller's log is free to.
pub fn make_every_call(edit kernel: Kernel, task: Size, ticks: Ticks) {
  claim never allocates
  claim never frees
  claim terminates

  kernel.release(task, _ => {})
  kernel.advance(ticks, _ => {})
  kernel.finish(ticks, _ => {})
}

// A caller that keeps to the rules never sees a panic. So the kernel's own checks for a late job
// never fail, and its claims don't hold merely because of them.
pub fn release_any_task(edit kernel: Kernel, task: Size) {
  proved require task < kernel.task_count()
  claim never panics

  kernel.release(task, _ => {})
}

pub fn advance_within_budget(edit kernel: Kernel, ticks: Ticks) {
  proved require ticks <= (kernel.running()?.budget else Int.max_value() - kernel.now)
  claim never panics

  kernel.advance(ticks, _ => {})
}

pub fn finish_within_budget(edit kernel: Kernel, ticks: Ticks) {
  proved require kernel.running() is some(turn) and ticks <= turn.budget
  claim never panics

  kernel.finish(ticks, _ => {})
}

// The kernel's claims are about its calls of `report`, which passes each event on, once and as it
// is.
pub fn hear(event: Event) -> List<Event> {
  claim result == [event]

  var heard = List<Event>()
  report(event, each_event => heard.push(each_event))
  heard
}
