// This file is only here for its claims. It has no "pub module" line, so the package's users can't
// import it.

import ./core/kernel { Kernel }
import ./core/task { Ticks }

// A kernel that has been made never touches the heap, unless its caller's log does. The claims are
// here, and not on its methods, so that a caller's log is free to.
pub fn make_every_call(edit kernel: Kernel, task: Size, ticks: Ticks) {
  claim never allocates
  claim never frees

  kernel.release(task, _ => {})
  kernel.advance(ticks, _ => {})
  kernel.finish(ticks, _ => {})
}
