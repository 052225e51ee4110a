// For test/switch_steps.sh, which counts its instructions. `one_switch COUNT 0` stops just before a
// switch with COUNT pending jobs, and `one_switch COUNT 1` makes it and chooses the next job.

import kiln { Kernel, Plan, Task }

fn main() {
  [size, switches] = Env.args() else panic("usage: one_switch COUNT 0|1")
  count = size.to_int() else panic("COUNT is a number")
  plan = Plan(List.filled_by(count, at => if at % 2 == 0 {
    Task.vital("vital", period: 4 * count, usual: 1, pessimistic: 2)
  } else {
    Task.routine("routine", period: 4 * count, cost: 1)
  }))

  var kernel = Kernel(plan), suspended = 0
  for task in 0..count {
    kernel.release(task, _ => {})
  }

  if switches == "0" { return }

  kernel.advance(1, event => if event.what is :overran(overrun) { suspended = overrun.suspended })
  if suspended != count / 2 or kernel.running()?.budget != 1 {
    panic("the call was meant to switch")
  }
}
