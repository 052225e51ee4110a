// For test/switch_steps.sh, which counts its instructions. `one_switch COUNT ASIDE 0` stops just
// before a switch with COUNT pending jobs and ASIDE more that are put aside. With 1 in place of 0,
// it makes the switch and chooses the next job.

import kiln { Kernel, Plan, Task }

fn main() {
  [size, aside, switches] = Env.args() else panic("usage: one_switch COUNT ASIDE 0|1")
  count = size.to_int() else panic("COUNT is a number")
  aside_count = aside.to_int() else panic("ASIDE is a number")
  var tasks = List.filled_by(count, at => if at % 2 == 0 {
    Task.vital("vital", period: 4 * count, usual: 1, pessimistic: 2)
  } else {
    Task.routine("routine", period: 4 * count, cost: 1)
  })

  tasks.push(Task.vital("early", period: 4 * count, usual: 1, pessimistic: 2))
  tasks.grow_by(aside_count, Task.routine("patient", period: 4 * count, cost: 1, patient: true))
  var kernel = Kernel(Plan(tasks)), suspended = 0

  // The patient jobs come during an earlier overrun.
  kernel.release(count, _ => {})
  kernel.advance(1, _ => {})
  for task in count + 1..tasks.size {
    kernel.release(task, event => if event.what is not :put_aside(_) {
      panic("it was meant to be put aside")
    })
  }

  kernel.finish(count, number: 0, ticks: 0, _ => {})
  for task in 0..count {
    kernel.release(task, _ => {})
  }

  if switches == "0" { return }

  kernel.advance(1, event => if event.what is :overran(overrun) { suspended = overrun.suspended })
  if suspended != count / 2 or kernel.running()?.budget != 1 {
    panic("the call was meant to switch")
  }
}
