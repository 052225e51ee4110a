// Fails if the switch takes longer when there are more tasks and jobs. No claim says so, since this
// toolchain can't prove a limit on a call's steps.
//
// A loop that counts the large set's jobs takes over a millisecond, and a switch takes about a
// microsecond. Only the fastest round counts, so a busy machine doesn't fail the test.

import kiln { Kernel, Plan, Task }

const few = 4
const many = 200_000
const rounds = 15

// This covers the large set's cache misses, even on a slow machine.
const allowance = 20us

// Every other task is vital.
fn plan_of(count: Size) -> Plan {
  period = 4 * count
  Plan(List.filled_by(count, at => if at % 2 == 0 {
    Task.vital("vital", period, usual: 1, pessimistic: 2)
  } else {
    Task.routine("routine", period, cost: 1)
  }))
}

// Times the call that switches and the choice of the next job, so that work can't hide in either.
fn time_switch(edit kernel: Kernel, routine_jobs: Int) -> Duration {
  var suspended = 0
  start = Clock.monotonic()
  kernel.advance(1, event => if event.what is :overran(overrun) { suspended = overrun.suspended })
  turn = kernel.running()
  time = Clock.monotonic() - start
  if suspended != routine_jobs or turn?.budget != 1 { panic("the call was meant to switch") }
  time
}

// In each round, every job is pending when the first one overruns.
fn fastest_switch(count: Size) -> Duration {
  plan = plan_of(count)
  var kernel = Kernel(plan), fastest = 1h
  for round in 0..rounds {
    kernel.advance(round * plan.tasks[0].period - kernel.now, _ => {})
    for task in 0..count {
      kernel.release(task, _ => {})
    }

    fastest = min(fastest, time_switch(edit kernel, count / 2))
    while kernel.running() is some(turn) {
      kernel.finish(turn.job.task, turn.job.number, ticks: 0, _ => {})
    }
  }

  fastest
}

fn main() {
  small = fastest_switch(few)
  large = fastest_switch(many)
  if large > small * 2 + allowance {
    panic("a switch takes {small} with {few} tasks, but {large} with {many}")
  }
}
