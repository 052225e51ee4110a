// Times acceptance, simulation and the switch, for sets of several sizes.

import kiln { Kernel, Plan, Task }
import random

// Every other task is vital. The periods are drawn at random from 1,000 to 2,000 ticks for each
// task in the set, so they share few factors, which is the hardest case for exact fractions.
fn task_set(count: Size) -> List<Task> {
  var rng = random.new(1)
  List.filled_by(count, at => {
    period = 1000 * count + rng.below(1000 * count)
    share = period / count
    if at % 2 == 0 {
      Task.vital("vital", period, usual: share / 2, pessimistic: share * 7 / 5)
    } else {
      Task.routine("routine", period, cost: share)
    }
  })
}

// About ten million jobs, of which one in `rarity` takes its pessimistic cost.
fn nanoseconds_a_job(plan: Plan, rarity: Int) -> Int {
  var jobs = 0, shed = 0
  start = Clock.monotonic()
  kiln.simulate_into(
    plan,
    until: 14_000_000_000,
    job => {
      jobs += 1
      task = plan.tasks[job.task]
      if jobs % rarity == 0 { task.pessimistic_cost } else { task.usual_cost }
    },
    event => shed += Int(event.what is :shed(_)),
  )

  if shed == 0 { panic("the run was meant to have overruns") }
  (Clock.monotonic() - start).micros() * 1000 / jobs
}

// Times the call that switches, with every job pending. It's too short to time alone, so it's made
// once in each of many kernels.
fn nanoseconds_a_switch(plan: Plan) -> Int {
  var full = Kernel(plan)
  for task in 0..plan.tasks.size {
    full.release(task, _ => {})
  }

  turn = full.running() else panic("every job is pending")

  var kernels = List.filled(200, full), suspended = 0
  start = Clock.monotonic()
  for edit kernel in kernels {
    kernel.advance(turn.budget, event => if event.what is :overran(overrun) {
      suspended += overrun.suspended
    })
  }

  time = Clock.monotonic() - start
  if suspended != kernels.size * (plan.tasks.size / 2) { panic("each call was meant to switch") }
  time.micros() * 1000 / kernels.size
}

fn main() {
  for count in [6, 100, 1000, 10_000] {
    tasks = task_set(count)
    start = Clock.monotonic()
    plan = Plan(tasks)
    acceptance = Clock.monotonic() - start
    Console.print(
      "{count} tasks: accepted in {acceptance}, {nanoseconds_a_job(plan, 20_001)} ns a job, {nanoseconds_a_switch(plan)} ns a switch"
    )
  }
}
