import kiln { Event, Kernel, Plan }
import random { Rng }
import ./model { Model }
import ./sets

test "acceptance and virtual deadlines agree with the model" (seed: u64) {
  var rng = random.new(seed)
  var tasks = sets.tight_set(edit rng)
  expect Plan(tasks).virtual_deadlines.map(ticks => Int(ticks)) == model.virtual_deadlines(tasks)

  for at, task in copy tasks {
    tasks[at] = sets.one_tick_more(task)
    expect (Plan(tasks) succeeds) == (model.virtual_deadlines(tasks) is not none)
    tasks[at] = task
  }
}

fn finish_empty_jobs(edit kernel: Kernel, costs: [Int], edit events: List<Event>) {
  while kernel.running() is some(turn) and costs[turn.job.task] == 0 {
    kernel.finish(turn.job.task, turn.job.number, ticks: 0, event => events.push(event))
  }
}

// Passes too many ticks, and names a job at random. The model isn't told of these calls.
fn make_mistakes(edit kernel: Kernel, edit rng: Rng, task_count: Int, edit events: List<Event>) {
  running = kernel.running()
  if running is some(turn) {
    ticks = turn.budget + 1 + rng.below(3)
    expect kernel.advance(ticks, event => events.push(event)) fails :over_budget(budget)
      and budget == turn.budget
    expect kernel.finish(
      turn.job.task,
      turn.job.number,
      ticks,
      event => events.push(event),
    ) fails error and error == :over_budget(turn.budget)
  }

  (task, number) = (rng.below(task_count + 1), rng.below(4))
  if running?.job.task != task or running?.job.number != number {
    expect kernel.finish(task, number, rng.below(9), event => events.push(event)) fails :wrong_job
  }
}

test "the kernel agrees with the model, when jobs come and go at any time" (seed: u64) {
  withdraws = each(false, true)
  var rng = random.new(seed)
  tasks = sets.tight_set(edit rng)
  var kernel = Kernel(Plan(tasks)), events = List<Event>(), costs = List.filled(tasks.size, 0)
  var plain = Model(tasks, model.virtual_deadlines(tasks) else panic("the set is accepted"))
  var mistakes = random.new(~seed)
  for _ in 0..200 {
    for at, task in tasks {
      if withdraws and rng.below(6) == 0 {
        if plain.withdraw(at) is some(reason) {
          expect kernel.withdraw(at, event => events.push(event)) fails error and error == reason
        } else {
          kernel.withdraw(at, event => events.push(event))
        }
      }

      if rng.below(4) == 0 { continue }
      if plain.refusal(at) is some(reason) {
        expect kernel.release(at, event => events.push(event)) fails error and error == reason
        continue
      }

      costs[at] = sets.random_cost(edit rng, task)
      plain.release(at, costs[at])
      kernel.release(at, event => events.push(event))
    }

    finish_empty_jobs(edit kernel, costs, edit events)
    make_mistakes(edit kernel, edit mistakes, tasks.size, edit events)
    running = kernel.running()?.job
    expect plain.tick() == running.map(job => Int(job.task))
    if running is some(job) and job.ticks_used + 1 == costs[job.task] {
      kernel.finish(job.task, job.number, ticks: 1, event => events.push(event))
    } else {
      kernel.advance(1, event => events.push(event))
    }

    finish_empty_jobs(edit kernel, costs, edit events)
  }

  expect events == plain.events
}

test "a simulation agrees with the model, and accounts for every job" (seed: u64, until: u8) {
  var rng = random.new(seed)
  tasks = sets.tight_set(edit rng)
  events = sets.random_events(tasks, until, rng)

  var costs = copy rng
  var plain = Model(tasks, model.virtual_deadlines(tasks) else panic("the set is accepted"))
  for now in 0..Int(until) {
    for at, task in tasks {
      if now % task.period == 0 { plain.release(at, sets.random_cost(edit costs, task)) }
    }

    _ = plain.tick()
  }

  while not plain.is_idle() { _ = plain.tick() }
  expect events == plain.events

  report = kiln.simulate(Plan(tasks), until, job => sets.random_cost(edit rng, tasks[job.task]))
  expect report.log == events.filter(event => event.what is not :finished)
  for at, tally in report.tallies {
    expect tally.finished + tally.cut_off + tally.shed == Int(until).ceil_div(tasks[at].period)
    expect tally.withdrawn == 0
    expect tally.caught_up
      == events.count(event => event.job.task == at and event.what is :caught_up)
    expect tally.slowest_response <= tasks[at].period
    if tasks[at].is_vital { expect tally.shed == 0 }
  }
}

test "patience changes nothing in a simulation but what becomes of the jobs put aside" (seed: u64) {
  var rng = random.new(seed)
  tasks = sets.tight_set(edit rng)
  var aside = Set<(Int, Int)>(), others = List<Event>()
  for event in sets.random_events(tasks, until: 1000, rng) {
    id = (Int(event.job.task), event.job.number)
    if event.what is :put_aside(cause) {
      aside.add(id)
      others.push(Event { ..event, what: :shed(cause) })
    } else if aside.has(id) {
      expect event.what is :caught_up | :cut_off | :shed(_)
      _ = aside.swap_remove(id)
    } else {
      others.push(event)
    }
  }

  expect aside.is_empty()
  expect others == sets.random_events(sets.without_patience(tasks), until: 1000, rng)
}
