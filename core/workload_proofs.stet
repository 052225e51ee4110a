// The steps of the argument in workload.stet.

part of workload

proof fn room_for(load: Workload, task: Int, horizon: Horizon) {
  require load.has_room(), load.is_within(task, horizon)
  claim load.fits_before(horizon)
}

proof fn total_includes(load: Workload, task: Int, horizon: Horizon, count: Int) {
  require load.is_orderly(), 0 <= task, 0 <= count <= load.jobs.size
  claim load.total_demand(horizon, count)
    >= if task < count { load.demand(task, horizon) } else { 0 }

  if count > 0 { total_includes(load, task, horizon, count - 1) }
}

proof fn job_is_in_time(load: Workload, task: Int) {
  require load.is_safe(), load.is_ready(task)
  claim load.now + load.jobs[task].left <= load.due(task)

  // Any deadline that's early enough to be in step will do.
  spec start = load.start(task)
  spec deadline = start + load.regime.bottom * min(load.due(task) - start, 0)
  spec horizon = Horizon { due: load.due(task), deadline }
  room_for(load, task, horizon)
  total_includes(load, task, horizon, load.jobs.size)

  // What's left is less than a tick more than the time, and both are whole numbers.
  prove load.jobs[task].left * load.regime.whole < load.regime.whole * (horizon.due + 1 - load.now)
}

// Running.

proof fn running_lowers_demand(
  load: Workload,
  later: Workload,
  task: Int,
  ticks: Int,
  horizon: Horizon,
  count: Int,
) {
  require load.is_orderly(), load.is_ready(task), 0 <= ticks <= load.jobs[task].left
  require later.differs_only_at(load, task), later.now == load.now + ticks
  require later.jobs[task].deadline == load.jobs[task].deadline
  require if later.is_ready(task) { later.jobs[task].left == load.jobs[task].left - ticks }
  require load.due(task) <= horizon.due, 0 <= count <= load.jobs.size
  require if later.is_held_for_less(load, task, ticks) {
    later.demand(task, horizon) <= later.demand_if_kept(task, horizon)
  }

  claim later.total_demand(horizon, count)
      + (if task < count { ticks * load.regime.whole } else { 0 })
    <= load.total_demand(horizon, count)

  if count > 0 {
    spec at = count - 1
    running_lowers_demand(load, later, task, ticks, horizon, at)
    prove if at == task {
      later.demand(at, horizon) + ticks * load.regime.whole <= load.demand(at, horizon)
    }
  }
}

// Withdrawing.

proof fn withdrawal_adds_no_demand(
  load: Workload,
  later: Workload,
  task: Int,
  horizon: Horizon,
  count: Int,
) {
  require load.is_orderly(), later.is_withdrawal_of(load, task), 0 <= count <= load.jobs.size
  require load.now <= load.jobs[task].deadline
  claim later.total_demand(horizon, count) <= load.total_demand(horizon, count)

  if count > 0 {
    spec at = count - 1
    spec share = load.regime.shares[at]
    spec job = load.jobs[at]
    withdrawal_adds_no_demand(load, later, task, horizon, at)
    prove load.regime.is_exact(share)
    if at == task and job.has_delayed_another {
      prove share.rate * (job.deadline - later.jobs[at].deadline) <= job.left * load.regime.whole
    }

    prove later.demand(at, horizon) <= load.demand(at, horizon)
  }
}

// Releasing.

// Whether a task needs no more by the horizon than if it had no job.
spec fn Workload.needs_only_rate(self, task: Int, horizon: Horizon) -> Bool {
  not @is_counted(task, horizon) or @demand(task, horizon) > @demand_if_kept(task, horizon)
}

proof fn demand_is_only_rates(load: Workload, horizon: Horizon, count: Int) {
  require load.is_orderly(), 0 <= count <= load.jobs.size, load.now <= horizon.due
  require every task in 0..load.jobs.size { load.needs_only_rate(task, horizon) }
  claim load.total_demand(horizon, count)
    <= load.regime.vital_rate(count) * max(horizon.deadline - load.now, 0)
      + load.regime.routine_rate(count) * (horizon.due - load.now)

  if count > 0 {
    spec at = count - 1
    spec share = load.regime.shares[at]
    demand_is_only_rates(load, horizon, at)

    // With no job to count, a task needs at most its rate for all the time that's left.
    prove load.demand(at, horizon)
      <= share.rate
        * if share.is_vital { max(horizon.deadline - load.now, 0) } else { horizon.due - load.now }
  }
}

// U / x + R <= 1 is what makes those rates fit.
proof fn rates_fit(whole: Int, top: Int, bottom: Int, u: Int, r: Int, real: Int, virtual: Int) {
  require whole > 0, 0 < top <= bottom, u >= 0, r >= 0, real >= 0, virtual >= 0
  require u * bottom + r * top <= whole * top, top * real < bottom * (virtual + 1)
  claim u * real + r * virtual < whole * (virtual + 1)
}

proof fn earlier_start_is_in_step(regime: Regime, start: Int, earlier: Int, horizon: Horizon) {
  require 0 < regime.top <= regime.bottom, earlier <= start, is_in_step(regime, start, horizon)
  claim is_in_step(regime, earlier, horizon)
}

proof fn counted_job_is_within(load: Workload, task: Int, horizon: Horizon) {
  require load.is_orderly(),
    load.is_counted(task, horizon),
    is_in_step(load.regime, load.now, horizon)
  claim load.is_within(task, horizon)
}

// There's room for a job that would be released now, as there is for those that are ready.
proof fn room_from_now(load: Workload, horizon: Horizon) {
  require load.is_safe(), load.now <= horizon.due, is_in_step(load.regime, load.now, horizon)
  claim load.fits_before(horizon)

  spec count = load.jobs.size
  prove every task in 0..count {
    if load.is_counted(task, horizon) { load.fits_before(horizon) }
  } by {
    counted_job_is_within(load, task, horizon)
  }

  if every task in 0..count { not load.is_counted(task, horizon) } { room_for_rates(load, horizon) }
}

proof fn room_for_rates(load: Workload, horizon: Horizon) {
  require load.is_orderly(), load.now <= horizon.due, is_in_step(load.regime, load.now, horizon)
  require every task in 0..load.jobs.size { load.needs_only_rate(task, horizon) }
  claim load.fits_before(horizon)

  spec regime = load.regime
  spec count = load.jobs.size
  demand_is_only_rates(load, horizon, count)
  rates_fit(
    regime.whole,
    regime.top,
    regime.bottom,
    regime.vital_rate(count),
    regime.routine_rate(count),
    max(horizon.deadline - load.now, 0),
    horizon.due - load.now,
  )
}

// A new job's cost was already there as its task's rate, up to a horizon that takes in its
// deadline.
proof fn release_adds_no_demand(
  load: Workload,
  later: Workload,
  task: Int,
  horizon: Horizon,
  wider: Horizon,
  count: Int,
) {
  require load.is_orderly(), later.is_release_of(load, task), 0 <= count <= load.jobs.size
  require wider.due == horizon.due, wider.deadline >= horizon.deadline
  require if load.regime.shares[task].is_vital and later.due(task) <= horizon.due {
    wider.deadline >= later.jobs[task].deadline
  }

  claim later.total_demand(horizon, count) <= load.total_demand(wider, count)

  if count > 0 {
    spec at = count - 1
    release_adds_no_demand(load, later, task, horizon, wider, at)
    prove load.regime.is_exact(load.regime.shares[at])
    if at == task {
      spec share = load.regime.shares[at]
      spec end = if share.is_vital { wider.deadline } else { wider.due }
      prove load.demand(at, wider) >= share.rate * max(end - load.now, 0)
      if later.is_counted(at, horizon) {
        prove end >= load.now + share.period
        prove later.demand(at, horizon)
          <= share.rate * share.period + share.rate * (end - load.now - share.period)
      }
    }
  }
}

proof fn release_leaves_room(
  load: Workload,
  later: Workload,
  task: Int,
  other: Int,
  horizon: Horizon,
) {
  require load.is_safe(), later.is_release_of(load, task), later.is_within(other, horizon)
  claim later.fits_before(horizon)

  spec share = load.regime.shares[task]
  spec deadline = later.jobs[task].deadline
  spec is_wider = share.is_vital and later.due(task) <= horizon.due and deadline > horizon.deadline
  spec wider = if is_wider { Horizon { ..horizon, deadline } } else { horizon }
  prove load.regime.is_exact(share)
  if is_wider {
    prove is_in_step(load.regime, load.now, wider)
    earlier_start_is_in_step(load.regime, load.now, later.start(other), wider)
  }

  if other == task { room_from_now(load, wider) } else { room_for(load, other, wider) }
  release_adds_no_demand(load, later, task, horizon, wider, load.jobs.size)
}

// Switching. Of the vital jobs with a real deadline by some tick, take the one that was released
// first, at `start`. There was room for the usual costs in the first x of the time from then until
// that tick, and the pessimistic costs add no more than the other 1 - x.

spec fn Workload.is_ready_by(self, task: Int, deadline: Int) -> Bool {
  @is_ready(task) and @jobs[task].deadline <= deadline
}

// Of `task` and the first `count` tasks, the one whose job that's due by then was released first.
spec fn Workload.oldest(self, task: Int, deadline: Int, count: Int) -> Int {
  require @is_ready_by(task, deadline)
  claim @is_ready_by(result, deadline)
  claim every other in 0..count {
    if @is_ready_by(other, deadline) { @released(result) <= @released(other) }
  }

  if count <= 0 { return task }
  best = @oldest(task, deadline, count - 1)
  if @is_ready_by(count - 1, deadline) and @released(count - 1) < @released(best) {
    count - 1
  } else {
    best
  }
}

proof fn switch_adds_to_one(
  load: Workload,
  later: Workload,
  task: Int,
  start: Int,
  horizon: Horizon,
  usual: Horizon,
) {
  spec share = load.regime.shares[task]

  require load.is_orderly(), later.is_switch_of(load), 0 <= task < load.jobs.size
  require start <= load.now,
    start <= usual.deadline,
    horizon.deadline <= horizon.due,
    usual.deadline == horizon.due
  require if later.is_ready_by(task, horizon.due) { start <= later.released(task) }

  claim later.demand(task, horizon)
    <= load.demand(task, usual)
      + (if share.is_vital { share.worst_rate - share.rate } else { 0 }) * (usual.deadline - start)

  spec extra = share.worst_rate - share.rate
  spec future = max(usual.deadline - max(load.now, load.jobs[task].deadline), 0)
  prove load.regime.is_exact(share) and later.regime.shares[task] == share.after_switch()
  if not share.is_vital {
    // A routine task needs nothing after the switch.
    prove later.demand(task, horizon) == 0
  } else if later.is_counted(task, horizon) {
    // This job and those still to come all lie between `start` and the deadline.
    prove share.period + future <= usual.deadline - start
    prove later.demand(task, horizon)
      <= later.jobs[task].left * load.regime.whole + share.worst_rate * future
    prove extra * (share.period + future) <= extra * (usual.deadline - start)
  } else {
    prove later.demand(task, horizon) <= share.worst_rate * future
    prove load.demand(task, usual) >= share.rate * future
  }
}

proof fn switch_adds_to_all(
  load: Workload,
  later: Workload,
  start: Int,
  horizon: Horizon,
  usual: Horizon,
  count: Int,
) {
  require load.is_orderly(), later.is_switch_of(load), 0 <= count <= load.jobs.size
  require start <= load.now,
    start <= usual.deadline,
    horizon.deadline <= horizon.due,
    usual.deadline == horizon.due
  require every task in 0..load.jobs.size {
    if later.is_ready_by(task, horizon.due) { start <= later.released(task) }
  }

  claim later.total_demand(horizon, count)
    <= load.total_demand(usual, count) + load.regime.extra_rate(count) * (usual.deadline - start)

  if count > 0 {
    switch_adds_to_all(load, later, start, horizon, usual, count - 1)
    switch_adds_to_one(load, later, count - 1, start, horizon, usual)
  }
}

// P - U <= 1 - x is what makes the extra work fit in the rest of the time.
proof fn extra_fits(whole: Int, top: Int, bottom: Int, extra: Int, length: Int) {
  require whole > 0, 0 < top <= bottom, length >= 0, extra * bottom <= whole * (bottom - top)
  claim extra * length <= whole * (length - length * top / bottom)
}

proof fn switch_leaves_room(load: Workload, later: Workload, task: Int, horizon: Horizon) {
  require load.is_safe(), later.is_switch_of(load), later.is_within(task, horizon)
  claim later.fits_before(horizon)

  spec regime = load.regime
  spec count = load.jobs.size
  spec oldest = later.oldest(task, horizon.due, count)
  spec share = regime.shares[oldest]
  spec start = load.released(oldest)
  spec length = horizon.due - start
  spec usual = Horizon { due: start + length * regime.top / regime.bottom, deadline: horizon.due }
  prove regime.is_exact(share)
    and share.is_vital
    and share.period <= length
    and start == later.released(oldest)
  room_for(load, oldest, usual)
  switch_adds_to_all(load, later, start, horizon, usual, count)
  extra_fits(regime.whole, regime.top, regime.bottom, regime.extra_rate(count), length)
}
