// Why the jobs of an accepted set are on time. Nothing here runs.
//
// This is the argument for EDF-VD (Baruah and others, ECRTS 2012), recast as a condition on the
// present state, `has_room`, which every step of the kernel keeps. Unlike the published one, it
// has whole ticks, and virtual deadlines that are rounded down.

part workload_proofs

import ./regime { Regime, Share, fits_after_switch, rates_are_not_negative }

// How far a task has got. `deadline` is its latest job's real one, so it releases no other before
// then, though a withdrawal brings it forward. `left` is what a ready job has left of its share's
// cost, and `has_delayed_another` says whether withdrawing it would leave its task held.
internal spec data Progress { is_ready: Bool, deadline: Int, left: Int, has_delayed_another: Bool }

internal spec data Workload { regime: Regime, now: Int, jobs: List<Progress> }

// A tick by which jobs may count as due, and a real deadline that vital ones among them may have.
internal spec data Horizon { due: Int, deadline: Int }

internal spec fn Workload.is_safe(self) -> Bool {
  opaque
  @is_orderly() and @has_room()
}

internal spec fn Workload.is_orderly(self) -> Bool {
  @regime.fits() and @jobs.size == @regime.shares.size and every task, job in @jobs {
    if job.is_ready { job.left >= 0 and @released(task) <= @now }
  }
}

// Whatever can go ahead of a ready job, or be due later, fits in the time until then.
internal spec fn Workload.has_room(self) -> Bool {
  opaque
  every task in 0..@jobs.size {
    every horizon: Horizon {
      if @is_within(task, horizon) { @fits_before(horizon) }
    }
  }
}

// The demand may pass the time by less than a tick. That pays for rounding virtual deadlines down,
// and is harmless, since a job's work comes in whole ticks.
spec fn Workload.fits_before(self, horizon: Horizon) -> Bool {
  @total_demand(horizon, @jobs.size) < @regime.whole * (horizon.due + 1 - @now)
}

// Whether a task has a ready job that's due by the horizon, which is in step with its start.
spec fn Workload.is_within(self, task: Int, horizon: Horizon) -> Bool {
  @is_ready(task) and @due(task) <= horizon.due and is_in_step(@regime, @start(task), horizon)
}

// The switch looks back to a vital job's release. Nothing looks back to a routine one's.
spec fn Workload.start(self, task: Int) -> Int {
  if @regime.shares.get(task) is some(share) and share.is_vital { @released(task) } else { @now }
}

// Whether the time from `start` to the horizon's deadline, shortened by x and rounded down, ends by
// the tick that it's due.
spec fn is_in_step(regime: Regime, start: Int, horizon: Horizon) -> Bool {
  regime.top * (horizon.deadline - start) < regime.bottom * (horizon.due + 1 - start)
}

// The most work that a task can need by the horizon, multiplied by `whole`.
spec fn Workload.demand(self, task: Int, horizon: Horizon) -> Int {
  max(@demand_if_kept(task, horizon), @demand_if_withdrawn(task, horizon))
}

// What's left of its ready job, and its rate for all the time in which it can release more.
spec fn Workload.demand_if_kept(self, task: Int, horizon: Horizon) -> Int {
  share = @regime.shares.get(task) else return 0
  job = @jobs.get(task) else return 0
  end = if share.is_vital { horizon.deadline } else { horizon.due }
  present = if @is_counted(task, horizon) { job.left * @regime.whole } else { 0 }
  present + share.rate * max(end - max(@now, job.deadline), 0)
}

// Its rate from now on, or from the end of its hold. At that rate, the time from then until the
// job's deadline is worth no more than what the job had left.
spec fn Workload.demand_if_withdrawn(self, task: Int, horizon: Horizon) -> Int {
  share = @regime.shares.get(task) else return 0
  job = @jobs.get(task) else return 0
  if share.is_vital or not job.is_ready { return 0 }
  from_now = share.rate * max(horizon.due - @now, 0)
  after_hold = job.left * @regime.whole + share.rate * (horizon.due - max(@now, job.deadline))
  if job.has_delayed_another { min(from_now, after_hold) } else { from_now }
}

spec fn Workload.is_counted(self, task: Int, horizon: Horizon) -> Bool {
  share = @regime.shares.get(task) else return false
  @is_ready(task)
    and (@due(task) <= horizon.due or (share.is_vital and @jobs[task].deadline <= horizon.deadline))
}

spec fn Workload.total_demand(self, horizon: Horizon, count: Int) -> Int {
  if count <= 0 {
    0
  } else {
    @total_demand(horizon, count - 1) + @demand(count - 1, horizon)
  }
}

internal spec fn Workload.is_ready(self, task: Int) -> Bool {
  @jobs.get(task) is some(job) and job.is_ready
}

internal spec fn Workload.released(self, task: Int) -> Int {
  (@jobs.get(task)?.deadline else 0) - (@regime.shares.get(task)?.period else 0)
}

internal spec fn Workload.due(self, task: Int) -> Int {
  @released(task) + (@regime.shares.get(task)?.window else 0)
}

// Each ready job has time to use all that it has left before it's due.
internal proof fn jobs_are_in_time(load: Workload) {
  require load.is_safe()
  claim every task, job in load.jobs {
    if job.is_ready { load.now + job.left <= load.due(task) }
  } by {
    job_is_in_time(load, task)
  }
}

internal proof fn idle_is_safe(load: Workload) {
  require load.regime.fits(), load.jobs.size == load.regime.shares.size
  require every job in load.jobs { not job.is_ready }
  claim load.is_safe()
}

// The job that's due first runs for some ticks, and may then end. A routine one that carries on has
// delayed any other that's ready.
internal proof fn running_is_safe(load: Workload, later: Workload, task: Int, ticks: Int) {
  require load.is_safe(), load.is_ready(task), 0 <= ticks <= load.jobs[task].left
  require every other in 0..load.jobs.size {
    if load.is_ready(other) { load.due(task) <= load.due(other) }
  }

  require later.differs_only_at(load, task), later.now == load.now + ticks
  require later.jobs[task].deadline == load.jobs[task].deadline
  require if later.is_ready(task) { later.jobs[task].left == load.jobs[task].left - ticks }
  require if later.is_held_for_less(load, task, ticks) { ticks > 0 and later.is_alone(task) }
  claim later.is_safe()

  prove every other in 0..later.jobs.size {
    every horizon: Horizon {
      if later.is_within(other, horizon) { later.fits_before(horizon) }
    }
  } by {
    if not load.regime.shares[other].is_vital {
      earlier_start_is_in_step(load.regime, later.now, load.now, horizon)
    }

    room_for(load, other, horizon)
    if later.is_held_for_less(load, task, ticks)
        and later.demand(task, horizon) > later.demand_if_kept(task, horizon) {
      room_for_rates(later, horizon)
    } else {
      running_lowers_demand(load, later, task, ticks, horizon, load.jobs.size)
    }
  }
}

// A routine job is withdrawn. If it has delayed another, its task releases no more until as much of
// the period has passed as the job used of its cost.
internal proof fn withdrawal_is_safe(load: Workload, later: Workload, task: Int) {
  require load.is_safe(), later.is_withdrawal_of(load, task)
  claim later.is_safe()

  job_is_in_time(load, task)
  prove every other in 0..later.jobs.size {
    every horizon: Horizon {
      if later.is_within(other, horizon) { later.fits_before(horizon) }
    }
  } by {
    room_for(load, other, horizon)
    withdrawal_adds_no_demand(load, later, task, horizon, load.jobs.size)
  }
}

// A task releases a job, no sooner than it may.
internal proof fn release_is_safe(load: Workload, later: Workload, task: Int) {
  require load.is_safe(), later.is_release_of(load, task)
  claim later.is_safe()

  prove every other in 0..later.jobs.size {
    every horizon: Horizon {
      if later.is_within(other, horizon) { later.fits_before(horizon) }
    }
  } by {
    release_leaves_room(load, later, task, other, horizon)
  }
}

// The kernel switches, at any moment.
internal proof fn switch_is_safe(load: Workload, later: Workload) {
  require load.is_safe(), later.is_switch_of(load)
  claim later.is_safe()

  fits_after_switch(load.regime)
  prove every task in 0..later.jobs.size {
    every horizon: Horizon {
      if later.is_within(task, horizon) { later.fits_before(horizon) }
    }
  } by {
    switch_leaves_room(load, later, task, horizon)
  }
}

internal spec fn Workload.differs_only_at(self, earlier: Workload, task: Int) -> Bool {
  @regime == earlier.regime
    and 0 <= task < @jobs.size
    and @jobs.size == earlier.jobs.size
    and @jobs.size == @regime.shares.size
    and every other, job in @jobs { other == task or job == earlier.jobs[other] }
}

// Whether a routine job that carries on after some ticks could be withdrawn with no hold for them,
// or for earlier ones.
internal spec fn Workload.is_held_for_less(self, earlier: Workload, task: Int, ticks: Int) -> Bool {
  @differs_only_at(earlier, task)
    and @is_ready(task)
    and not @regime.shares[task].is_vital
    and not @jobs[task].has_delayed_another
    and (ticks > 0 or earlier.jobs[task].has_delayed_another)
}

internal spec fn Workload.is_alone(self, task: Int) -> Bool {
  every other, job in @jobs { other == task or not job.is_ready }
}

internal spec fn Workload.is_withdrawal_of(self, earlier: Workload, task: Int) -> Bool {
  @differs_only_at(earlier, task)
    and @now == earlier.now
    and not @regime.shares[task].is_vital
    and @regime.shares[task].period > 0
    and earlier.is_ready(task)
    and not @is_ready(task)
    and if earlier.jobs[task].has_delayed_another {
      (earlier.jobs[task].deadline - @jobs[task].deadline) * @regime.shares[task].cost
        <= earlier.jobs[task].left * @regime.shares[task].period
    }
}

internal spec fn Workload.is_release_of(self, earlier: Workload, task: Int) -> Bool {
  @differs_only_at(earlier, task)
    and @now == earlier.now
    and earlier.jobs[task].deadline <= @now
    and @is_ready(task)
    and @released(task) == @now
    and @jobs[task].left == @regime.shares[task].cost
}

// Routine jobs are suspended, and each vital one may now take its pessimistic cost.
internal spec fn Workload.is_switch_of(self, earlier: Workload) -> Bool {
  @regime == earlier.regime.after_switch()
    and @now == earlier.now
    and @jobs.size == earlier.jobs.size
    and @jobs.size == earlier.regime.shares.size
    and every task, job in @jobs {
      share = earlier.regime.shares[task]
      before = earlier.jobs[task]
      (if share.is_vital { job.deadline == before.deadline })
        and job.is_ready == (before.is_ready and share.is_vital)
        and if job.is_ready { job.left == before.left + share.worst_cost - share.cost }
    }
}
