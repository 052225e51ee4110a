// What the proof of deadlines needs to know of an accepted set. Nothing here runs.

// One task. `window` is how long after its release a job counts as due. A rate is cost / period,
// multiplied by the regime's `whole`.
internal spec data Share {
  is_vital: Bool,
  period: Int,
  window: Int,
  cost: Int,
  rate: Int,
  worst_cost: Int,
  worst_rate: Int,
}

// The terms on which jobs run, before an overrun or after one. Vital deadlines are shortened by the
// factor x = top / bottom.
internal spec data Regime { whole: Int, top: Int, bottom: Int, shares: List<Share> }

// U / x + R <= 1, and P - U <= 1 - x. For a plan's x, those are the acceptance test.
internal spec fn Regime.fits(self) -> Bool {
  opaque
  count = @shares.size
  @whole > 0
    and 0 < @top <= @bottom
    and (every share in @shares { @is_exact(share) })
    and @vital_rate(count) * @bottom + @routine_rate(count) * @top <= @whole * @top
    and @extra_rate(count) * @bottom <= @whole * (@bottom - @top)
}

// The rates are exact, and a vital task's window is x times its period, rounded down.
internal spec fn Regime.is_exact(self, share: Share) -> Bool {
  0 <= share.cost <= share.worst_cost
    and 0 <= share.rate <= share.worst_rate
    and 0 <= share.window <= share.period
    and share.rate * share.period == share.cost * @whole
    and share.worst_rate * share.period == share.worst_cost * @whole
    and if share.is_vital {
      share.window * @bottom <= share.period * @top < (share.window + 1) * @bottom
    } else {
      share.window == share.period
    }
}

// U, R and P - U, of the first `count` tasks.
internal spec fn Regime.vital_rate(self, count: Int) -> Int {
  share = @shares.get(count - 1) else return 0
  @vital_rate(count - 1) + if share.is_vital { share.rate } else { 0 }
}

internal spec fn Regime.routine_rate(self, count: Int) -> Int {
  share = @shares.get(count - 1) else return 0
  @routine_rate(count - 1) + if share.is_vital { 0 } else { share.rate }
}

internal spec fn Regime.extra_rate(self, count: Int) -> Int {
  share = @shares.get(count - 1) else return 0
  @extra_rate(count - 1) + if share.is_vital { share.worst_rate - share.rate } else { 0 }
}

// After an overrun, vital jobs have their pessimistic costs and real deadlines, and routine jobs
// get no time.
internal spec fn Regime.after_switch(self) -> Regime {
  Regime { whole: @whole, top: 1, bottom: 1, shares: @shares.map(share => share.after_switch()) }
}

internal spec fn Share.after_switch(self) -> Share {
  cost = if @is_vital { @worst_cost } else { 0 }
  rate = if @is_vital { @worst_rate } else { 0 }
  Share { ..self, window: @period, cost, rate, worst_cost: cost, worst_rate: rate }
}

internal proof fn fits_after_switch(regime: Regime) {
  require regime.fits()
  claim regime.after_switch().fits()

  spec count = regime.shares.size
  rates_are_not_negative(regime, count)
  rates_after_switch(regime, count)
  prove regime.vital_rate(count) * regime.bottom <= regime.whole * regime.top
}

internal proof fn rates_are_not_negative(regime: Regime, count: Int) {
  require regime.fits(), 0 <= count <= regime.shares.size
  claim regime.vital_rate(count) >= 0,
    regime.routine_rate(count) >= 0,
    regime.extra_rate(count) >= 0

  if count > 0 { rates_are_not_negative(regime, count - 1) }
}

proof fn rates_after_switch(regime: Regime, count: Int) {
  spec later = regime.after_switch()

  require 0 <= count <= regime.shares.size

  claim later.vital_rate(count) == regime.vital_rate(count) + regime.extra_rate(count)
  claim later.routine_rate(count) == 0 and later.extra_rate(count) == 0

  if count > 0 { rates_after_switch(regime, count - 1) }
}
