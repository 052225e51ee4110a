// Lemmas for the claims of Plan.new, in which r, u and p are loads multiplied by `whole`.

part of plan

// Testing x R + P > 1, where x is top / bottom, is the same as testing it with x written out.
proof fn overrun_test_is_exact(whole: Int, r: Int, u: Int, p: Int, top: Int, bottom: Int) {
  require 0 <= r, 0 <= u <= p, r + u <= whole
  require if u == 0 {
    p == 0 and top == 1 and bottom == 1
  } else {
    top == u and bottom == whole - r
  }

  claim (top * r + bottom * p > bottom * whole) == (u * r + p * (whole - r) > whole * (whole - r))
}

proof fn no_usual_work_means_no_vital_work(tasks: [Task], whole: Int) {
  require is_common_period(whole, tasks)
  claim usual_work(tasks, whole) >= 0
  claim if usual_work(tasks, whole) == 0 { pessimistic_work(tasks, whole) == 0 }

  if tasks.size > 0 {
    no_usual_work_means_no_vital_work(tasks[..tasks.size - 1], whole)
  }
}

proof fn usual_work_includes(tasks: [Task], whole: Int, task: Task) {
  require is_common_period(whole, tasks), tasks.has(task), task.is_vital
  claim usual_work(tasks, whole) >= whole / task.period * task.usual_cost
}

// A task's own load is part of U, so x times its period is at least its usual cost.
proof fn shortened_period_has_room(period: Int, cost: Int, whole: Int, r: Int, u: Int) {
  require period > 0, cost > 0, whole > 0, whole % period == 0
  require 0 <= r, whole / period * cost <= u, r + u <= whole
  claim u > 0 and cost <= period * u / (whole - r) <= period
}

proof fn routine_task_fits(tasks: [Task], whole: Int, task: Task) {
  require is_common_period(whole, tasks), tasks.has(task), not task.is_vital
  require routine_work(tasks, whole) <= whole
  claim task.usual_cost <= task.period
}

proof fn accepted_set_fits(tasks: [Task], windows: [Span], whole: Int, top: Int, bottom: Int) {
  spec r = routine_work(tasks, whole)
  spec u = usual_work(tasks, whole)
  spec p = pessimistic_work(tasks, whole)

  require is_common_period(whole, tasks), windows.size == tasks.size
  require 0 <= r, 0 <= u <= p, r + u <= whole, u * r + p * (whole - r) <= whole * (whole - r)
  require if u == 0 {
    p == 0 and top == 1 and bottom == 1
  } else {
    top == u and bottom == whole - r
  }

  require every at, task in tasks {
    windows[at] <= task.period
      and windows[at] == if task.is_vital { task.period * top / bottom } else { task.period }
  }

  claim regime_of(tasks, windows, whole, top, bottom).fits()

  spec regime = regime_of(tasks, windows, whole, top, bottom)
  rates_are_loads(tasks, regime, tasks.size)

  // With x = U / (1 - R), the test x R + P <= 1 is the same as P - U <= 1 - x.
  prove (p - u) * bottom <= whole * (bottom - top)
  prove every at, share in regime.shares { regime.is_exact(share) } by {
    share_is_exact(regime, tasks[at], windows[at])
  }
}

proof fn share_is_exact(regime: Regime, task: Task, window: Int) {
  require regime.whole > 0, regime.whole % task.period == 0, regime.bottom > 0, regime.top > 0
  require window <= task.period
  require window
    == if task.is_vital { task.period * regime.top / regime.bottom } else { task.period }
  claim regime.is_exact(share_of(task, window, regime.whole))
}

proof fn rates_are_loads(tasks: [Task], regime: Regime, count: Int) {
  spec whole = regime.whole

  require 0 <= count <= tasks.size, regime.shares.size == tasks.size
  require every at, share in regime.shares { share == share_of(tasks[at], share.window, whole) }

  claim regime.routine_rate(count) == routine_work(tasks[..count], whole)
  claim regime.vital_rate(count) == usual_work(tasks[..count], whole)
  claim regime.vital_rate(count) + regime.extra_rate(count)
    == pessimistic_work(tasks[..count], whole)

  if count > 0 { rates_are_loads(tasks, regime, count - 1) }
}
