// The acceptance test and the virtual deadlines of EDF-VD (Baruah and others, ECRTS 2012).
//
// Let R be the routine tasks' load, U the vital tasks' usual load and P their pessimistic load.
// Vital deadlines are shortened by the factor x = U / (1 - R), which is the least that lets usual
// jobs meet them. A set is accepted if R + U <= 1 and x R + P <= 1.

part plan_proofs

import big { Integer }
import ./fraction { Fraction }
import ./load { Loads, is_common_period, loads_of, pessimistic_work, routine_work, usual_work }
import ./regime { Regime, Share }
import ./task { Span, Task }

// A set of tasks that has been accepted. From here on, a task is known by its position in the set.
pub type Plan {
  pub readonly tasks: List<Task>,
  // How long after its release a job counts as due, while nothing has overrun. For a routine task
  // that's its period.
  pub readonly virtual_deadlines: List<Span>,
  // x
  pub readonly factor: Fraction,
  // R + U
  pub readonly usual_load: Fraction,
  // x R + P
  pub readonly overrun_load: Fraction,
} where virtual_deadlines.size == tasks.size
  claim every at, task in @tasks {
    @virtual_deadlines[at] <= task.period
      and (task.is_vital or @virtual_deadlines[at] == task.period)
  }

  // Every plan has passed the test that the proof of deadlines starts from.
  claim @regime().fits()

// Which of the two loads is more than 1, and what it is.
pub type Overload = usually(Fraction) | after_overrun(Fraction)

pub Overload is Shown {
  fn text(self) -> Text {
    match self {
      :usually(load) => "the usual costs need {load.percent()} of the processor"
      :after_overrun(load) => "to be safe after an overrun takes {load.percent()} of the processor"
    }
  }
}

// Accepts a set of tasks and works out its virtual deadlines, or says why it doesn't fit.
pub fn Plan.new(tasks: [Task]) -> Plan fails Overload {
  // R, U and P, each multiplied by `whole`.
  spec whole = loads_of(tasks).whole.value()
  spec r = routine_work(tasks, whole)
  spec u = usual_work(tasks, whole)
  spec p = pessimistic_work(tasks, whole)

  claim never panics except ["deep recursion"]
  claim terminates
  claim is_common_period(whole, tasks)
  claim succeeds == (r + u <= whole and u * r + p * (whole - r) <= whole * (whole - r))
  claim if succeeds { result.tasks == tasks }
  claim if succeeds {
    every at, task in tasks {
      result.virtual_deadlines[at]
        == if task.is_vital { task.period * u / (whole - r) } else { task.period }
    }
  }

  // The numbers that a caller sees, in a plan or in a rejection, are the ones that decided.
  spec top = if u == 0 { 1 } else { u }
  spec bottom = if u == 0 { 1 } else { whole - r }
  claim if succeeds {
    result.factor.is_ratio(top, bottom)
      and result.usual_load.is_ratio(r + u, whole)
      and result.overrun_load.is_ratio(top * r + bottom * p, bottom * whole)
  }

  claim if r + u > whole {
    fails :usually(load) and load.is_ratio(r + u, whole)
  } else {
    succeeds or (fails :after_overrun(load) and load.is_ratio(top * r + bottom * p, bottom * whole))
  }

  // The vital tasks of an accepted set fit at their worst, and no deadline is put off.
  claim if succeeds { p <= whole }
  claim if succeeds {
    every at, task in tasks {
      task.usual_cost <= result.virtual_deadlines[at] <= task.period
    }
  }

  // A set that would fit with no shedding at all is never turned away.
  claim if r + p <= whole { succeeds }

  loads = loads_of(tasks)
  proof no_usual_work_means_no_vital_work(tasks, whole)
  usual_load = Fraction(loads.routine.add(loads.usual), loads.whole)
  if usual_load.is_over_one() { fail Overload.usually(usual_load) }

  factor = shortening_factor(loads)
  proof overrun_test_is_exact(whole, r, u, p, factor.numerator.value(), factor.denominator.value())
  overrun_load = Fraction(
    factor.numerator.mul(loads.routine).add(factor.denominator.mul(loads.pessimistic)),
    factor.denominator.mul(loads.whole),
  )

  if overrun_load.is_over_one() { fail Overload.after_overrun(overrun_load) }

  prove every task in tasks {
    if task.is_vital {
      u > 0 and task.usual_cost <= task.period * u / (whole - r) <= task.period
    }
  } by {
    usual_work_includes(tasks, whole, task)
    shortened_period_has_room(task.period, task.usual_cost, whole, r, u)
  }

  virtual_deadlines = tasks.map(task => virtual_deadline(task, factor))
  prove every task in tasks {
    if not task.is_vital { task.usual_cost <= task.period }
  } by {
    routine_task_fits(tasks, whole, task)
  }

  proof accepted_set_fits(
    tasks,
    virtual_deadlines,
    whole,
    factor.numerator.value(),
    factor.denominator.value(),
  )
  Plan { tasks, virtual_deadlines, factor, usual_load, overrun_load }
}

internal spec fn Plan.regime(self) -> Regime {
  regime_of(
    @tasks,
    @virtual_deadlines,
    @usual_load.denominator.value(),
    @factor.numerator.value(),
    @factor.denominator.value(),
  )
}

spec fn regime_of(tasks: [Task], windows: [Span], whole: Int, top: Int, bottom: Int) -> Regime {
  require windows.size == tasks.size

  shares = range_list(0, tasks.size).map(at => share_of(tasks[at], windows[at], whole))
  Regime { whole, top, bottom, shares }
}

spec fn share_of(task: Task, window: Int, whole: Int) -> Share {
  Share {
    is_vital: task.is_vital,
    period: task.period,
    window,
    cost: task.usual_cost,
    rate: whole / task.period * task.usual_cost,
    worst_cost: task.pessimistic_cost,
    worst_rate: whole / task.period * task.pessimistic_cost,
  }
}

fn shortening_factor(loads: Loads) -> Fraction {
  proved require loads.usual.value() >= 0
  proved require loads.routine.value() + loads.usual.value() <= loads.whole.value()

  // With no vital tasks there's nothing to shorten, and 1 - R may be 0.
  if loads.usual.is_zero() { return Fraction(Integer.from_int(1), Integer.from_int(1)) }
  Fraction(loads.usual, loads.whole.sub(loads.routine))
}

// workload.stet proves that it's safe to round down to a whole tick.
fn virtual_deadline(task: Task, factor: Fraction) -> Span {
  spec shortened = task.period * factor.numerator.value() / factor.denominator.value()

  proved require if task.is_vital { 1 <= shortened <= task.period }
  claim result == if task.is_vital { shortened } else { task.period }

  if not task.is_vital { return task.period }
  factor.floor_of(task.period).to_int() else panic("the factor is at most 1")
}
