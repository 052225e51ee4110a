// What a task declares about itself.

// Two numbers up to this one, such as a time and a period, add up to less than the largest Int.
pub const max_ticks = (1 << 62) - 1

// A time or a length of time, in whatever unit the caller chooses.
pub type Ticks = Int where 0 <= it <= max_ticks
pub type Span = Int where 1 <= it <= max_ticks

// A task releases jobs at least one period apart, and each is due one period after its release.
// A routine task declares only one cost, which is in both fields.
pub type Task {
  pub readonly name: Text,
  pub readonly is_vital: Bool,
  pub readonly is_patient: Bool = false,
  pub readonly period: Span,
  pub readonly usual_cost: Span,
  pub readonly pessimistic_cost: Span,
} where usual_cost <= pessimistic_cost and (is_vital or usual_cost == pessimistic_cost)
  claim not (@is_vital and @is_patient)

pub data InvalidTask { name: Text, flaw: Flaw }
pub type Flaw = period_out_of_range | cost_out_of_range | pessimistic_below_usual

pub InvalidTask is Shown {
  fn text(self) -> Text {
    match @flaw {
      :period_out_of_range => "{@name}: a period has to be from 1 to {max_ticks} ticks"
      :cost_out_of_range => "{@name}: a cost has to be from 1 to {max_ticks} ticks"
      :pessimistic_below_usual => "{@name}: the pessimistic cost is below the usual one"
    }
  }
}

// Declares a task whose deadlines have to be met even when jobs run long.
pub fn Task.vital(name: Str, period: Int, usual: Int, pessimistic: Int) -> Task fails InvalidTask {
  claim succeeds == (1 <= period <= max_ticks and 1 <= usual <= pessimistic <= max_ticks)
  claim if succeeds {
    result.is_vital
      and result.period == period
      and result.usual_cost == usual
      and result.pessimistic_cost == pessimistic
  }

  if flaw_in(period, usual, pessimistic) is some(flaw) { fail InvalidTask { name, flaw } }
  Task { name, is_vital: true, period, usual_cost: usual, pessimistic_cost: pessimistic }
}

// Declares a task whose jobs may be shed when a vital job runs long. A patient task's jobs are
// put aside instead, and catch up if there's spare time before their deadlines.
pub fn Task.routine(name: Str, period: Int, cost: Int, patient: Bool = false) -> Task
    fails InvalidTask {
  claim succeeds == (1 <= period <= max_ticks and 1 <= cost <= max_ticks)
  claim if succeeds {
    not result.is_vital
      and result.is_patient == patient
      and result.period == period
      and result.usual_cost == cost
  }

  if flaw_in(period, cost, cost) is some(flaw) { fail InvalidTask { name, flaw } }
  Task {
    name,
    is_vital: false,
    is_patient: patient,
    period,
    usual_cost: cost,
    pessimistic_cost: cost,
  }
}

fn flaw_in(period: Int, usual: Int, pessimistic: Int) -> Flaw? {
  if Span.of(period) is none { return :period_out_of_range }
  if Span.of(usual) is none or Span.of(pessimistic) is none { return :cost_out_of_range }
  if pessimistic < usual { :pessimistic_below_usual } else { none }
}
