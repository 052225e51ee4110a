// Why the kernel refuses a call, and how that's worded.

import ./task { max_ticks }

// Why a job wasn't released.
pub type ReleaseError =
  // The task may release again when its period is over, at this tick.
  | too_soon(Int)
  // Its last job was withdrawn, and it may release again by this tick, which is before the period
  // is over. A hold may be lifted sooner still.
  | after_withdrawal(Int)
  | clock_ran_out

pub ReleaseError is Shown {
  fn text(self) -> Text {
    match self {
      :too_soon(earliest) => "the task's period isn't over until tick {earliest}"
      :after_withdrawal(latest) =>
        "the task must wait after a withdrawal, until tick {latest} at the latest"
      :clock_ran_out => "no job can be released after tick {max_ticks}"
    }
  }
}

// Why a job wasn't withdrawn. If several apply, it's the first.
pub type WithdrawError = vital | suspended | no_job

pub WithdrawError is Shown {
  fn text(self) -> Text {
    match self {
      :vital => "a vital job can't be withdrawn"
      :suspended => "routine work is suspended"
      :no_job => "the task has no job to withdraw"
    }
  }
}

// Why some ticks weren't counted. If both apply, it's the first.
pub type TurnError =
  // The job that was named as done isn't the one to run, or there's none to run.
  | wrong_job
  // They were more than this budget, which is that of the job to run.
  | over_budget(Int)

pub TurnError is Shown {
  fn text(self) -> Text {
    match self {
      :wrong_job => "that job isn't the one to run"
      :over_budget(budget) => "the job's budget is only {budget.with_noun("tick", "ticks")}"
    }
  }
}
