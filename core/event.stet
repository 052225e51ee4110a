// The events that the kernel emits. These are plain values, so emitting one allocates nothing.

import ./plan { Plan }

// One release of a task. A task's jobs are numbered from 0, and `deadline` is the real one.
pub data Job { task: Size, number: Int, released: Int, deadline: Int, ticks_used: Int }

// The moment when a vital job had used its usual cost and wasn't done, and the number of routine
// jobs that were suspended then.
pub data Overrun { at: Int, job: Job, suspended: Int }

pub data Event { at: Int, job: Job, what: Happening }

pub type Happening =
  // The job was done, by its deadline.
  | finished
  // The job had been put aside, and was done in spare time, by its deadline.
  | caught_up
  // The job was stopped, since it had used the most that its task declared and wasn't done.
  | cut_off
  // The routine job was taken back by the kernel's caller.
  | withdrawn
  // The job overran, and the kernel has switched to running only vital jobs.
  | overran(Overrun)
  // The vital job has just finished, past its usual cost, but another job started the overrun.
  | also_overran
  // The routine job will never be done, because of this overrun.
  | shed(Overrun)
  // The patient job would have been shed because of this overrun, and waits for spare time instead.
  | put_aside(Overrun)
  // The last vital job has ended, so routine jobs run again. The event's job is that last one.
  | resumed(Overrun)

// Returns a line for people to read. The plan has to be the one that the event came from.
pub fn Event.explain(self, plan: Plan) -> Text {
  name = @job.name(plan)
  used = @job.ticks_used.with_noun("tick", "ticks")
  sentence = match @what {
    :finished => "{name} finished in {used}, with {@job.deadline - @at} to spare"
    :caught_up => {
      spare = (@job.deadline - @at).with_noun("tick", "ticks")
      "{name} caught up, with {spare} to spare"
    }
    :cut_off => "{name} was cut off: it wasn't done in {used}, the most that its task declared"
    :withdrawn => "{name} was withdrawn after {used} of work"
    :overran(overrun) => {
      waiting = overrun.suspended.with_noun("job", "jobs")
      "{name} overran its usual {used}, so routine work is suspended, with {waiting} waiting"
    }
    :also_overran => {
      usual = plan.tasks[@job.task].usual_cost.with_noun("tick", "ticks")
      "{name} also overran its usual {usual}, and took {used}"
    }
    :shed(cause) | :put_aside(cause) => {
      fate = if @what is :shed(_) { "shed" } else { "put aside" }
      state = if @job.released < @at { "after {used} of work" } else { "on release" }
      "{name} was {fate} {state}, because {cause.job.name(plan)} overran at tick {cause.at}"
    }
    :resumed(cause) => {
      pause = (@at - cause.at).with_noun("tick", "ticks")
      "no vital job is left, so routine work resumes after {pause}"
    }
  }

  "tick {@at}: {sentence}"
}

fn Job.name(self, plan: Plan) -> Text { "{plan.tasks[@task].name} #{@number}" }
