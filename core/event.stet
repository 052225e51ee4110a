// What the kernel reports. These are plain values, so reporting one allocates nothing.

// One release of a task. A task's jobs are numbered from 0, and `deadline` is the real one.
pub data Job { task: Size, number: Int, released: Int, deadline: Int, ticks_used: Int }

// The moment when a vital job had used its usual cost and wasn't done, and the number of routine
// jobs that were suspended then.
pub data Overrun { at: Int, job: Job, suspended: Int }

pub data Event { at: Int, job: Job, what: Happening }

pub type Happening =
  // The job was done, by its deadline.
  | finished
  // The job was stopped, since it had used the most that its task declared and wasn't done.
  | cut_off
  // The job overran, and the kernel has switched to running only vital jobs.
  | overran(Overrun)
  // The routine job will never be done, because of this overrun.
  | shed(Overrun)
  // The last vital job has ended, so routine jobs run again. The event's job is that last one.
  | resumed(Overrun)
