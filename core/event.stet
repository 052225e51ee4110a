// What the kernel reports. These are plain values, so reporting one allocates nothing.

// One release of a task. A task's jobs are numbered from 0, and `deadline` is the real one.
pub data Job { task: Size, number: Int, released: Int, deadline: Int, ticks_used: Int }

pub data Event { at: Int, job: Job, what: Happening }

pub type Happening =
  // The job was done, by its deadline.
  | finished
  // The job was stopped, since it had used the most that its task declared and wasn't done.
  | cut_off
