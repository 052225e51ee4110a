// The patient jobs that have been put aside, by their deadlines. A task has at most one.

import ./event { Job, Overrun }
import ./queue { Queue }

// A job, and the overrun that put it aside.
internal data Aside { job: Job, cause: Overrun }

internal type Backlog { entries: List<Aside?>, queue: Queue }
  claim @queue.places() == max(@entries.size, 1)
  claim every task in 0..@queue.places() { @queue.time_of(task) == @of(task)?.job.deadline }
  claim every task in 0..@entries.size {
    if @of(task) is some(aside) { aside.job.task == task }
  }

// The backlog has a place for each task below this.
internal spec fn Backlog.places(self) -> Int { @entries.size }

// A task's job, if it has one here. The claims below say what each call does in terms of this.
internal spec fn Backlog.of(self, task: Int) -> Aside? {
  if 0 <= task < @entries.size { @entries[task] } else { none }
}

internal fn Backlog.new(task_count: Size) -> Backlog {
  claim result.places() == task_count
  claim every task in 0..task_count { result.of(task) is none }

  Backlog { entries: List<Aside?>.filled(task_count, none), queue: Queue(task_count) }
}

// Returns the job with the earliest deadline. A tie goes to the task that was listed first.
internal fn Backlog.first(self) -> Aside? {
  claim (result is none) == every task in 0..@places() { @of(task) is none }
  claim if result is some(first) { first.job.task < @places() and @of(first.job.task) == first }
  claim if result is some(first) {
    every task in 0..@places() {
      if @of(task) is some(other) {
        first.job.deadline < other.job.deadline
          or (first.job.deadline == other.job.deadline and first.job.task <= task)
      }
    }
  }

  first = try @queue.first()
  @entries[first.task]
}

// Adds a job, in place of any that its task has here.
internal fn Backlog.put(edit self, aside: Aside) {
  proved require aside.job.task < @places() and 0 <= aside.job.deadline < Int.max_value()
  claim @places() == (old self).places() and @of(aside.job.task) == aside
  claim every other in 0..@places() {
    other == aside.job.task or @of(other) == (old self).of(other)
  }

  @entries[aside.job.task] = aside
  @queue.put(aside.job.task, aside.job.deadline)
}

// Removes a task's job and returns it, if there is one.
internal fn Backlog.remove(edit self, task: Size) -> ignorable Aside? {
  proved require task < @places()
  claim result == (old self).of(task)
  claim @places() == (old self).places() and @of(task) is none
  claim every other in 0..@places() { other == task or @of(other) == (old self).of(other) }

  aside = try @entries[task].take()
  @queue.remove(task)
  aside
}
