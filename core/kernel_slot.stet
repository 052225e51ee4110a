// What the kernel keeps for each task.

part of kernel

// A task and its latest job to be queued. Only a suspended job outlasts its period, so a task never
// has two that are pending. One that's put aside is kept in the backlog.
type Slot {
  is_vital: Bool,
  is_patient: Bool,
  period: Span,
  virtual_deadline: Span,
  usual_cost: Span,
  pessimistic_cost: Span,
  job: Job,
  release_count: Int = 0,
  // When the latest job is due, or if it was withdrawn, the tick after its release.
  earliest_release: Int = 0,
  // Whether another job was waiting when this routine one last ran.
  has_held_up: Bool = false,
  // If that withdrawal left the task held, when the hold ends, unless it's lifted sooner.
  held_until: Int = 0,
} where usual_cost <= pessimistic_cost and (is_vital or usual_cost == pessimistic_cost)
  claim @virtual_deadline <= @period and (@is_vital or @virtual_deadline == @period)
  claim not (@is_vital and @is_patient)
  claim @job.deadline < Int.max_value() and @release_count <= @earliest_release
  claim if @is_vital { @job.deadline <= @earliest_release }
