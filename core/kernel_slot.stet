// What the kernel keeps for each task.

part of kernel

// A task and its latest job to be queued. Only a suspended job outlasts its period, so a task never
// has two that are pending. One that's put aside is kept in the backlog.
type Slot {
  is_vital: Bool,
  is_patient: Bool,
  period: Span,
  virtual_deadline: Span,
  usual_cost: Span,
  pessimistic_cost: Span,
  job: Job,
  release_count: Int = 0,
  pacing: Pacing = Pacing { period_end: 0 },
} where usual_cost <= pessimistic_cost and (is_vital or usual_cost == pessimistic_cost)
  claim @virtual_deadline <= @period and (@is_vital or @virtual_deadline == @period)
  claim not (@is_vital and @is_patient)
  claim @is_paced_rightly()
