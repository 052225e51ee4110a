// A priority queue that has at most one time for each task, as a tournament tree.
//
// The switch needs a job to be in two queues, and to leave both when it's first in only one. A
// heap would have to track positions for that. Here a task's leaf never moves, and a change is one
// walk to the root, with no branch that depends on the times.

part queue_proofs

// A key has the time in its high half and the task in its low half, so one comparison orders
// times and gives a tie to the task that was listed first.
const vacant = i128(Int.max_value()) << 64

// With n tasks, node n + t is task t's leaf, and each node i from 1 to n - 1 has the least of
// nodes 2i and 2i + 1. Node 0 isn't used.
internal type Queue { nodes: List<i128> } where nodes.size >= 2
  claim @nodes.size % 2 == 0
  claim every at in 1..@nodes.size / 2 { has_least_child(@nodes, at) }
  claim every task in 0..@nodes.size / 2 { is_key_for(task, @nodes[@nodes.size / 2 + task]) }

internal data Entry { time: Int, task: Size }

// The queue has a place for each task below this.
internal spec fn Queue.places(self) -> Int { @nodes.size / 2 }

// A task's time, or none if it isn't in the queue. The claims below say what each call does in
// terms of this.
internal spec fn Queue.time_of(self, task: Int) -> Int? {
  if not 0 <= task < @places() { return none }
  key = @nodes[@places() + task]
  if key == vacant { none } else { key / (1 << 64) }
}

internal fn Queue.new(task_count: Size) -> Queue {
  claim result.places() == max(task_count, 1)
  claim every task in 0..result.places() { result.time_of(task) is none }

  Queue { nodes: List.filled(2 * max(task_count, 1), vacant) }
}

internal fn Queue.is_empty(self) -> Bool {
  claim result == every task in 0..@places() { @time_of(task) is none }

  proof root_is_least_leaf(@nodes)
  @nodes[1] == vacant
}

internal fn Queue.has(self, task: Size) -> Bool {
  claim result == (@time_of(task) is not none)

  @nodes[@nodes.size / 2 + task] != vacant
}

// Returns the entry with the earliest time.
internal fn Queue.first(self) -> Entry? {
  claim (result is none) == every task in 0..@places() { @time_of(task) is none }
  claim if result is some(first) {
    first.task < @places() and @time_of(first.task) == first.time
  }

  claim if result is some(first) {
    every task in 0..@places() {
      if @time_of(task) is some(time) {
        first.time < time or (first.time == time and first.task <= task)
      }
    }
  }

  proof root_is_least_leaf(@nodes)
  if @is_empty() { return none }
  key = @nodes[1]
  Entry { time: Int(key >> 64), task: Int(key & Int.max_value()) }
}

// Adds a task, or changes its time.
internal fn Queue.put(edit self, task: Size, time: Int) {
  require 0 <= time < Int.max_value()
  claim @places() == (old self).places() and @time_of(task) == time
  claim every other in 0..@places() {
    other == task or @time_of(other) == (old self).time_of(other)
  }

  @set_leaf(task, (i128(time) << 64) + task)
}

internal fn Queue.remove(edit self, task: Size) {
  proved require task < @places()
  claim @places() == (old self).places() and @time_of(task) is none
  claim every other in 0..@places() {
    other == task or @time_of(other) == (old self).time_of(other)
  }

  @set_leaf(task, vacant)
}

fn Queue.set_leaf(edit self, task: Size, key: i128) {
  spec places = (old self).places()
  proved require is_key_for(task, key)
  claim @nodes.size == (old @nodes).size and task < places
  claim every leaf in places..@nodes.size {
    @nodes[leaf] == if leaf == places + task { key } else { (old @nodes)[leaf] }
  }

  var at = @nodes.size / 2 + task, least = key
  @nodes[at] = key
  while at > 1 {
    invariant @nodes.size == (old @nodes).size and 1 <= at < @nodes.size and least == @nodes[at]
    invariant every node in 1..places { node == at / 2 or has_least_child(@nodes, node) }
    invariant every leaf in places..@nodes.size {
      @nodes[leaf] == if leaf == places + task { key } else { (old @nodes)[leaf] }
    }

    least = min(least, @nodes[at ^ 1])
    at >>= 1
    @nodes[at] = least
  }
}
