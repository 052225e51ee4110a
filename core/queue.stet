// A priority queue that has at most one time for each task, as a tournament tree.
//
// The switch needs a job to be in two queues, and to leave both when it's first in only one. A
// heap would have to track positions for that. Here a task's leaf never moves, and a change is one
// walk to the root, with no branch that depends on the times.

// A key has the time in its high half and the task in its low half, so one comparison orders
// times and gives a tie to the task that was listed first.
const vacant = i128(Int.max_value()) << 64

// With n tasks, node n + t is task t's leaf, and each node i from 1 to n - 1 has the least of
// nodes 2i and 2i + 1. Node 0 isn't used.
internal type Queue { nodes: List<i128> } where nodes.size >= 2

internal data Entry { time: Int, task: Size }

internal fn Queue.new(task_count: Size) -> Queue {
  Queue { nodes: List.filled(2 * max(task_count, 1), vacant) }
}

internal fn Queue.is_empty(self) -> Bool { @nodes[1] == vacant }

internal fn Queue.has(self, task: Size) -> Bool { @nodes[@nodes.size / 2 + task] != vacant }

// Returns the entry with the earliest time.
internal fn Queue.first(self) -> Entry? {
  if @is_empty() { return none }
  key = @nodes[1]
  Entry { time: Int(key >> 64), task: Int(key & Int.max_value()) }
}

// Adds a task, or changes its time.
internal fn Queue.put(edit self, task: Size, time: Int) {
  require 0 <= time < Int.max_value()

  @set_leaf(task, (i128(time) << 64) + task)
}

internal fn Queue.remove(edit self, task: Size) { @set_leaf(task, vacant) }

fn Queue.set_leaf(edit self, task: Size, key: i128) {
  var at = @nodes.size / 2 + task, least = key
  @nodes[at] = key
  while at > 1 {
    least = min(least, @nodes[at ^ 1])
    at >>= 1
    @nodes[at] = least
  }
}
