// The shape of a queue's tree, and why its root is the least of its leaves.

part of queue

spec fn has_least_child(nodes: [i128], at: Int) -> Bool {
  0 <= at and 2 * at + 1 < nodes.size and nodes[at] == min(nodes[2 * at], nodes[2 * at + 1])
}

spec fn is_key_for(task: Int, key: Int) -> Bool {
  key == vacant or (0 <= key < vacant and key % (1 << 64) == task)
}

spec fn is_tree(nodes: [i128]) -> Bool {
  nodes.size >= 2
    and nodes.size % 2 == 0
    and every at in 1..nodes.size / 2 { has_least_child(nodes, at) }
}

// The leaf whose key a node has.
spec fn winner(nodes: [i128], at: Int) -> Int {
  require is_tree(nodes), 1 <= at < nodes.size
  decreases nodes.size - at
  claim nodes.size / 2 <= result < nodes.size and nodes[result] == nodes[at]

  if at >= nodes.size / 2 { return at }
  prove has_least_child(nodes, at)
  winner(nodes, if nodes[at] == nodes[2 * at] { 2 * at } else { 2 * at + 1 })
}

proof fn root_is_at_most(nodes: [i128], at: Int) {
  require is_tree(nodes), 1 <= at < nodes.size
  claim nodes[1] <= nodes[at]

  if at > 1 { root_is_at_most(nodes, at / 2) }
}

proof fn root_is_least_leaf(nodes: [i128]) {
  spec places = nodes.size / 2

  require is_tree(nodes)

  claim any task in 0..places { nodes[places + task] == nodes[1] }
  claim every task in 0..places { nodes[1] <= nodes[places + task] } by {
    root_is_at_most(nodes, places + task)
  }

  spec first = winner(nodes, 1) - places
  prove nodes[places + first] == nodes[1]
}
