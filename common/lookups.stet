// The helpers that both the solvers and the checks run. Besides these, the two only share
// `Link.price` and some data types.
//
// A slip in shared code could make a check agree with a wrong answer. That can't happen here, since
// each check is proved against rules that call none of this code. So a slip that mattered would
// fail the check's proof.

// Returns a flag for each node, which is set for those in `nodes`.
pub fn flags(node_count: Int, nodes: [Int]) -> List<Bool> {
  claim result.size == node_count
    and every node in 0..node_count { result[node] == nodes.has(node) }

  var is_set = List.filled(node_count, false)
  for node in nodes { is_set[node] = true }
  is_set
}

// Gives each node a position at which the list has it. Nodes may repeat, and different nodes always
// get different positions.
pub fn positions_of<Node: Key + Copy + Owned>(nodes: [Node]) -> Map<Node, Int> {
  claim every node, at in result { 0 <= at < nodes.size and nodes[at] == node }
  claim every node in nodes { result.has(node) }

  var positions = Map<Node, Int>()
  for at, node in nodes { positions[node] = at }

  positions
}
