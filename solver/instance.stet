// The problem as the solvers see it, and how they turn a choice of nodes into a tree.

import graph { UnionFind }
import ../common/lookups { flags }

pub type Cost = Int where it >= 0

// An undirected edge. `id` says what it stands for, and is kept when nodes are renumbered.
pub data Edge { a: Int, b: Int, cost: Cost, id: Int }

pub fn Edge.other_end(self, node: Int) -> Int {
  if node == @a { @b } else { @a }
}

pub fn total_cost(edges: [Edge]) -> Int { edges.sum(edge => edge.cost) }

// A connected graph over the nodes `0..node_count`, and the distinct nodes that have to be joined.
pub data Instance { node_count: Int, edges: List<Edge>, targets: List<Int> }

// Returns the cheapest tree over `nodes`, less its dead ends. The nodes may repeat. They have to
// include the targets, and be connected among themselves.
pub fn Instance.tree_over(self, nodes: [Int]) -> List<Edge> {
  is_chosen = flags(@node_count, nodes)
  @cheapest_tree_of(@edges.filter(edge => is_chosen[edge.a] and is_chosen[edge.b]))
}

// Swaps the promised edges into a tree, and drops the dead ends that this leaves. They have to be
// free, run between targets and make no loop. The result then costs no more, and has no new node.
pub fn Instance.with_promised(self, promised: [Edge], take tree: List<Edge>) -> List<Edge> {
  if promised.is_empty() { tree } else { @cheapest_tree_of(promised + tree) }
}

// Kruskal's method, less the dead ends. Of two edges that cost the same, the earlier goes in first.
fn Instance.cheapest_tree_of(self, take edges: List<Edge>) -> List<Edge> {
  edges.sort_by_int(edge => edge.cost)

  var joined = UnionFind.new()
  edges.retain(edge => joined.union(edge.a, edge.b))
  without_dead_ends(@node_count, edges, @targets)
}

// How many edges meet at a node, and the exclusive or of their positions in the list. That's enough
// to find a leaf's only edge, or to pass through a node that has two, with no adjacency lists.
pub data Meeting { degree: Int = 0, edge_xor: Int = 0 }

pub fn meetings(node_count: Int, edges: [Edge]) -> List<Meeting> {
  claim result.size == node_count
  claim every node in 0..node_count { is_meeting(edges, edges.size, node, result[node]) }

  var at = List.filled(node_count, Meeting {})
  for position, edge in edges {
    invariant at.size == node_count
    invariant every node in 0..node_count { is_meeting(edges, position, node, at[node]) }

    for node in [edge.a, edge.b] {
      at[node].degree += 1
      at[node].edge_xor ^= position
    }
  }

  at
}

// The positions of the first `count` edges that meet a node. A loop is listed twice.
pub spec fn positions_at(edges: [Edge], count: Int, node: Int) -> [Int] {
  claim every at in result {
    0 <= at < count and at < edges.size and (edges[at].a == node or edges[at].b == node)
  }

  claim if count <= edges.size {
    every at in 0..count {
      if edges[at].a == node or edges[at].b == node { result.has(at) }
    }
  }

  claim if result.size == 2 and result[0] != result[1] {
    every at in result { edges[at].a != edges[at].b }
  }

  claim if result.size == 2 and result[0] == result[1] { edges[result[0]].a == edges[result[0]].b }
  claim if result.size == 1 { edges[result[0]].a != edges[result[0]].b }

  last = edges.get(count - 1) else return []
  positions_at(edges, count - 1, node)
    + (if last.a == node { [count - 1] } else { [] })
    + (if last.b == node { [count - 1] } else { [] })
}

pub spec fn is_meeting(edges: [Edge], count: Int, node: Int, meeting: Meeting) -> Bool {
  found = positions_at(edges, count, node)
  meeting.degree == found.size
    and (found.size != 0 or meeting.edge_xor == 0)
    and (found.size != 1 or meeting.edge_xor == found[0])
    and (found.size != 2 or meeting.edge_xor == found[0] ^ found[1])
}

// A leaf, and the position of the edge that it hung from.
pub data Peeled { leaf: Int, edge: Int }

// Removes leaves until the only ones left are in `kept`, and lists them in the order that they
// went.
pub fn peel(node_count: Int, edges: [Edge], kept: [Int]) -> List<Peeled> {
  is_kept = flags(node_count, kept)
  var at = meetings(node_count, edges), peeled = List<Peeled>()
  for start in 0..node_count {
    var leaf = start
    while at[leaf].degree == 1 and not is_kept[leaf] {
      edge = at[leaf].edge_xor
      peeled.push(Peeled { leaf, edge })
      at[leaf] = Meeting {}
      leaf = edges[edge].other_end(leaf)
      at[leaf].degree -= 1
      at[leaf].edge_xor ^= edge
    }
  }

  peeled
}

pub fn without_dead_ends(node_count: Int, edges: [Edge], targets: [Int]) -> List<Edge> {
  is_dead = flags(edges.size, peel(node_count, edges, targets).map(peeled => peeled.edge))
  var alive = List<Edge>()
  for position, edge in edges {
    if not is_dead[position] { alive.push(edge) }
  }

  alive
}
