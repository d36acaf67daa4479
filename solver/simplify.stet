// Shrinks an instance by the choices that are obvious. None of them changes the optimum, or makes
// the paths between targets that nearby.stet relies on cost more in all.

import graph { UnionFind }
import ./instance { Edge, Instance, flags, meetings, without_dead_ends }
import ./nearby { spanning_bridges }
import ./paths { Network }

// What an edge of the smaller instance stands for: an original edge, or two routes end to end.
type Route = single(Edge) | chain(Int, Int)

// An edge's id is its position in `routes`, and `forced` has the ids of those that were contracted.
pub type Simplified { pub readonly instance: Instance, routes: List<Route>, forced: List<Int> }

// In the smaller instance, every edge costs something. If it has one target, nothing else is left.
pub fn simplify(original: Instance) -> Simplified {
  edges = List.filled_by(original.edges.size, id => Edge { ..original.edges[id], id })
  var simplified = Simplified {
    instance: Instance { node_count: original.node_count, edges, targets: original.targets },
    routes: original.edges.map(edge => Route.single(edge)),
    forced: [],
  }

  drop_far_edges(edit simplified.instance)
  simplified.contract(simplified.instance.edges.filter(edge => edge.cost == 0))
  while simplified.run_round() {}
  simplified
}

// Turns a tree of the smaller instance into one of the original.
pub fn Simplified.restore(self, original: Instance, tree: [Edge]) -> List<Edge> {
  // Every free edge was contracted, whether or not it leads to a target.
  without_dead_ends(original.node_count, @unpacked(tree), original.targets)
}

// Returns the original edges that this tree and the contracted edges stand for.
fn Simplified.unpacked(self, tree: [Edge]) -> List<Edge> {
  var pending = @forced + tree.map(edge => edge.id), edges = List<Edge>()
  while pending.pop() is some(id) {
    match @routes[id] {
      :single(edge) => edges.push(edge)
      :chain(first, second) => pending.extend([first, second])
    }
  }

  edges
}

// Each node of a best tree is on a path between two targets, and so is within half the tree's cost
// of one. Dropping the rest leaves a small problem if the targets are in one corner of a large
// graph.
fn drop_far_edges(edit instance: Instance) {
  regions = Network(instance.node_count, instance.edges).regions(instance.targets)
  known_cost = spanning_bridges(regions, instance.edges).sum(bridge => bridge.length)
  instance.edges.retain(
    edge => max(regions.distance[edge.a], regions.distance[edge.b]) <= known_cost / 2
  )
}

// Returns whether another round is worthwhile. One choice can open the way for just one more, all
// along a graph, so going on while anything at all changes could take quadratic time.
fn Simplified.run_round(edit self) -> Bool {
  (edge_count, target_count) = (@instance.edges.size, @instance.targets.size)
  @instance.edges = without_dead_ends(@instance.node_count, @instance.edges, @instance.targets)
  @join_chains()
  @contract(forced_edges(@instance))
  has_shrunk(edge_count, @instance.edges.size) or has_shrunk(target_count, @instance.targets.size)
}

fn has_shrunk(before: Int, after: Int) -> Bool { after < before - before / 16 }

// Replaces each path through nodes that have two edges, and aren't targets, with a single edge.
fn Simplified.join_chains(edit self) {
  edges = @instance.edges.take()
  at = meetings(@instance.node_count, edges)
  is_target = flags(@instance.node_count, @instance.targets)
  is_inner = List.filled_by(at.size, node => at[node].degree == 2 and not is_target[node])
  var is_used = List.filled(edges.size, false)
  for first, edge in edges {
    if is_used[first] or (is_inner[edge.a] and is_inner[edge.b]) { continue }
    var chain = if is_inner[edge.a] { Edge { ..edge, a: edge.b, b: edge.a } } else { edge }
    var last = first
    while is_inner[chain.b] {
      last ^= at[chain.b].edge_xor
      is_used[last] = true
      @routes.push(:chain(chain.id, edges[last].id))
      chain.b = edges[last].other_end(chain.b)
      chain.cost += edges[last].cost
      chain.id = @routes.size - 1
    }

    @instance.edges.push(chain)
  }
}

// Returns edges that some best tree has all of: a target's only edge, and its cheapest one if that
// leads to another target. Ties go to the earlier edge at every node, so the choices agree.
fn forced_edges(instance: Instance) -> List<Edge> {
  Instance { node_count, edges, targets } = instance
  if targets.size < 2 { return [] }

  var cheapest = List<Edge?>.filled(node_count, none), degree = List.filled(node_count, 0)
  is_target = flags(node_count, targets)
  for edge in edges {
    for node in [edge.a, edge.b] {
      if not is_target[node] or edge.a == edge.b { continue }
      degree[node] += 1
      if not (cheapest[node] is some(best) and best.cost <= edge.cost) { cheapest[node] = edge }
    }
  }

  targets.filter_map(target => {
    edge = cheapest[target] else panic("an instance is connected")
    if degree[target] == 1 or is_target[edge.other_end(target)] { edge } else { none }
  })
}

// Puts these edges in the tree, and merges the ends of each into one node.
fn Simplified.contract(edit self, edges: [Edge]) {
  var merged = UnionFind.new()
  for edge in edges {
    if merged.union(edge.a, edge.b) { @forced.push(edge.id) }
  }

  for edit edge in @instance.edges {
    (edge.a, edge.b) = (merged.find(edge.a), merged.find(edge.b))
  }

  @instance.targets = Set.of(@instance.targets.map(target => merged.find(target))).keys()
  if @instance.targets.size == 1 { @instance.edges.clear() }
  drop_duplicates(edit @instance.edges)
  renumber(edit @instance)
}

// Drops each edge from a node to itself, and all but the cheapest between any two nodes.
fn drop_duplicates(edit edges: List<Edge>) {
  edges.retain(edge => edge.a != edge.b)
  for edit edge in edges {
    (edge.a, edge.b) = (min(edge.a, edge.b), max(edge.a, edge.b))
  }

  edges.sort_by(edge => (edge.a, edge.b, edge.cost))
  edges.dedup_by(edge => (edge.a, edge.b))
}

// Drops the nodes that have no edge and aren't targets.
fn renumber(edit instance: Instance) {
  var is_used = flags(instance.node_count, instance.targets)
  for edge in instance.edges { (is_used[edge.a], is_used[edge.b]) = (true, true) }

  var renumbered = List<Int>(), count = 0
  for is_kept in is_used {
    renumbered.push(count)
    count += Int(is_kept)
  }

  for edit edge in instance.edges { (edge.a, edge.b) = (renumbered[edge.a], renumbered[edge.b]) }
  for edit target in instance.targets { target = renumbered[target] }
  instance.node_count = count
}
