// Shrinks an instance by the choices that are obvious. None of them changes the optimum, or makes
// the paths between targets that nearby.stet relies on cost more in all.

part proofs/chains, proofs/far, proofs/forced

import graph { UnionFind }
import ../checks/joining {
  Rival, across, all_but, are_linked, can_join, carries_along, cost_of, has_way, is_easier_by,
  is_no_harder, join_images, joined_by, joins, label, links_its_ends, links_no_less, meets,
  saves_its_cost,
}
import ../common/lookups { flags }
import ./instance {
  Edge, Instance, Meeting, is_meeting, meetings, peel, positions_at, total_cost, without_dead_ends,
}
import ./nearby { spanning_bridges }
import ./paths { Network }

// What an edge of the smaller instance stands for: an original edge, or two routes end to end.
type Route = single(Edge) | chain(Int, Int)

// An edge's id is its position in `routes`, and `forced` has the ids of those that were contracted.
// `known_cost` is the cost of some tree of the original.
pub type Simplified {
  pub readonly instance: Instance,
  routes: List<Route>,
  forced: List<Int>,
  forced_cost: Int,
  known_cost: Int,
}

// In the smaller instance, every edge costs something. If it has one target, nothing else is left.
pub fn simplify(original: Instance) -> Simplified {
  claim result.stands_for(original)
  claim result.instance.targets.size <= original.targets.size

  edges = List.filled_by(original.edges.size, id => Edge { ..original.edges[id], id })
  var simplified = Simplified {
    instance: Instance { node_count: original.node_count, edges, targets: original.targets },
    routes: original.edges.map(edge => Route.single(edge)),
    forced: [],
    forced_cost: 0,
    known_cost: 0,
  }

  proof join_images(
    original.edges,
    original.targets,
    simplified.instance.edges,
    original.targets,
    node => node,
  )
  simplified.known_cost = drop_far_edges(edit simplified.instance)
  simplified.contract(simplified.instance.edges.filter(edge => edge.cost == 0))
  loop {
    invariant simplified.instance.targets.size <= original.targets.size

    if not simplified.run_round() { return simplified }
  }
}

// Turns a cost that no tree of the smaller instance is below into one for the original.
pub fn Simplified.original_floor(self, floor: Int) -> Int { min(@forced_cost + floor, @known_cost) }

// Any tree that's worth having is a tree of the smaller instance, plus the forced edges.
pub spec fn Simplified.stands_for(self, original: Instance) -> Bool {
  @forced_cost >= 0 and every budget: Int {
    if budget <= @known_cost and can_join(original.edges, original.targets, budget) {
      budget >= @forced_cost and can_join(@instance.edges, @instance.targets, budget - @forced_cost)
    }
  }
}

// Turns a tree of the smaller instance into one of the original.
pub fn Simplified.restore(self, original: Instance, tree: [Edge]) -> List<Edge> {
  // Every free edge was contracted, whether or not it leads to a target.
  without_dead_ends(original.node_count, @unpacked(tree), original.targets)
}

// Returns the original edges that this tree and the contracted edges stand for.
fn Simplified.unpacked(self, tree: [Edge]) -> List<Edge> {
  var pending = @forced + tree.map(edge => edge.id), edges = List<Edge>()
  while pending.pop() is some(id) {
    match @routes[id] {
      :single(edge) => edges.push(edge)
      :chain(first, second) => pending.extend([first, second])
    }
  }

  edges
}

// Each node of a best tree is on a path between two targets, and so is within half the tree's cost
// of one. Dropping the rest leaves a small problem if the targets are in one corner of a large
// graph. Returns the cost of a tree that's known.
fn drop_far_edges(edit instance: Instance) -> Int {
  claim is_no_harder_up_to(old instance, instance, result)

  regions = Network(instance.node_count, instance.edges).regions(instance.targets)
  known_cost = spanning_bridges(regions, instance.edges).sum(bridge => bridge.length)
  if not is_never_too_far(instance, regions.distance) { panic("a search missed a shorter path") }

  spec before = instance
  instance.edges.retain(
    edge => max(regions.distance[edge.a], regions.distance[edge.b]) <= known_cost / 2
  )
  proof stays_near(before, instance, regions.distance, known_cost)
  known_cost
}

// Whether no node could be nearer to a target than its distance says.
fn is_never_too_far(instance: Instance, distance: [Int]) -> Bool {
  claim if result { rises_slowly(instance, distance) }

  instance.targets.all(target => distance[target] == 0)
    and instance.edges.all(edge => (distance[edge.a] - distance[edge.b]).abs() <= edge.cost)
}

// Returns whether another round is worthwhile. One choice can open the way for just one more, all
// along a graph, so going on while anything at all changes could take quadratic time.
fn Simplified.run_round(edit self) -> Bool {
  claim @instance.targets.size <= old @instance.targets.size
  claim @known_cost == old @known_cost and @forced_cost >= old @forced_cost
  claim is_easier_by(old @instance, @instance, @forced_cost - old @forced_cost)

  (edge_count, target_count) = (@instance.edges.size, @instance.targets.size)
  fold_dead_ends(edit @instance)
  @join_chains()
  cost = @take_forced_edges()
  @forced_cost += cost
  has_shrunk(edge_count, @instance.edges.size) or has_shrunk(target_count, @instance.targets.size)
}

fn has_shrunk(before: Int, after: Int) -> Bool { after < before - before / 16 }

// Merges each dead end into the node that it hangs from.
fn fold_dead_ends(edit instance: Instance) {
  claim is_no_harder(old instance, instance)

  var places = List.filled_by(instance.node_count, node => node)
  for step in reverse peel(instance.node_count, instance.edges, instance.targets) {
    places[step.leaf] = places[instance.edges[step.edge].other_end(step.leaf)]
  }

  move_nodes(edit instance, places)
}

// Replaces each path through nodes that have two edges, and aren't targets, with a single edge.
fn Simplified.join_chains(edit self) {
  claim @instance.targets == old @instance.targets
  claim is_no_harder(old @instance, @instance)

  spec before = @instance
  edges = @instance.edges.take()
  at = meetings(@instance.node_count, edges)
  is_target = flags(@instance.node_count, @instance.targets)
  is_inner = List.filled_by(at.size, node => at[node].degree == 2 and not is_target[node])
  var is_used = List.filled(edges.size, false)
  proof begin_walks(before, is_used)
  for first, edge in edges {
    invariant every done in @instance.edges {
      not flag(is_inner, done.a) and not flag(is_inner, done.b)
    }

    if is_used[first] or (is_inner[edge.a] and is_inner[edge.b]) { continue }
    var chain = if is_inner[edge.a] { Edge { ..edge, a: edge.b, b: edge.a } } else { edge }
    var last = first
    proof begin_chain(before, @instance.edges, is_used, first, chain)
    is_used[first] = true
    while is_inner[chain.b] {
      invariant is_used.size == edges.size and 0 <= last < edges.size and is_used[last]
      invariant stand_in(before, @instance.edges + [chain] + unused(edges, is_used))

      next = last ^ at[chain.b].edge_xor
      @routes.push(:chain(chain.id, edges[next].id))
      longer = Edge {
        a: chain.a,
        b: edges[next].other_end(chain.b),
        cost: chain.cost + edges[next].cost,
        id: @routes.size - 1,
      }

      proof passes_through(edges, chain.b, at[chain.b], last)
      proof extend_chain(before, @instance.edges, is_used, chain, next, longer)
      is_used[next] = true
      (chain, last) = (longer, next)
    }

    @instance.edges.push(chain)
  }

  if is_used.has(false) { panic("an instance is connected, so each chain has an end") }
  prove unused(edges, is_used) == []
}

// Contracts the edges that some best tree has all of, and returns what they cost.
fn Simplified.take_forced_edges(edit self) -> Int {
  claim @instance.targets.size <= old @instance.targets.size
  claim result >= 0 and is_easier_by(old @instance, @instance, result)

  edges = forced_edges(@instance)
  if not are_forced(@instance, edges) { panic("an edge was taken that a best tree may not have") }
  proof pays_for_all(@instance, edges)
  @contract(edges)
  total_cost(edges)
}

// Returns a target's only edge, and its cheapest one if that leads to another target. Ties go to
// the earlier edge at every node, so the choices agree. The target that chose an edge is its end
// `a`, and no edge before it in the result meets that target.
fn forced_edges(instance: Instance) -> List<Edge> {
  Instance { node_count, edges, targets } = instance
  if targets.size < 2 { return [] }

  var cheapest = List<Int?>.filled(node_count, none), degree = List.filled(node_count, 0)
  is_target = flags(node_count, targets)
  for position, edge in edges {
    for node in [edge.a, edge.b] {
      if not is_target[node] or edge.a == edge.b { continue }
      degree[node] += 1
      if not (cheapest[node] is some(best) and edges[best].cost <= edge.cost) {
        cheapest[node] = position
      }
    }
  }

  var forced = List<Edge>()
  for position, edge in edges {
    for (a, b) in [(edge.a, edge.b), (edge.b, edge.a)] {
      if cheapest[a] == position and (degree[a] == 1 or is_target[b]) {
        forced.push(Edge { ..edge, a, b })
        break
      }
    }
  }

  forced.sort_by_int(edge => edge.cost)
  forced
}

// Whether each edge can be swapped into any tree, for one of the others at its target, and without
// undoing the swaps before it.
fn are_forced(instance: Instance, forced: [Edge]) -> Bool {
  claim if result { can_all_be_swapped_in(instance, forced) }

  if forced.is_empty() { return true }
  if not (instance.targets.size >= 2 and instance.targets[0] != instance.targets[1]) {
    return false
  }

  is_target = flags(instance.node_count, instance.targets)
  var choice = List<Int?>.filled(instance.node_count, none)
  var is_met = List.filled(instance.node_count, false)
  for at, edge in forced {
    invariant every i in 0..at {
      flag(is_met, forced[i].a)
        and flag(is_met, forced[i].b)
        and choice[forced[i].a] == i
        and is_fresh(instance, forced, i)
    }

    if is_met[edge.a] or not is_target[edge.a] or edge.a == edge.b { return false }
    choice[edge.a] = at
    (is_met[edge.a], is_met[edge.b]) = (true, true)
  }

  instance.edges.all(
    edge => edge.a == edge.b
      or (is_no_better(edge, edge.a, choice, forced, is_target)
        and is_no_better(edge, edge.b, choice, forced, is_target))
  )
}

// Whether a node's choice, if it made one, can take the place of this other edge of its own.
fn is_no_better(edge: Edge, node: Int, choice: [Int?], forced: [Edge], is_target: [Bool]) -> Bool {
  chosen = forced[choice[node] else return true]
  chosen.cost <= edge.cost and (is_target[chosen.b] or edge.other_end(node) == chosen.b)
}

// Puts these edges in the tree, and merges the ends of each into one node.
fn Simplified.contract(edit self, edges: [Edge]) {
  claim @instance.targets.size <= old @instance.targets.size
  claim is_no_harder(old @instance, @instance)
  claim is_no_harder_once_paid(old @instance, edges, @instance)

  var merged = UnionFind.new()
  for edge in edges {
    if max(edge.a, edge.b) >= @instance.node_count { panic("an edge's ends are nodes") }
    if merged.union(edge.a, edge.b) { @forced.push(edge.id) }
  }

  roots = merged.labels(@instance.node_count).map(root => Int(root))
  spec before = @instance
  move_nodes(edit @instance, roots)
  proof drops_paid_edges(before, edges, @instance, roots)
  drop_duplicates(edit @instance)
  renumber(edit @instance)
}

// Gives each node a new number, and drops the edges that then lead from a node to itself. No choice
// of numbers can make the targets harder to join, so the code that chooses them needs no proof.
fn move_nodes(edit instance: Instance, places: [Int]) {
  claim is_no_harder(old instance, instance) and has_moved(old instance, instance, places)

  spec before = instance
  for edit edge in instance.edges { (edge.a, edge.b) = (places[edge.a], places[edge.b]) }
  for edit target in instance.targets { target = places[target] }
  prove every at, edge in before.edges {
    instance.edges[at] == Edge { ..edge, a: place(places, edge.a), b: place(places, edge.b) }
  }

  instance.edges.retain(edge => edge.a != edge.b)
  proof join_images(
    before.edges,
    before.targets,
    instance.edges,
    instance.targets,
    node => place(places, node),
  )
}

spec fn has_moved(before: Instance, after: Instance, places: [Int]) -> Bool {
  after.targets == before.targets.map(target => place(places, target))
    and every edge in before.edges {
      has_way(after.edges, place(places, edge.a), place(places, edge.b), edge.cost)
    }
}

spec fn place(places: [Int], node: Int) -> Int { places.get(node) else 0 }

// Drops each repeat of a target, and all but the cheapest edge between any two nodes. A lone target
// needs no edges.
fn drop_duplicates(edit instance: Instance) {
  claim is_no_harder(old instance, instance)

  spec before = instance
  instance.targets = Set.of(instance.targets).keys()
  if instance.targets.size == 1 {
    instance.edges.clear()
    spec lone = instance.targets[0]
    proof join_images(before.edges, before.targets, [], instance.targets, _ => lone)
    return
  }

  keep_cheapest(edit instance.edges)
  proof join_images(before.edges, before.targets, instance.edges, instance.targets, node => node)
}

pub fn keep_cheapest(edit edges: List<Edge>) {
  claim every edge in old edges { has_way(edges, edge.a, edge.b, edge.cost) }

  for edit edge in edges {
    (edge.a, edge.b) = (min(edge.a, edge.b), max(edge.a, edge.b))
  }

  edges.sort_by(edge => (edge.a, edge.b, edge.cost))
  edges.dedup_by(edge => (edge.a, edge.b))
}

// Drops the nodes that have no edge and aren't targets.
fn renumber(edit instance: Instance) {
  claim is_no_harder(old instance, instance)

  var is_used = flags(instance.node_count, instance.targets)
  for edge in instance.edges { (is_used[edge.a], is_used[edge.b]) = (true, true) }

  var renumbered = List<Int>(), count = 0
  for is_kept in is_used {
    renumbered.push(count)
    count += Int(is_kept)
  }

  move_nodes(edit instance, renumbered)
  instance.node_count = count
}
