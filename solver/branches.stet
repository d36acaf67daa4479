// Cuts off the branches of a tree that don't pay, and adds paths that do. `worth` has what each
// node's sites are worth together. Neither step raises the total.

import ../common/lookups { flags }
import ./instance { Cost, Edge, Instance, peel, total_cost }
import ./paths { Arc, Network, unreached }

// The nodes of a tree that has the first target. They may repeat.
pub fn nodes_of(instance: Instance, tree: [Edge]) -> List<Int> {
  [instance.targets[0]] + tree.flat_map(edge => [edge.a, edge.b])
}

// The tree's cost, plus the worth of the nodes that it leaves out.
pub fn total_of(instance: Instance, worth: [Cost], tree: [Edge]) -> Int {
  var total = total_cost(tree)
  for node, is_served in flags(instance.node_count, nodes_of(instance, tree)) {
    if not is_served { total += worth[node] }
  }

  total
}

// Returns the part of the tree that has every target and the least total. A branch that only breaks
// even is cut off.
pub fn prune(instance: Instance, worth: [Cost], tree: [Edge]) -> List<Edge> {
  root = instance.targets[0]
  var has_target = flags(instance.node_count, instance.targets), gain = copy worth
  var steps = peel(instance.node_count, tree, [root])
  steps.retain(step => {
    edge = tree[step.edge]
    if has_target[step.leaf] {
      has_target[edge.other_end(step.leaf)] = true
      return true
    }

    if gain[step.leaf] <= edge.cost { return false }
    gain[edge.other_end(step.leaf)] += gain[step.leaf] - edge.cost
    true
  })

  // A branch that pays still goes if the one that it hangs from does.
  var is_kept = flags(instance.node_count, [root]), kept = List<Edge>()
  for step in reverse steps {
    if is_kept[tree[step.edge].other_end(step.leaf)] {
      is_kept[step.leaf] = true
      kept.push(tree[step.edge])
    }
  }

  kept
}

// Joins each node that's worth more than its cheapest path to the tree, until there are none. Each
// path pays by itself, so if every branch paid before, it still does.
//
// This is one search outward from the tree, in which each new path becomes a start. So it could
// cover the same ground again after every path, and it takes two guards to stop that:
// - `Offers` keep it out of ground where no site could pay. Otherwise it would run down the whole
//   of a street after each home, if those each pay only once the one before is joined. Turns can't
//   help there, since the next home has had as many visits as the rest.
// - The turns in `Visits` put off ground that it keeps coming back to. Offers can't help there if
//   sites really do pay from that far away, as homes may from hundreds of links down a street.
//
// test/random_streets.stet runs out of time without either one.
pub fn extend(
  instance: Instance,
  network: Network,
  worth: [Cost],
  take tree: List<Edge>,
) -> List<Edge> {
  var search = Search(instance.node_count, nodes_of(instance, tree))
  var offers = Offers(network, worth, search.is_joined)
  while search.visits.next(search.distance) is some(node) {
    if worth[node] > search.distance[node] { search.join_path_from(node) }
    if offers.are_due_for_renewal(instance.edges.size) {
      offers = Offers(network, worth, search.is_joined)
    }

    for arc in network.arcs_from(node) {
      if offers.pay_for(arc.to, search.distance[node] + arc.cost) { search.try_step(node, arc) }
    }
  }

  search.add_new_edges(instance.edges, edit tree)
  tree
}

// The cheapest path that's known from each node to the tree. It costs `distance`, and its first
// step leads to `toward` and costs `step_cost`. A node that has been joined keeps its step.
data Search {
  is_joined: List<Bool>,
  distance: List<Int>,
  toward: List<Int>,
  step_cost: List<Int?>,
  visits: Visits,
}

fn Search.new(node_count: Int, tree_nodes: [Int]) -> Search {
  var search = Search {
    is_joined: flags(node_count, tree_nodes),
    distance: List.filled(node_count, unreached),
    toward: List.filled_by(node_count, node => node),
    step_cost: List<Int?>.filled(node_count, none),
    visits: Visits(node_count),
  }

  for node in 0..node_count {
    if search.is_joined[node] { search.start_from(node) }
  }

  search
}

fn Search.start_from(edit self, node: Int) {
  @distance[node] = 0
  @visits.push(node, 0)
}

// Takes an arc if that gives its far end a cheaper path.
fn Search.try_step(edit self, from: Int, arc: Arc) {
  through = @distance[from] + arc.cost
  if through >= @distance[arc.to] { return }
  (@distance[arc.to], @toward[arc.to]) = (through, from)
  @step_cost[arc.to] = arc.cost
  @visits.push(arc.to, through)
}

fn Search.join_path_from(edit self, far_end: Int) {
  var node = far_end
  while not @is_joined[node] {
    @is_joined[node] = true
    @start_from(node)
    node = @toward[node]
  }
}

// An arc doesn't say which edge it is, so each new node takes the first that matches its step.
fn Search.add_new_edges(edit self, edges: [Edge], edit tree: List<Edge>) {
  for edge in edges {
    for (from, to) in [(edge.a, edge.b), (edge.b, edge.a)] {
      if @is_joined[from] and @toward[from] == to and @step_cost[from] == edge.cost {
        @step_cost[from] = none
        tree.push(edge)
      }
    }
  }
}

// A node outside the tree offers each other one its worth, less the cost of the path between them.
// `best` has the best offer that each node outside the tree has, or 0.
data Offers { best: List<Int>, arcs_tried: Int = 0 }

fn Offers.new(network: Network, worth: [Cost], is_joined: [Bool]) -> Offers {
  var net_cost = List.filled(worth.size, 0), sites = List<Int>()
  for node, amount in worth {
    if amount > 0 and not is_joined[node] {
      net_cost[node] = -amount
      sites.push(node)
    }
  }

  network.spread(edit net_cost, sites, (_, to, _) => not is_joined[to])
  Offers { best: net_cost.map(cost => -cost) }
}

// Counts an arc as tried, and returns whether some site would pay for getting to this node at this
// distance from the tree.
fn Offers.pay_for(edit self, node: Int, distance: Int) -> Bool {
  @arcs_tried += 1
  distance < @best[node]
}

// The offers of nodes that have since been joined lead nowhere, but making new ones takes a search,
// which may try both arcs of every edge. Waiting for twice that many, which is 4 for each edge,
// means that renewals try at most half as many arcs as the main search does. Any factor would be
// correct, though another could change which tree is found.
fn Offers.are_due_for_renewal(self, edge_count: Int) -> Bool { @arcs_tried > 4 * edge_count }

// The nodes that are waiting for a visit, and how many each has had. The nearest goes first, except
// that one that has had many visits waits for those that have had far fewer.
data Visits { waiting: Heap<Visit>, counts: List<Int> }

data Visit { turn: Int, distance: Int, node: Int }

// Few nodes of an ordinary graph have this many.
const visits_per_turn = 16

fn Visits.new(node_count: Int) -> Visits {
  Visits { waiting: Heap(), counts: List.filled(node_count, 0) }
}

fn Visits.push(edit self, node: Int, distance: Int) {
  @waiting.push(Visit { turn: @counts[node] / visits_per_turn, distance, node }, is_sooner)
}

// Returns the node to visit next, and counts that visit. One that's now nearer than when it was
// pushed has been pushed again, so the older entry is skipped.
fn Visits.next(edit self, distance: [Int]) -> Int? {
  while @waiting.pop(is_sooner) is some(visit) {
    if visit.distance > distance[visit.node] { continue }
    @counts[visit.node] += 1
    return visit.node
  }

  none
}

fn is_sooner(a: Visit, b: Visit) -> Bool { (a.turn, a.distance) < (b.turn, b.distance) }
