// Cuts off the branches of a tree that don't pay, and adds paths that do. `worth` has what each
// node's sites are worth together. Neither step raises the total.

import ./instance { Cost, Edge, Instance, flags, peel, total_cost }
import ./paths { Network, unreached }

// The nodes of a tree that has the first target. They may repeat.
pub fn nodes_of(instance: Instance, tree: [Edge]) -> List<Int> {
  [instance.targets[0]] + tree.flat_map(edge => [edge.a, edge.b])
}

// The tree's cost, plus the worth of the nodes that it leaves out.
pub fn total_of(instance: Instance, worth: [Cost], tree: [Edge]) -> Int {
  var total = total_cost(tree)
  for node, is_served in flags(instance.node_count, nodes_of(instance, tree)) {
    if not is_served { total += worth[node] }
  }

  total
}

// Returns the part of the tree that has every target and the least total. A branch that only breaks
// even is cut off.
pub fn prune(instance: Instance, worth: [Cost], tree: [Edge]) -> List<Edge> {
  root = instance.targets[0]
  var has_target = flags(instance.node_count, instance.targets), gain = copy worth
  var steps = peel(instance.node_count, tree, [root])
  steps.retain(step => {
    edge = tree[step.edge]
    if has_target[step.leaf] {
      has_target[edge.other_end(step.leaf)] = true
      return true
    }

    if gain[step.leaf] <= edge.cost { return false }
    gain[edge.other_end(step.leaf)] += gain[step.leaf] - edge.cost
    true
  })

  // A branch that pays still goes if the one that it hangs from does.
  var is_kept = flags(instance.node_count, [root]), kept = List<Edge>()
  for step in reverse steps {
    if is_kept[tree[step.edge].other_end(step.leaf)] {
      is_kept[step.leaf] = true
      kept.push(tree[step.edge])
    }
  }

  kept
}

// Joins each node that's worth more than its cheapest path to the tree, until there are none. Each
// path pays by itself, so if every branch paid before, it still does.
pub fn extend(
  instance: Instance,
  network: Network,
  worth: [Cost],
  take tree: List<Edge>,
) -> List<Edge> {
  var distance = List.filled(instance.node_count, unreached), queue = Visits(instance.node_count)
  var toward = List.filled_by(instance.node_count, node => node)
  var is_joined = flags(instance.node_count, nodes_of(instance, tree))
  for node in 0..instance.node_count {
    if is_joined[node] {
      distance[node] = 0
      queue.push(node, 0)
    }
  }

  // This is one search, in which each new path becomes a start. It only goes where an offer would
  // pay for getting there. Otherwise it would run down the whole of a street after each home, if
  // those each pay only once the one before is joined.
  var offer = best_offers(network, worth, is_joined), arcs_tried = 0
  var step_cost = List<Int?>.filled(instance.node_count, none)
  while queue.pop() is some(next) {
    if next.distance > distance[next.node] { continue }
    queue.counts[next.node] += 1
    var node = next.node
    while worth[next.node] > next.distance and not is_joined[node] {
      (is_joined[node], distance[node]) = (true, 0)
      queue.push(node, 0)
      node = toward[node]
    }

    // The offers of nodes that have since been joined lead nowhere. Replacing them takes a search,
    // so it waits until this one has done more work than that.
    if arcs_tried > 4 * instance.edges.size {
      (offer, arcs_tried) = (best_offers(network, worth, is_joined), 0)
    }

    for arc in network.arcs_from(next.node) {
      arcs_tried += 1
      through = distance[next.node] + arc.cost
      if through < min(distance[arc.to], offer[arc.to]) {
        (distance[arc.to], toward[arc.to]) = (through, next.node)
        step_cost[arc.to] = arc.cost
        queue.push(arc.to, through)
      }
    }
  }

  // An arc doesn't say which edge it is, so each new node takes the first that matches its step.
  for edge in instance.edges {
    for (from, to) in [(edge.a, edge.b), (edge.b, edge.a)] {
      if is_joined[from] and toward[from] == to and step_cost[from] == edge.cost {
        step_cost[from] = none
        tree.push(edge)
      }
    }
  }

  tree
}

// A node outside the tree offers each other one its worth, less the cost of the path between them.
// Returns the best offer that each node outside the tree has, or 0.
fn best_offers(network: Network, worth: [Cost], is_joined: [Bool]) -> List<Int> {
  var net_cost = List.filled(worth.size, 0), sites = List<Int>()
  for node, amount in worth {
    if amount > 0 and not is_joined[node] {
      net_cost[node] = -amount
      sites.push(node)
    }
  }

  network.spread(edit net_cost, sites, (_, to, _) => not is_joined[to])
  net_cost.map(cost => -cost)
}

// The nodes that are waiting for a visit. The nearest goes first, except that one that has had many
// visits waits for those that have had far fewer. Otherwise a district that each new path brings a
// little nearer would be searched again for every one.
data Visits { waiting: Heap<Visit>, counts: List<Int> }

data Visit { turn: Int, distance: Int, node: Int }

// Few nodes of an ordinary graph have this many.
const visits_per_turn = 16

fn Visits.new(node_count: Int) -> Visits {
  Visits { waiting: Heap(), counts: List.filled(node_count, 0) }
}

fn Visits.push(edit self, node: Int, distance: Int) {
  @waiting.push(Visit { turn: @counts[node] / visits_per_turn, distance, node }, is_sooner)
}

fn Visits.pop(edit self) -> Visit? { @waiting.pop(is_sooner) }

fn is_sooner(a: Visit, b: Visit) -> Bool { (a.turn, a.distance) < (b.turn, b.distance) }
