// Instances for the solvers' tests.

import random
import ./instance { Cost, Edge, Instance }

// Each edge is written as (a, b, cost), and its id is its position.
pub fn sample(node_count: Int, edges: [(Int, Int, Int)], targets: [Int]) -> Instance {
  Instance {
    node_count,
    edges: List.filled_by(edges.size, id => Edge {
      a: edges[id].0,
      b: edges[id].1,
      cost: edges[id].2,
      id,
    }),
    targets: copy targets,
  }
}

pub fn ids(edges: [Edge]) -> List<Int> { edges.map(edge => edge.id).sorted() }

// A connected instance with at least one target, and with loops and parallel edges. Its costs are
// from `least_cost` up to a limit that's often low, so that there are ties.
pub fn random_instance(seed: Int, max_nodes: Int, max_targets: Int, least_cost: Int) -> Instance {
  var rng = random.new(seed)
  node_count = 1 + rng.below(max_nodes)
  spread = [2, 5, 100][rng.below(3)]
  var edges = List<(Int, Int, Int)>()
  for node in 1..node_count {
    edges.push((node, rng.below(node), least_cost + rng.below(spread)))
  }

  for _ in 0..rng.below(2 * node_count) {
    edges.push((rng.below(node_count), rng.below(node_count), least_cost + rng.below(spread)))
  }

  rng.shuffle(edit edges)
  nodes = List.filled_by(node_count, node => node)
  sample(node_count, edges, rng.sample(nodes, 1 + rng.below(min(node_count, max_targets))))
}

// A square grid, which leaves little to simplify.
pub fn grid_instance(seed: Int, side: Int, target_count: Int) -> Instance {
  var rng = random.new(seed), edges = List<(Int, Int, Int)>()
  nodes = List.filled_by(side * side, node => node)
  for node in nodes {
    if (node + 1) % side != 0 { edges.push((node, node + 1, 10 + rng.below(10))) }
    if node + side < nodes.size { edges.push((node, node + side, 10 + rng.below(10))) }
  }

  sample(nodes.size, edges, rng.sample(nodes, target_count))
}

// The distance between each two nodes, by Floyd and Warshall's algorithm.
pub fn all_distances(instance: Instance) -> List<List<Int>> {
  count = instance.node_count
  var distance =
    List.filled_by(count, a => List.filled_by(count, b => if a == b { 0 } else { 1 << 40 }))
  for edge in instance.edges {
    distance[edge.a][edge.b] = min(distance[edge.a][edge.b], edge.cost)
    distance[edge.b][edge.a] = distance[edge.a][edge.b]
  }

  for via in 0..count {
    for a in 0..count {
      for b in 0..count {
        distance[a][b] = min(distance[a][b], distance[a][via] + distance[via][b])
      }
    }
  }

  distance
}

// Gives two nodes the same label if these edges connect them.
pub fn labels(node_count: Int, edges: [Edge]) -> List<Int> {
  var label = List.filled_by(node_count, node => node)
  for edge in edges {
    (from, to) = (label[edge.a], label[edge.b])
    label = label.map(own => if own == from { to } else { own })
  }

  label
}

pub fn joins_targets(instance: Instance, edges: [Edge]) -> Bool {
  label = labels(instance.node_count, edges)
  instance.targets.all(target => label[target] == label[instance.targets[0]])
}

// The least cost of joining the targets. It tries Prim's algorithm on each set of the other nodes.
pub fn optimum(instance: Instance) -> Int {
  others =
    List.filled_by(instance.node_count, node => node).filter(node => not instance.targets.has(node))
  var costs = List<Int>()
  for set in 0..1 << others.size {
    var allowed = copy instance.targets
    for bit, node in others {
      if (set >> bit) & 1 == 1 { allowed.push(node) }
    }

    if spanning_cost(instance.edges, allowed) is some(cost) { costs.push(cost) }
  }

  costs.min() else panic("an instance is connected")
}

// The cost of the cheapest tree that has just these nodes, if there is one.
pub fn spanning_cost(edges: [Edge], nodes: [Int]) -> Int? {
  inner = edges.filter(edge => nodes.has(edge.a) and nodes.has(edge.b))
  var reached: List<Int> = [nodes[0]], cost = 0
  while reached.size < nodes.size {
    leaving = inner.filter(edge => reached.has(edge.a) != reached.has(edge.b))
    cheapest = try leaving.min_by(edge => edge.cost)
    reached.push(if reached.has(cheapest.a) { cheapest.b } else { cheapest.a })
    cost += cheapest.cost
  }

  cost
}

// A worth for each node, on the scale of the instance's costs. About half are worth nothing.
pub fn random_worth(seed: Int, instance: Instance) -> List<Cost> {
  var rng = random.new(seed ^ 1)
  most = (1 + rng.below(2)) * (instance.edges.map(edge => edge.cost).max() else 0)
  List.filled_by(instance.node_count, _ => rng.below(2) * rng.below(most + 2))
}

// The least total of a tree that has the targets. It tries each set of the other nodes.
pub fn least_total(instance: Instance, worth: [Cost]) -> Int {
  nodes = List.filled_by(instance.node_count, node => node)
  var totals = List<Int>()
  for set in 0..1 << nodes.size {
    chosen = nodes.filter(node => (set >> node) & 1 == 1)
    if not instance.targets.all(target => chosen.has(target)) { continue }
    cost = spanning_cost(instance.edges, chosen) else continue
    totals.push(cost + nodes.sum(node => if chosen.has(node) { 0 } else { worth[node] }))
  }

  totals.min() else panic("an instance is connected")
}
