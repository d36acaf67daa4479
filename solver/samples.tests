// Instances for the solvers' tests.

import random
import ./instance { Edge, Instance }

// Each edge is written as (a, b, cost), and its id is its position.
pub fn sample(node_count: Int, edges: [(Int, Int, Int)], targets: [Int]) -> Instance {
  Instance {
    node_count,
    edges: List.filled_by(edges.size, id => Edge {
      a: edges[id].0,
      b: edges[id].1,
      cost: edges[id].2,
      id,
    }),
    targets: copy targets,
  }
}

pub fn ids(edges: [Edge]) -> List<Int> { edges.map(edge => edge.id).sorted() }

// A connected instance with at least one target, and with loops and parallel edges. Its costs are
// from `least_cost` up to a limit that's often low, so that there are ties.
pub fn random_instance(seed: Int, max_nodes: Int, max_targets: Int, least_cost: Int) -> Instance {
  var rng = random.new(seed)
  node_count = 1 + rng.below(max_nodes)
  spread = [2, 5, 100][rng.below(3)]
  var edges = List<(Int, Int, Int)>()
  for node in 1..node_count {
    edges.push((node, rng.below(node), least_cost + rng.below(spread)))
  }

  for _ in 0..rng.below(2 * node_count) {
    edges.push((rng.below(node_count), rng.below(node_count), least_cost + rng.below(spread)))
  }

  rng.shuffle(edit edges)
  nodes = List.filled_by(node_count, node => node)
  sample(node_count, edges, rng.sample(nodes, 1 + rng.below(min(node_count, max_targets))))
}

// The distance between each two nodes, by Floyd and Warshall's algorithm.
pub fn all_distances(instance: Instance) -> List<List<Int>> {
  count = instance.node_count
  var distance =
    List.filled_by(count, a => List.filled_by(count, b => if a == b { 0 } else { 1 << 40 }))
  for edge in instance.edges {
    distance[edge.a][edge.b] = min(distance[edge.a][edge.b], edge.cost)
    distance[edge.b][edge.a] = distance[edge.a][edge.b]
  }

  for via in 0..count {
    for a in 0..count {
      for b in 0..count {
        distance[a][b] = min(distance[a][b], distance[a][via] + distance[via][b])
      }
    }
  }

  distance
}
