// Instances for the solvers' tests.

import ./instance { Edge, Instance }

// Each edge is written as (a, b, cost), and its id is its position.
pub fn sample(node_count: Int, edges: [(Int, Int, Int)], targets: [Int]) -> Instance {
  Instance {
    node_count,
    edges: List.filled_by(edges.size, id => Edge {
      a: edges[id].0,
      b: edges[id].1,
      cost: edges[id].2,
      id,
    }),
    targets: copy targets,
  }
}

pub fn ids(edges: [Edge]) -> List<Int> { edges.map(edge => edge.id).sorted() }
