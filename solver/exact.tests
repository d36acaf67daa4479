import ./instance { total_cost }
import ./samples { ids, joins_targets, optimum, random_instance, sample }

fn best(instance: Instance) -> Best {
  best_tree(instance, Network(instance.node_count, instance.edges))
}

test "the tree costs just the optimum" (seed: Int) {
  instance = random_instance(seed, 11, 7, 1)
  Best { edges, floor } = best(instance)
  expect joins_targets(instance, edges)
  expect total_cost(edges) == optimum(instance) and floor == total_cost(edges)
}

test "a hub is used though no shortest path between targets goes through it" {
  edges = [(0, 1, 5), (1, 2, 5), (2, 0, 5), (0, 3, 3), (1, 3, 3), (2, 3, 3)]
  expect ids(best(sample(4, edges, [0, 1, 2])).edges) == [3, 4, 5]
}

test "the work grows with each target, and no budget covers a hundred" {
  nodes = List.filled_by(100, node => node)
  ring = nodes.map(node => (node, (node + 1) % 100, 1))
  expect fits(sample(100, ring, nodes[..8]), 1_000_000)
  expect not fits(sample(100, ring, nodes[..9]), 1_000_000)
  expect not fits(sample(100, ring, nodes), Int.max_value())
}

// The search starts from node 0, on a line whose edges cost 2 and 3.
fn passes(row: [Int], limit: Int) -> Bool {
  is_settled(sample(3, [(0, 1, 2), (2, 1, 3)], []).edges, [0, no_tree, no_tree], row, limit)
}

test passes {
  [0, 2, 5], 5       => true
  [0, 2, no_tree], 4 => true
  [0, 2, no_tree], 5 => false  // It stopped short of the limit.
  [0, 3, 6], 9       => false  // It missed a cheaper way.
  [0, 2, 4], 1       => false  // No way is that cheap.
  [0, 2], 9          => false  // It left out a node.
}
