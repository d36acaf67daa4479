import ./instance { total_cost }
import ./samples { ids, joins_targets, optimum, random_instance, sample }

fn best(instance: Instance) -> List<Edge> {
  best_tree(instance, Network(instance.node_count, instance.edges))
}

test "the tree costs just the optimum" (seed: Int) {
  instance = random_instance(seed, 11, 7, 1)
  tree = best(instance)
  expect joins_targets(instance, tree)
  expect total_cost(tree) == optimum(instance)
}

test "a hub is used though no shortest path between targets goes through it" {
  edges = [(0, 1, 5), (1, 2, 5), (2, 0, 5), (0, 3, 3), (1, 3, 3), (2, 3, 3)]
  expect ids(best(sample(4, edges, [0, 1, 2]))) == [3, 4, 5]
}

test "the work grows with each target, and no budget covers a hundred" {
  nodes = List.filled_by(100, node => node)
  ring = nodes.map(node => (node, (node + 1) % 100, 1))
  expect fits(sample(100, ring, nodes[..8]), 1_000_000)
  expect not fits(sample(100, ring, nodes[..9]), 1_000_000)
  expect not fits(sample(100, ring, nodes), Int.max_value())
}
