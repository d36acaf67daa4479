import ./samples { joins_targets, least_total, random_instance, random_worth, sample }

// The nodes are 0, 1 and 2.
fn is_loop_free(edges: [(Int, Int, Int)]) -> Bool { applies_to(sample(3, edges, [0])) }

test is_loop_free {
  [(0, 1, 1), (1, 2, 1)]            => true
  [(0, 1, 1), (1, 1, 1), (1, 2, 1)] => true
  [(0, 1, 1), (1, 2, 1), (2, 0, 1)] => false
  [(0, 1, 1), (1, 2, 1), (2, 1, 1)] => false  // `keep_cheapest` hasn't been run.
}

test "the tree has the least total, even with free edges and ones from a node to itself" (
  seed: Int,
) {
  var instance = random_instance(seed, 9, 3, 0)
  all = List.filled_by(instance.node_count, node => node)
  spanning = Instance { ..instance, targets: all }.tree_over(all)
  instance.edges.retain(edge => edge.a == edge.b or spanning.has(edge))
  worth = random_worth(seed, instance)

  best = best_tree(instance, worth)
  expect joins_targets(instance, best.edges)
  expect total_of(instance, worth, best.edges) == least_total(instance, worth)
}
