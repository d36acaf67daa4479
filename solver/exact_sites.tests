import ./branches { total_of }
import ./samples { ids, joins_targets, least_total, random_instance, random_worth, sample }

test "a site that's worth enough moves the route" {
  triangle = sample(3, [(0, 1, 10), (0, 2, 6), (2, 1, 6)], [0, 1])
  network = Network(3, triangle.edges)
  expect ids(best_tree(triangle, network, [0, 0, 3]).edges) == [1, 2]
  expect ids(best_tree(triangle, network, [0, 0, 1]).edges) == [0]
}

test "the tree has the least total, even with free edges" (seed: Int) {
  instance = random_instance(seed, 9, 3, 0)
  worth = random_worth(seed, instance)
  best = best_tree(instance, Network(instance.node_count, instance.edges), worth)
  expect joins_targets(instance, best.edges)
  expect total_of(instance, worth, best.edges) == best.floor
  expect best.floor == least_total(instance, worth)
}
