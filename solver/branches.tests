import random
import ./samples {
  all_distances, ids, joins_targets, least_total, random_instance, random_worth, sample,
}

test "a branch stays if it has a target, or is worth more than it costs" {
  fork = sample(5, [(0, 1, 10), (1, 2, 2), (1, 3, 2), (0, 4, 99)], [0, 4])
  expect ids(prune(fork, [0, 0, 7, 8, 0], fork.edges)) == [0, 1, 2, 3]
  expect ids(prune(fork, [0, 0, 7, 7, 0], fork.edges)) == [3]
  expect ids(prune(fork, [0, 0, 2, 13, 0], fork.edges)) == [0, 2, 3]
}

test "a node that's joined can make the next one pay" {
  street = sample(5, [(0, 1, 9), (0, 1, 5), (1, 2, 2), (2, 3, 3), (3, 4, 5)], [0])
  expect ids(extend(street, Network(5, street.edges), [0, 6, 0, 6, 5], [])) == [1, 2, 3]
}

test "pruning finds the best part of a tree, and extending leaves no node that pays" (seed: Int) {
  instance = random_instance(seed, 9, 3, 0)
  worth = random_worth(seed, instance)
  all = List.filled_by(instance.node_count, node => node)
  spanning = Instance { ..instance, targets: all }.tree_over(all)
  pruned = prune(instance, worth, spanning)
  expect total_of(instance, worth, pruned)
    == least_total(Instance { ..instance, edges: spanning }, worth)

  tree = extend(instance, Network(instance.node_count, instance.edges), worth, pruned)
  nodes = Set.of(nodes_of(instance, tree)).keys()
  expect joins_targets(instance, tree) and nodes.size == tree.size + 1
  expect ids(prune(instance, worth, tree)) == ids(tree)
  for node, distance in all_distances(instance) {
    expect nodes.has(node) or nodes.all(served => worth[node] <= distance[served])
  }
}

test "a node that each new path brings nearer is joined when it pays at last" {
  // Nodes 0 to 50 are a street. Node 51 is nearer to each than to the one before, and leads to 52.
  ends = List.filled_by(50, node => (node, node + 1, 1000))
    + List.filled_by(51, node => (node, 51, 800 - node))
  street = sample(53, ends + [(51, 52, 1)], [0])
  (last_worth, edge_count) = each((751, 50), (752, 52))
  worth = List<Cost>.filled(51, 1001) + [0, last_worth]
  expect extend(street, Network(53, street.edges), worth, []).size == edge_count
}

// Homes that pay from far away have the street searched again for each, so its nodes come to wait
// their turn, and the offers are replaced.
test "a street that's searched many times has no home left that pays" (seed: Int) {
  var rng = random.new(seed), ends = List<(Int, Int, Int)>(), worth = List<Cost>.filled(61, 0)
  for node in 1..=30 {
    ends.extend([(node - 1, node, rng.below(5)), (node, 30 + node, 1000)])
    worth[30 + node] = 990 + rng.below(80)
  }

  street = sample(61, ends + [(rng.below(61), rng.below(61), rng.below(50))], [0])
  tree = extend(street, Network(61, street.edges), worth, [])
  nodes = Set.of(nodes_of(street, tree)).keys()
  expect nodes.size == tree.size + 1 and ids(prune(street, worth, tree)) == ids(tree)
  for node, distance in all_distances(street) {
    expect nodes.has(node) or nodes.all(served => worth[node] <= distance[served])
  }
}
