import ./instance { total_cost, without_dead_ends }
import ./samples { all_distances, ids, joins_targets, labels, random_instance, sample }

fn improved(instance: Instance, tree: [Edge], max_rounds: Int) -> List<Edge> {
  improve(instance, Network(instance.node_count, instance.edges), copy tree, max_rounds)
}

// A tree that was chosen with no regard to cost, so that there's plenty to swap.
fn careless_tree(instance: Instance) -> List<Edge> {
  level = Instance { ..instance, edges: instance.edges.map(edge => Edge { ..edge, cost: 1 }) }
  level.tree_over(List.filled_by(instance.node_count, node => node))
    .map(edge => instance.edges[edge.id])
}

// Takes each edge out in turn, with the dead ends that it leaves, and measures the gap.
fn has_cheaper_detour(instance: Instance, tree: [Edge]) -> Bool {
  distance = all_distances(instance)
  tree.any(cut => {
    rest =
      without_dead_ends(instance.node_count, tree.filter(edge => edge != cut), instance.targets)
    label = labels(instance.node_count, rest)
    nodes = instance.targets + rest.flat_map(edge => [edge.a, edge.b])
    saved = total_cost(tree) - total_cost(rest)
    nodes.any(a => nodes.any(b => label[a] != label[b] and distance[a][b] < saved))
  })
}

test "each round gives a cheaper tree, until no key path has a cheaper detour" (seed: Int) {
  instance = random_instance(seed, 30, 10, each(0, 1))
  var tree = careless_tree(instance)
  while has_cheaper_detour(instance, tree) {
    next = improved(instance, tree, 1)
    expect joins_targets(instance, next) and total_cost(next) < total_cost(tree)
    tree = next
  }

  expect improved(instance, tree, 1) == tree
}

test "a target is moved to the middle of a path, by a detour that starts along its old one" {
  // Target 2 hangs from 0 by way of 4 and 5. From 5, node 3 is nearer than 0 is.
  edges = [(0, 3, 5), (3, 1, 5), (0, 4, 3), (4, 5, 3), (5, 2, 9), (5, 6, 2), (6, 3, 3)]
  instance = sample(7, edges, [0, 1, 2])
  expect ids(improved(instance, instance.edges[..5], 9)) == [0, 1, 4, 5, 6]
  expect ids(improved(instance, instance.edges[..5], 0)) == [0, 1, 2, 3, 4]
}

test "two branches aren't both moved onto each other" {
  instance = sample(4, [(0, 1, 9), (0, 2, 9), (1, 3, 1), (3, 2, 1)], [0, 1, 2])
  tree = improved(instance, instance.edges[..2], 1)
  expect joins_targets(instance, tree) and total_cost(tree) == 11
}
