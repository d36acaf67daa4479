import ./instance { total_cost }
import ./samples {
  all_distances, ids, joins_targets, optimum, random_instance, sample, spanning_cost,
}

fn joined(instance: Instance) -> List<Edge> {
  join_nearby(instance, Network(instance.node_count, instance.edges))
}

test "the targets are joined for at most twice the optimum" (seed: Int) {
  instance = random_instance(seed, 9, 6, 0)
  tree = joined(instance)
  expect joins_targets(instance, tree)
  expect total_cost(tree) <= 2 * optimum(instance)
}

test "the bridges are a minimum spanning tree of the distances between targets" (seed: Int) {
  instance = random_instance(seed, 14, 6, 0)
  distance = all_distances(instance)
  direct = instance.targets.flat_map(a => instance.targets.map(b => Edge {
    a,
    b,
    cost: distance[a][b],
    id: 0,
  }))

  regions = Network(instance.node_count, instance.edges).regions(instance.targets)
  expect spanning_bridges(regions, instance.edges).sum(bridge => bridge.length)
    == spanning_cost(direct, instance.targets)
}

test "a path may pass through a node that isn't a target" {
  expect ids(joined(sample(3, [(0, 2, 5), (0, 1, 2), (1, 2, 2)], [0, 2]))) == [1, 2]
}
