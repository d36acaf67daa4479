import ./samples { all_distances, random_instance, sample }

test "each node's trail is a shortest path to its nearest source" (seed: Int) {
  instance = random_instance(seed, 12, 4, 0)
  distance = all_distances(instance)
  regions = Network(instance.node_count, instance.edges).regions(instance.targets)
  for node in 0..instance.node_count {
    expect regions.distance[node] == instance.targets.map(target => distance[node][target]).min()

    trail = regions.trails([node])
    var length = 0
    for at in 1..trail.size { length += distance[trail[at - 1]][trail[at]] }
    expect length == regions.distance[node]
    expect trail.last() == regions.source[node] and instance.targets.has(regions.source[node])
  }
}

test "a region ends at its radius, and no bridge leads beyond it" {
  line = sample(4, [(0, 1, 2), (1, 2, 1), (2, 3, 5)], [0, 3])
  regions = Network(4, line.edges).regions(line.targets, 2)
  expect regions.distance == [0, 2, unreached, 0]
  expect regions.bridges(line.edges).is_empty()
}

test "a bridge is as long as the path between its two sources" {
  ring = sample(4, [(0, 3, 9), (0, 1, 2), (1, 2, 3), (2, 3, 1)], [0, 3])
  bridges = Network(4, ring.edges).regions(ring.targets).bridges(ring.edges)
  expect bridges == [Bridge { a: 1, b: 2, length: 6 }, Bridge { a: 0, b: 3, length: 9 }]
}

test "trails that meet list their shared nodes once" {
  fork = sample(4, [(0, 1, 1), (1, 2, 1), (1, 3, 1)], [0])
  expect Network(4, fork.edges).regions([0]).trails([2, 3]) == [2, 1, 0, 3]
}
