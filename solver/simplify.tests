import ./instance { total_cost }
import ./samples { ids, joins_targets, optimum, random_instance, sample }

test "simplifying keeps the optimum, and a tree is restored at no extra cost" (seed: Int) {
  original = random_instance(seed, 10, 5, each(0, 1))
  simplified = simplify(original)
  smaller = simplified.instance
  forced_cost = total_cost(simplified.unpacked([]))
  expect forced_cost + optimum(smaller) == optimum(original)
  expect simplified.original_floor(optimum(smaller)) == optimum(original)
  expect smaller.edges.all(edge => edge.cost > 0)

  tree = smaller.tree_over(List.filled_by(smaller.node_count, node => node))
  restored = simplified.restore(original, tree)
  expect joins_targets(original, restored)
  expect total_cost(restored) == forced_cost + total_cost(tree)
}

fn solved_outright(original: Instance) -> List<Int> {
  simplified = simplify(original)
  expect simplified.instance == Instance { node_count: 1, edges: [], targets: [0] }
  ids(simplified.restore(original, []))
}

test "a graph that's a tree is solved outright" {
  edges = [(0, 1, 4), (1, 2, 1), (2, 3, 6), (2, 4, 1), (4, 5, 2), (4, 6, 3)]
  expect solved_outright(sample(7, edges, [0, 3, 5])) == [0, 1, 2, 3, 4]
}

test "a ring is solved outright, by leaving out its longest stretch" {
  edges = [(0, 1, 1), (1, 2, 1), (2, 3, 2), (3, 4, 3), (4, 5, 2), (5, 0, 2)]
  expect solved_outright(sample(6, edges, [0, 2, 4])) == [0, 1, 4, 5]
}

test "a graph of nothing but targets is solved outright" (seed: Int) {
  var original = random_instance(seed, 30, 1, 1)
  original.targets = List.filled_by(original.node_count, node => node)
  expect solved_outright(original).sum(id => original.edges[id].cost) == optimum(original)
}

test "free edges are used once each, and only where they lead to a target" {
  edges = [(0, 1, 0), (1, 2, 0), (2, 0, 0), (2, 3, 0), (1, 4, 7), (1, 4, 3)]
  expect solved_outright(sample(5, edges, [0, 4])) == [0, 5]
}

test "the part of a graph that's far from every target is dropped" {
  // Each node of this strip has edges to the next three, so no other rule could shrink it.
  nodes = List.filled_by(197, node => node)
  strip = nodes.flat_map(node => [(node, node + 1, 2), (node, node + 2, 3), (node, node + 3, 4)])
  expect simplify(sample(200, strip, [100, 105])).instance.node_count <= 10
}

// Node 0 is the target, on a line whose edges cost 2 and 3.
fn passes_as_distances(distance: [Int]) -> Bool {
  is_never_too_far(sample(3, [(0, 1, 2), (2, 1, 3)], [0]), distance)
}

test passes_as_distances {
  [0, 2, 5] => true
  [0, 3, 5] => false
  [0, 2, 6] => false
  [1, 3, 6] => false
}

// Nodes 0, 1 and 2 are targets. Each edge is written from the target that's said to choose it.
fn pass_as_forced(chosen: [(Int, Int, Int)]) -> Bool {
  edges = [(0, 1, 5), (1, 2, 3), (0, 2, 7), (2, 3, 1), (3, 0, 6)]
  are_forced(sample(4, edges, [0, 1, 2]), sample(4, chosen, []).edges)
}

test pass_as_forced {
  [(1, 2, 3), (0, 1, 5)] => true
  [(0, 1, 5), (1, 2, 3)] => false  // Target 1 has already been merged with another.
  [(1, 2, 3), (1, 2, 3)] => false  // It would be paid for twice.
  [(0, 2, 7)]            => false  // It isn't the cheapest.
  [(2, 3, 1)]            => false  // It's the cheapest, but may lead nowhere.
  [(3, 2, 1)]            => false  // Node 3 isn't a target.
}
