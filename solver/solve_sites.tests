import ./samples { ids, joins_targets, least_total, random_instance, random_worth }

test "with no budget, the total is within twice the least, and no worse than ignoring the sites" (
  seed: Int,
) {
  instance = random_instance(seed, 11, 5, 0)
  worth = random_worth(seed, instance)
  options = Options { exact_steps: 0, swap_rounds: each(0, 20) }
  bare = solve.solve(instance, [], options).edges
  Solution { edges, is_exact } = choose(instance, [], worth, bare, options).solution
  (total, least) = (total_of(instance, worth, edges), least_total(instance, worth))
  expect joins_targets(instance, edges) and ids(prune(instance, worth, edges)) == ids(edges)
  pairs = Set.of(instance.edges.map(edge => (min(edge.a, edge.b), max(edge.a, edge.b))))
  has_no_loop = pairs.count(((a, b)) => a != b) == instance.node_count - 1
  expect is_exact == (stops_of(instance, worth).size < 5 or has_no_loop)
  expect least <= total <= if is_exact { least } else { 2 * least }
  expect total <= total_of(instance, worth, bare)
}
