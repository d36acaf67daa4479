import ./branches { prune, total_of }
import ./samples { ids, joins_targets, least_total, random_instance, random_worth, sample }

test "neighbors pool their worth to get further than either could" {
  fork = sample(5, [(0, 1, 10), (1, 2, 2), (1, 3, 2), (0, 4, 9)], [0])
  expect ids(grow(fork, [0, 0, 8, 8, 5]).tree) == [0, 1, 2]
  expect ids(grow(fork, [0, 0, 8, 0, 5]).tree) == []
}

test "the moats' widths are between the pruned tree's total and twice the least" (seed: Int) {
  instance = random_instance(seed, each(9, 200), 3, 0)
  worth = random_worth(seed, instance)
  Grown { tree, moats } = grow(instance, worth)
  widths = moats.sum(moat => moat.width)
  expect joins_targets(instance, tree)
  expect total_of(instance, worth, prune(instance, worth, tree)) <= widths
  if instance.node_count <= 9 { expect widths <= 2 * least_total(instance, worth) }
}
