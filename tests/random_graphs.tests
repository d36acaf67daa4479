// Random graphs that are too large to try every set of links, or that have sites. Where a test
// needs the best cost, that comes from the reference, which model.tests vouches for.

import random
import steiner { Link, Options, Site }
import tasks
import ./forests { random_forest }
import ./judge { fault_in, fault_in_choice, fault_in_swaps }
import ./puzzles { Puzzle, random_puzzle }
import ./reference
import ./model_helpers { expect_shape, random_links }

test "a larger graph gets trees of the right shape" (seed: Int) {
  var rng = random.new(seed)
  links = random_links(edit rng, 40, 20 + rng.below(80))
  targets = List.filled_by(rng.below(12), _ => rng.below(40))
  expect_shape(links, targets, steiner.connect(40, links, targets))
}

test "with no budget, a few targets are still exact, and many are within twice the best" (
  seed: Int,
) {
  var rng = random.new(seed)
  links = random_links(edit rng, 30, 90)
  targets = List.filled_by(4 + rng.below(7), _ => rng.below(30))
  plan = steiner.connect(30, links, targets, Options { exact_steps: 0 })
  expect_shape(links, targets, plan)
  exact_trees = steiner.connect(30, links, targets).trees()
  for at, tree in plan.trees() {
    best = exact_trees[at]
    expect best.cost == reference.optimum(30, links, tree.targets)
    expect best.is_exact and best.cost <= tree.cost <= 2 * best.cost
    expect if tree.is_exact { tree.cost == best.cost } else { tree.targets.size > 5 }
  }
}

test "a small graph needs little memory, however far apart its nodes' numbers are" (seed: Int) {
  var rng = random.new(seed)
  node_count = steiner.max_node_count >> each(0, 6, 12, 24, 27)
  numbers = List.filled_by(32, node => node * (node_count / 32) + rng.below(node_count / 32))
  close = random_links(edit rng, 32, 20 + rng.below(80))
  links = close.map(link => Link { ..link, from: numbers[link.from], to: numbers[link.to] })
  targets = List.filled_by(rng.below(9), _ => numbers[rng.below(32)])

  // With no budget, some of the trees aren't exact, and those are checked in another way.
  options = each(Options {}, Options { exact_steps: 0 })
  plan = tasks.isolated(
    limits: tasks.Limits { memory: 16 << 20 },
    () => steiner.connect(node_count, links, targets, options),
  )

  expect_shape(links, targets, plan)
  for tree in plan.trees().filter(tree => not tree.targets.is_empty()) {
    nodes = tree.targets.map(target => numbers.find(target) else panic("it's one of the nodes"))
    best = reference.by_sets_of_targets(32, close, nodes)
    expect best <= tree.cost <= if tree.is_exact { best } else { 2 * best }
  }
}

// test/sweep.stet does the same for many more graphs, and larger ones.
test "graphs of several shapes cost what the reference says" (seed: Int) {
  expect fault_in(random_puzzle(seed, 20, 7)) == none
}

test "graphs with many targets get an answer, which more swaps never make worse" (seed: Int) {
  expect fault_in_swaps(random_puzzle(seed, 80, 1).crowded(seed)) == none
}

// test/site_sweep.stet does the same for many more graphs.
test "graphs with sites get what README.md says" (seed: Int) {
  (size, count) = each((12, 8), (40, 30))
  expect fault_in_choice(random_puzzle(seed, size, 7).with_sites(seed, count)) == none
}

test "with no sites, or none that matter, the trees are connect's" (seed: Int) {
  Puzzle { node_count, links, targets, .. } = random_puzzle(seed, 40, 1).crowded(seed)
  options = Options { exact_steps: 100_000 }
  idle = targets.map(node => Site<Int> { node, worth: 0 }) + [Site<Int> { node: 0, worth: 0 }]
  sites = idle.first_items(each(0, idle.size))
  for count in [node_count, steiner.max_node_count] {
    expect steiner.choose(count, links, targets, sites, options)
        .trees()
        .map(one => (one.tree, one.total))
      == steiner.connect(count, links, targets, options).trees().map(tree => (tree, tree.cost))
  }

  expect steiner.choose_named(links, targets, sites, options).trees().map(one => one.tree)
    == steiner.connect_named(links, targets, options).trees()
}

// test/promise_sweep.stet does the same for many more graphs.
test "graphs with promised links and sites get what README.md says" (seed: Int) {
  (size, count, promises) = each((12, 5, 2), (40, 20, 15))
  puzzle = random_puzzle(seed, size, 7).with_sites(seed, count).with_promises(seed, promises)
  expect fault_in_choice(puzzle) == none
}

test "a group with no loop gets the least total, and is marked exact with no budget" (seed: Int) {
  (size, stops) = each((9, 7), (30, 30))
  forest = random_forest(seed, 1, size, stops)
  expect fault_in_choice(forest) is none

  Puzzle { node_count, links, targets, sites } = forest
  options = Options { exact_steps: 0, swap_rounds: 0 }
  expect steiner.connect(node_count, links, targets, options).trees()[0].is_exact
  expect steiner.choose(node_count, links, targets, sites, options).trees()[0].tree.is_exact
}
