// Compares the package with SPEC.md's words, by trying every set of links in a small graph.

import random
import steiner { Link, Options, Plan, Site }
import tasks
import ./forests { random_forest }
import ./judge { fault_in, fault_in_choice, fault_in_swaps }
import ./puzzles { Puzzle, random_puzzle }
import ./reference

fn cost_of(links: [Link<Int>]) -> Int {
  links.sum(link => if link.is_built { 0 } else { link.cost })
}

fn reached_from(start: Int, links: [Link<Int>]) -> List<Int> {
  var reached: List<Int> = [start]
  while links.first_where(link => reached.has(link.from) != reached.has(link.to)) is some(link) {
    reached.push(if reached.has(link.from) { link.to } else { link.from })
  }

  reached
}

// The least cost of joining the targets with `chosen` and any of `open`.
fn optimum(chosen: [Link<Int>], open: [Link<Int>], targets: [Int]) -> Int? {
  reached = reached_from(targets[0], chosen + open)
  if not targets.all(target => reached.has(target)) { return none }
  next = open.first() else return cost_of(chosen)
  taken = try optimum(chosen + [next], open[1..], targets)
  min(taken, optimum(chosen, open[1..], targets) else taken)
}

// Expects all that the spec says of a plan's shape, which is cheap at any size.
fn expect_shape(links: [Link<Int>], own_targets: [Int], plan: Plan<Int>) {
  targets = reference.with_ends(links, own_targets)
  var groups = List<List<Int>>()
  for target in targets {
    reached = reached_from(target, links)
    groups.push_unique(Set.of(targets.filter(other => reached.has(other))).keys())
  }

  expect (plan is :joined(_)) == (groups.size <= 1)
  if targets.is_empty() { return }
  expect plan.trees().map(tree => tree.targets) == groups
  for tree in plan.trees() {
    used = tree.links.map(at => links[at])
    expect reached_from(tree.targets[0], used).sorted() == tree.nodes.sorted()
    expect used.size == tree.nodes.size - 1
    expect tree.targets.all(target => tree.nodes.has(target))
    expect tree.cost == cost_of(used)
    for at, link in links {
      if link.is_promised and tree.targets.has(link.from) { expect tree.links.has(at) }
    }

    for node in tree.nodes {
      expect targets.has(node) or used.count(link => link.from == node or link.to == node) >= 2
    }
  }
}

fn promised_optimum(links: [Link<Int>], targets: [Int]) -> Int? {
  promised = links.filter(link => link.is_promised and targets.has(link.from))
  optimum(promised, links.filter(link => not link.is_promised), targets)
}

fn expect_best(links: [Link<Int>], targets: [Int], plan: Plan<Int>) {
  expect_shape(links, targets, plan)
  for tree in plan.trees().filter(tree => not tree.targets.is_empty()) {
    best = promised_optimum(links, tree.targets) else panic("a group can be joined")
    expect tree.cost == best and tree.is_exact
  }
}

type Node = Int where 0 <= it < 7
type Links = List<(Node, Node, u8, Bool)> where it.size <= 9

test "any small graph gets what the spec promises" (drawn: Links, nodes: List<Node>) {
  links = drawn.map(((from, to, cost, is_built)) => Link<Int> { from, to, cost, is_built })
  targets = nodes.map(node => Int(node))
  expect_best(links, targets, steiner.connect(7, links, targets))
}

fn random_links(edit rng: random.Rng, node_count: Int, link_count: Int) -> List<Link<Int>> {
  spread = [3, 20, steiner.max_total_cost / link_count][rng.below(3)]
  List.filled_by(link_count, _ => Link {
    from: rng.below(node_count),
    to: rng.below(node_count),
    cost: spread - rng.below(spread),
    is_built: rng.below(10) == 0,
  })
}

test "a well-linked graph gets what the spec promises" (seed: Int) {
  var rng = random.new(seed)
  links = random_links(edit rng, 7, 11)
  targets = List.filled_by(2 + rng.below(6), _ => rng.below(7))
  expect_best(links, targets, steiner.connect(7, links, targets))
}

test "a larger graph gets trees of the right shape" (seed: Int) {
  var rng = random.new(seed)
  links = random_links(edit rng, 40, 20 + rng.below(80))
  targets = List.filled_by(rng.below(12), _ => rng.below(40))
  expect_shape(links, targets, steiner.connect(40, links, targets))
}

// These graphs are too large for `optimum`, so the reference stands in for it.
test "with no budget, a few targets are still exact, and many are within twice the best" (
  seed: Int,
) {
  var rng = random.new(seed)
  links = random_links(edit rng, 30, 90)
  targets = List.filled_by(4 + rng.below(7), _ => rng.below(30))
  plan = steiner.connect(30, links, targets, Options { exact_steps: 0 })
  expect_shape(links, targets, plan)
  exact_trees = steiner.connect(30, links, targets).trees()
  for at, tree in plan.trees() {
    best = exact_trees[at]
    expect best.cost == reference.optimum(30, links, tree.targets)
    expect best.is_exact and best.cost <= tree.cost <= 2 * best.cost
    expect if tree.is_exact { tree.cost == best.cost } else { tree.targets.size > 5 }
  }
}

test "named nodes get what the spec promises" (seed: Int) {
  var rng = random.new(seed)
  links = random_links(edit rng, 8, 8)
    .map(link => Link { ..link, from: link.from * -1000, to: link.to * -1000 })
  targets = List.filled_by(1 + rng.below(5), _ => rng.below(8) * -1000)
  expect_best(links, targets, steiner.connect_named(links, targets))
}

test "a small graph needs little memory, however far apart its nodes' numbers are" (seed: Int) {
  var rng = random.new(seed)
  node_count = steiner.max_node_count >> each(0, 6, 12, 24, 27)
  numbers = List.filled_by(32, node => node * (node_count / 32) + rng.below(node_count / 32))
  close = random_links(edit rng, 32, 20 + rng.below(80))
  links = close.map(link => Link { ..link, from: numbers[link.from], to: numbers[link.to] })
  targets = List.filled_by(rng.below(9), _ => numbers[rng.below(32)])

  // With no budget, some of the trees aren't exact, and those are checked in another way.
  options = each(Options {}, Options { exact_steps: 0 })
  plan = tasks.isolated(
    limits: tasks.Limits { memory: 16 << 20 },
    () => steiner.connect(node_count, links, targets, options),
  )

  expect_shape(links, targets, plan)
  for tree in plan.trees().filter(tree => not tree.targets.is_empty()) {
    nodes = tree.targets.map(target => numbers.find(target) else panic("it's one of the nodes"))
    best = reference.by_sets_of_targets(32, close, nodes)
    expect best <= tree.cost <= if tree.is_exact { best } else { 2 * best }
  }
}

test "both of the reference's methods agree with trying every set of links" (seed: Int) {
  var rng = random.new(seed)
  links = random_links(edit rng, 7, 10)
  reached = reached_from(0, links)
  targets = rng.sample(reached, 1 + rng.below(reached.size))
  best = optimum([], links, targets)
  expect reference.by_sets_of_targets(7, links, targets) == best
  expect reference.by_sets_of_others(7, links, targets) == best
}

// test/sweep.stet does the same for many more graphs, and larger ones.
test "graphs of several shapes cost what the reference says" (seed: Int) {
  expect fault_in(random_puzzle(seed, 20, 7)) == none
}

test "graphs with many targets get an answer, which more swaps never make worse" (seed: Int) {
  expect fault_in_swaps(random_puzzle(seed, 80, 1).crowded(seed)) == none
}

// test/site_sweep.stet does the same for many more graphs.
test "graphs with sites get what README.md promises" (seed: Int) {
  (size, count) = each((12, 8), (40, 30))
  expect fault_in_choice(random_puzzle(seed, size, 7).with_sites(seed, count)) == none
}

test "with no sites, or none that matter, the trees are connect's" (seed: Int) {
  Puzzle { node_count, links, targets, .. } = random_puzzle(seed, 40, 1).crowded(seed)
  options = Options { exact_steps: 100_000 }
  idle = targets.map(node => Site<Int> { node, worth: 0 }) + [Site<Int> { node: 0, worth: 0 }]
  sites = idle.first_items(each(0, idle.size))
  for count in [node_count, steiner.max_node_count] {
    expect steiner.choose(count, links, targets, sites, options)
        .trees()
        .map(one => (one.tree, one.total))
      == steiner.connect(count, links, targets, options).trees().map(tree => (tree, tree.cost))
  }

  expect steiner.choose_named(links, targets, sites, options).trees().map(one => one.tree)
    == steiner.connect_named(links, targets, options).trees()
}

test "any promises get the best tree that keeps them, unless they make a loop" (seed: Int) {
  var rng = random.new(seed)
  odds = each(2, 5)
  links =
    random_links(edit rng, 8, 10).map(link => Link { ..link, is_promised: rng.below(odds) == 0 })
  targets = List.filled_by(rng.below(4), _ => rng.below(8))
  for at, link in links {
    earlier = links[..at].filter(other => other.is_promised)
    if link.is_promised and reached_from(link.from, earlier).has(link.to) {
      refused = steiner.connect(8, links, targets) catch problem {
        expect problem == :promised_loop(at)
        return
      }

      panic("a loop of promises got {refused}")
    }
  }

  expect_best(links, targets, steiner.connect(8, links, targets))
  expect_best(links, targets, steiner.connect_named(links, targets))
}

test "the reference's optimum with promises agrees with trying every set of links" (seed: Int) {
  var rng = random.new(seed)
  puzzle = Puzzle { node_count: 7, links: random_links(edit rng, 7, 9) }
  links = puzzle.with_promises(seed, 3).links
  reached = reached_from(0, links)
  targets = Set.of(reference.with_ends(links, [0])).keys().filter(node => reached.has(node))
  expect reference.promised_optimum(7, links, targets) == promised_optimum(links, targets)
}

// test/promise_sweep.stet does the same for many more graphs.
test "graphs with promises and sites get what README.md says" (seed: Int) {
  (size, count, promises) = each((12, 5, 2), (40, 20, 15))
  puzzle = random_puzzle(seed, size, 7).with_sites(seed, count).with_promises(seed, promises)
  expect fault_in_choice(puzzle) == none
}

test "a group with no loop gets the least total, and is marked exact with no budget" (seed: Int) {
  (size, stops) = each((9, 7), (30, 30))
  forest = random_forest(seed, 1, size, stops)
  expect fault_in_choice(forest) is none

  Puzzle { node_count, links, targets, sites } = forest
  options = Options { exact_steps: 0, swap_rounds: 0 }
  expect steiner.connect(node_count, links, targets, options).trees()[0].is_exact
  expect steiner.choose(node_count, links, targets, sites, options).trees()[0].tree.is_exact
}
