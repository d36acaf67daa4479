// Compares the package and the reference with SPEC.md's words, by trying every set of links in a
// small graph.

import random
import steiner { Link, Plan }
import ./puzzles { Puzzle }
import ./reference
import ./model_helpers { cost_of, expect_shape, random_links, reached_from }

// The least cost of joining the targets with `chosen` and any of `open`.
fn optimum(chosen: [Link<Int>], open: [Link<Int>], targets: [Int]) -> Int? {
  reached = reached_from(targets[0], chosen + open)
  if not targets.all(target => reached.has(target)) { return none }
  next = open.first() else return cost_of(chosen)
  taken = try optimum(chosen + [next], open[1..], targets)
  min(taken, optimum(chosen, open[1..], targets) else taken)
}

fn promised_optimum(links: [Link<Int>], targets: [Int]) -> Int? {
  promised = links.filter(link => link.is_promised and targets.has(link.from))
  optimum(promised, links.filter(link => not link.is_promised), targets)
}

fn expect_best(links: [Link<Int>], targets: [Int], plan: Plan<Int>) {
  expect_shape(links, targets, plan)
  for tree in plan.trees().filter(tree => not tree.targets.is_empty()) {
    best = promised_optimum(links, tree.targets) else panic("a group can be joined")
    expect tree.cost == best and tree.is_exact
  }
}

type Node = Int where 0 <= it < 7
type Links = List<(Node, Node, u8, Bool)> where it.size <= 9

test "any small graph gets the best tree" (drawn: Links, nodes: List<Node>) {
  links = drawn.map(((from, to, cost, is_built)) => Link<Int> { from, to, cost, is_built })
  targets = nodes.map(node => Int(node))
  expect_best(links, targets, steiner.connect(7, links, targets))
}

test "a well-linked graph gets the best tree" (seed: Int) {
  var rng = random.new(seed)
  links = random_links(edit rng, 7, 11)
  targets = List.filled_by(2 + rng.below(6), _ => rng.below(7))
  expect_best(links, targets, steiner.connect(7, links, targets))
}

test "named nodes get the best tree" (seed: Int) {
  var rng = random.new(seed)
  links = random_links(edit rng, 8, 8)
    .map(link => Link { ..link, from: link.from * -1000, to: link.to * -1000 })
  targets = List.filled_by(1 + rng.below(5), _ => rng.below(8) * -1000)
  expect_best(links, targets, steiner.connect_named(links, targets))
}

test "both of the reference's methods agree with trying every set of links" (seed: Int) {
  var rng = random.new(seed)
  links = random_links(edit rng, 7, 10)
  reached = reached_from(0, links)
  targets = rng.sample(reached, 1 + rng.below(reached.size))
  best = optimum([], links, targets)
  expect reference.by_sets_of_targets(7, links, targets) == best
  expect reference.by_sets_of_others(7, links, targets) == best
}

test "any promised links get the best tree that has them, unless they make a loop" (seed: Int) {
  var rng = random.new(seed)
  odds = each(2, 5)
  links =
    random_links(edit rng, 8, 10).map(link => Link { ..link, is_promised: rng.below(odds) == 0 })
  targets = List.filled_by(rng.below(4), _ => rng.below(8))
  for at, link in links {
    earlier = links[..at].filter(other => other.is_promised)
    if link.is_promised and reached_from(link.from, earlier).has(link.to) {
      refused = steiner.connect(8, links, targets) catch problem {
        expect problem == :promised_loop(at)
        return
      }

      panic("a loop of promises got {refused}")
    }
  }

  expect_best(links, targets, steiner.connect(8, links, targets))
  expect_best(links, targets, steiner.connect_named(links, targets))
}

test "the reference's optimum with promised links agrees with trying every set of links" (
  seed: Int,
) {
  var rng = random.new(seed)
  puzzle = Puzzle { node_count: 7, links: random_links(edit rng, 7, 9) }
  links = puzzle.with_promises(seed, 3).links
  reached = reached_from(0, links)
  targets = Set.of(reference.with_ends(links, [0])).keys().filter(node => reached.has(node))
  expect reference.promised_optimum(7, links, targets) == promised_optimum(links, targets)
}
