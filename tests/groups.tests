// A group's answer doesn't depend on anything that it can't reach.

import random
import steiner { Link, Options, Site, SiteTree, Tree, max_node_count }
import ./puzzles { Puzzle, random_puzzle }

// Every link costs the same, and there are too many targets for an exact tree.
fn level_grid() -> List<Link<Int>> {
  var links = List<Link<Int>>()
  for node in reverse 0..225 {
    if node % 15 != 14 { links.push(Link { from: node, to: node + 1, cost: 1 }) }
    if node + 15 < 225 { links.push(Link { from: node, to: node + 15, cost: 1 }) }
  }

  links
}

const grid_targets: List<Int> = List.filled_by(33, at => 7 * at)

fn grid_alone() -> Tree<Int> {
  steiner.connect(10_000, level_grid(), grid_targets).trees()[0]
}

test "unused node numbers don't change a tree" {
  node_count = each(225, 873, 874, 10_000, max_node_count)
  expect steiner.connect(node_count, level_grid(), grid_targets).trees() == [grid_alone()]
  expect steiner.choose(node_count, level_grid(), grid_targets, []).trees().map(one => one.tree)
    == [grid_alone()]
}

test "a separate street doesn't change a tree, whether it comes first or last" {
  street = List.filled_by(4999, at => Link<Int> { from: 5000 + at, to: 5001 + at, cost: 1 })
  ends: List<Int> = [5000, 9999]
  alone = grid_alone()

  last = steiner.connect(10_000, level_grid() + street, grid_targets + ends).trees()
  expect last.size == 2 and last[0] == alone and last[1].cost == 4999

  first = steiner.connect(10_000, street + level_grid(), ends + grid_targets).trees()
  expect first.size == 2 and first[0].cost == 4999
  expect first[1] == Tree { ..alone, links: alone.links.map(at => at + 4999) }
}

// Ties and small budgets leave the solvers the most to decide.
fn tied_puzzle(seed: Int) -> Puzzle {
  var puzzle = random_puzzle(seed, 40, 1).crowded(seed)
  for edit link in puzzle.links { link.cost %= 3 }
  if puzzle.targets.is_empty() { puzzle.targets.push(0) }

  sited = puzzle.with_sites(seed, 20)
  if seed % 3 == 0 { sited.with_promises(seed, 3) } else { sited }
}

// Some items among others, and the positions that they came to.
data Mixed<Item> { items: List<Item>, positions: List<Int> }

fn mixed<Item: Copy + Owned>(edit rng: random.Rng, own: [Item], others: [Item]) -> Mixed<Item> {
  var is_own = List.filled_by(own.size + others.size, at => at < own.size)
  rng.shuffle(edit is_own)

  var items = List<Item>(), positions = List<Int>()
  for at, is_next_own in is_own {
    items.push(if is_next_own { own[positions.size] } else { others[at - positions.size] })
    if is_next_own { positions.push(at) }
  }

  Mixed { items, positions }
}

// Node n becomes `numbers[n]`.
fn renumbered(puzzle: Puzzle, numbers: [Int]) -> Puzzle {
  Puzzle {
    ..puzzle,
    links: puzzle.links.map(link => Link {
      ..link,
      from: numbers[link.from],
      to: numbers[link.to],
    }),
    targets: puzzle.targets.map(target => numbers[target]),
    sites: puzzle.sites.map(site => Site { ..site, node: numbers[site.node] }),
  }
}

fn shifted(tree: Tree<Int>, positions: [Int]) -> Tree<Int> {
  Tree { ..tree, links: tree.links.map(at => positions[at]) }
}

test "a group gets the same answer among any other links, targets, sites and numbers" (seed: Int) {
  var rng = random.new(seed)
  (one, other) = (tied_puzzle(rng.below(1 << 40)), tied_puzzle(rng.below(1 << 40)))
  count = one.node_count + other.node_count
  numbers = rng.sample(List.filled_by(count, node => node), count)
  own = renumbered(one, numbers)
  strangers = renumbered(other, numbers[one.node_count..])
  links = mixed(edit rng, own.links, strangers.links)
  targets = mixed(edit rng, own.targets, strangers.targets).items
  sites = mixed(edit rng, own.sites, strangers.sites)

  options = Options { exact_steps: [0, 10_000, 300_000][rng.below(3)], swap_rounds: rng.below(3) }
  trees = steiner.connect(count, own.links, own.targets, options).trees()
  site_trees = steiner.choose(count, own.links, own.targets, own.sites, options).trees()

  node_count = each(count, max_node_count)
  among = steiner.connect(node_count, links.items, targets, options).trees()
  for tree in trees { expect among.has(shifted(tree, links.positions)) }

  chosen = steiner.choose(node_count, links.items, targets, sites.items, options).trees()
  for SiteTree { tree, served, left_out, total } in site_trees {
    expect chosen.has(SiteTree {
      tree: shifted(tree, links.positions),
      served: served.map(at => sites.positions[at]),
      left_out: left_out.map(at => sites.positions[at]),
      total,
    })
  }
}

test "named nodes get the same answer as numbered ones" (seed: Int) {
  Puzzle { node_count, links, targets, sites } = tied_puzzle(seed)
  options = Options { exact_steps: each(0, 300_000) }
  expect steiner.connect_named(links, targets, options)
    == steiner.connect(node_count, links, targets, options)
  expect steiner.choose_named(links, targets, sites, options)
    == steiner.choose(node_count, links, targets, sites, options)
}
