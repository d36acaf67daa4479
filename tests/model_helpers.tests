// Helpers for model.tests and random_graphs.tests. They're slow and plain, and share no code with
// the package.

import random
import steiner { Link, Plan }
import ./reference

pub fn cost_of(links: [Link<Int>]) -> Int {
  links.sum(link => if link.is_built { 0 } else { link.cost })
}

pub fn reached_from(start: Int, links: [Link<Int>]) -> List<Int> {
  var reached: List<Int> = [start]
  while links.first_where(link => reached.has(link.from) != reached.has(link.to)) is some(link) {
    reached.push(if reached.has(link.from) { link.to } else { link.from })
  }

  reached
}

// Expects all that the spec says of a plan's shape, which is cheap at any size.
pub fn expect_shape(links: [Link<Int>], own_targets: [Int], plan: Plan<Int>) {
  targets = reference.with_ends(links, own_targets)
  var groups = List<List<Int>>()
  for target in targets {
    reached = reached_from(target, links)
    groups.push_unique(Set.of(targets.filter(other => reached.has(other))).keys())
  }

  expect (plan is :joined(_)) == (groups.size <= 1)
  if targets.is_empty() { return }
  expect plan.trees().map(tree => tree.targets) == groups
  for tree in plan.trees() {
    used = tree.links.map(at => links[at])
    expect reached_from(tree.targets[0], used).sorted() == tree.nodes.sorted()
    expect used.size == tree.nodes.size - 1
    expect tree.targets.all(target => tree.nodes.has(target))
    expect tree.cost == cost_of(used)
    for at, link in links {
      if link.is_promised and tree.targets.has(link.from) { expect tree.links.has(at) }
    }

    for node in tree.nodes {
      expect targets.has(node) or used.count(link => link.from == node or link.to == node) >= 2
    }
  }
}

pub fn random_links(edit rng: random.Rng, node_count: Int, link_count: Int) -> List<Link<Int>> {
  spread = [3, 20, steiner.max_total_cost / link_count][rng.below(3)]
  List.filled_by(link_count, _ => Link {
    from: rng.below(node_count),
    to: rng.below(node_count),
    cost: spread - rng.below(spread),
    is_built: rng.below(10) == 0,
  })
}
