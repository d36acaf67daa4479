// The words that the claims about sites are written in. None of this is compiled.

import ../steiner { Link, Problem, Site, SiteTree, Tree }
import ./rules { charge, first_at }

pub spec fn worth_of<Node: Key>(sites: [Site<Node>], at: Int) -> Int {
  if 0 <= at < sites.size { sites[at].worth } else { 0 }
}

pub spec fn is_at<Node: Key>(sites: [Site<Node>], at: Int, node: Node) -> Bool {
  0 <= at < sites.size and sites[at].node == node
}

// What those of the `listed` sites that are at a node are worth together.
pub spec fn worth_at<Node: Key>(sites: [Site<Node>], listed: [Int], node: Node) -> Int {
  listed.sum(at => if is_at(sites, at, node) { worth_of(sites, at) } else { 0 })
}

// The position of the node that the one at position i hangs from. The first has -1.
pub spec fn parent_of<Node: Key>(links: [Link<Node>], tree: Tree<Node>, i: Int) -> Int {
  if not 0 < i < tree.nodes.size { return -1 }
  link = links.get(tree.links.get(i - 1) else -1) else return -1
  if link.to == tree.nodes[i] {
    first_at(tree.nodes, link.from)
  } else {
    first_at(tree.nodes, link.to)
  }
}

pub spec fn parents_in<Node: Key>(links: [Link<Node>], tree: Tree<Node>) -> [Int] {
  range_list(0, tree.nodes.size).map(i => parent_of(links, tree, i))
}

// For each node, what its sites are worth, less the cost of the link that leads to it.
pub spec fn gains_in<Node: Key>(
  links: [Link<Node>],
  sites: [Site<Node>],
  one: SiteTree<Node>,
) -> [Int] {
  range_list(0, one.tree.nodes.size).map(i => gain_at(links, sites, one, i))
}

pub spec fn gain_at<Node: Key>(
  links: [Link<Node>],
  sites: [Site<Node>],
  one: SiteTree<Node>,
  i: Int,
) -> Int {
  if not 0 <= i < one.tree.nodes.size { return 0 }
  worth_at(sites, one.served, one.tree.nodes[i]) - charge(links, one.tree.links.get(i - 1) else -1)
}

// For each node, 1 if it's a target, and otherwise 0.
pub spec fn targets_in<Node: Key>(tree: Tree<Node>) -> [Int] {
  tree.nodes.map(node => if tree.targets.has(node) { 1 } else { 0 })
}

// Whether position i is `top`, or is beyond it as seen from the first target.
pub spec fn is_in_branch(parents: [Int], top: Int, i: Int) -> Bool {
  decreases max(i, 0)
  claim if result { top <= i }

  i == top
    or (0 <= i < parents.size and 0 <= parents[i] < i and is_in_branch(parents, top, parents[i]))
}

// The sum of those of the first `count` values that are in a branch.
pub spec fn branch_sum(parents: [Int], values: [Int], top: Int, count: Int) -> Int {
  if count <= 0 { return 0 }
  branch_sum(parents, values, top, count - 1)
    + if is_in_branch(parents, top, count - 1) { values.get(count - 1) else 0 } else { 0 }
}

// Each link has a target beyond it, or sites that are worth more than it and the links beyond it.
pub spec fn every_branch_pays<Node: Key>(
  links: [Link<Node>],
  sites: [Site<Node>],
  one: SiteTree<Node>,
) -> Bool {
  opaque
  (parents, count) = (parents_in(links, one.tree), one.tree.nodes.size)
  every top in 1..count {
    branch_sum(parents, targets_in(one.tree), top, count) > 0
      or branch_sum(parents, gains_in(links, sites, one), top, count) > 0
  }
}

// README.md's limit is written out here, so that the code's can't drift from it.
pub spec fn has_usable_worths<Node: Key>(links: [Link<Node>], sites: [Site<Node>]) -> Bool {
  (every site in sites { site.worth >= 0 })
    and rules.bill_for_all(links) + sites.sum(site => site.worth) <= 1_000_000_000_000_000_000
}

pub spec fn has_worth_problem<Node: Key>(
  links: [Link<Node>],
  sites: [Site<Node>],
  problem: Problem,
) -> Bool {
  match problem {
    :negative_worth(at) => worth_of(sites, at) < 0
    :worths_too_large =>
      rules.bill_for_all(links) + sites.sum(site => max(site.worth, 0)) > 1_000_000_000_000_000_000
    else => false
  }
}

pub spec fn has_site_problem(
  node_count: Int,
  links: [Link<Int>],
  sites: [Site<Int>],
  problem: Problem,
) -> Bool {
  match problem {
    :unknown_site(at) => sites.get(at) is some(site) and not 0 <= site.node < node_count
    else => has_worth_problem(links, sites, problem)
  }
}
