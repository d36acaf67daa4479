// The words that the claims about sites are written in. None of this is compiled.

import ../steiner { Choice, Link, Problem, Site, SiteTree, Tree }
import ./rules { bill, charge, first_at, has_all, is_rival, is_tree }

pub spec fn worth_of<Node: Key>(sites: [Site<Node>], at: Int) -> Int {
  if 0 <= at < sites.size { sites[at].worth } else { 0 }
}

pub spec fn is_at<Node: Key>(sites: [Site<Node>], at: Int, node: Node) -> Bool {
  0 <= at < sites.size and sites[at].node == node
}

// What those of the `listed` sites that are at a node are worth together.
pub spec fn worth_at<Node: Key>(sites: [Site<Node>], listed: [Int], node: Node) -> Int {
  listed.sum(at => if is_at(sites, at, node) { worth_of(sites, at) } else { 0 })
}

// The position of the node that the one at position i hangs from. The first has -1.
pub spec fn parent_of<Node: Key>(links: [Link<Node>], tree: Tree<Node>, i: Int) -> Int {
  if not 0 < i < tree.nodes.size { return -1 }
  link = links.get(tree.links.get(i - 1) else -1) else return -1
  if link.to == tree.nodes[i] {
    first_at(tree.nodes, link.from)
  } else {
    first_at(tree.nodes, link.to)
  }
}

pub spec fn parents_in<Node: Key>(links: [Link<Node>], tree: Tree<Node>) -> [Int] {
  range_list(0, tree.nodes.size).map(i => parent_of(links, tree, i))
}

// For each node, what its sites are worth, less the cost of the link that leads to it.
pub spec fn gains_in<Node: Key>(
  links: [Link<Node>],
  sites: [Site<Node>],
  one: SiteTree<Node>,
) -> [Int] {
  range_list(0, one.tree.nodes.size).map(i => gain_at(links, sites, one, i))
}

pub spec fn gain_at<Node: Key>(
  links: [Link<Node>],
  sites: [Site<Node>],
  one: SiteTree<Node>,
  i: Int,
) -> Int {
  if not 0 <= i < one.tree.nodes.size { return 0 }
  worth_at(sites, one.served, one.tree.nodes[i]) - charge(links, one.tree.links.get(i - 1) else -1)
}

// For each node, 1 if it's a target, and otherwise 0.
pub spec fn targets_in<Node: Key>(tree: Tree<Node>) -> [Int] {
  tree.nodes.map(node => if tree.targets.has(node) { 1 } else { 0 })
}

// Whether position i is `top`, or is beyond it as seen from the first target.
pub spec fn is_in_branch(parents: [Int], top: Int, i: Int) -> Bool {
  decreases max(i, 0)
  claim if result { top <= i }

  i == top
    or (0 <= i < parents.size and 0 <= parents[i] < i and is_in_branch(parents, top, parents[i]))
}

// The sum of those of the first `count` values that are in a branch.
pub spec fn branch_sum(parents: [Int], values: [Int], top: Int, count: Int) -> Int {
  if count <= 0 { return 0 }
  branch_sum(parents, values, top, count - 1)
    + if is_in_branch(parents, top, count - 1) { values.get(count - 1) else 0 } else { 0 }
}

// Each link has a target beyond it, or sites that are worth more than it and the links beyond it.
pub spec fn every_branch_pays<Node: Key>(
  links: [Link<Node>],
  sites: [Site<Node>],
  one: SiteTree<Node>,
) -> Bool {
  opaque
  (parents, count) = (parents_in(links, one.tree), one.tree.nodes.size)
  every top in 1..count {
    branch_sum(parents, targets_in(one.tree), top, count) > 0
      or branch_sum(parents, gains_in(links, sites, one), top, count) > 0
  }
}

// README.md's limit is written out here, so that the code's can't drift from it.
pub spec fn has_usable_worths<Node: Key>(links: [Link<Node>], sites: [Site<Node>]) -> Bool {
  (every site in sites { site.worth >= 0 })
    and rules.bill_for_all(links) + sites.sum(site => site.worth) <= 1_000_000_000_000_000_000
}

pub spec fn has_worth_problem<Node: Key>(
  links: [Link<Node>],
  sites: [Site<Node>],
  problem: Problem,
) -> Bool {
  match problem {
    :negative_worth(at) => worth_of(sites, at) < 0
    :worths_too_large =>
      rules.bill_for_all(links) + sites.sum(site => max(site.worth, 0)) > 1_000_000_000_000_000_000
    else => false
  }
}

pub spec fn has_site_problem(
  node_count: Int,
  links: [Link<Int>],
  sites: [Site<Int>],
  problem: Problem,
) -> Bool {
  match problem {
    :unknown_site(at) => sites.get(at) is some(site) and not 0 <= site.node < node_count
    else => has_worth_problem(links, sites, problem)
  }
}

pub spec fn is_on<Node: Key>(sites: [Site<Node>], at: Int, nodes: [Node]) -> Bool {
  0 <= at < sites.size and nodes.has(sites[at].node)
}

// The worth of those of the `listed` sites that aren't on these nodes.
pub spec fn lost<Node: Key>(sites: [Site<Node>], listed: [Int], nodes: [Node]) -> Int {
  listed.sum(at => if is_on(sites, at, nodes) { 0 } else { worth_of(sites, at) })
}

// All of its group's sites.
pub spec fn sites_of<Node: Key>(one: SiteTree<Node>) -> [Int] { one.served + one.left_out }

pub spec fn tells_the_truth<Node: Key>(
  links: [Link<Node>],
  sites: [Site<Node>],
  one: SiteTree<Node>,
) -> Bool {
  (every at in one.served { is_on(sites, at, one.tree.nodes) })
    and (every at in one.left_out { not is_on(sites, at, one.tree.nodes) })
    and one.tree.cost == bill(links, one.tree.links)
    and one.total == one.tree.cost + one.left_out.sum(at => worth_of(sites, at))
}

// Its total is at most twice that of any tree that has its targets and their promised links. If
// it's exact, it's no more than that of any.
pub spec fn has_low_total<Node: Key>(
  links: [Link<Node>],
  sites: [Site<Node>],
  one: SiteTree<Node>,
) -> Bool {
  opaque
  every rival: Tree<Node> {
    if is_rival(links, rival, one.tree.targets) {
      is_low_beside(one, bill(links, rival.links) + lost(sites, sites_of(one), rival.nodes))
    }
  }
}

pub spec fn is_low_beside<Node: Key>(one: SiteTree<Node>, other_total: Int) -> Bool {
  one.total <= 2 * other_total and (not one.tree.is_exact or one.total <= other_total)
}

// It's exact, unless it takes more than five nodes to hold its targets and sites.
pub spec fn is_exact_if_few<Node: Key>(sites: [Site<Node>], one: SiteTree<Node>) -> Bool {
  opaque
  one.tree.is_exact or every nodes: List<Node> {
    if hold_all(nodes, sites, one) { nodes.size > 5 }
  }
}

pub spec fn hold_all<Node: Key>(nodes: [Node], sites: [Site<Node>], one: SiteTree<Node>) -> Bool {
  (every target in one.tree.targets { nodes.has(target) })
    and every at in sites_of(one) { is_on(sites, at, nodes) }
}

pub spec fn is_sound<Node: Key>(
  links: [Link<Node>],
  sites: [Site<Node>],
  one: SiteTree<Node>,
) -> Bool {
  is_tree(links, one.tree)
    and has_all(one.tree, one.tree.targets)
    and rules.begins_at_first_target(one.tree)
    and tells_the_truth(links, sites, one)
    and every_branch_pays(links, sites, one)
}

// All that `choose` claims of a tree.
pub spec fn is_good_site_tree<Node: Key>(
  links: [Link<Node>],
  sites: [Site<Node>],
  one: SiteTree<Node>,
) -> Bool {
  opaque
  is_sound(links, sites, one) and has_low_total(links, sites, one) and is_exact_if_few(sites, one)
}

pub spec fn are_ascending(listed: [Int], site_count: Int) -> Bool {
  every i in 0..listed.size {
    0 <= listed[i] < site_count and every j in 0..i { listed[j] < listed[i] }
  }
}

// Each site is out of reach or in one tree's lists. `tells_the_truth` keeps it out of one of those
// two.
pub spec fn list_each_site_once<Node: Key>(
  site_count: Int,
  trees: [SiteTree<Node>],
  out_of_reach: [Int],
) -> Bool {
  opaque
  are_ascending(out_of_reach, site_count)
    and (every one in trees {
      are_ascending(one.served, site_count) and are_ascending(one.left_out, site_count)
    })
    and (every at in 0..site_count {
      out_of_reach.has(at) != any one in trees { sites_of(one).has(at) }
    })
    and every i in 0..trees.size {
      every j in 0..i {
        every at in sites_of(trees[j]) { not sites_of(trees[i]).has(at) }
      }
    }
}

// It lists each site that any tree could join to one of its targets. So no such site is out of
// reach.
pub spec fn lists_all_in_reach<Node: Key>(
  links: [Link<Node>],
  sites: [Site<Node>],
  one: SiteTree<Node>,
) -> Bool {
  opaque
  every rival: Tree<Node> {
    if is_tree(links, rival) and rules.has_any(rival, one.tree.targets) {
      every at in 0..sites.size {
        if is_on(sites, at, rival.nodes) { sites_of(one).has(at) }
      }
    }
  }
}

pub spec fn without_sites<Node: Key>(trees: [SiteTree<Node>]) -> [Tree<Node>] {
  trees.map(one => one.tree)
}

// The targets are grouped and ordered by the rules of `connect`.
pub spec fn are_grouped<Node: Key>(
  links: [Link<Node>],
  targets: [Node],
  trees: [Tree<Node>],
) -> Bool {
  opaque
  rules.share_out(trees, targets)
    and rules.list_each_once(trees)
    and rules.keep_order(trees, targets)
    and (trees.size == 1 or rules.must_be_separate(links, trees))
}

// All that `choose` claims of an answer.
pub spec fn is_good_choice<Node: Key>(
  links: [Link<Node>],
  targets: [Node],
  sites: [Site<Node>],
  trees: [SiteTree<Node>],
  out_of_reach: [Int],
) -> Bool {
  (every one in trees {
    is_good_site_tree(links, sites, one) and lists_all_in_reach(links, sites, one)
  })
    and list_each_site_once(sites.size, trees, out_of_reach)
    and rules.keep_promises(links, without_sites(trees))
    and are_grouped(links, rules.all_targets(links, targets), without_sites(trees))
}

pub spec fn trees_in<Node: Key>(choice: Choice<Node>) -> [SiteTree<Node>] {
  match choice.plan {
    :joined(one) => [one]
    :separate(trees) => trees
  }
}

pub spec fn is_joined_if_one<Node: Key>(choice: Choice<Node>) -> Bool {
  (choice.plan is :joined(_)) == (trees_in(choice).size == 1)
}
