// Gives named nodes the numbers that the solvers need, and puts the names back in a tree.

part proofs/names, proofs/site_names

import ../checks/rules {
  all_targets, are_good_trees, bill, ends_of_promises, is_rival, keep_promises, first_at, has_all,
  has_any, has_no_dead_end, is_good_tree, is_tree, keep_order, list_each_once, must_be_separate,
  share_out,
}
import ../checks/site_rules {
  are_grouped, every_branch_pays, has_low_total, hold_all, is_good_choice, is_good_site_tree, is_on,
  lists_all_in_reach, lost, sites_of, without_sites, worth_at,
}
import ../common/lookups { positions_of }
import ../steiner { Link, Site, SiteTree, Tree }

// Node n is called `names[n]`.
pub data Numbered<Node> { names: List<Node>, links: List<Link<Int>>, targets: List<Int> }

pub fn number_nodes<Node: Key + Copy + Owned>(
  links: [Link<Node>],
  targets: [Node],
) -> Numbered<Node> {
  claim stands_for(result, links, targets) and result.names.size < 1 << 32
  claim result.names.size <= 2 * links.size + targets.size

  var numbers = Map<Node, Int>(), numbered_links = List<Link<Int>>(), numbered_targets = List<Int>()
  numbered_links.reserve(links.size)
  for at, link in links {
    invariant counts_up(numbers) and are_numbered_links(numbers.keys(), numbered_links, links[..at])
    invariant numbers.size <= 2 * at

    from = number_of(edit numbers, link.from)
    to = number_of(edit numbers, link.to)
    numbered_links.push(Link {
      from,
      to,
      cost: link.cost,
      is_built: link.is_built,
      is_promised: link.is_promised,
    })
  }

  for at, target in targets {
    invariant counts_up(numbers) and are_numbered_links(numbers.keys(), numbered_links, links)
    invariant are_named(numbers.keys(), numbered_targets, targets[..at])

    // Each link brought in at most two names, and each target brings in at most one.
    invariant numbers.size <= 2 * links.size + at

    numbered_targets.push(number_of(edit numbers, target))
  }

  Numbered { names: numbers.keys(), links: numbered_links, targets: numbered_targets }
}

fn number_of<Node: Key + Copy + Owned>(edit numbers: Map<Node, Int>, name: Node) -> Int {
  proved require counts_up(numbers)
  claim counts_up(numbers) and is_called(numbers.keys(), result, name)
  claim (old numbers).size <= numbers.size <= (old numbers).size + 1
    and every node in 0..(old numbers).size { numbers.keys()[node] == (old numbers).keys()[node] }

  next = numbers.size
  numbers.get_or_insert(name, next)
}

// A name that the graph doesn't have is given the number -1. Giving it a node of its own would only
// take up memory.
pub fn number_sites<Node: Key + Copy + Owned>(
  sites: [Site<Node>],
  names: [Node],
) -> List<Site<Int>> {
  proved require names.all_distinct(name => name)
  claim are_numbered_sites(names, result, sites)

  numbers = positions_of(names)
  sites.map(site => Site { node: numbers.get(site.node) else -1, worth: site.worth })
}

pub fn with_names<Node: Key + Copy + Owned>(tree: Tree<Int>, names: [Node]) -> Tree<Node> {
  claim is_renamed(names, tree, result)

  Tree {
    targets: tree.targets.map(node => names[node]),
    nodes: tree.nodes.map(node => names[node]),
    links: tree.links,
    cost: tree.cost,
    is_exact: tree.is_exact,
  }
}

pub fn site_tree_with_names<Node: Key + Copy + Owned>(
  one: SiteTree<Int>,
  names: [Node],
) -> SiteTree<Node> {
  claim is_renamed_with_sites(names, one, result)

  SiteTree {
    tree: with_names(one.tree, names),
    served: one.served,
    left_out: one.left_out,
    total: one.total,
  }
}
