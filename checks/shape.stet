// Checks a finished tree against the caller's links. It shares `Link.price` with the solvers, and
// common/lookups.stet says why that's safe.

import ../steiner { Link, Tree }
import ./rules { bill, has_all, has_no_dead_end, is_tree, touches }

pub fn is_sound(links: [Link<Int>], tree: Tree<Int>) -> Bool {
  claim if result {
    is_tree(links, tree)
      and has_all(tree, tree.targets)
      and has_no_dead_end(links, tree)
      and tree.cost == bill(links, tree.links)
  }

  grows_by_links(links, tree) and ends_at_targets(links, tree) and adds_up(links, tree)
}

pub fn grows_by_links(links: [Link<Int>], tree: Tree<Int>) -> Bool {
  claim if result { is_tree(links, tree) and has_all(tree, tree.targets) }

  if tree.links.size != max(tree.nodes.size - 1, 0) { return false }
  var earlier = Set<Int>()
  for at, node in tree.nodes {
    invariant every other: Int { earlier.has(other) == tree.nodes[..at].has(other) }

    if at > 0 {
      link = links.get(tree.links[at - 1]) else return false
      is_joined =
        (link.to == node and earlier.has(link.from)) or (link.from == node and earlier.has(link.to))
      if not is_joined { return false }
    }

    if not earlier.add(node) { return false }
  }

  tree.targets.all(target => earlier.has(target))
}

fn ends_at_targets(links: [Link<Int>], tree: Tree<Int>) -> Bool {
  proved require is_tree(links, tree)
  claim if result { has_no_dead_end(links, tree) }

  var last_link = Map<Int, Int>()
  for at, used in tree.links {
    invariant every node, j in last_link { 0 <= j < at and touches(links, tree.links[j], node) }

    last_link[links[used].from] = at
    last_link[links[used].to] = at
  }

  targets = Set.of(tree.targets)
  for at, node in tree.nodes {
    has_later_link = at > 0 and last_link.get(node) is some(last) and last >= at
    if not (targets.has(node) or has_later_link) { return false }
  }

  true
}

pub fn adds_up(links: [Link<Int>], tree: Tree<Int>) -> Bool {
  proved require is_tree(links, tree)
  claim result == (tree.cost == bill(links, tree.links))

  tree.cost == tree.links.sum(at => links[at].price())
}
