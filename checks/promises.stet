// Checks finished trees against the caller's promises.

import ../steiner { Link, Tree }
import ./rules { has_promised_ends, is_promised, is_tree, keep_promises }

pub fn are_kept(links: [Link<Int>], trees: [Tree<Int>]) -> Bool {
  proved require every tree in trees { is_tree(links, tree) }
  claim if result {
    keep_promises(links, trees) and every tree in trees { has_promised_ends(links, tree) }
  }

  are_all_laid(links, trees.flat_map(tree => tree.links))
    and trees.all(tree => are_between_targets(links, tree))
}

// Whether every promised link is at one of these positions.
pub fn are_all_laid(links: [Link<Int>], laid: [Int]) -> Bool {
  claim if result {
    every at in 0..links.size {
      if is_promised(links, at) { laid.has(at) }
    }
  }

  kept = Set.of(laid.filter(at => links[at].is_promised))
  for at, link in links {
    if link.is_promised and not kept.has(at) { return false }
  }

  true
}

// Whether each promised link of the tree runs between two of its targets.
pub fn are_between_targets(links: [Link<Int>], tree: Tree<Int>) -> Bool {
  claim if result { has_promised_ends(links, tree) }

  if not tree.links.any(at => links[at].is_promised) { return true }
  targets = Set.of(tree.targets)
  tree.links.all(
    at => not links[at].is_promised or (targets.has(links[at].from) and targets.has(links[at].to))
  )
}

// The two checks together put each promised link in its own group's tree.
pub proof fn both_checks_suffice(links: [Link<Int>], trees: [Tree<Int>], laid: [Int]) {
  require every at in laid { trees.any(tree => tree.links.has(at)) }
  require every at in 0..links.size { not is_promised(links, at) or laid.has(at) }
  require every tree in trees { is_tree(links, tree) and has_promised_ends(links, tree) }
  claim keep_promises(links, trees)
}
