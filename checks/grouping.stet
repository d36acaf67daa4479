// Why the way that solver/groups.stet divides the targets keeps the rules. `group_of` gives each
// node the position of its group, if it has one.

import ../solver/instance { Edge }
import ../steiner { Link, Tree }
import ./rivals { stand_for }
import ./rules {
  cannot_be_joined, first_at, is_in_order, is_tree, keep_order, list_each_once, share_out,
}

pub spec fn is_in(group_of: [Int?], node: Int, at: Int) -> Bool {
  group(group_of, node) is some(own) and own == at
}

// The target at this position is in the group, and all before it are in earlier groups.
pub spec fn leads(targets: [Int], position: Int, group_of: [Int?], at: Int) -> Bool {
  0 <= position < targets.size
    and is_in(group_of, targets[position], at)
    and every p in 0..position { group(group_of, targets[p]) is some(own) and own < at }
}

// No edge leaves a group, each target has one, and they're numbered by their first targets.
pub spec fn are_parts(edges: [Edge], targets: [Int], group_of: [Int?], count: Int) -> Bool {
  (every edge in edges { group(group_of, edge.a) == group(group_of, edge.b) })
    and (every target in targets { group(group_of, target) is some(at) and 0 <= at < count })
    and every at in 0..count {
      any position in 0..targets.size { leads(targets, position, group_of, at) }
    }
}

// It lists those of the first `count` targets that are in one group.
pub spec fn is_share(listed: [Int], at: Int, targets: [Int], count: Int, group_of: [Int?]) -> Bool {
  is_in_order(listed, targets)
    and (every node in listed {
      is_in(group_of, node, at) and 0 <= first_at(targets, node) < count
    })
    and every p in 0..min(count, targets.size) {
      if is_in(group_of, targets[p], at) { listed.has(targets[p]) }
    }
}

pub proof fn keeps_the_rules(
  links: [Link<Int>],
  edges: [Edge],
  targets: [Int],
  group_of: [Int?],
  trees: [Tree<Int>],
) {
  require stand_for(edges, links), are_parts(edges, targets, group_of, trees.size)
  require every at in 0..trees.size {
    is_share(trees[at].targets, at, targets, targets.size, group_of)
  }

  claim share_out(trees, targets) and list_each_once(trees) and keep_order(trees, targets)
  claim cannot_be_joined(links, trees) and every tree in trees { tree.targets.size > 0 }

  prove every at in 0..trees.size {
    every position in 0..targets.size {
      if leads(targets, position, group_of, at) {
        trees[at].targets.size > 0 and first_at(targets, trees[at].targets[0]) == position
      }
    }
  }

  prove every p in 0..targets.size {
    group(group_of, targets[p]) is some(at)
      and 0 <= at < trees.size
      and trees[at].targets.has(targets[p])
  }

  // No link leaves a group, so no tree does.
  prove every rival: Tree<Int> {
    if is_tree(links, rival) { is_in_one_group(rival, group_of, rival.nodes.size) }
  }
}

spec fn group(group_of: [Int?], node: Int) -> Int? { try group_of.get(node) }

spec fn is_in_one_group(tree: Tree<Int>, group_of: [Int?], count: Int) -> Bool {
  every i in 0..min(count, tree.nodes.size) {
    group(group_of, tree.nodes[i]) == group(group_of, tree.nodes[0])
  }
}
