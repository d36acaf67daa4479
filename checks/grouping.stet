// Checks how the targets were divided among the trees.

import ../steiner { Link, Tree }
import ./rules { cannot_be_joined, has_any, is_tree, runs_between, share_out }

pub fn has_just(trees: [Tree<Int>], targets: [Int]) -> Bool {
  claim if result { share_out(trees, targets) }

  asked = Set.of(targets)
  var found = Map<Int, Int>()
  for at, tree in trees {
    invariant every target, i in found { 0 <= i < trees.size and trees[i].targets.has(target) }

    for target in tree.targets { found[target] = at }
  }

  targets.all(target => found.has(target))
    and trees.all(tree => tree.targets.all(target => asked.has(target)))
}

// `group_of` is the evidence. It gives each node the position of a tree, and no link may change
// that.
pub fn are_cut_off(links: [Link<Int>], trees: [Tree<Int>], group_of: [Int?]) -> Bool {
  claim if result { cannot_be_joined(links, trees) }

  if not links.all(link => group(group_of, link.from) == group(group_of, link.to)) { return false }
  for at, tree in trees {
    if not tree.targets.all(target => group(group_of, target) == at) { return false }
  }

  prove every rival: Tree<Int> {
    if is_tree(links, rival) { is_in_one_group(rival, group_of, rival.nodes.size) }
  } by {
    stays_in_one_group(links, rival, group_of, rival.nodes.size)
  }

  true
}

fn group(group_of: [Int?], node: Int) -> Int? { try group_of.get(node) }

spec fn is_in_one_group(tree: Tree<Int>, group_of: [Int?], count: Int) -> Bool {
  every i in 0..min(count, tree.nodes.size) {
    group(group_of, tree.nodes[i]) == group(group_of, tree.nodes[0])
  }
}

proof fn stays_in_one_group(links: [Link<Int>], tree: Tree<Int>, group_of: [Int?], count: Int) {
  require is_tree(links, tree), 0 <= count <= tree.nodes.size
  require every link in links { group(group_of, link.from) == group(group_of, link.to) }
  claim is_in_one_group(tree, group_of, count)

  if count > 1 { stays_in_one_group(links, tree, group_of, count - 1) }
}
