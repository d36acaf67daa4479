// The words that the package's claims are written in. None of this is compiled.

import ../steiner { Link, Problem, Tree }

pub spec fn runs_between<Node: Key>(link: Link<Node>, a: Node, b: Node) -> Bool {
  (link.from == a and link.to == b) or (link.from == b and link.to == a)
}

// Each node after the first is new, and is joined to an earlier one by one of the caller's links.
// So the nodes are connected and have no loop. Every tree in the graph can be listed in this way.
pub spec fn is_tree<Node: Key>(links: [Link<Node>], tree: Tree<Node>) -> Bool {
  tree.links.size == max(tree.nodes.size - 1, 0)
    and (every i in 0..tree.links.size { 0 <= tree.links[i] < links.size })
    and (every i in 0..tree.links.size {
      any j in 0..i + 1 {
        runs_between(links[tree.links[i]], tree.nodes[j], tree.nodes[i + 1])
      }
    })
    and every i in 0..tree.nodes.size {
      every j in 0..i { tree.nodes[j] != tree.nodes[i] }
    }
}

pub spec fn has_all<Node: Key>(tree: Tree<Node>, nodes: [Node]) -> Bool {
  every node in nodes { tree.nodes.has(node) }
}

pub spec fn begins_at_first_target<Node: Key>(tree: Tree<Node>) -> Bool {
  tree.targets.size == 0 or (tree.nodes.size > 0 and tree.nodes[0] == tree.targets[0])
}

pub spec fn has_no_dead_end<Node: Key>(links: [Link<Node>], tree: Tree<Node>) -> Bool {
  every i in 0..tree.nodes.size { tree.targets.has(tree.nodes[i]) or leads_on(links, tree, i) }
}

// The node at position i isn't a leaf: it has both the link that brought it in and a later one.
pub spec fn leads_on<Node: Key>(links: [Link<Node>], tree: Tree<Node>, i: Int) -> Bool {
  0 < i < tree.nodes.size
    and any j in i..tree.links.size { touches(links, tree.links[j], tree.nodes[i]) }
}

pub spec fn touches<Node: Key>(links: [Link<Node>], at: Int, node: Node) -> Bool {
  links.get(at) is some(link) and (link.from == node or link.to == node)
}

// What there is to pay for the links at these positions.
pub spec fn bill<Node: Key>(links: [Link<Node>], used: [Int]) -> Int {
  used.sum(at => charge(links, at))
}

pub spec fn charge<Node: Key>(links: [Link<Node>], at: Int) -> Int {
  if links.get(at) is some(link) and not link.is_built { link.cost } else { 0 }
}

pub spec fn is_promised<Node: Key>(links: [Link<Node>], at: Int) -> Bool {
  0 <= at < links.size and links[at].is_promised
}

// The ends of the promised links, in the order in which they count as targets.
pub spec fn ends_of_promises<Node: Key>(links: [Link<Node>]) -> [Node] {
  links.flat_map(link => if link.is_promised { [link.from, link.to] } else { [] })
}

// The caller's own targets, and then those that the promises add.
pub spec fn all_targets<Node: Key>(links: [Link<Node>], targets: [Node]) -> [Node] {
  targets + ends_of_promises(links)
}

// Every promised link is in the tree that has its ends as targets. No link is listed twice, so a
// tree's bill charges for it once.
pub spec fn keep_promises<Node: Key>(links: [Link<Node>], trees: [Tree<Node>]) -> Bool {
  (every tree in trees { tree.links.all_distinct(at => at) }) and every at, link in links {
    if link.is_promised {
      any tree in trees {
        tree.links.has(at) and tree.targets.has(link.from) and tree.targets.has(link.to)
      }
    }
  }
}

// Both ends of each of its promised links are among its targets.
pub spec fn has_promised_ends<Node: Key>(links: [Link<Node>], tree: Tree<Node>) -> Bool {
  every at in tree.links {
    if is_promised(links, at) {
      tree.targets.has(links[at].from) and tree.targets.has(links[at].to)
    }
  }
}

// The trees' targets are just the ones that were asked for.
pub spec fn share_out<Node: Key>(trees: [Tree<Node>], targets: [Node]) -> Bool {
  (every target in targets {
    any tree in trees { tree.targets.has(target) }
  })
    and every tree in trees {
      every target in tree.targets { targets.has(target) }
    }
}

// No target is listed twice, in one tree or in two.
pub spec fn list_each_once<Node: Key>(trees: [Tree<Node>]) -> Bool {
  every i in 0..trees.size {
    trees[i].targets.all_distinct(target => target) and every j in 0..i {
      every target in trees[j].targets { not trees[i].targets.has(target) }
    }
  }
}

// Where a node is first given among the targets.
pub spec fn first_at<Node: Key>(targets: [Node], node: Node) -> Int { targets.find(node) else -1 }

pub spec fn is_in_order<Node: Key>(listed: [Node], targets: [Node]) -> Bool {
  every i in 0..listed.size {
    every j in 0..i { first_at(targets, listed[j]) < first_at(targets, listed[i]) }
  }
}

// The trees, and the targets in each, are in the order that they were first given.
pub spec fn keep_order<Node: Key>(trees: [Tree<Node>], targets: [Node]) -> Bool {
  every i in 0..trees.size {
    is_in_order(trees[i].targets, targets) and every j in 0..i {
      trees[j].targets.first() is some(earlier)
        and trees[i].targets.first() is some(later)
        and first_at(targets, earlier) < first_at(targets, later)
    }
  }
}

// No tree in the graph, however dear, has targets of two of these groups.
pub spec fn cannot_be_joined<Node: Key>(links: [Link<Node>], trees: [Tree<Node>]) -> Bool {
  every rival: Tree<Node> {
    every i in 0..trees.size {
      every j in 0..i {
        not (is_tree(links, rival)
          and has_any(rival, trees[i].targets)
          and has_any(rival, trees[j].targets))
      }
    }
  }
}

pub spec fn has_any<Node: Key>(tree: Tree<Node>, nodes: [Node]) -> Bool {
  any node in nodes { tree.nodes.has(node) }
}

// A tree in the graph that has these targets, and every promised link that starts at one of them.
pub spec fn is_rival<Node: Key>(links: [Link<Node>], rival: Tree<Node>, targets: [Node]) -> Bool {
  is_tree(links, rival) and has_all(rival, targets) and every at, link in links {
    if link.is_promised and targets.has(link.from) { rival.links.has(at) }
  }
}

// It costs at most twice as much as any tree that has its targets and their promised links.
pub spec fn is_within_twice<Node: Key>(links: [Link<Node>], tree: Tree<Node>) -> Bool {
  every rival: Tree<Node> {
    if is_rival(links, rival, tree.targets) { tree.cost <= 2 * bill(links, rival.links) }
  }
}

// No tree that has its targets and their promised links costs less.
pub spec fn is_cheapest<Node: Key>(links: [Link<Node>], tree: Tree<Node>) -> Bool {
  every rival: Tree<Node> {
    if is_rival(links, rival, tree.targets) { tree.cost <= bill(links, rival.links) }
  }
}

// All that `connect` claims of a tree.
pub spec fn is_good_tree<Node: Key>(links: [Link<Node>], tree: Tree<Node>) -> Bool {
  is_tree(links, tree)
    and has_all(tree, tree.targets)
    and begins_at_first_target(tree)
    and has_no_dead_end(links, tree)
    and tree.cost == bill(links, tree.links)
    and is_within_twice(links, tree)
    and if tree.is_exact { is_cheapest(links, tree) } else { tree.targets.size > 5 }
}

// All that `connect` claims of a plan's trees.
pub spec fn are_good_trees<Node: Key>(
  links: [Link<Node>],
  targets: [Node],
  trees: [Tree<Node>],
) -> Bool {
  (every tree in trees { is_good_tree(links, tree) })
    and keep_promises(links, trees)
    and share_out(trees, all_targets(links, targets))
    and list_each_once(trees)
    and keep_order(trees, all_targets(links, targets))
}

pub spec fn must_be_separate<Node: Key>(links: [Link<Node>], trees: [Tree<Node>]) -> Bool {
  trees.size >= 2
    and (every tree in trees { tree.targets.size > 0 })
    and cannot_be_joined(links, trees)
}

// Every target and every link's end is a node.
pub spec fn is_well_formed(node_count: Int, links: [Link<Int>], targets: [Int]) -> Bool {
  (every target in targets { 0 <= target < node_count })
    and every link in links { 0 <= link.from < node_count and 0 <= link.to < node_count }
}

// No link that has to be paid for costs less than nothing.
pub spec fn has_no_negative_cost<Node: Key>(links: [Link<Node>]) -> Bool {
  every link in links { link.is_built or link.cost >= 0 }
}

pub spec fn bill_for_all<Node: Key>(links: [Link<Node>]) -> Int {
  links.sum(link => if link.is_built { 0 } else { link.cost })
}

// README.md's limits are written out here, so that the code's can't drift from them.
pub spec fn is_acceptable(node_count: Int, links: [Link<Int>], targets: [Int]) -> Bool {
  is_well_formed(node_count, links, targets) and node_count <= 1 << 32 and has_usable_costs(links)
}

pub spec fn has_usable_costs<Node: Key>(links: [Link<Node>]) -> Bool {
  has_no_negative_cost(links) and bill_for_all(links) <= 1_000_000_000_000_000_000
}

// Whether the promised links among the first `count` lead from one node to the other.
pub spec fn are_tied<Node: Key>(links: [Link<Node>], count: Int, a: Node, b: Node) -> Bool {
  if count <= 0 { return a == b }
  last = count - 1
  are_tied(links, last, a, b)
    or (is_promised(links, last)
      and ((are_tied(links, last, a, links[last].from) and are_tied(links, last, links[last].to, b))
        or (are_tied(links, last, a, links[last].to)
          and are_tied(links, last, links[last].from, b))))
}

// This link is promised, and earlier promised links already lead from one of its ends to the other.
pub spec fn closes_loop<Node: Key>(links: [Link<Node>], at: Int) -> Bool {
  is_promised(links, at) and are_tied(links, at, links[at].from, links[at].to)
}

pub spec fn has_promised_loop<Node: Key>(links: [Link<Node>]) -> Bool {
  any at in 0..links.size { closes_loop(links, at) }
}

// The input does have this problem, at the place that it names. It may have others too.
pub spec fn has_problem(
  node_count: Int,
  links: [Link<Int>],
  targets: [Int],
  problem: Problem,
) -> Bool {
  match problem {
    :too_many_nodes => node_count > 1 << 32
    :unknown_target(node) => targets.has(node) and not 0 <= node < node_count
    :link_to_unknown_node(at) => links.get(at) is some(link)
      and not (0 <= link.from < node_count and 0 <= link.to < node_count)
    :negative_cost(_) | :costs_too_large | :promised_loop(_) => has_link_problem(links, problem)
    :unknown_site(_) | :negative_worth(_) | :worths_too_large => false
  }
}

pub spec fn has_link_problem<Node: Key>(links: [Link<Node>], problem: Problem) -> Bool {
  match problem {
    :negative_cost(at) => charge(links, at) < 0
    :costs_too_large => links.sum(link => if link.is_built { 0 } else { max(link.cost, 0) })
      > 1_000_000_000_000_000_000
    :promised_loop(at) => closes_loop(links, at)
    else => false
  }
}
