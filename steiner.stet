// Builds a low-cost tree that joins chosen nodes of a graph, through any others that help. This is
// the Steiner tree problem.

pub module

import ./checks/bound
import ./checks/grouping
import ./checks/joining
import ./checks/rivals
import ./checks/rules
import ./checks/shape
import ./solver/dendrogram
import ./solver/groups { Group }
import ./solver/instance { Edge, peel, total_cost }
import ./solver/naming
import ./solver/solve

// A link that could be used, in either direction. One that's already built is free, whatever its
// cost says.
pub data Link<Node> { from: Node, to: Node, cost: Int, is_built: Bool = false }

// What a tree pays for using this link.
pub fn Link.price(self) -> Int {
  if @is_built { 0 } else { @cost }
}

pub data Tree<Node> {
  // The targets that it joins, in the order that they were given.
  targets: List<Node>,
  // All its nodes, beginning with the first target.
  nodes: List<Node>,
  // Positions in the caller's list of links. `links[i]` joins `nodes[i + 1]` to an earlier node, so
  // they can be laid, or written as joins, in this order.
  links: List<Int>,
  cost: Int,
  // True if no tree joins these targets for less. If it's false, one may or may not.
  is_exact: Bool,
}

// One tree that has every target, or else a tree for each group of targets that can be joined.
pub type Plan<Node> = joined(Tree<Node>) | separate(List<Tree<Node>>)

// The tree, or the groups' trees in the order of their first targets.
pub fn Plan.trees<Node: Copy>(self) -> List<Tree<Node>> {
  match self {
    :joined(tree) => [tree]
    :separate(trees) => trees
  }
}

// How much work to spend on each group of targets.
pub type Options = solve.Options

// The solvers add a few sums of costs together, and up to this total those fit in an Int.
pub const max_total_cost = 1_000_000_000_000_000_000

// This is as many as graph.UnionFind can hold.
pub const max_node_count = 1 << 32

// A link is named by its position in the caller's list.
pub type Problem =
  | too_many_nodes
  | unknown_target(Int)
  | link_to_unknown_node(Int)
  | negative_cost(Int)
  | costs_too_large

Problem is Shown {
  fn text(self) -> Text {
    match self {
      :too_many_nodes => "a graph can have at most {max_node_count} nodes"
      :unknown_target(node) => "target {node} isn't one of the graph's nodes"
      :link_to_unknown_node(link) => "link {link} has an end that isn't one of the graph's nodes"
      :negative_cost(link) => "link {link} has a negative cost"
      :costs_too_large => "the links that aren't built cost more than {max_total_cost} in all"
    }
  }
}

// Joins the targets, in a graph whose nodes are `0..node_count`. With no targets, the tree is
// empty.
pub fn connect(
  node_count: Size,
  links: [Link<Int>],
  targets: [Int],
  options: Options = Options {},
) -> Plan<Int> fails Problem {
  claim succeeds == rules.is_acceptable(node_count, links, targets)
  claim if fails Problem(problem) { rules.has_problem(node_count, links, targets, problem) }
  claim if succeeds {
    every tree in result.trees() {
      rules.is_tree(links, tree)
        and rules.has_all(tree, tree.targets)
        and rules.begins_at_first_target(tree)
        and rules.has_no_dead_end(links, tree)
        and tree.cost == rules.bill(links, tree.links)
    }
  }

  claim if succeeds {
    every tree in result.trees() { rules.is_within_twice(links, tree) }
  }

  claim if succeeds {
    every tree in result.trees() {
      if tree.is_exact { rules.is_cheapest(links, tree) }
    }
  }

  claim if succeeds {
    every tree in result.trees() { tree.is_exact or tree.targets.size > 5 }
  }

  claim if succeeds { rules.share_out(result.trees(), targets) }
  claim if succeeds {
    rules.list_each_once(result.trees()) and rules.keep_order(result.trees(), targets)
  }

  claim if succeeds and result is :separate(trees) { rules.must_be_separate(links, trees) }
  claim before plan_for(_, _, _, passed) { passed == options }

  if find_problem(node_count, links, targets) is some(problem) { fail problem }

  // Each number would take up memory, used or not. So where there are more than could be in use,
  // they're treated as names.
  if node_count > 2 * links.size + targets.size { return connect_named(links, targets, options) }
  plan_for(node_count, links, targets, options)
}

// Like `connect`, but the nodes are your own names or ids. The graph has whichever ones are
// mentioned, so a target that no link mentions is a group by itself.
pub fn connect_named<Node: Key + Copy + Owned>(
  links: [Link<Node>],
  targets: [Node],
  options: Options = Options {},
) -> Plan<Node> fails Problem {
  claim succeeds == rules.has_usable_costs(links)
  claim if fails Problem(problem) { rules.has_cost_problem(links, problem) }
  claim if succeeds { rules.are_good_trees(links, targets, result.trees()) }
  claim if succeeds and result is :separate(trees) { rules.must_be_separate(links, trees) }
  claim before plan_for(_, _, _, passed) { passed == options }

  numbered = naming.number(links, targets)
  node_count = numbered.names.size
  if find_problem(node_count, numbered.links, numbered.targets) is some(problem) { fail problem }
  match plan_for(node_count, numbered.links, numbered.targets, options) {
    :joined(tree) => {
      named = naming.with_names(tree, numbered.names)
      proof naming.keeps_the_rules(links, targets, numbered, [tree], [named])
      :joined(named)
    }
    :separate(trees) => {
      named = trees.map(tree => naming.with_names(tree, numbered.names))

      // As for one tree, and no named links could join the groups either.
      proof naming.keeps_the_rules(links, targets, numbered, trees, named)
      proof naming.stay_separate(links, targets, numbered, trees, named)
      :separate(named)
    }
  }
}

fn find_problem(node_count: Size, links: [Link<Int>], targets: [Int]) -> Problem? {
  claim never panics
  claim (result is none) == rules.is_acceptable(node_count, links, targets)
  claim if result is some(problem) { rules.has_problem(node_count, links, targets, problem) }

  if node_count > max_node_count { return :too_many_nodes }
  for target in targets {
    if not 0 <= target < node_count { return :unknown_target(target) }
  }

  var total = 0
  for at, link in links {
    if not (0 <= link.from < node_count and 0 <= link.to < node_count) {
      return :link_to_unknown_node(at)
    }

    if link.price() < 0 { return :negative_cost(at) }
    if link.price() > max_total_cost - total { return :costs_too_large }
    total += link.price()
  }

  none
}

fn plan_for(node_count: Size, links: [Link<Int>], targets: [Int], options: Options) -> Plan<Int> {
  proved require rules.is_acceptable(node_count, links, targets)
  proved require node_count <= 2 * links.size + targets.size
  claim rules.are_good_trees(links, targets, result.trees())
  claim if result is :separate(trees) { rules.must_be_separate(links, trees) }

  edges = List.filled_by(links.size, id => Edge {
    a: links[id].from,
    b: links[id].to,
    cost: links[id].price(),
    id,
  })

  split = groups.split(node_count, edges, targets)
  trees = split.groups.map(group => tree_for(group, options))
  proof grouping.keeps_the_rules(links, edges, targets, split.group_of, trees)
  prove every at in 0..trees.size {
    if trees[at].is_exact { rules.is_cheapest(links, trees[at]) }
  } by {
    rivals.beats_every_tree(links, edges, trees[at])
  }

  // The solvers aren't proved, so their answer is checked by code that is.
  if not trees.all(tree => shape.is_sound(links, tree)) { panic("the solver built a faulty tree") }

  // An exact tree needs no more evidence, and drawing that takes a search of the whole graph.
  if not trees.all(tree => tree.is_exact)
      and not bound.are_within_twice(links, trees, dendrogram.draw(node_count, split.groups)) {
    panic("the solver's tree may cost more than twice the optimum")
  }

  match trees {
    [] => :joined(Tree { targets: [], nodes: [], links: [], cost: 0, is_exact: true })
    [tree] => :joined(tree)
    else => :separate(trees)
  }
}

fn tree_for(group: Group, options: Options) -> Tree<Int> {
  claim result.targets == group.targets() and rules.begins_at_first_target(result)
  claim result.is_exact or result.targets.size > 5
  claim if result.is_exact { joining.is_least(group.instance, result.cost) }

  Group { nodes, instance } = group
  solve.Solution { edges, is_exact } = solve.solve(instance, options)

  // Peeling the tree down to its first target, and then going backward, grows it from there.
  root = instance.targets[0]
  grown = peel(instance.node_count, edges, [root]).reversed()
  Tree {
    targets: instance.targets.map(target => nodes[target]),
    nodes: [nodes[root]] + grown.map(step => nodes[step.leaf]),
    links: grown.map(step => edges[step.edge].id),
    cost: total_cost(edges),
    is_exact,
  }
}
