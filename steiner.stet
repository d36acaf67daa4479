// Builds a low-cost tree that joins chosen nodes of a graph, through any others that help. This is
// the Steiner tree problem.

pub module

import ./checks/rules
import ./checks/site_rules
import ./solver/choosing { choice_for, choice_of }
import ./solver/naming
import ./solver/planning
import ./solver/promising { find_loop }
import ./solver/solve

// A link that could be used, in either direction. One that's already built is free, whatever its
// cost says. One that's promised is always used, and its ends count as targets.
pub data Link<Node> {
  from: Node,
  to: Node,
  cost: Int,
  is_built: Bool = false,
  is_promised: Bool = false,
}

// What a tree pays for using this link.
pub fn Link.price(self) -> Int {
  if @is_built { 0 } else { @cost }
}

pub data Tree<Node> {
  // The targets that it joins, in the order that they were given. The ends of promised links come
  // after the caller's own.
  targets: List<Node>,
  // All its nodes, beginning with the first target.
  nodes: List<Node>,
  // Positions in the caller's list of links. `links[i]` joins `nodes[i + 1]` to an earlier node, so
  // they can be laid, or written as joins, in this order.
  links: List<Int>,
  cost: Int,
  // True if no tree that has these targets and their promised links costs less. If it's false, one
  // may or may not.
  is_exact: Bool,
}

// One tree that has every target, or else a tree for each group of targets that can be joined.
pub type Plan<Node> = joined(Tree<Node>) | separate(List<Tree<Node>>)

// The tree, or the groups' trees in the order of their first targets.
pub fn Plan.trees<Node: Copy>(self) -> List<Tree<Node>> {
  match self {
    :joined(tree) => [tree]
    :separate(trees) => trees
  }
}

// A node that's only joined if that pays. Its worth is in the same unit as the links' costs.
pub data Site<Node> { node: Node, worth: Int }

// A group's tree, and what became of the group's sites. Those are given as positions in the
// caller's list, in ascending order.
pub data SiteTree<Node> {
  // Here `is_exact` says that no tree with these targets and their promised links has a lower
  // total.
  tree: Tree<Node>,
  // The sites whose nodes are in the tree.
  served: List<Int>,
  left_out: List<Int>,
  // The tree's cost, plus the worth of the sites that are left out.
  total: Int,
}

// Like a Plan. Only the targets decide whether it's joined.
pub type SitePlan<Node> = joined(SiteTree<Node>) | separate(List<SiteTree<Node>>)

// `out_of_reach` has the positions of the sites that no links could join to a target, in ascending
// order.
pub data Choice<Node> { plan: SitePlan<Node>, out_of_reach: List<Int> }

// The tree, or the groups' trees in the order of their first targets.
pub fn Choice.trees<Node: Copy>(self) -> List<SiteTree<Node>> {
  match @plan {
    :joined(tree) => [tree]
    :separate(trees) => trees
  }
}

// How much work to spend on each group of targets.
pub type Options = solve.Options

// The solvers add a few sums of costs together, and up to this total those fit in an Int.
pub const max_total_cost = 1_000_000_000_000_000_000

// This is as many as graph.UnionFind can hold.
pub const max_node_count = 1 << 32

// A link or a site is named by its position in the caller's list.
pub type Problem =
  | too_many_nodes
  | unknown_target(Int)
  | link_to_unknown_node(Int)
  | negative_cost(Int)
  | costs_too_large
  | unknown_site(Int)
  | negative_worth(Int)
  | worths_too_large
  // This link closes a loop of promised links, so no tree could have them all.
  | promised_loop(Int)

Problem is Shown {
  fn text(self) -> Text {
    match self {
      :too_many_nodes => "a graph can have at most {max_node_count} nodes"
      :unknown_target(node) => "target {node} isn't one of the graph's nodes"
      :link_to_unknown_node(link) => "link {link} has an end that isn't one of the graph's nodes"
      :negative_cost(link) => "link {link} has a negative cost"
      :costs_too_large => "the links that aren't built cost more than {max_total_cost} in all"
      :unknown_site(site) => "site {site} isn't at one of the graph's nodes"
      :negative_worth(site) => "site {site} has a negative worth"
      :worths_too_large => "the costs and worths come to more than {max_total_cost} in all"
      :promised_loop(link) => "link {link} closes a loop of promised links"
    }
  }
}

// Joins the targets, in a graph whose nodes are `0..node_count`. With no targets and no
// promised links, the tree is empty.
pub fn connect(
  node_count: Size,
  links: [Link<Int>],
  targets: [Int],
  options: Options = Options {},
) -> Plan<Int> fails Problem {
  claim succeeds
    == (rules.is_acceptable(node_count, links, targets) and not rules.has_promised_loop(links))
  claim if fails Problem(problem) { rules.has_problem(node_count, links, targets, problem) }
  claim if succeeds { rules.are_good_trees(links, targets, result.trees()) }
  claim if succeeds and result is :separate(trees) { rules.must_be_separate(links, trees) }
  claim before plan_for(_, _, _, passed) { passed == options }

  if find_problem(node_count, links, targets) is some(problem) { fail problem }
  if find_loop(links) is some(at) { fail :promised_loop(at) }

  // Each number would take up memory, used or not. So where there are more than could be in use,
  // they're treated as names.
  if node_count > 2 * links.size + targets.size { return connect_named(links, targets, options) }
  plan_for(node_count, links, targets, options)
}

// Like `connect`, but the nodes are your own names or ids. The graph has whichever ones are
// mentioned, so a target that no link mentions is a group by itself.
pub fn connect_named<Node: Key + Copy + Owned>(
  links: [Link<Node>],
  targets: [Node],
  options: Options = Options {},
) -> Plan<Node> fails Problem {
  claim succeeds == (rules.has_usable_costs(links) and not rules.has_promised_loop(links))
  claim if fails Problem(problem) { rules.has_link_problem(links, problem) }
  claim if succeeds { rules.are_good_trees(links, targets, result.trees()) }
  claim if succeeds and result is :separate(trees) { rules.must_be_separate(links, trees) }
  claim before plan_for(_, _, _, passed) { passed == options }

  numbered = naming.number_nodes(links, targets)
  node_count = numbered.names.size
  if find_problem(node_count, numbered.links, numbered.targets) is some(problem) { fail problem }
  if find_loop(links) is some(at) { fail :promised_loop(at) }
  match plan_for(node_count, numbered.links, numbered.targets, options) {
    :joined(tree) => {
      named = naming.with_names(tree, numbered.names)
      proof naming.keeps_the_rules(links, targets, numbered, [tree], [named])
      :joined(named)
    }
    :separate(trees) => {
      named = trees.map(tree => naming.with_names(tree, numbered.names))

      // As for one tree, and no named links could join the groups either.
      proof naming.keeps_the_rules(links, targets, numbered, trees, named)
      proof naming.stay_separate(links, targets, numbered, trees, named)
      :separate(named)
    }
  }
}

// Like `connect`, but also joins the sites that are worth it. It aims for the least total, which is
// a tree's cost plus the worth of the sites that it leaves out.
pub fn choose(
  node_count: Size,
  links: [Link<Int>],
  targets: [Int],
  sites: [Site<Int>],
  options: Options = Options {},
) -> Choice<Int> fails Problem {
  claim succeeds
    == (rules.is_acceptable(node_count, links, targets)
      and not rules.has_promised_loop(links)
      and site_rules.has_usable_worths(links, sites)
      and every site in sites { 0 <= site.node < node_count })
  claim if fails Problem(problem) {
    rules.has_problem(node_count, links, targets, problem)
      or site_rules.has_site_problem(node_count, links, sites, problem)
  }

  claim if succeeds {
    site_rules.is_good_choice(links, targets, sites, result.trees(), result.out_of_reach)
      and site_rules.is_joined_if_one(result)
  }

  claim before choice_for(_, _, _, _, passed) { passed == options }

  if find_problem(node_count, links, targets) is some(problem) { fail problem }
  if find_loop(links) is some(at) { fail :promised_loop(at) }
  if sites.find_where(site => not 0 <= site.node < node_count) is some(at) {
    fail :unknown_site(at)
  }

  // As in `connect`, numbers that can't all be in use are treated as names.
  if node_count > 2 * links.size + targets.size {
    return choose_named(links, targets, sites, options)
  }

  if find_worth_problem(links, sites) is some(problem) { fail problem }
  choice_for(node_count, links, targets, sites, options)
}

// Like `choose`, but the nodes are your own names or ids. A site that no link or target mentions is
// out of reach.
pub fn choose_named<Node: Key + Copy + Owned>(
  links: [Link<Node>],
  targets: [Node],
  sites: [Site<Node>],
  options: Options = Options {},
) -> Choice<Node> fails Problem {
  claim succeeds
    == (rules.has_usable_costs(links)
      and not rules.has_promised_loop(links)
      and site_rules.has_usable_worths(links, sites))
  claim if fails Problem(problem) {
    rules.has_link_problem(links, problem) or site_rules.has_worth_problem(links, sites, problem)
  }

  claim if succeeds {
    site_rules.is_good_choice(links, targets, sites, result.trees(), result.out_of_reach)
      and site_rules.is_joined_if_one(result)
  }

  claim before choice_for(_, _, _, _, passed) { passed == options }

  numbered = naming.number_nodes(links, targets)
  node_count = numbered.names.size
  if find_problem(node_count, numbered.links, numbered.targets) is some(problem) { fail problem }
  if find_loop(links) is some(at) { fail :promised_loop(at) }
  if find_worth_problem(links, sites) is some(problem) { fail problem }

  numbered_sites = naming.number_sites(sites, numbered.names)
  choice = choice_for(node_count, numbered.links, numbered.targets, numbered_sites, options)
  named = choice.trees().map(one => naming.site_tree_with_names(one, numbered.names))
  proof naming.keeps_the_site_rules(
    naming.Inputs { links, targets, sites, numbered, numbered_sites },
    choice.trees(),
    named,
    choice.out_of_reach,
  )
  choice_of(named, choice.out_of_reach)
}

fn find_worth_problem<Node: Key>(links: [Link<Node>], sites: [Site<Node>]) -> Problem? {
  proved require rules.has_usable_costs(links)
  claim (result is none) == site_rules.has_usable_worths(links, sites)
  claim if result is some(problem) { site_rules.has_worth_problem(links, sites, problem) }

  var total = links.sum(link => link.price())
  for at, site in sites {
    if site.worth < 0 { return :negative_worth(at) }
    if site.worth > max_total_cost - total { return :worths_too_large }
    total += site.worth
  }

  none
}

fn find_problem(node_count: Size, links: [Link<Int>], targets: [Int]) -> Problem? {
  claim never panics
  claim (result is none) == rules.is_acceptable(node_count, links, targets)
  claim if result is some(problem) { rules.has_problem(node_count, links, targets, problem) }

  if node_count > max_node_count { return :too_many_nodes }
  for target in targets {
    if not 0 <= target < node_count { return :unknown_target(target) }
  }

  var total = 0
  for at, link in links {
    if not (0 <= link.from < node_count and 0 <= link.to < node_count) {
      return :link_to_unknown_node(at)
    }

    if link.price() < 0 { return :negative_cost(at) }
    if link.price() > max_total_cost - total { return :costs_too_large }
    total += link.price()
  }

  none
}

fn plan_for(node_count: Size, links: [Link<Int>], targets: [Int], options: Options) -> Plan<Int> {
  proved require rules.is_acceptable(node_count, links, targets)
  proved require node_count <= 2 * links.size + targets.size
  claim rules.are_good_trees(links, targets, result.trees())
  claim if result is :separate(trees) { rules.must_be_separate(links, trees) }

  trees = planning.solve_groups(node_count, links, targets, options).trees
  match trees {
    [] => :joined(planning.empty_tree())
    [tree] => :joined(tree)
    else => :separate(trees)
  }
}
