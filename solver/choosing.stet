// Shares the caller's sites out among the groups, and says how each group's tree serves its own.

part proofs/choices

import ../checks/grouping { is_in }
import ../checks/joining { has_way }
import ../checks/paying
import ../checks/promises
import ../checks/rules { bill, has_all, has_promised_ends, is_rival, is_tree }
import ../checks/shape
import ../checks/site_rules {
  are_ascending, are_grouped, has_low_total, hold_all, is_good_choice, is_good_site_tree,
  is_low_beside, is_on, lists_all_in_reach, lost, parent_of, sites_of, without_sites, worth_of,
}
import ../checks/sunk { extra_bill, extra_charge, sunk_bill }
import ../checks/totals { Layout, is_laid, is_low_total, missed }
import ../steiner { Choice, Link, Options, Site, SiteTree, Tree }
import ./groups { Split, number_in_group }
import ./instance { Cost }
import ./planning { Solved, laid_out, solve_groups }
import ./promising { promised_edges, sunk_cost }
import ./solve_sites

// A site whose node isn't one of the graph's is out of reach.
pub fn choice_for(
  node_count: Size,
  links: [Link<Int>],
  targets: [Int],
  sites: [Site<Int>],
  options: Options,
) -> Choice<Int> {
  proved require rules.is_acceptable(node_count, links, targets)
  proved require node_count <= 2 * links.size + targets.size
  proved require every site in sites { site.worth >= 0 }
  claim is_good_choice(links, targets, sites, site_rules.trees_in(result), result.out_of_reach)
  claim site_rules.is_joined_if_one(result)

  Solved { split, trees: bare } = solve_groups(node_count, links, targets, options)
  (shares, out_of_reach) = share_sites(sites, split.group_of, bare.size)
  if bare.is_empty() {
    one = with_sites(links, planning.empty_tree(), sites, [])
    proof bare_tree_is_good(links, sites, [], one)
    return choice_of([one], out_of_reach)
  }

  trees = List.filled_by(
    bare.size,
    at => site_tree_for(links, split, at, sites, shares[at], bare[at], options),
  )
  laid = trees.flat_map(one => one.tree.links)
  if not promises.are_all_laid(links, laid) { panic("the solver broke a promise") }

  proof promises.both_checks_suffice(links, without_sites(trees), laid)
  proof lists_each_once(sites, split.group_of, shares, trees, out_of_reach)
  proof keeps_the_groups(links, rules.all_targets(links, targets), bare, without_sites(trees))
  prove every at in 0..trees.size { lists_all_in_reach(links, sites, trees[at]) } by {
    reaches_no_others(links, split, at, sites, shares[at], trees[at])
  }

  choice_of(trees, out_of_reach)
}

pub fn choice_of<Node: Key + Copy + Owned>(
  take trees: List<SiteTree<Node>>,
  take out_of_reach: List<Int>,
) -> Choice<Node> {
  claim site_rules.trees_in(result) == trees and result.out_of_reach == out_of_reach
  claim site_rules.is_joined_if_one(result)

  Choice { plan: if trees.size == 1 { :joined(trees[0]) } else { :separate(trees) }, out_of_reach }
}

// Returns the positions of each group's sites, and of those that are in no group.
fn share_sites(sites: [Site<Int>], group_of: [Int?], count: Int) -> (List<List<Int>>, List<Int>) {
  claim result.0.size == count and is_the_rest(result.1, count, sites, sites.size, group_of)
  claim every at in 0..count { is_site_share(result.0[at], at, sites, sites.size, group_of) }

  var shares = List.filled(count, List<Int>()), out_of_reach = List<Int>()
  for position, site in sites {
    invariant shares.size == count and is_the_rest(out_of_reach, count, sites, position, group_of)

    if group_of.get(site.node) is some(some(own)) {
      shares[own].push(position)
    } else {
      out_of_reach.push(position)
    }
  }

  (shares, out_of_reach)
}

// The tree for the group at one position. `own` has its sites, and `bare` is its tree without them.
fn site_tree_for(
  links: [Link<Int>],
  split: Split,
  at: Int,
  sites: [Site<Int>],
  own: [Int],
  bare: Tree<Int>,
  options: Options,
) -> SiteTree<Int> {
  proved require split.mirrors(links, at), bare.targets == split.groups[at].targets()
  proved require rules.is_good_tree(links, bare), rules.has_no_negative_cost(links)
  proved require bare.targets.size > 0, bare.targets.all_distinct(target => target)
  proved require are_ascending(own, sites.size), every site in sites { site.worth >= 0 }
  claim result.tree.targets == bare.targets and divides_up(result, sites, own)
  claim is_good_site_tree(links, sites, result)
  claim is_tree(links, result.tree) and has_promised_ends(links, result.tree)

  if not has_choice(sites, own, bare.targets) {
    one = with_sites(links, bare, sites, own)
    proof bare_tree_is_good(links, sites, own, one)
    return one
  }

  group = split.groups[at]
  worth = worth_by_node(group.instance.node_count, split.renumbered, sites, own)
  used = Set.of(bare.links)
  bare_edges = group.instance.edges.filter(edge => used.has(edge.id))
  promised = promised_edges(links, group.instance)
  chosen = solve_sites.choose(group.instance, promised, worth, bare_edges, options)
  one = with_sites(links, laid_out(links, group, chosen.solution), sites, own)
  if one.total != chosen.total + sunk_cost(links, one.tree.links) {
    panic("the solver's total isn't its tree's")
  }

  proof chosen_total_is_low(links, split, at, sites, own, worth, one)
  proof many_stops_take_many_nodes(links, split, at, sites, own, worth, one)
  one
}

// Whether any of these sites could make a difference to a tree's total.
fn has_choice(sites: [Site<Int>], own: [Int], targets: [Int]) -> Bool {
  claim result or are_idle(sites, own, targets)

  required = Set.of(targets)
  own.any(at => sites[at].worth > 0 and not required.has(sites[at].node))
}

// What the sites at each of a group's nodes are worth together.
fn worth_by_node(node_count: Int, renumbered: [Int], sites: [Site<Int>], own: [Int]) -> List<Cost> {
  claim sums_up(result, renumbered, sites, own) and is_only_on_sites(result, renumbered, sites, own)

  var worth = List<Cost>.filled(node_count, 0)
  for done, at in own {
    node = renumbered[sites[at].node]
    spec before = worth
    worth[node] += sites[at].worth
    prove every rival: Layout {
      missed(worth, rival.nodes, worth.size)
        == lost_in_group(renumbered, sites, own[..done + 1], rival.nodes)
    } by {
      // A rival misses the added worth just if it doesn't have this node.
      totals.misses_a_change(before, worth, node, rival.nodes, worth.size)
    }
  }

  worth
}

fn with_sites(
  links: [Link<Int>],
  tree: Tree<Int>,
  sites: [Site<Int>],
  own: [Int],
) -> SiteTree<Int> {
  proved require rules.begins_at_first_target(tree), are_ascending(own, sites.size)
  claim result.tree == tree and site_rules.is_sound(links, sites, result)
  claim has_promised_ends(links, tree)
  claim divides_up(result, sites, own)
  claim loses_the_same(result, sites, own)

  nodes = Set.of(tree.nodes)
  served = own.filter(at => nodes.has(sites[at].node))
  left_out = own.filter(at => not nodes.has(sites[at].node))
  one = SiteTree { tree, served, left_out, total: tree.cost + left_out.sum(at => sites[at].worth) }

  // The solvers aren't proved, so their answer is checked by code that is.
  if not (shape.grows_by_links(links, one.tree)
      and shape.adds_up(links, one.tree)
      and promises.are_between_targets(links, one.tree)
      and paying.all_branches_pay(links, sites, one)) {
    panic("the solver built a faulty tree")
  }

  one
}
