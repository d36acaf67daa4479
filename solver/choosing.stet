// Shares the caller's sites out among the groups, and says how each group's tree serves its own.

import ../checks/paying
import ../checks/rules
import ../checks/shape
import ../steiner { Choice, Link, Options, Site, SiteTree, Tree }
import ./groups { Group }
import ./instance { Cost }
import ./planning { Solved, laid_out, solve_groups }
import ./solve_sites

// A site whose node isn't one of the graph's is out of reach.
pub fn choice_for(
  node_count: Size,
  links: [Link<Int>],
  targets: [Int],
  sites: [Site<Int>],
  options: Options,
) -> Choice<Int> {
  proved require rules.is_acceptable(node_count, links, targets)
  proved require node_count <= 2 * links.size + targets.size

  Solved { split, trees: bare } = solve_groups(node_count, links, targets, options)
  (shares, out_of_reach) = share_sites(sites, split.group_of, bare.size)
  var trees = List<SiteTree<Int>>()
  for at, own in shares {
    tree = if has_choice(sites, own, bare[at].targets) {
      chosen_tree(split.groups[at], split.renumbered, sites, own, bare[at], options)
    } else {
      bare[at]
    }

    trees.push(with_sites(links, tree, sites, own))
  }

  if trees.is_empty() {
    trees.push(with_sites(links, planning.empty_tree(), sites, []))
  }

  choice_of(trees, out_of_reach)
}

pub fn choice_of<Node: Copy + Owned>(
  take trees: List<SiteTree<Node>>,
  take out_of_reach: List<Int>,
) -> Choice<Node> {
  Choice { plan: if trees.size == 1 { :joined(trees[0]) } else { :separate(trees) }, out_of_reach }
}

// Returns the positions of each group's sites, and of those that are in no group.
fn share_sites(sites: [Site<Int>], group_of: [Int?], count: Int) -> (List<List<Int>>, List<Int>) {
  var shares = List.filled(count, List<Int>()), out_of_reach = List<Int>()
  for at, site in sites {
    if group_of.get(site.node) is some(some(own)) {
      shares[own].push(at)
    } else {
      out_of_reach.push(at)
    }
  }

  (shares, out_of_reach)
}

// Whether any of these sites could make a difference to a tree's total.
fn has_choice(sites: [Site<Int>], own: [Int], targets: [Int]) -> Bool {
  required = Set.of(targets)
  own.any(at => sites[at].worth > 0 and not required.has(sites[at].node))
}

fn chosen_tree(
  group: Group,
  renumbered: [Int],
  sites: [Site<Int>],
  own: [Int],
  bare: Tree<Int>,
  options: Options,
) -> Tree<Int> {
  var worth = List<Cost>.filled(group.instance.node_count, 0)
  for at in own { worth[renumbered[sites[at].node]] += sites[at].worth }

  used = Set.of(bare.links)
  bare_edges = group.instance.edges.filter(edge => used.has(edge.id))
  laid_out(group, solve_sites.choose(group.instance, worth, bare_edges, options).solution)
}

fn with_sites(
  links: [Link<Int>],
  take tree: Tree<Int>,
  sites: [Site<Int>],
  own: [Int],
) -> SiteTree<Int> {
  nodes = Set.of(tree.nodes)
  served = own.filter(at => nodes.has(sites[at].node))
  left_out = own.filter(at => not nodes.has(sites[at].node))
  total = tree.cost + left_out.sum(at => sites[at].worth)
  one = SiteTree { tree, served, left_out, total }

  // The solvers aren't proved, so their answer is checked by code that is.
  if not (shape.grows_by_links(links, one.tree)
      and shape.adds_up(links, one.tree)
      and paying.all_branches_pay(links, sites, one)) {
    panic("the solver built a faulty tree")
  }

  one
}
