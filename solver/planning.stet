// Finds a tree for each group of targets, and checks it against the caller's links.

import ../checks/bound
import ../checks/grouping
import ../checks/joining
import ../checks/promises
import ../checks/rivals
import ../checks/rules
import ../checks/shape
import ../checks/sunk
import ../steiner { Link, Options, Tree }
import ./dendrogram
import ./groups { Group, Split }
import ./instance { Edge, peel, total_cost }
import ./promising { extra_price, promised_edges, promised_ends, sunk_cost }
import ./solve { Solution }

// The groups, and a tree for each. With no targets, there are none.
pub data Solved { split: Split, trees: List<Tree<Int>> }

pub fn solve_groups(
  node_count: Size,
  links: [Link<Int>],
  targets: [Int],
  options: Options,
) -> Solved {
  proved require rules.is_acceptable(node_count, links, targets)
  proved require node_count <= 2 * links.size + targets.size
  claim rules.are_good_trees(links, targets, result.trees)
  claim if result.trees.size >= 2 { rules.must_be_separate(links, result.trees) }
  claim every at, tree in result.trees {
    result.split.mirrors(links, at)
      and tree.targets == result.split.groups[at].targets()
      and tree.targets.size > 0
  }

  edges = List.filled_by(links.size, id => Edge {
    a: links[id].from,
    b: links[id].to,
    cost: extra_price(links[id]),
    id,
  })

  ends = promised_ends(links)
  all_targets = targets + ends
  split = groups.split(node_count, edges, all_targets)
  trees = split.groups.map(group => bare_tree_for(links, group, options))
  proof grouping.keeps_the_rules(links, edges, all_targets, split.group_of, trees)
  prove every at in 0..trees.size {
    if trees[at].is_exact { sunk.has_least_extra(links, trees[at]) }
  } by {
    rivals.beats_every_tree(links, edges, trees[at])
  }

  // The solvers aren't proved, so their answer is checked by code that is.
  if not trees.all(tree => shape.is_sound(links, tree)) { panic("the solver built a faulty tree") }
  if not (ends.is_empty() or promises.are_kept(links, trees)) {
    panic("the solver broke a promise")
  }

  // An exact tree needs no more evidence, and drawing that takes a search of the whole graph.
  if not trees.all(tree => tree.is_exact)
      and not bound.are_within_twice(links, trees, dendrogram.draw(node_count, split.groups)) {
    panic("the solver's tree may cost more than twice the optimum")
  }

  prove every tree in trees {
    rules.is_within_twice(links, tree) and (not tree.is_exact or rules.is_cheapest(links, tree))
  } by {
    sunk.stays_low(links, tree)
  }

  Solved { split, trees }
}

pub fn empty_tree() -> Tree<Int> {
  Tree { targets: [], nodes: [], links: [], cost: 0, is_exact: true }
}

// The tree for a group's targets alone, with no regard to any sites.
fn bare_tree_for(links: [Link<Int>], group: Group, options: Options) -> Tree<Int> {
  claim result.targets == group.targets() and rules.begins_at_first_target(result)
  claim result.is_exact or result.targets.size > 5
  claim if result.is_exact {
    joining.is_least(group.instance, sunk.extra_cost(links, result))
  }

  promised = promised_edges(links, group.instance)
  laid_out(links, group, solve.solve(group.instance, promised, options))
}

// Puts a solution in the caller's terms, and in the order for laying.
pub fn laid_out(links: [Link<Int>], group: Group, solution: Solution) -> Tree<Int> {
  Group { nodes, instance } = group
  Solution { edges, is_exact } = solution

  // Peeling the tree down to its first target, and then going backward, grows it from there.
  root = instance.targets[0]
  grown = peel(instance.node_count, edges, [root]).reversed()
  used = grown.map(step => edges[step.edge].id)
  Tree {
    targets: instance.targets.map(target => nodes[target]),
    nodes: [nodes[root]] + grown.map(step => nodes[step.leaf]),
    links: used,
    cost: total_cost(edges) + sunk_cost(links, used),
    is_exact,
  }
}
