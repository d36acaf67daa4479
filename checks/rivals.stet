// Restates what's proved of the solvers' edges in the caller's terms, which are links and trees.

import ../solver/instance { Edge }
import ../steiner { Link, Tree }
import ./joining { are_linked, can_join, cost_of, links_its_ends }
import ./rules { has_all, has_no_negative_cost, is_tree }
import ./sunk { extra_bill, extra_charge, extra_cost, has_least_extra }

pub spec fn stand_for(edges: [Edge], links: [Link<Int>]) -> Bool {
  edges.size == links.size and every at in 0..links.size {
    edges[at].a == links[at].from
      and edges[at].b == links[at].to
      and edges[at].cost == extra_charge(links, at)
  }
}

spec fn edges_at(edges: [Edge], used: [Int]) -> [Edge] {
  used.map(at => edges.get(at) else Edge { a: 0, b: 0, cost: 0, id: 0 })
}

proof fn links_its_nodes(links: [Link<Int>], edges: [Edge], tree: Tree<Int>, count: Int) {
  require stand_for(edges, links), is_tree(links, tree), 0 <= count <= tree.nodes.size
  claim every i in 0..count {
    are_linked(edges_at(edges, tree.links), tree.nodes[i], tree.nodes[0])
  }

  if count > 1 {
    links_its_nodes(links, edges, tree, count - 1)
    links_its_ends(edges_at(edges, tree.links))
  }
}

pub proof fn tree_joins(links: [Link<Int>], edges: [Edge], tree: Tree<Int>, targets: [Int]) {
  require stand_for(edges, links), is_tree(links, tree), has_all(tree, targets)
  claim can_join(edges, targets, extra_bill(links, tree.links))
    and extra_bill(links, tree.links) >= 0

  links_its_nodes(links, edges, tree, tree.nodes.size)
  prove cost_of(edges_at(edges, tree.links)) == extra_bill(links, tree.links)
}

// No edges join the tree's targets for less than this cost.
pub spec fn is_unbeaten(edges: [Edge], tree: Tree<Int>, cost: Int) -> Bool {
  every budget: Int {
    if can_join(edges, tree.targets, budget) { cost <= budget }
  }
}

pub proof fn beats_every_tree(links: [Link<Int>], edges: [Edge], tree: Tree<Int>) {
  require stand_for(edges, links), is_unbeaten(edges, tree, extra_cost(links, tree))
  require has_no_negative_cost(links)
  claim has_least_extra(links, tree)

  // A budget has to fit in an Int, so this covers a rival whose bill doesn't.
  prove extra_cost(links, tree) <= tree.cost
  prove every rival: Tree<Int> {
    if is_tree(links, rival) and has_all(rival, tree.targets) {
      extra_cost(links, tree) <= extra_bill(links, rival.links)
    }
  } by {
    tree_joins(links, edges, rival, tree.targets)
  }
}
