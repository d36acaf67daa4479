// Checks that every branch of a finished tree pays. It shares `positions_of` and `Link.price` with
// the solvers, and common/lookups.stet says why that's safe.

import ../common/lookups { positions_of }
import ../steiner { Link, Site, SiteTree }
import ./rules { is_tree }
import ./site_rules { branch_sum, every_branch_pays, gains_in, parents_in, targets_in, worth_at }

pub fn all_branches_pay(links: [Link<Int>], sites: [Site<Int>], one: SiteTree<Int>) -> Bool {
  proved require is_tree(links, one.tree)
  claim if result { every_branch_pays(links, sites, one) }

  tree = one.tree
  positions = positions_of(tree.nodes)
  parents = List.filled_by(tree.nodes.size, i => {
    if i == 0 { return -1 }
    link = links[tree.links[i - 1]]
    positions.get(if link.to == tree.nodes[i] { link.from } else { link.to })
      else panic("a link's ends are in its tree")
  })

  worth = worth_by_node(sites, one.served)
  gains = List.filled_by(tree.nodes.size, i => {
    (worth.get(tree.nodes[i]) else 0) - if i == 0 { 0 } else { links[tree.links[i - 1]].price() }
  })

  required = Set.of(tree.targets)
  targets = tree.nodes.map(node => if required.has(node) { 1 } else { 0 })
  prove parents == parents_in(links, tree)
  prove gains == gains_in(links, sites, one)
  prove targets == targets_in(tree)
  (targets_beyond, gain_beyond) = (branch_sums(parents, targets), branch_sums(parents, gains))
  for top in 1..tree.nodes.size {
    if targets_beyond[top] <= 0 and gain_beyond[top] <= 0 { return false }
  }

  true
}

fn worth_by_node(sites: [Site<Int>], listed: [Int]) -> Map<Int, Int> {
  claim every node: Int { (result.get(node) else 0) == worth_at(sites, listed, node) }

  var worth = Map<Int, Int>()
  for done, at in listed {
    invariant every node: Int {
      (worth.get(node) else 0) == worth_at(sites, listed[..done], node)
    }

    worth.get_or_insert(sites[at].node, 0) += sites[at].worth
  }

  worth
}

fn branch_sums(parents: [Int], values: [Int]) -> List<Int> {
  claim result.size == values.size
  claim every top in 1..values.size { result[top] == branch_sum(parents, values, top, values.size) }

  var sums = copy values
  for leaf in reverse 1..values.size {
    invariant sums.size == values.size and every top in 1..values.size {
      branch_sum(parents, values, top, values.size)
        == if top < leaf { branch_sum(parents, sums, top, leaf) } else { sums[top] }
    }

    if parents[leaf] >= leaf { panic("a node hangs from an earlier one") }
    spec before = sums
    sums[parents[leaf]] += sums[leaf]
    prove every top in 1..leaf + 1 {
      branch_sum(parents, before, top, leaf + 1)
        == if top < leaf { branch_sum(parents, sums, top, leaf) } else { sums[top] }
    } by {
      moves_to_parent(parents, before, leaf, top, leaf)
    }
  }

  sums
}

proof fn moves_to_parent(parents: [Int], sums: [Int], leaf: Int, top: Int, count: Int) {
  require 0 <= leaf < min(parents.size, sums.size), 0 <= parents[leaf] < leaf

  spec parent = parents[leaf]
  claim branch_sum(parents, sums.with_item_at(parent, sums[parent] + sums[leaf]), top, count)
    == branch_sum(parents, sums, top, count)
      + if parent < count and site_rules.is_in_branch(parents, top, parent) {
        sums[leaf]
      } else {
        0
      }

  claim if count <= top { branch_sum(parents, sums, top, count) == 0 }

  if count > 0 { moves_to_parent(parents, sums, leaf, top, count - 1) }
}
