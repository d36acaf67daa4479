// What it takes to join some nodes, as the proofs that a tree is the best all see it. None of this
// is compiled.
//
// Each step of the exact solver claims that if a rival could join the targets for some budget
// before the step, one still can after it. The last step finds the least budget that will do.

import ../solver/instance { Edge, Instance }

// Gives two nodes the same label just if these edges connect them.
pub spec fn label(edges: [Edge], node: Int) -> Int {
  last = edges.last() else return node
  earlier = edges[..edges.size - 1]
  own = label(earlier, node)
  if own == label(earlier, last.a) { label(earlier, last.b) } else { own }
}

pub spec fn are_linked(edges: [Edge], a: Int, b: Int) -> Bool { label(edges, a) == label(edges, b) }

pub spec fn cost_of(edges: [Edge]) -> Int { edges.sum(edge => edge.cost) }

// Any choice of edges. It may repeat one, and needn't be a tree.
pub spec data Rival { edges: [Edge] }

pub spec fn joins(rival: Rival, edges: [Edge], nodes: [Int], budget: Int) -> Bool {
  (every edge in rival.edges { edges.has(edge) })
    and cost_of(rival.edges) <= budget
    and every a in nodes {
      every b in nodes { are_linked(rival.edges, a, b) }
    }
}

// Some of the edges connect these nodes, and cost no more than the budget.
pub spec fn can_join(edges: [Edge], nodes: [Int], budget: Int) -> Bool {
  opaque
  any rival: Rival { joins(rival, edges, nodes, budget) }
}

pub proof fn joined_by(chosen: [Edge], edges: [Edge], nodes: [Int], budget: Int) {
  require joins(Rival { edges: chosen }, edges, nodes, budget)
  claim can_join(edges, nodes, budget)
}

pub proof fn links_its_ends(edges: [Edge]) {
  claim every edge in edges { are_linked(edges, edge.a, edge.b) }

  if edges.size > 0 { links_its_ends(edges[..edges.size - 1]) }
}

// What's the same at both ends of each edge is the same at any two nodes that they connect.
pub proof fn carries_along(edges: [Edge], color: fn(Int) -> Int, nodes: [Int]) {
  require every edge in edges { color(edge.a) == color(edge.b) }
  claim every node in nodes { color(label(edges, node)) == color(node) }

  if edges.last() is some(last) {
    carries_along(edges[..edges.size - 1], color, nodes)
    carries_along(edges[..edges.size - 1], color, [last.a, last.b])
  }
}

pub proof fn links_no_less(few: [Edge], many: [Edge], nodes: [Int]) {
  require every edge in few { many.has(edge) }
  claim every node in nodes { are_linked(many, label(few, node), node) }

  links_its_ends(many)
  carries_along(few, node => label(many, node), nodes)
}

pub proof fn join_one(edges: [Edge], nodes: [Int], budget: Int) {
  require budget >= 0,
    every a in nodes {
      every b in nodes { a == b }
    }

  claim can_join(edges, nodes, budget)

  joined_by([], edges, nodes, budget)
}

pub proof fn join_ends(edges: [Edge], edge: Edge) {
  require edges.has(edge)
  claim can_join(edges, [edge.a, edge.b], edge.cost)

  links_its_ends([edge])
}

// Two rivals that share a node make one.
pub proof fn join_both(
  edges: [Edge],
  left: [Int],
  left_cost: Int,
  right: [Int],
  right_cost: Int,
  nodes: [Int],
  budget: Int,
) {
  require can_join(edges, left, left_cost), can_join(edges, right, right_cost)
  require any node in left { right.has(node) }
  require every node in nodes { left.has(node) or right.has(node) }
  require left_cost + right_cost <= budget
  claim can_join(edges, nodes, budget)

  prove every one: Rival {
    every other: Rival {
      if joins(one, edges, left, left_cost) and joins(other, edges, right, right_cost) {
        can_join(edges, nodes, budget)
      }
    }
  } by {
    links_no_less(one.edges, one.edges + other.edges, left)
    links_no_less(other.edges, one.edges + other.edges, right)
    joined_by(one.edges + other.edges, edges, nodes, budget)
  }
}

pub proof fn join_fewer(edges: [Edge], many: [Int], cost: Int, few: [Int], budget: Int) {
  require can_join(edges, many, cost), cost <= budget, every node in few { many.has(node) }
  claim can_join(edges, few, budget)
}

pub spec fn meets(edge: Edge, node: Int) -> Bool { edge.a == node or edge.b == node }

pub spec fn across(edge: Edge, node: Int) -> Int {
  if edge.a == node { edge.b } else { edge.a }
}

pub spec fn all_but(edges: [Edge], gone: Edge) -> [Edge] {
  claim every edge in result { edges.has(edge) and edge != gone }
  claim every edge in edges { edge == gone or result.has(edge) }

  edges.filter(edge => edge != gone)
}

pub proof fn saves_its_cost(edges: [Edge], gone: Edge) {
  claim cost_of(all_but(edges, gone))
    <= cost_of(edges) - if edges.has(gone) { gone.cost } else { 0 }

  if edges.size > 0 { saves_its_cost(edges[..edges.size - 1], gone) }
}

// A node that no edge meets is linked to no other.
pub proof fn stands_alone(edges: [Edge], node: Int, other: Int) {
  require node != other, every edge in edges { not meets(edge, node) }
  claim not are_linked(edges, node, other)
}

// The targets can't be joined for less than this.
pub spec fn is_least(instance: Instance, cost: Int) -> Bool {
  every budget: Int {
    if can_join(instance.edges, instance.targets, budget) { cost <= budget }
  }
}

// Whatever it cost to join the targets before a step, it costs less by `saving` after it.
pub spec fn is_easier_by(before: Instance, after: Instance, saving: Int) -> Bool {
  every budget: Int {
    if can_join(before.edges, before.targets, budget) {
      can_join(after.edges, after.targets, budget - saving)
    }
  }
}

pub spec fn is_no_harder(before: Instance, after: Instance) -> Bool {
  is_easier_by(before, after, 0)
}

pub spec fn is_way(edge: Edge, a: Int, b: Int, cost: Int) -> Bool {
  edge.cost <= cost and ((edge.a == a and edge.b == b) or (edge.a == b and edge.b == a))
}

// A rival needn't pay more than this to get from a to b.
pub spec fn has_way(edges: [Edge], a: Int, b: Int, cost: Int) -> Bool {
  a == b or any edge in edges { is_way(edge, a, b, cost) }
}

// The edges that stand for these ones, once each node has moved to its place.
spec fn images(chosen: [Edge], after: [Edge], place: fn(Int) -> Int) -> [Edge] {
  last = chosen.last() else return []
  earlier = images(chosen[..chosen.size - 1], after, place)
  way = after.first_where(edge => is_way(edge, place(last.a), place(last.b), last.cost))
    else return earlier
  earlier + [way]
}

proof fn images_stand_in(chosen: [Edge], after: [Edge], place: fn(Int) -> Int) {
  require every edge in chosen { has_way(after, place(edge.a), place(edge.b), edge.cost) }

  spec found = images(chosen, after, place)
  claim cost_of(found) <= cost_of(chosen) and every edge in found { after.has(edge) }
  claim every edge in chosen { has_way(found, place(edge.a), place(edge.b), edge.cost) }

  if chosen.size > 0 { images_stand_in(chosen[..chosen.size - 1], after, place) }
}

// Nodes can be renumbered or merged in any way at all, as long as each edge still has a way.
pub proof fn join_images(
  before: [Edge],
  nodes: [Int],
  after: [Edge],
  new_nodes: [Int],
  place: fn(Int) -> Int,
) {
  require every edge in before { has_way(after, place(edge.a), place(edge.b), edge.cost) }
  require every new_node in new_nodes {
    any node in nodes { place(node) == new_node }
  }

  claim every budget: Int {
    if can_join(before, nodes, budget) { can_join(after, new_nodes, budget) }
  }

  prove every budget: Int {
    every rival: Rival {
      if joins(rival, before, nodes, budget) { can_join(after, new_nodes, budget) }
    }
  } by {
    found = images(rival.edges, after, place)
    images_stand_in(rival.edges, after, place)
    links_its_ends(found)
    carries_along(rival.edges, node => label(found, place(node)), nodes)
  }
}
