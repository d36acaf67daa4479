// Why some best tree has every forced edge: each can be swapped in for another edge of its target.
//
// An edge that's been swapped in is paid for, and a free copy of it is left for the rival to use.

part of simplify

spec fn as_free(edge: Edge) -> Edge { Edge { ..edge, cost: 0 } }

spec fn with_free(edges: [Edge], paid: [Edge]) -> [Edge] { edges + paid.map(edge => as_free(edge)) }

spec fn is_no_harder_once_paid(before: Instance, paid: [Edge], after: Instance) -> Bool {
  every budget: Int {
    if can_join(with_free(before.edges, paid), before.targets, budget) {
      can_join(after.edges, after.targets, budget)
    }
  }
}

proof fn drops_paid_edges(before: Instance, paid: [Edge], after: Instance, places: [Int]) {
  require has_moved(before, after, places),
    every edge in paid { place(places, edge.a) == place(places, edge.b) }
  claim is_no_harder_once_paid(before, paid, after)

  join_images(
    with_free(before.edges, paid),
    before.targets,
    after.edges,
    after.targets,
    node => place(places, node),
  )
}

// The edge starts at a target that no earlier one meets.
spec fn is_fresh(instance: Instance, forced: [Edge], at: Int) -> Bool {
  0 <= at < forced.size
    and instance.targets.has(forced[at].a)
    and forced[at].a != forced[at].b
    and every i in 0..at { not meets(forced[i], forced[at].a) }
}

// No other edge at its start is cheaper, and it leads to a target or to where they all do.
spec fn can_be_swapped_in(edges: [Edge], targets: [Int], chosen: Edge) -> Bool {
  every edge in edges {
    if meets(edge, chosen.a) and edge.a != edge.b {
      chosen.cost <= edge.cost and (targets.has(chosen.b) or across(edge, chosen.a) == chosen.b)
    }
  }
}

spec fn has_two(targets: [Int]) -> Bool { targets.size >= 2 and targets[0] != targets[1] }

spec fn can_all_be_swapped_in(instance: Instance, forced: [Edge]) -> Bool {
  every at in 0..forced.size {
    has_two(instance.targets)
      and is_fresh(instance, forced, at)
      and can_be_swapped_in(instance.edges, instance.targets, forced[at])
  }
}

spec fn apart_from(edges: [Edge], node: Int) -> [Edge] {
  edges.filter(edge => not meets(edge, node))
}

// The edge is the first on a way from `start` to `goal` that never comes back.
spec fn sets_out(edges: [Edge], edge: Edge, start: Int, goal: Int) -> Bool {
  meets(edge, start)
    and edge.a != edge.b
    and are_linked(apart_from(edges, start), across(edge, start), goal)
}

proof fn has_a_first_edge(edges: [Edge], start: Int, goal: Int) {
  require start != goal, are_linked(edges, start, goal)
  claim any edge in edges { sets_out(edges, edge, start, goal) }

  rest = apart_from(edges, start)
  if not edges.any(edge => sets_out(edges, edge, start, goal)) {
    links_its_ends(rest)
    carries_along(
      edges,
      node => if node != start and are_linked(rest, node, goal) { 1 } else { 0 },
      [start, goal],
    )
  }
}

proof fn swaps_in(
  rival: Rival,
  before: [Edge],
  after: [Edge],
  targets: [Int],
  budget: Int,
  chosen: Edge,
) {
  require joins(rival, before, targets, budget), can_be_swapped_in(before, targets, chosen)
  require has_two(targets), targets.has(chosen.a)
  require after.has(as_free(chosen)), every edge in before { after.has(edge) }
  require chosen.a != chosen.b
  claim can_join(after, targets, budget - chosen.cost)

  start = chosen.a
  goal = if targets.has(chosen.b) {
    chosen.b
  } else if targets[0] != start {
    targets[0]
  } else {
    targets[1]
  }

  has_a_first_edge(rival.edges, start, goal)
  if rival.edges.first_where(edge => sets_out(rival.edges, edge, start, goal)) is some(gone) {
    swapped = all_but(rival.edges, gone) + [as_free(chosen)]
    saves_its_cost(rival.edges, gone)
    links_its_ends(swapped)
    links_no_less(apart_from(rival.edges, start), swapped, [across(gone, start), goal])
    prove are_linked(swapped, start, chosen.b)
    prove are_linked(swapped, gone.a, gone.b)
    carries_along(rival.edges, node => label(swapped, node), targets)
    joined_by(swapped, after, targets, budget - chosen.cost)
  }
}

proof fn pays_for_some(instance: Instance, forced: [Edge], count: Int, budget: Int) {
  require can_all_be_swapped_in(instance, forced), 0 <= count <= forced.size
  require can_join(instance.edges, instance.targets, budget)
  claim can_join(
    with_free(instance.edges, forced[..count]),
    instance.targets,
    budget - cost_of(forced[..count]),
  )

  if count > 0 {
    pays_for_some(instance, forced, count - 1, budget)
    chosen = forced[count - 1]
    before = with_free(instance.edges, forced[..count - 1])
    after = with_free(instance.edges, forced[..count])
    left = budget - cost_of(forced[..count - 1])
    prove every rival: Rival {
      if joins(rival, before, instance.targets, left) {
        can_join(after, instance.targets, left - chosen.cost)
      }
    } by {
      swaps_in(rival, before, after, instance.targets, left, chosen)
    }
  }
}

proof fn pays_for_all(instance: Instance, forced: [Edge]) {
  require can_all_be_swapped_in(instance, forced)
  claim every budget: Int {
    if can_join(instance.edges, instance.targets, budget) {
      budget >= cost_of(forced) >= 0
        and can_join(with_free(instance.edges, forced), instance.targets, budget - cost_of(forced))
    }
  } by {
    pays_for_some(instance, forced, forced.size, budget)
  }
}
