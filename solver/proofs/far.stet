// Why a cheap tree needs no node that's far from every target.
//
// Think of a node's distance from the targets as its height. If a rival has just one edge that
// crosses some level, it can do without all that's above that level. Otherwise it climbs each level
// twice, and so costs at least twice the height that it reaches.

part of simplify

spec fn height(distance: [Int], node: Int) -> Int { distance.get(node) else 0 }

spec fn top(distance: [Int], edge: Edge) -> Int {
  max(height(distance, edge.a), height(distance, edge.b))
}

spec fn bottom(distance: [Int], edge: Edge) -> Int {
  min(height(distance, edge.a), height(distance, edge.b))
}

spec fn rises_slowly(instance: Instance, distance: [Int]) -> Bool {
  (every target in instance.targets { height(distance, target) == 0 })
    and every edge in instance.edges { top(distance, edge) - bottom(distance, edge) <= edge.cost }
}

spec fn is_no_harder_up_to(before: Instance, after: Instance, limit: Int) -> Bool {
  every budget: Int {
    if budget <= limit and can_join(before.edges, before.targets, budget) {
      can_join(after.edges, after.targets, budget)
    }
  }
}

// How far these edges climb in all, between height 0 and this level.
spec fn climb(edges: [Edge], distance: [Int], level: Int) -> Int {
  edges.sum(edge => max(0, min(top(distance, edge), level) - max(bottom(distance, edge), 0)))
}

spec fn crossing(edges: [Edge], distance: [Int], level: Int) -> [Edge] {
  edges.filter(edge => bottom(distance, edge) <= level < top(distance, edge))
}

proof fn climbs_one_more(edges: [Edge], distance: [Int], level: Int) {
  require level >= 0
  claim climb(edges, distance, level + 1)
    == climb(edges, distance, level) + crossing(edges, distance, level).size

  if edges.size > 0 { climbs_one_more(edges[..edges.size - 1], distance, level) }
}

proof fn stays_below(
  before: Instance,
  after: Instance,
  distance: [Int],
  rival: Rival,
  budget: Int,
  level: Int,
) {
  require rises_slowly(before, distance),
    joins(rival, before.edges, before.targets, budget),
    level >= 0
  require after.targets == before.targets, crossing(rival.edges, distance, level).size <= 1
  require every edge in before.edges {
    if top(distance, edge) <= level { after.edges.has(edge) }
  }

  claim can_join(after.edges, after.targets, budget)

  low = rival.edges.filter(edge => top(distance, edge) <= level)
  ways_up = crossing(rival.edges, distance, level)
  foot = if ways_up.first() is some(way) {
    if height(distance, way.a) <= level { way.a } else { way.b }
  } else {
    0
  }

  links_its_ends(low)
  carries_along(
    rival.edges,
    node => label(low, if height(distance, node) <= level { node } else { foot }),
    before.targets,
  )
  joined_by(low, after.edges, after.targets, budget)
}

proof fn climbs_twice(
  before: Instance,
  after: Instance,
  distance: [Int],
  rival: Rival,
  budget: Int,
  level: Int,
) {
  require rises_slowly(before, distance),
    joins(rival, before.edges, before.targets, budget),
    level >= 0
  require after.targets == before.targets
  require every edge in before.edges {
    if top(distance, edge) < level { after.edges.has(edge) }
  }

  claim can_join(after.edges, after.targets, budget)
    or climb(rival.edges, distance, level) >= 2 * level

  if level > 0 {
    climbs_twice(before, after, distance, rival, budget, level - 1)
    climbs_one_more(rival.edges, distance, level - 1)
    if crossing(rival.edges, distance, level - 1).size <= 1 {
      stays_below(before, after, distance, rival, budget, level - 1)
    }
  }
}

proof fn stays_near(before: Instance, after: Instance, distance: [Int], known_cost: Int) {
  require rises_slowly(before, distance), after.targets == before.targets
  require every edge in before.edges {
    if top(distance, edge) <= known_cost / 2 { after.edges.has(edge) }
  }

  claim is_no_harder_up_to(before, after, known_cost)

  prove every budget: Int {
    every rival: Rival {
      if budget <= known_cost and joins(rival, before.edges, before.targets, budget) {
        can_join(after.edges, after.targets, budget)
      }
    }
  } by {
    climbs_twice(before, after, distance, rival, budget, known_cost / 2 + 1)
  }
}
