// Why a chain can be replaced by one edge: a rival that has only some of it can do without any.

part of simplify

spec fn flag(are_set: [Bool], at: Int) -> Bool { are_set.get(at) else false }

spec fn unused(edges: [Edge], is_used: [Bool]) -> [Edge] {
  opaque

  claim every edge in result {
    any at in 0..edges.size { not flag(is_used, at) and edges[at] == edge }
  }

  claim every at in 0..edges.size { flag(is_used, at) or result.has(edges[at]) }

  range_list(0, edges.size).filter(at => not flag(is_used, at)).map(at => edges[at])
}

// These edges join the targets for no more than the instance's own.
spec fn stand_in(instance: Instance, edges: [Edge]) -> Bool {
  opaque
  every budget: Int {
    if can_join(instance.edges, instance.targets, budget) {
      can_join(edges, instance.targets, budget)
    }
  }
}

proof fn begin_walks(instance: Instance, is_used: [Bool]) {
  require not is_used.has(true)
  claim stand_in(instance, unused(instance.edges, is_used))
}

proof fn begin_chain(instance: Instance, done: [Edge], is_used: [Bool], first: Int, chain: Edge) {
  require is_used.size == instance.edges.size, 0 <= first < is_used.size
  require stand_in(instance, done + unused(instance.edges, is_used))
  require has_way(
    [chain],
    instance.edges[first].a,
    instance.edges[first].b,
    instance.edges[first].cost,
  )

  spec after = done + [chain] + unused(instance.edges, is_used.with_item_at(first, true))
  claim stand_in(instance, after)

  join_images(
    done + unused(instance.edges, is_used),
    instance.targets,
    after,
    instance.targets,
    node => node,
  )
}

// Coming to a node that has two edges by one of them, the exclusive or gives the other.
proof fn passes_through(edges: [Edge], node: Int, meeting: Meeting, last: Int) {
  require meeting.degree == 2, is_meeting(edges, edges.size, node, meeting), edges.size < 1 << 62
  require 0 <= last < edges.size, meets(edges[last], node), edges[last].a != edges[last].b

  spec next = last ^ meeting.edge_xor
  claim 0 <= next < edges.size and meets(edges[next], node) and edges[next].a != edges[next].b
  claim every at in 0..edges.size {
    if meets(edges[at], node) { at == last or at == next }
  }

  found = positions_at(edges, edges.size, node)
  prove found.has(last) and found.has(found[0]) and found.has(found[1])
  prove next == if last == found[0] { found[1] } else { found[0] }
}

proof fn extend_chain(
  instance: Instance,
  done: [Edge],
  is_used: [Bool],
  chain: Edge,
  next: Int,
  longer: Edge,
) {
  require is_used.size == instance.edges.size, 0 <= next < is_used.size
  require stand_in(instance, done + [chain] + unused(instance.edges, is_used))
  require not instance.targets.has(chain.b), every edge in done { not meets(edge, chain.b) }
  require every at in 0..is_used.size {
    if meets(instance.edges[at], chain.b) { is_used[at] or at == next }
  }

  require are_in_series(chain, instance.edges[next], longer)

  spec after = done + [longer] + unused(instance.edges, is_used.with_item_at(next, true))
  claim stand_in(instance, after)

  before = done + [chain] + unused(instance.edges, is_used)

  prove every budget: Int {
    every rival: Rival {
      if joins(rival, before, instance.targets, budget) {
        can_join(after, instance.targets, budget)
      }
    }
  } by {
    join_in_series(
      rival,
      before,
      after,
      instance.targets,
      budget,
      chain,
      instance.edges[next],
      longer,
    )
  }
}

spec fn are_in_series(first: Edge, second: Edge, both: Edge) -> Bool {
  meets(second, first.b)
    and both.a == first.a
    and both.b == across(second, first.b)
    and both.cost == first.cost + second.cost
}

proof fn join_in_series(
  rival: Rival,
  before: [Edge],
  after: [Edge],
  nodes: [Int],
  budget: Int,
  first: Edge,
  second: Edge,
  both: Edge,
) {
  require joins(rival, before, nodes, budget),
    are_in_series(first, second, both),
    after.has(both),
    not nodes.has(first.b)
  require every edge in before {
    edge == first or edge == second or (after.has(edge) and not meets(edge, first.b))
  }

  claim can_join(after, nodes, budget)

  rest = all_but(all_but(rival.edges, first), second)
  chosen = if rival.edges.has(first) and rival.edges.has(second) and first != second {
    rest + [both]
  } else {
    rest
  }

  links_its_ends(chosen)

  // The node between them goes with the end that it's still linked to.
  middle = if rival.edges.has(first) { both.a } else { both.b }

  // All the rival's other edges are kept, and none of them meets that node.
  prove every edge in rival.edges {
    edge == first or edge == second or (chosen.has(edge) and not meets(edge, first.b))
  }

  carries_along(
    rival.edges,
    node => label(chosen, if node == first.b { middle } else { node }),
    nodes,
  )
  joined_by(chosen, after, nodes, budget)
}
