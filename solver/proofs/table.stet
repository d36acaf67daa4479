// Why the table's last row has a cost that no tree is below.
//
// Two things are proved of each row. No entry is too low: some edges do join the set and the node
// for that much. And no entry is too high for a branch of a best tree. A branch forks at its top or
// comes there by an edge, so the second follows from the smaller branches. The search may stop at a
// limit, but by the first there's a way to join the set to the rest of the tree for that much, so
// no branch of a best tree costs more.

part of exact

// Bit i of a set stands for `targets[i + 1]`.
spec fn has_bit(set: Int, bit: Int) -> Bool { 0 <= bit < 62 and (set >> bit) & 1 == 1 }

pub spec fn only(bit: Int) -> Int {
  if 0 <= bit < 62 { 1 << bit } else { 0 }
}

spec fn is_set(instance: Instance, set: Int) -> Bool {
  1 <= instance.targets.size <= 63 and 0 < set < 1 << (instance.targets.size - 1) and set < 1 << 62
}

spec fn inside_of(instance: Instance, set: Int) -> [Int] {
  opaque

  claim every node in result {
    any at in 1..instance.targets.size { has_bit(set, at - 1) and instance.targets[at] == node }
  }

  claim every at in 1..instance.targets.size {
    if has_bit(set, at - 1) { result.has(instance.targets[at]) }
  }

  range_list(0, instance.targets.size)
    .filter(at => has_bit(set, at - 1))
    .map(at => instance.targets[at])
}

spec fn outside_of(instance: Instance, set: Int) -> [Int] {
  opaque

  claim every node in result {
    any at in 0..instance.targets.size { not has_bit(set, at - 1) and instance.targets[at] == node }
  }

  claim every at in 0..instance.targets.size {
    if not has_bit(set, at - 1) { result.has(instance.targets[at]) }
  }

  range_list(0, instance.targets.size)
    .filter(at => not has_bit(set, at - 1))
    .map(at => instance.targets[at])
}

spec fn can_reach(instance: Instance, set: Int, node: Int, cost: Int) -> Bool {
  can_join(instance.edges, inside_of(instance, set) + [node], cost)
}

// A best tree can be cut at `top` into a branch that has the set, and the rest.
spec data Branch { top: Int, cost: Int, rest: Int }

spec fn is_branch(instance: Instance, set: Int, branch: Branch) -> Bool {
  opaque
  0 <= branch.top < instance.node_count
    and can_reach(instance, set, branch.top, branch.cost)
    and can_join(instance.edges, outside_of(instance, set) + [branch.top], branch.rest)
    and not can_join(instance.edges, instance.targets, branch.cost + branch.rest - 1)
    and branch.cost + branch.rest < no_tree
}

spec fn is_never_low(instance: Instance, set: Int, row: [Int]) -> Bool {
  row.size == instance.node_count and every node in 0..row.size {
    row[node] >= 0 and (row[node] >= no_tree or can_reach(instance, set, node, row[node]))
  }
}

spec fn covers(row: [Int], branch: Branch) -> Bool {
  0 <= branch.top < row.size and row[branch.top] <= branch.cost
}

spec fn is_right(instance: Instance, set: Int, row: [Int]) -> Bool {
  opaque
  is_never_low(instance, set, row) and every branch: Branch {
    if is_branch(instance, set, branch) { covers(row, branch) }
  }
}

spec fn are_right(instance: Instance, table: [List<Int>]) -> Bool {
  (every row in table { row.size == instance.node_count })
    and every set in 1..table.size { is_right(instance, set, table[set]) }
}

spec fn is_next(instance: Instance, table: [List<Int>]) -> Bool {
  is_set(instance, table.size)
    and are_right(instance, table)
    and every edge in instance.edges { edge.cost > 0 }
}

spec fn is_part(set: Int, part: Int) -> Bool { 0 < part < set and part & set == part }

pub spec fn entry(table: [List<Int>], set: Int, node: Int) -> Int {
  if 0 <= set < table.size and 0 <= node < table[set].size { table[set][node] } else { 0 }
}

pub spec fn fork_cost(table: [List<Int>], part: Int, node: Int) -> Int {
  entry(table, part, node) + entry(table, table.size ^ part, node)
}

pub spec fn is_tried(set: Int, part: Int) -> Bool { part & set & (set - 1) == part }

// The cost is that of a fork of the table's next set, and no part above `untried` has a cheaper
// one.
spec fn is_cheapest_fork(table: [List<Int>], node: Int, cost: Int, untried: Int) -> Bool {
  (cost == no_tree or any part in 1..table.size {
    is_part(table.size, part) and cost == fork_cost(table, part, node)
  })
    and every part in untried + 1..table.size {
      if is_tried(table.size, part) { cost <= fork_cost(table, part, node) }
    }
}

proof fn skips_no_part(set: Int, part: Int) {
  require 0 < part < set < 1 << 62, is_tried(set, part)
  claim is_part(set, part) and 0 < set ^ part < set
  claim 0 <= next_part(set, part) < part and is_tried(set, next_part(set, part))
  claim every other in next_part(set, part) + 1..part { not is_tried(set, other) }
}

spec fn is_offered(edges: [Edge], row: [Int], node: Int, cost: Int) -> Bool {
  any edge in edges {
    meets(edge, node)
      and 0 <= across(edge, node) < row.size
      and row[across(edge, node)] + edge.cost <= cost
  }
}

spec fn has_settled(edges: [Edge], starts: [Int], row: [Int], limit: Int) -> Bool {
  row.size == starts.size
    and (every node in 0..row.size {
      row[node] >= 0
        and (row[node] <= starts[node] or starts[node] > limit)
        and (row[node] >= starts[node] or is_offered(edges, row, node, row[node]))
    })
    and every edge in edges {
      0 <= edge.a < row.size
        and 0 <= edge.b < row.size
        and (row[edge.a] <= row[edge.b] + edge.cost or row[edge.b] + edge.cost > limit)
        and (row[edge.b] <= row[edge.a] + edge.cost or row[edge.a] + edge.cost > limit)
    }
}

// What's left of a branch below the edge at its top.
spec fn below(branch: Branch, edge: Edge) -> Branch {
  Branch {
    top: across(edge, branch.top),
    cost: branch.cost - edge.cost,
    rest: branch.rest + edge.cost,
  }
}

spec fn comes_by_edge(instance: Instance, set: Int, branch: Branch) -> Bool {
  any edge in instance.edges {
    meets(edge, branch.top)
      and can_reach(instance, set, across(edge, branch.top), branch.cost - edge.cost)
  }
}

spec fn can_start(instance: Instance, set: Int, starts: [Int]) -> Bool {
  opaque
  is_never_low(instance, set, starts) and every branch: Branch {
    if is_branch(instance, set, branch) {
      covers(starts, branch) or comes_by_edge(instance, set, branch)
    }
  }
}

spec fn is_foot(instance: Instance, set: Int, node: Int) -> Bool {
  any at in 1..instance.targets.size { set == only(at - 1) and instance.targets[at] == node }
}

spec fn are_starts(instance: Instance, table: [List<Int>], forks: [Int], starts: [Int]) -> Bool {
  forks.size == instance.node_count and starts.size == forks.size and every node in 0..forks.size {
    is_cheapest_fork(table, node, forks[node], 0)
      and starts[node] == if is_foot(instance, table.size, node) { 0 } else { forks[node] }
  }
}

proof fn other_part(set: Int, part: Int) {
  require is_part(set, part), set < 1 << 62
  claim is_part(set, set ^ part) and set ^ (set ^ part) == part
  claim is_tried(set, part) or is_tried(set, set ^ part)
}

proof fn foot_is_free(instance: Instance, at: Int) {
  require 1 <= at < instance.targets.size
  claim can_reach(instance, only(at - 1), instance.targets[at], 0)

  join_one(instance.edges, inside_of(instance, only(at - 1)) + [instance.targets[at]], 0)
}

proof fn fork_is_real(instance: Instance, table: [List<Int>], part: Int, node: Int) {
  require is_next(instance, table), is_part(table.size, part), 0 <= node < instance.node_count
  claim fork_cost(table, part, node) >= 0
  claim fork_cost(table, part, node) >= no_tree
    or can_reach(instance, table.size, node, fork_cost(table, part, node))

  set = table.size
  if fork_cost(table, part, node) < no_tree {
    join_both(
      instance.edges,
      inside_of(instance, part) + [node],
      table[part][node],
      inside_of(instance, set ^ part) + [node],
      table[set ^ part][node],
      inside_of(instance, set) + [node],
      fork_cost(table, part, node),
    )
  }
}

// One side of a fork is a branch too, with the other side added to the rest.
proof fn side_is_branch(instance: Instance, set: Int, branch: Branch, part: Int, cost: Int) {
  require is_set(instance, set), is_part(set, part), is_branch(instance, set, branch)
  require can_reach(instance, part, branch.top, cost),
    can_reach(instance, set ^ part, branch.top, branch.cost - cost)
  claim is_branch(instance, part, Branch {
    top: branch.top,
    cost,
    rest: branch.rest + branch.cost - cost,
  })

  join_both(
    instance.edges,
    outside_of(instance, set) + [branch.top],
    branch.rest,
    inside_of(instance, set ^ part) + [branch.top],
    branch.cost - cost,
    outside_of(instance, part) + [branch.top],
    branch.rest + branch.cost - cost,
  )
}

proof fn fork_is_found(
  instance: Instance,
  table: [List<Int>],
  branch: Branch,
  part: Int,
  cost: Int,
  found: Int,
) {
  require is_next(instance, table),
    is_part(table.size, part),
    is_branch(instance, table.size, branch)
  require can_reach(instance, part, branch.top, cost),
    can_reach(instance, table.size ^ part, branch.top, branch.cost - cost)
  require is_cheapest_fork(table, branch.top, found, 0)
  claim found <= branch.cost

  set = table.size
  other_part(set, part)

  // Both sides are branches for smaller sets, so their rows cover them.
  side_is_branch(instance, set, branch, part, cost)
  side_is_branch(instance, set, branch, set ^ part, branch.cost - cost)
  prove is_right(instance, part, table[part]) and is_right(instance, set ^ part, table[set ^ part])
}

// No branch of a best tree could be replaced by a cheaper way to the rest.
proof fn has_no_shortcut(instance: Instance, set: Int, branch: Branch, node: Int, cost: Int) {
  require is_branch(instance, set, branch), can_reach(instance, set, node, cost)
  require node == branch.top or outside_of(instance, set).has(node)
  claim branch.cost <= cost

  if cost < branch.cost {
    join_both(
      instance.edges,
      inside_of(instance, set) + [node],
      cost,
      outside_of(instance, set) + [branch.top],
      branch.rest,
      instance.targets,
      branch.cost + branch.rest - 1,
    )
  }
}

proof fn with_bit(set: Int, part: Int, at: Int, bit: Int) {
  require 0 <= set < 1 << 62, 0 <= part < 1 << 62, part & set == part, has_bit(set, at)
  claim 0 < part | only(at) <= set and (part | only(at)) & set == part | only(at)
  claim has_bit(part | only(at), bit) == (bit == at or has_bit(part, bit))
}

// The members of a set, among the first `count` targets, that these edges link to a node.
spec fn linked_part(instance: Instance, set: Int, edges: [Edge], node: Int, count: Int) -> Int {
  if not 1 < count <= instance.targets.size { return 0 }
  earlier = linked_part(instance, set, edges, node, count - 1)
  if has_bit(set, count - 2) and are_linked(edges, instance.targets[count - 1], node) {
    earlier | only(count - 2)
  } else {
    earlier
  }
}

proof fn has_linked_bits(
  instance: Instance,
  set: Int,
  edges: [Edge],
  node: Int,
  count: Int,
  at: Int,
) {
  require is_set(instance, set),
    1 <= count <= instance.targets.size,
    0 <= at < instance.targets.size

  spec part = linked_part(instance, set, edges, node, count)
  claim 0 <= part <= set and part & set == part
  claim has_bit(part, at - 1)
    == (at < count and has_bit(set, at - 1) and are_linked(edges, instance.targets[at], node))

  if count > 1 {
    has_linked_bits(instance, set, edges, node, count - 1, at)
    if has_bit(set, count - 2) {
      with_bit(set, linked_part(instance, set, edges, node, count - 1), count - 2, at - 1)
    }
  }
}

// The edges that are, or else aren't, connected to a node.
spec fn piece(edges: [Edge], node: Int, is_connected: Bool) -> [Edge] {
  edges.filter(edge => are_linked(edges, edge.a, node) == is_connected)
}

proof fn piece_joins(
  all: [Edge],
  edges: [Edge],
  node: Int,
  is_connected: Bool,
  nodes: [Int],
  hub: Int,
) {
  require every edge in edges { all.has(edge) }
  require every each in nodes {
    are_linked(edges, each, hub) and are_linked(edges, each, node) == is_connected
  }

  claim can_join(all, nodes + [hub], cost_of(piece(edges, node, is_connected)))

  kept = piece(edges, node, is_connected)
  links_its_ends(edges)
  links_its_ends(kept)
  carries_along(
    edges,
    each => if are_linked(edges, each, hub) and are_linked(edges, each, node) == is_connected {
      label(kept, each)
    } else {
      label(kept, hub)
    },
    nodes + [hub],
  )
}

// Taking an edge out leaves each node linked to one of its ends.
proof fn falls_in_two(edges: [Edge], cut: Edge, nodes: [Int], top: Int) {
  require meets(cut, top), every node in nodes { are_linked(edges, node, top) }
  claim every node in nodes {
    are_linked(all_but(edges, cut), node, top)
      or are_linked(all_but(edges, cut), node, across(cut, top))
  }

  rest = all_but(edges, cut)
  links_its_ends(rest)
  carries_along(
    edges,
    node => if are_linked(rest, node, across(cut, top)) {
      label(rest, top)
    } else {
      label(rest, node)
    },
    nodes + [top],
  )
}

proof fn go_along(edges: [Edge], nodes: [Int], edge: Edge, node: Int, cost: Int, budget: Int) {
  require edges.has(edge), cost + edge.cost <= budget, meets(edge, node)
  require can_join(edges, nodes + [across(edge, node)], cost)
  claim can_join(edges, nodes + [node], budget)

  join_ends(edges, edge)
  join_both(
    edges,
    nodes + [across(edge, node)],
    cost,
    [edge.a, edge.b],
    edge.cost,
    nodes + [node],
    budget,
  )
}

// Cuts a branch at an edge that meets its top, and follows the targets on either side.
proof fn cut_at_top(
  instance: Instance,
  table: [List<Int>],
  branch: Branch,
  rival: Rival,
  cut: Edge,
  found: Int,
) {
  require is_next(instance, table), is_branch(instance, table.size, branch)
  require joins(rival, instance.edges, inside_of(instance, table.size) + [branch.top], branch.cost)
  require rival.edges.has(cut),
    meets(cut, branch.top),
    is_cheapest_fork(table, branch.top, found, 0)
  claim found <= branch.cost or comes_by_edge(instance, table.size, branch)

  set = table.size
  rest = all_but(rival.edges, cut)
  next = across(cut, branch.top)
  part = linked_part(instance, set, rest, next, instance.targets.size)
  far_cost = cost_of(piece(rest, next, true))
  near_cost = cost_of(piece(rest, next, false))
  has_linked_bits(instance, set, rest, next, instance.targets.size, 0)
  sides_join(instance, set, rival, branch.top, branch.cost, cut)
  if part == set {
    join_fewer(
      instance.edges,
      inside_of(instance, set) + [next],
      far_cost,
      inside_of(instance, set) + [next],
      branch.cost - cut.cost,
    )
  } else {
    if part == 0 {
      has_no_shortcut(instance, set, branch, branch.top, near_cost)
    } else {
      go_along(
        instance.edges,
        inside_of(instance, part),
        cut,
        branch.top,
        far_cost,
        branch.cost - near_cost,
      )
      fork_is_found(instance, table, branch, part, branch.cost - near_cost, found)
    }
  }
}

proof fn sides_join(instance: Instance, set: Int, rival: Rival, top: Int, cost: Int, cut: Edge) {
  require is_set(instance, set),
    joins(rival, instance.edges, inside_of(instance, set) + [top], cost)
  require rival.edges.has(cut), meets(cut, top)

  spec rest = all_but(rival.edges, cut)
  spec next = across(cut, top)
  spec part = linked_part(instance, set, rest, next, instance.targets.size)
  claim can_reach(instance, part, next, cost_of(piece(rest, next, true)))
  claim can_reach(instance, set ^ part, top, cost_of(piece(rest, next, false)))
  claim cost_of(piece(rest, next, true)) + cost_of(piece(rest, next, false)) + cut.cost <= cost

  has_linked_bits(instance, set, rest, next, instance.targets.size, 0)
  prove every at in 1..instance.targets.size {
    has_bit(part, at - 1) == (has_bit(set, at - 1) and are_linked(rest, instance.targets[at], next))
      and has_bit(set ^ part, at - 1) == (has_bit(set, at - 1) and not has_bit(part, at - 1))
  } by {
    has_linked_bits(instance, set, rest, next, instance.targets.size, at)
  }

  falls_in_two(rival.edges, cut, inside_of(instance, set), top)
  piece_joins(instance.edges, rest, next, true, inside_of(instance, part), next)
  piece_joins(instance.edges, rest, next, false, inside_of(instance, set ^ part), top)
}

proof fn has_a_member(set: Int, count: Int) {
  require 0 <= count <= 62, 0 < set < 1 << count
  claim any at in 1..count + 1 { has_bit(set, at - 1) }

  if count > 0 and set < 1 << (count - 1) { has_a_member(set, count - 1) }
}

// A branch whose top is one of its own targets is that target alone, or forks there.
proof fn starts_at_target(
  instance: Instance,
  table: [List<Int>],
  branch: Branch,
  at: Int,
  found: Int,
) {
  require is_next(instance, table),
    is_branch(instance, table.size, branch),
    is_cheapest_fork(table, branch.top, found, 0)
  require 1 <= at < instance.targets.size,
    has_bit(table.size, at - 1),
    instance.targets[at] == branch.top
  claim is_foot(instance, table.size, branch.top) or found <= branch.cost

  set = table.size
  part = only(at - 1)
  with_bit(set, 0, at - 1, 0)
  if part != set {
    foot_is_free(instance, at)
    join_fewer(
      instance.edges,
      inside_of(instance, set) + [branch.top],
      branch.cost,
      inside_of(instance, set ^ part) + [branch.top],
      branch.cost,
    )
    fork_is_found(instance, table, branch, part, 0, found)
  }
}

proof fn starts_or_comes_by_edge(
  instance: Instance,
  table: [List<Int>],
  branch: Branch,
  at: Int,
  found: Int,
) {
  require is_next(instance, table),
    is_branch(instance, table.size, branch),
    is_cheapest_fork(table, branch.top, found, 0)
  require 1 <= at < instance.targets.size, has_bit(table.size, at - 1)
  claim is_foot(instance, table.size, branch.top)
    or found <= branch.cost
    or comes_by_edge(instance, table.size, branch)

  nodes = inside_of(instance, table.size) + [branch.top]
  if instance.targets[at] == branch.top {
    starts_at_target(instance, table, branch, at, found)
  } else {
    prove every rival: Rival {
      if joins(rival, instance.edges, nodes, branch.cost) {
        found <= branch.cost or comes_by_edge(instance, table.size, branch)
      }
    } by {
      if rival.edges.first_where(edge => meets(edge, branch.top)) is some(cut) {
        cut_at_top(instance, table, branch, rival, cut, found)
      } else {
        stands_alone(rival.edges, branch.top, instance.targets[at])
      }
    }
  }
}

proof fn starts_are_right(instance: Instance, table: [List<Int>], forks: [Int], starts: [Int]) {
  require is_next(instance, table), are_starts(instance, table, forks, starts)
  claim can_start(instance, table.size, starts)

  set = table.size
  prove every at in 1..instance.targets.size {
    can_reach(instance, only(at - 1), instance.targets[at], 0)
  } by {
    foot_is_free(instance, at)
  }

  prove every node in 0..starts.size {
    every part in 1..set {
      if is_part(set, part) {
        fork_cost(table, part, node) >= 0
          and (fork_cost(table, part, node) >= no_tree
            or can_reach(instance, set, node, fork_cost(table, part, node)))
      }
    }
  } by {
    fork_is_real(instance, table, part, node)
  }

  prove is_never_low(instance, set, starts)

  has_a_member(set, instance.targets.size - 1)
  prove every branch: Branch {
    every at in 1..instance.targets.size {
      if is_branch(instance, set, branch) and has_bit(set, at - 1) {
        covers(starts, branch) or comes_by_edge(instance, set, branch)
      }
    }
  } by {
    starts_or_comes_by_edge(instance, table, branch, at, forks[branch.top])
  }
}

proof fn entry_is_real(
  instance: Instance,
  set: Int,
  starts: [Int],
  row: [Int],
  limit: Int,
  node: Int,
) {
  require is_never_low(instance, set, starts), has_settled(instance.edges, starts, row, limit)
  require every edge in instance.edges { edge.cost > 0 }
  require 0 <= node < row.size, row[node] < no_tree
  decreases row[node]
  claim can_reach(instance, set, node, row[node])

  inside = inside_of(instance, set)

  // An entry that's below its start came from a neighbor, whose own entry is smaller.
  if row[node] < starts[node] {
    if instance.edges.first_where(
      edge => meets(edge, node) and row[across(edge, node)] + edge.cost <= row[node]
    ) is some(edge) {
      entry_is_real(instance, set, starts, row, limit, across(edge, node))
      go_along(instance.edges, inside, edge, node, row[across(edge, node)], row[node])
    }
  }
}

proof fn branch_is_covered(
  instance: Instance,
  set: Int,
  starts: [Int],
  row: [Int],
  limit: Int,
  branch: Branch,
) {
  require can_start(instance, set, starts), has_settled(instance.edges, starts, row, limit)
  require every edge in instance.edges { edge.cost > 0 }
  require is_branch(instance, set, branch), 0 <= branch.cost <= limit
  decreases branch.cost
  claim covers(row, branch)

  if instance.edges.first_where(
    edge => meets(edge, branch.top)
      and can_reach(instance, set, across(edge, branch.top), branch.cost - edge.cost)
  ) is some(edge) {
    lower = below(branch, edge)
    go_along(instance.edges, outside_of(instance, set), edge, lower.top, branch.rest, lower.rest)
    branch_is_covered(instance, set, starts, row, limit, lower)
  }
}

proof fn row_is_right(instance: Instance, set: Int, starts: [Int], row: [Int], limit: Int) {
  require can_start(instance, set, starts), has_settled(instance.edges, starts, row, limit)
  require every edge in instance.edges { edge.cost > 0 }
  require any node in outside_of(instance, set) { 0 <= node < row.size and row[node] == limit }
  claim is_right(instance, set, row)

  prove every node in 0..row.size {
    if row[node] < no_tree { can_reach(instance, set, node, row[node]) }
  } by {
    entry_is_real(instance, set, starts, row, limit, node)
  }

  if outside_of(instance, set).first_where(node => 0 <= node < row.size and row[node] == limit)
      is some(nearest) {
    prove every branch: Branch {
      if is_branch(instance, set, branch) { covers(row, branch) }
    } by {
      if limit < no_tree { has_no_shortcut(instance, set, branch, nearest, limit) }
      branch_is_covered(instance, set, starts, row, limit, branch)
    }
  }
}

// A whole best tree is a branch, with the root at its top and nothing for the rest.
proof fn last_row_is_least(instance: Instance, table: [List<Int>], budget: Int) {
  require is_set(instance, table.size - 1),
    table.size == 1 << (instance.targets.size - 1),
    are_right(instance, table)
  require 0 <= instance.targets[0] < instance.node_count
  require can_join(instance.edges, instance.targets, budget), 0 <= budget < no_tree
  decreases budget
  claim table[table.size - 1][instance.targets[0]] <= budget

  set = table.size - 1
  root = instance.targets[0]
  if can_join(instance.edges, instance.targets, budget - 1) {
    last_row_is_least(instance, table, budget - 1)
  } else {
    prove every at in 1..instance.targets.size { has_bit(set, at - 1) }

    join_fewer(instance.edges, instance.targets, budget, inside_of(instance, set) + [root], budget)
    join_one(instance.edges, outside_of(instance, set) + [root], 0)
    prove is_branch(instance, set, Branch { top: root, cost: budget, rest: 0 })
  }
}
