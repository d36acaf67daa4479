// Why the table's last row has a total that no tree is below.
//
// Hang each stop on a node of a rival tree: on its own if it's served, and on any other if it's
// left out. The entries for those sets add up to no more than the worth that's left out. Moving a
// leaf's set to its parent then adds no more than the edge between them, until one node has them
// all.

part of exact_sites

spec fn rises_slowly(edges: [Edge], row: [Int]) -> Bool {
  every edge in edges {
    0 <= edge.a < row.size
      and 0 <= edge.b < row.size
      and row[edge.a] <= row[edge.b] + edge.cost
      and row[edge.b] <= row[edge.a] + edge.cost
  }
}

spec fn suits_stop(instance: Instance, worth: [Int], stop: Int, row: [Int]) -> Bool {
  0 <= stop < row.size
    and row[stop] <= 0
    and (instance.targets.has(stop) or every total in row { total <= (worth.get(stop) else 0) })
}

// No entry of the table's next row is above a fork, or what a single stop starts at.
spec fn is_below_starts(
  instance: Instance,
  worth: [Int],
  stops: [Int],
  table: [List<Int>],
  row: [Int],
) -> Bool {
  row.size == instance.node_count
    and (every bit in 0..stops.size {
      if table.size == only(bit) { suits_stop(instance, worth, stops[bit], row) }
    })
    and every node in 0..row.size {
      every part in 1..table.size {
        if is_tried(table.size, part) { row[node] <= fork_cost(table, part, node) }
      }
    }
}

spec fn is_low_row(
  instance: Instance,
  worth: [Int],
  stops: [Int],
  table: [List<Int>],
  row: [Int],
) -> Bool {
  opaque
  is_below_starts(instance, worth, stops, table, row) and rises_slowly(instance.edges, row)
}

spec fn is_low(instance: Instance, worth: [Int], stops: [Int], table: [List<Int>]) -> Bool {
  0 < table.size < 1 << 62
    and (every row in table { row.size == instance.node_count })
    and (every total in table[0] { total == 0 })
    and every set in 1..table.size { is_low_row(instance, worth, stops, table[..set], table[set]) }
}

proof fn has_one_stop(set: Int, bit: Int) {
  require set == only(bit), set > 0
  claim every part in 1..set { not is_tried(set, part) }
  claim every other in 0..62 { other == bit or set != only(other) }
}

// Two sets with no stop in common, so their sum is their union.
spec fn are_apart(a: Int, b: Int) -> Bool {
  opaque

  claim if result { a >= 0 and b >= 0 }

  0 <= a < 1 << 62 and 0 <= b < 1 << 62 and a & b == 0
}

proof fn make_a_fork(a: Int, b: Int) {
  require are_apart(a, b), a > 0, b > 0
  claim (a + b) ^ a == b and (a + b) ^ b == a
  claim is_tried(a + b, a) or is_tried(a + b, b)
}

proof fn join_at_node(
  instance: Instance,
  worth: [Int],
  stops: [Int],
  table: [List<Int>],
  a: Int,
  b: Int,
  node: Int,
) {
  require is_low(instance, worth, stops, table), are_apart(a, b), a + b < table.size
  claim entry(table, a + b, node) <= entry(table, a, node) + entry(table, b, node)

  if a > 0 and b > 0 and 0 <= node < instance.node_count { make_a_fork(a, b) }
}

proof fn follow_a_way(
  instance: Instance,
  worth: [Int],
  stops: [Int],
  table: [List<Int>],
  set: Int,
  a: Int,
  b: Int,
  cost: Int,
) {
  require is_low(instance, worth, stops, table), has_way(instance.edges, a, b, cost), cost >= 0
  claim entry(table, set, a) <= entry(table, set, b) + cost
  claim entry(table, set, b) <= entry(table, set, a) + cost
}

spec fn are_disjoint(sets: [Int]) -> Bool {
  (every set in sets { set >= 0 }) and every i in 0..sets.size {
    every j in 0..sets.size { i == j or are_apart(sets[i], sets[j]) }
  }
}

proof fn union_stays_apart(sets: [Int], other: Int) {
  require sets.size > 0, are_disjoint(sets), every set in sets { are_apart(set, other) }
  claim are_apart(sets.sum(), other)

  if sets.size > 1 {
    earlier = sets[..sets.size - 1]
    union_stays_apart(earlier, other)
    union_stays_apart(earlier, sets[sets.size - 1])
  }
}

// The sum of the entries for `sets[i]` at `nodes[i]`.
spec fn hung(table: [List<Int>], nodes: [Int], sets: [Int]) -> Int {
  last = sets.last() else return 0
  hung(table, nodes, sets[..sets.size - 1]) + entry(table, last, nodes.get(sets.size - 1) else 0)
}

proof fn hang_more(
  instance: Instance,
  worth: [Int],
  stops: [Int],
  table: [List<Int>],
  nodes: [Int],
  sets: [Int],
  at: Int,
  more: Int,
) {
  require is_low(instance, worth, stops, table), 0 <= at < sets.size <= nodes.size
  require are_disjoint(sets),
    sets.sum() + more < table.size,
    every set in sets { are_apart(set, more) }

  spec after = sets.with_item_at(at, sets[at] + more)
  claim are_disjoint(after) and after.sum() == sets.sum() + more
  claim hung(table, nodes, after) <= hung(table, nodes, sets) + entry(table, more, nodes[at])

  prove every other in 0..sets.size {
    if other != at { are_apart(sets[at] + more, sets[other]) }
  }

  join_at_node(instance, worth, stops, table, sets[at], more, nodes[at])
}

// Gathers the sets that hang on a rival's first few nodes at any one of those nodes.
proof fn gather(
  instance: Instance,
  worth: [Int],
  stops: [Int],
  table: [List<Int>],
  rival: Layout,
  sets: [Int],
  top: Int,
) {
  require is_low(instance, worth, stops, table), is_laid(instance, rival)
  require 0 <= top < sets.size <= rival.nodes.size, are_disjoint(sets), sets.sum() < table.size
  decreases sets.size
  claim entry(table, sets.sum(), rival.nodes[top])
    <= hung(table, rival.nodes, sets) + rival.costs[..sets.size - 1].sum()

  leaf = sets.size - 1
  if leaf > 0 {
    (parent, cost, rest) = (rival.parents[leaf - 1], rival.costs[leaf - 1], sets[..leaf])
    (above, below) = (rival.nodes[parent], rival.nodes[leaf])
    if top == leaf {
      gather(instance, worth, stops, table, rival, rest, parent)

      // The other sets move down to the leaf, for the cost of the edge between them.
      follow_a_way(instance, worth, stops, table, rest.sum(), above, below, cost)
      union_stays_apart(rest, sets[leaf])
      join_at_node(instance, worth, stops, table, rest.sum(), sets[leaf], below)
    } else {
      // The leaf's set moves to its parent, for the cost of the edge between them.
      follow_a_way(instance, worth, stops, table, sets[leaf], above, below, cost)
      hang_more(instance, worth, stops, table, rival.nodes, rest, parent, sets[leaf])
      gather(
        instance,
        worth,
        stops,
        table,
        rival,
        rest.with_item_at(parent, rest[parent] + sets[leaf]),
        top,
      )
    }
  }
}

// Hangs the first `count` stops on these nodes.
spec fn first_sets(stops: [Int], nodes: [Int], count: Int) -> [Int] {
  claim result.size == nodes.size

  if not 0 < count <= stops.size or nodes.size == 0 { return nodes.map(_ => 0) }
  earlier = first_sets(stops, nodes, count - 1)
  at = nodes.find(stops[count - 1]) else 0
  earlier.with_item_at(at, earlier[at] + only(count - 1))
}

spec fn are_stops(stops: [Int], node_count: Int) -> Bool {
  (every stop in stops { 0 <= stop < node_count })
    and every at in 1..stops.size { stops[at - 1] < stops[at] }
}

proof fn next_bit_is_new(set: Int, bit: Int) {
  require 0 <= set < only(bit)
  claim are_apart(set, only(bit))
}

// `end` is a node beyond the first `count` stops.
proof fn hang_stops(
  instance: Instance,
  worth: [Int],
  stops: [Int],
  table: [List<Int>],
  rival: Layout,
  count: Int,
  end: Int,
) {
  require is_low(instance, worth, stops, table), is_laid(instance, rival)
  require are_stops(stops, instance.node_count), every amount in worth { amount >= 0 }
  require 0 <= count <= stops.size, count < 62, only(count) <= table.size
  require if count == 0 { end >= 0 } else { end > stops[count - 1] }

  spec sets = first_sets(stops, rival.nodes, count)
  claim are_disjoint(sets) and sets.sum() == only(count) - 1
  claim hung(table, rival.nodes, sets) <= missed(worth, rival.nodes, end)

  if count == 0 {
    next_bit_is_new(0, 0)
  } else {
    (stop, set) = (stops[count - 1], only(count - 1))
    (earlier, at) = (first_sets(stops, rival.nodes, count - 1), rival.nodes.find(stop) else 0)
    hang_stops(instance, worth, stops, table, rival, count - 1, stop)
    hang_more(instance, worth, stops, table, rival.nodes, earlier, at, set)
    prove suits_stop(instance, worth, stop, table[set])
    prove entry(table, set, rival.nodes[at]) + missed(worth, rival.nodes, stop)
      <= missed(worth, rival.nodes, stop + 1)
  }
}

proof fn last_row_is_least(
  instance: Instance,
  worth: [Int],
  stops: [Int],
  table: [List<Int>],
  root: Int,
) {
  require is_low(instance, worth, stops, table), table.size == only(stops.size)
  require are_stops(stops, instance.node_count), instance.targets.has(root)
  require worth.size == instance.node_count, every amount in worth { amount >= 0 }
  claim is_least_total(instance, worth, entry(table, table.size - 1, root))

  prove every rival: Layout {
    if is_laid(instance, rival) {
      entry(table, table.size - 1, root) <= total_for(rival, worth)
    }
  } by {
    hang_stops(instance, worth, stops, table, rival, stops.size, worth.size)
    gather(
      instance,
      worth,
      stops,
      table,
      rival,
      first_sets(stops, rival.nodes, stops.size),
      rival.nodes.find(root) else 0,
    )
  }
}
