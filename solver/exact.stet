// Dreyfus and Wagner's method, as Erickson, Monma and Veinott sped it up.
//
// One target is the root, and a set of the others is a bit mask. `table[set][node]` is the cost of
// the best tree that joins the set and the node. That tree either forks at the node into the trees
// of two smaller sets, or reaches it by an edge from a neighbor's tree. An entry that can't be part
// of the best whole tree may be left too high.

part proofs/table

import ../checks/joining {
  Rival, across, all_but, are_linked, can_join, carries_along, cost_of, is_least, join_both,
  join_ends, join_fewer, join_one, joins, label, links_its_ends, meets, stands_alone,
}
import ../common/lookups { flags }
import ./instance { Edge, Instance }
import ./paths { Network }

// This is more than any tree costs, and twice it still fits in an Int.
pub const no_tree = 1 << 61

// Searching a node or an arc takes about this many times as long as trying one fork.
const steps_per_visit = 12

// Whether `best_tree` would take no more than this many steps, of about a nanosecond each.
pub fn fits(instance: Instance, max_steps: Int) -> Bool {
  var forks = i128(instance.node_count)
  var visits = i128(instance.node_count + 2 * instance.edges.size) * steps_per_visit
  for _ in 1..instance.targets.size {
    (forks, visits) = (3 * forks, 2 * visits)
    if forks / 2 + visits > max_steps { return false }
  }

  true
}

// A tree, and a cost that no tree is below.
pub data Best { edges: List<Edge>, floor: Int }

pub fn best_tree(instance: Instance, network: Network) -> Best {
  // Tracing a tree back could go round in circles on free edges.
  require instance.edges.all(edge => edge.cost > 0)
  claim is_least(instance, result.floor)

  root = instance.targets[0]
  var table: List<List<Int>> = [List.filled(instance.node_count, 0)]
  for set in 1..1 << (instance.targets.size - 1) {
    invariant table.size == set and are_right(instance, table)

    table.push(next_row(instance, network, table))
  }

  floor = min(table[table.size - 1][root], no_tree)
  prove every budget: Int {
    if can_join(instance.edges, instance.targets, budget) { floor <= budget }
  } by {
    if table.size > 1 and budget < no_tree { last_row_is_least(instance, table, budget) }
  }

  Best { edges: instance.tree_over(trace_back(table, network, root)), floor }
}

fn next_row(instance: Instance, network: Network, table: [List<Int>]) -> List<Int> {
  proved require is_next(instance, table)
  claim is_right(instance, table.size, result)

  set = table.size
  var starts = cheapest_forks(table, set, instance.node_count)
  spec forks = starts
  var outside: List<Int> = [instance.targets[0]]
  for bit, target in instance.targets[1..] {
    invariant every node in outside { outside_of(instance, set).has(node) }

    if set == 1 << bit { starts[target] = 0 }
    if (set >> bit) & 1 == 0 { outside.push(target) }
  }

  var row = starts
  extend_by_paths(network, edit row, outside)

  // The search isn't proved, so its answer is checked.
  limit = outside.map(target => row[target]).min() else panic("the root is outside every set")
  proof starts_are_right(instance, table, forks, starts)
  if not is_settled(instance.edges, starts, row, limit) { panic("a search ended too soon") }
  proof row_is_right(instance, set, starts, row, limit)
  row
}

// Whether each entry is the least of its start and its neighbors' offers. It may be higher if those
// are all over the limit.
fn is_settled(edges: [Edge], starts: [Int], row: [Int], limit: Int) -> Bool {
  claim if result { has_settled(edges, starts, row, limit) }

  if row.size != starts.size { return false }
  var least = copy starts
  for at, edge in edges {
    invariant every node in 0..row.size {
      least[node] <= starts[node]
        and (least[node] == starts[node] or is_offered(edges, row, node, least[node]))
    }

    invariant every done in edges[..at] {
      0 <= done.a < row.size
        and 0 <= done.b < row.size
        and least[done.a] <= row[done.b] + done.cost
        and least[done.b] <= row[done.a] + done.cost
    }

    least[edge.a] = min(least[edge.a], row[edge.b] + edge.cost)
    least[edge.b] = min(least[edge.b], row[edge.a] + edge.cost)
  }

  for node, cost in row {
    if not (0 <= least[node] <= cost and (least[node] == cost or least[node] > limit)) {
      return false
    }
  }

  true
}

// One side of each way to cut a set in two is a part of this. It's the set without its lowest
// member.
fn first_part(set: Int) -> Int { set & (set - 1) }

// The parts come in falling order, and end with 0.
fn next_part(set: Int, part: Int) -> Int { (part - 1) & first_part(set) }

pub fn cheapest_forks(table: [List<Int>], set: Int, node_count: Int) -> List<Int> {
  proved require set == table.size, set > 0, every row in table { row.size == node_count }
  claim result.size == node_count
  claim every node in 0..node_count { is_cheapest_fork(table, node, result[node], 0) }

  var row = List.filled(node_count, no_tree), part = first_part(set)
  while part != 0 {
    invariant row.size == node_count and 0 <= part < set and part & first_part(set) == part
    invariant every node in 0..node_count { is_cheapest_fork(table, node, row[node], part) }

    proof skips_no_part(set, part)
    lower_to_sums(edit row, table[part], table[set ^ part])
    part = next_part(set, part)
  }

  row
}

simd fn lower_to_sums(edit row: [Int], left: [Int], right: [Int]) {
  require left.size == row.size, right.size == row.size
  claim every node in 0..row.size { row[node] == min((old row)[node], left[node] + right[node]) }

  for node in 0..row.size { row[node] = min(row[node], left[node] + right[node]) }
}

// Lowers each of a set's entries to the cost of coming from a neighbor. It doesn't go beyond the
// cost of joining the set to a target outside it, since a dearer branch could be replaced by that
// one.
fn extend_by_paths(network: Network, edit row: [Int], outside: [Int]) {
  is_outside = flags(row.size, outside)
  var limit = outside.map(target => row[target]).min() else panic("the root is outside every set")

  // The search only has to start where it can improve on a neighbor, and that keeps its queue
  // short.
  var starts = List<Int>()
  for node, cost in row {
    if cost < limit and network.arcs_from(node).any(arc => cost + arc.cost < row[arc.to]) {
      starts.push(node)
    }
  }

  network.spread(edit row, starts, (_, to, through) => {
    if through > limit { return false }
    if is_outside[to] { limit = through }
    true
  })
}

// Returns the nodes of the best tree for the root and all the other targets.
fn trace_back(table: [List<Int>], network: Network, root: Int) -> List<Int> {
  var nodes = List<Int>(), pending: List<(Int, Int)> = [(table.size - 1, root)]
  while pending.pop() is some((set, node)) {
    nodes.push(node)
    cost = table[set][node]
    if cost == 0 { continue }
    if network.arcs_from(node).first_where(arc => table[set][arc.to] + arc.cost == cost)
        is some(arc) {
      pending.push((set, arc.to))
    } else {
      part = fork_at(table, set, node)
      pending.extend([(part, node), (set ^ part, node)])
    }
  }

  nodes
}

// One side of the fork that an entry came from.
pub fn fork_at(table: [List<Int>], set: Int, node: Int) -> Int {
  var fork: Int? = none, tried = first_part(set)
  while tried != 0 {
    if table[tried][node] + table[set ^ tried][node] == table[set][node] { fork = tried }
    tried = next_part(set, tried)
  }

  fork else panic("a cost comes from an edge or a fork")
}
