// The method of exact.stet, for a tree that may leave sites out.
//
// A stop is a node other than the first target that's a target or is worth something, and a set of
// stops is a bit mask. `table[set][node]` is the least total of a tree that has the node, counting
// just the stops in the set. Only a single stop's row has to allow for leaving it out, since the
// others are sums of those. The searches can't stop early as exact.stet's do, because a stop
// outside the set may not be in the tree.

part proofs/site_table

import ../checks/joining { has_way }
import ../checks/totals { Layout, is_laid, is_least_total, missed, total_for }
import ../common/lookups { flags }
import ./branches { prune }
import ./exact { cheapest_forks, entry, fork_at, fork_cost, is_tried, only }
import ./instance { Cost, Edge, Instance }
import ./paths { Network }

// The stops, in ascending order.
pub fn stops_of(instance: Instance, worth: [Cost]) -> List<Int> {
  require worth.size == instance.node_count
  claim are_stops(result, instance.node_count) and result.all_distinct(stop => stop)
  claim every stop in result {
    stop != instance.targets[0] and (instance.targets.has(stop) or worth[stop] > 0)
  }

  is_target = flags(instance.node_count, instance.targets)
  var stops = List<Int>()
  for node in 0..instance.node_count {
    invariant are_stops(stops, node) and stops.all_distinct(stop => stop)

    if node != instance.targets[0] and (is_target[node] or worth[node] > 0) { stops.push(node) }
  }

  stops
}

// The instance in which every stop is a target, which takes as much work to solve.
pub fn with_stops_as_targets(instance: Instance, stops: [Int]) -> Instance {
  Instance { ..instance, targets: [instance.targets[0]] + stops }
}

// Returns a tree with the least total, in which every branch pays.
pub fn best_tree(instance: Instance, network: Network, worth: [Cost]) -> exact.Best {
  require worth.size == instance.node_count
  claim is_least_total(instance, worth, result.floor)

  stops = stops_of(instance, worth)
  var table: List<List<Int>> = [List.filled(instance.node_count, 0)]
  for set in 1..1 << stops.size {
    invariant table.size == set and is_low(instance, worth, stops, table)

    table.push(next_row(instance, network, worth, stops, table))
  }

  root = instance.targets[0]
  proof last_row_is_least(instance, worth, stops, table, root)
  tree = with_stops_as_targets(instance, stops)
    .tree_over(trace_back(instance, network, worth, stops, table))
  exact.Best { edges: prune(instance, worth, tree), floor: table[table.size - 1][root] }
}

fn next_row(
  instance: Instance,
  network: Network,
  worth: [Cost],
  stops: [Int],
  table: [List<Int>],
) -> List<Int> {
  proved require table.size > 0, every row in table { row.size == instance.node_count }
  claim result.size == instance.node_count and is_low_row(instance, worth, stops, table, result)

  starts = starts_of_next(instance, worth, stops, table)
  var row = starts
  _ = lower_by_paths(network, edit row)

  // The search isn't proved, so its answer is checked.
  if not is_settled(instance.edges, starts, row) { panic("a search ended too soon") }
  row
}

// Whether no entry is above its start or a neighbor's offer.
fn is_settled(edges: [Edge], starts: [Int], row: [Int]) -> Bool {
  claim if result {
    rises_slowly(edges, row) and every node in 0..row.size { row[node] <= starts[node] }
  }

  for node, total in row {
    if total > starts[node] { return false }
  }

  edges.all(edge => (row[edge.a] - row[edge.b]).abs() <= edge.cost)
}

// The next row's entries for the trees that fork at their node, or are that node alone.
fn starts_of_next(
  instance: Instance,
  worth: [Cost],
  stops: [Int],
  table: [List<Int>],
) -> List<Int> {
  proved require table.size > 0, every row in table { row.size == instance.node_count }
  claim is_below_starts(instance, worth, stops, table, result)

  for bit, stop in stops {
    if table.size != 1 << bit { continue }
    proof has_one_stop(table.size, bit)
    if_left_out = if instance.targets.has(stop) { exact.no_tree } else { Int(worth[stop]) }
    var starts = List.filled(instance.node_count, if_left_out)
    starts[stop] = 0
    return starts
  }

  cheapest_forks(table, table.size, instance.node_count)
}

// Lowers each entry to the cost of coming from a neighbor, and returns those neighbors. An entry
// that isn't lowered has its own node.
fn lower_by_paths(network: Network, edit row: [Int]) -> List<Int> {
  var toward = List.filled_by(row.size, node => node)
  starts =
    toward.filter(node => network.arcs_from(node).any(arc => row[node] + arc.cost < row[arc.to]))
  network.spread(edit row, starts, (from, to, _) => {
    toward[to] = from
    true
  })

  toward
}

// Returns the nodes of the best tree. The entries alone could lead round in circles on free edges,
// so the few rows that the tree uses are searched again.
fn trace_back(
  instance: Instance,
  network: Network,
  worth: [Cost],
  stops: [Int],
  table: [List<Int>],
) -> List<Int> {
  proved require every row in table { row.size == instance.node_count }

  var nodes: List<Int> = [instance.targets[0]]
  var pending: List<(Int, Int)> = [(table.size - 1, instance.targets[0])]
  while pending.pop() is some((set, top)) {
    if set == 0 { continue }
    var row = starts_of_next(instance, worth, stops, table[..set]), node = top
    toward = lower_by_paths(network, edit row)
    while toward[node] != node {
      node = toward[node]
      nodes.push(node)
    }

    if set & (set - 1) != 0 {
      part = fork_at(table, set, node)
      pending.extend([(part, node), (set ^ part, node)])
    }
  }

  nodes
}
