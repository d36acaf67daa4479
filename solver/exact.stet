// Dreyfus and Wagner's method, as Erickson, Monma and Veinott sped it up.
//
// One target is the root, and a set of the others is a bit mask. `table[set][node]` is the cost of
// the best tree that joins the set and the node. That tree either forks at the node into the trees
// of two smaller sets, or reaches it by an edge from a neighbor's tree. An entry that can't be part
// of the best whole tree may be left too high.

import ./instance { Edge, Instance, flags }
import ./paths { Network }

// This is more than any tree costs, and twice it still fits in an Int.
const no_tree = 1 << 61

// Searching a node or an arc takes about this many times as long as trying one fork.
const steps_per_visit = 12

// Whether `best_tree` would take no more than this many steps, of about a nanosecond each.
pub fn fits(instance: Instance, max_steps: Int) -> Bool {
  var forks = i128(instance.node_count)
  var visits = i128(instance.node_count + 2 * instance.edges.size) * steps_per_visit
  for _ in 1..instance.targets.size {
    (forks, visits) = (3 * forks, 2 * visits)
    if forks / 2 + visits > max_steps { return false }
  }

  true
}

pub fn best_tree(instance: Instance, network: Network) -> List<Edge> {
  // Tracing a tree back could go round in circles on free edges.
  require instance.edges.all(edge => edge.cost > 0)

  root = instance.targets[0]
  others = instance.targets[1..]
  var table: List<List<Int>> = [List.filled(network.node_count, 0)]
  for set in 1..1 << others.size {
    var row = cheapest_forks(table, set, network.node_count)
    if set.count_ones() == 1 { row[others[set.trailing_zeros()]] = 0 }
    var outside: List<Int> = [root]
    for bit, target in others {
      if (set >> bit) & 1 == 0 { outside.push(target) }
    }

    extend_by_paths(network, edit row, outside)
    table.push(row)
  }

  instance.tree_over(trace_back(table, network, root))
}

// Visits one side of each way to cut a set in two. It's always the side without the lowest member.
fn each_part(set: Int, visit: fn(Int)) {
  rest = set & (set - 1)
  var part = rest
  while part != 0 {
    visit(part)
    part = (part - 1) & rest
  }
}

fn cheapest_forks(table: [List<Int>], set: Int, node_count: Int) -> List<Int> {
  var row = List.filled(node_count, no_tree)
  each_part(set, part => lower_to_sums(edit row, table[part], table[set ^ part]))
  row
}

simd fn lower_to_sums(edit row: [Int], left: [Int], right: [Int]) {
  require left.size == row.size, right.size == row.size

  for node in 0..row.size { row[node] = min(row[node], left[node] + right[node]) }
}

// Lowers each of a set's entries to the cost of coming from a neighbor. It doesn't go beyond the
// cost of joining the set to a target outside it, since a dearer branch could be replaced by that
// one.
fn extend_by_paths(network: Network, edit row: [Int], outside: [Int]) {
  is_outside = flags(row.size, outside)
  var limit = outside.map(target => row[target]).min() else panic("the root is outside every set")

  // The search only has to start where it can improve on a neighbor, and that keeps its queue
  // short.
  var starts = List<Int>()
  for node, cost in row {
    if cost < limit and network.arcs_from(node).any(arc => cost + arc.cost < row[arc.to]) {
      starts.push(node)
    }
  }

  network.spread(edit row, starts, (_, to, through) => {
    if through > limit { return false }
    if is_outside[to] { limit = through }
    true
  })
}

// Returns the nodes of the best tree for the root and all the other targets.
fn trace_back(table: [List<Int>], network: Network, root: Int) -> List<Int> {
  var nodes = List<Int>(), pending: List<(Int, Int)> = [(table.size - 1, root)]
  while pending.pop() is some((set, node)) {
    nodes.push(node)
    cost = table[set][node]
    if cost == 0 { continue }
    if network.arcs_from(node).first_where(arc => table[set][arc.to] + arc.cost == cost)
        is some(arc) {
      pending.push((set, arc.to))
    } else {
      var fork: Int? = none
      each_part(set, part => if table[part][node] + table[set ^ part][node] == cost { fork = part })
      part = fork else panic("a cost comes from an edge or a fork")
      pending.extend([(part, node), (set ^ part, node)])
    }
  }

  nodes
}
