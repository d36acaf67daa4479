// The optimum of a graph that's too large to try every set of links. These are the textbook's
// methods, with nothing simplified or cut short, and they share no code with the package.

import steiner { Link }

// This is more than any tree costs, and twice it still fits in an Int.
pub const no_way = 1 << 61

// The least cost of joining the targets, which have to be distinct and connected. The work doubles
// or trebles with each target, or else with each other node, whichever there are fewer of.
pub fn optimum(node_count: Int, links: [Link<Int>], targets: [Int]) -> Int {
  if targets.size <= reachable_others(all_distances(node_count, links), targets).size {
    by_sets_of_targets(node_count, links, targets)
  } else {
    by_sets_of_others(node_count, links, targets)
  }
}

// The caller's own targets, and then the ends of the promised links.
pub fn with_ends(links: [Link<Int>], targets: [Int]) -> List<Int> {
  targets + links.filter(link => link.is_promised).flat_map(link => [link.from, link.to])
}

// The same, among the trees that have the promised links whose ends are targets. Those
// have to be paid for anyway, and are then as good as built.
pub fn promised_optimum(node_count: Int, links: [Link<Int>], targets: [Int]) -> Int {
  owed = links.filter(link => link.is_promised and not link.is_built and targets.has(link.from))
  paid = links.map(link => Link { ..link, is_built: link.is_built or link.is_promised })
  owed.sum(link => link.cost) + optimum(node_count, paid, targets)
}

// Dreyfus and Wagner's recurrence. `best[set][node]` joins a set of targets and one more node.
pub fn by_sets_of_targets(node_count: Int, links: [Link<Int>], targets: [Int]) -> Int {
  distance = all_distances(node_count, links)
  var best = List.filled(1 << targets.size, List.filled(node_count, no_way))
  for bit, target in targets { best[1 << bit] = distance[target] }

  for set in 1..best.size {
    for fork in 0..node_count {
      var cost = no_way, part = (set - 1) & set
      while part > 0 {
        cost = min(cost, best[part][fork] + best[set - part][fork])
        part = (part - 1) & set
      }

      for node in 0..node_count {
        best[set][node] = min(best[set][node], cost + distance[fork][node])
      }
    }
  }

  best[best.size - 1][targets[0]]
}

// The best tree is the cheapest spanning tree of the targets and some set of the other nodes.
pub fn by_sets_of_others(node_count: Int, links: [Link<Int>], targets: [Int]) -> Int {
  distance = all_distances(node_count, links)
  others = reachable_others(distance, targets)
  var least = no_way
  for set in 0..1 << others.size {
    var nodes = copy targets
    for bit, node in others {
      if (set >> bit) & 1 == 1 { nodes.push(node) }
    }

    least = min(least, spanning_cost(distance, nodes))
  }

  least
}

fn reachable_others(distance: [List<Int>], targets: [Int]) -> List<Int> {
  List
    .filled_by(distance.size, node => node)
    .filter(node => distance[targets[0]][node] < no_way and not targets.has(node))
}

// Prim's algorithm. Each node that's waiting has its distance from the tree.
fn spanning_cost(distance: [List<Int>], nodes: [Int]) -> Int {
  var waiting = nodes.map(node => (distance[nodes[0]][node], node)), cost = 0
  while waiting.find_min_by(entry => entry.0) is some(nearest) {
    (gap, added) = waiting.swap_remove(nearest)
    cost = min(no_way, cost + gap)
    for edit entry in waiting { entry.0 = min(entry.0, distance[added][entry.1]) }
  }

  cost
}

// Floyd and Warshall's algorithm.
pub fn all_distances(node_count: Int, links: [Link<Int>]) -> List<List<Int>> {
  var distance = List.filled(node_count, List.filled(node_count, no_way))
  for node in 0..node_count { distance[node][node] = 0 }
  for Link { from, to, cost, is_built, is_promised: _ } in links {
    distance[from][to] = min(distance[from][to], if is_built { 0 } else { cost })
    distance[to][from] = distance[from][to]
  }

  for via in 0..node_count {
    for a in 0..node_count {
      for b in 0..node_count {
        distance[a][b] = min(distance[a][b], distance[a][via] + distance[via][b])
      }
    }
  }

  distance
}
