// A tree and its total, as the proofs about sites see them. None of this is compiled.

import ../solver/instance { Instance }
import ./joining { has_way }

// Step i leads from `nodes[parents[i]]` to `nodes[i + 1]`, and costs `costs[i]`. Nodes may repeat.
pub spec data Layout { nodes: [Int], parents: [Int], costs: [Int] }

pub spec fn is_laid(instance: Instance, rival: Layout) -> Bool {
  rival.nodes.size == rival.costs.size + 1
    and rival.parents.size == rival.costs.size
    and (every node in rival.nodes { 0 <= node < instance.node_count })
    and (every target in instance.targets { rival.nodes.has(target) })
    and every i in 0..rival.costs.size {
      0 <= rival.parents[i] <= i
        and rival.costs[i] >= 0
        and has_way(
          instance.edges,
          rival.nodes[rival.parents[i]],
          rival.nodes[i + 1],
          rival.costs[i],
        )
    }
}

// The sum of the first `count` values, less those at the chosen positions.
pub spec fn missed(values: [Int], chosen: [Int], count: Int) -> Int {
  if count <= 0 { return 0 }
  missed(values, chosen, count - 1)
    + if chosen.has(count - 1) { 0 } else { values.get(count - 1) else 0 }
}

pub proof fn misses_a_change(before: [Int], after: [Int], at: Int, chosen: [Int], count: Int) {
  require 0 <= at < before.size, after.size == before.size
  require every other in 0..before.size { other == at or after[other] == before[other] }
  claim missed(after, chosen, count)
    == missed(before, chosen, count)
      + if at < count and not chosen.has(at) { after[at] - before[at] } else { 0 }

  if count > 0 { misses_a_change(before, after, at, chosen, count - 1) }
}

pub spec fn total_for(rival: Layout, worth: [Int]) -> Int {
  rival.costs.sum() + missed(worth, rival.nodes, worth.size)
}

// No tree that has the targets is below this total.
pub spec fn is_least_total(instance: Instance, worth: [Int], total: Int) -> Bool {
  every rival: Layout {
    if is_laid(instance, rival) { total <= total_for(rival, worth) }
  }
}

// No tree that has the targets is below half of this total.
pub spec fn is_near_least_total(instance: Instance, worth: [Int], total: Int) -> Bool {
  every rival: Layout {
    if is_laid(instance, rival) { total <= 2 * total_for(rival, worth) }
  }
}

pub spec fn is_low_total(instance: Instance, worth: [Int], total: Int, is_exact: Bool) -> Bool {
  if is_exact {
    is_least_total(instance, worth, total)
  } else {
    is_near_least_total(instance, worth, total)
  }
}

pub spec data Places { nodes: [Int] }

pub spec fn hold_stops(places: Places, targets: [Int], worth: [Int]) -> Bool {
  (every target in targets { places.nodes.has(target) })
    and every node in 0..worth.size { worth[node] == 0 or places.nodes.has(node) }
}

// More than five nodes are targets or are worth something.
pub spec fn has_many_stops(targets: [Int], worth: [Int]) -> Bool {
  every places: Places {
    if hold_stops(places, targets, worth) { places.nodes.size > 5 }
  }
}
