// Solves one instance that has sites to choose among. It isn't simplified first, since what's
// obvious when every target is required may be wrong when a site can be left out.

import ../checks/moats
import ../checks/totals {
  Layout, Places, has_many_stops, hold_stops, is_laid, is_low_total, is_near_least_total,
}
import ./branches { extend, nodes_of, prune, total_of }
import ./exact
import ./exact_sites { stops_of, with_stops_as_targets }
import ./growth
import ./instance { Cost, Edge, Instance }
import ./loop_free
import ./paths { Network }
import ./simplify { keep_cheapest }
import ./solve { Options, Solution, always_exact_targets }
import ./swap

pub data Chosen { solution: Solution, total: Int }

// Picks one of three methods. `bare` is the tree for the targets alone, and the result's total is
// never above that one's. Both have the `promised` edges, which have to be free, run between
// targets and make no loop.
pub fn choose(
  original: Instance,
  promised: [Edge],
  worth: [Cost],
  bare: [Edge],
  options: Options,
) -> Chosen {
  claim is_low_total(original, worth, result.total, result.solution.is_exact)
  claim result.solution.is_exact or has_many_stops(original.targets, worth)

  // Several links between the same two nodes shouldn't count as a loop, or use up the budget.
  var instance = copy original
  keep_cheapest(edit instance.edges)

  // Every rival can still be laid, so a bound for these edges holds for the original ones.
  prove every rival: Layout {
    if is_laid(original, rival) { is_laid(instance, rival) }
  }

  stops_as_targets = with_stops_as_targets(instance, stops_of(instance, worth))
  if loop_free.applies_to(instance) {
    best = loop_free.best_tree(instance, worth)
    return finish_exact(instance, stops_as_targets, promised, worth, best)
  }

  network = Network(instance.node_count, instance.edges)
  if stops_as_targets.targets.size <= always_exact_targets
      or exact.fits(stops_as_targets, options.exact_steps) {
    best = exact_sites.best_tree(instance, network, worth)
    return finish_exact(instance, stops_as_targets, promised, worth, best)
  }

  prove every places: Places {
    if hold_stops(places, original.targets, worth) {
      stops_as_targets.targets.size <= places.nodes.size
    }
  } by {
    pigeonhole(stops_as_targets.targets, node => node, places.nodes)
  }

  approximate(instance, network, promised, worth, bare, options.swap_rounds)
}

// Swaps the promised edges into an exact method's tree. The sites count as targets for that, so
// that none is dropped as a dead end.
fn finish_exact(
  instance: Instance,
  stops_as_targets: Instance,
  promised: [Edge],
  worth: [Cost],
  best: exact.Best,
) -> Chosen {
  claim result.solution.is_exact and result.total <= best.floor

  edges = prune(instance, worth, stops_as_targets.with_promised(promised, best.edges))

  // The floor is proved, but tracing the tree back isn't.
  total = total_of(instance, worth, edges)
  if total > best.floor { panic("the exact method's total isn't the least") }
  Chosen { solution: Solution { edges, is_exact: true }, total }
}

// Improves both the tree that the moats grow and the bare one, and returns the better.
fn approximate(
  instance: Instance,
  network: Network,
  promised: [Edge],
  worth: [Cost],
  bare: [Edge],
  swap_rounds: Int,
) -> Chosen {
  claim not result.solution.is_exact and is_near_least_total(instance, worth, result.total)

  grown = growth.grow(instance, worth)
  from_moats = improve(instance, network, promised, worth, grown.tree, swap_rounds)
  from_bare = extend(instance, network, worth, copy bare)
  is_bare_better = total_of(instance, worth, from_bare) < total_of(instance, worth, from_moats)
  edges = if is_bare_better { from_bare } else { from_moats }
  total = total_of(instance, worth, edges)
  if not moats.vouch_for(grown.moats, instance, worth, total) {
    panic("the solver's total may be more than twice the least")
  }

  Chosen { solution: Solution { edges, is_exact: false }, total }
}

// Returns a tree whose total is no higher, which has the promised edges, in which every branch
// pays, and which leaves out no node that's worth its path.
fn improve(
  instance: Instance,
  network: Network,
  promised: [Edge],
  worth: [Cost],
  rough: [Edge],
  swap_rounds: Int,
) -> List<Edge> {
  tree = extend(instance, network, worth, prune(instance, worth, rough))

  // The served sites count as targets while paths are swapped, so that none is dropped.
  served = nodes_of(instance, tree).filter(node => worth[node] > 0)
  fixed = Instance { ..instance, targets: Set.of(instance.targets + served).keys() }
  swapped = fixed.with_promised(promised, swap.improve(fixed, network, tree, swap_rounds))
  extend(instance, network, worth, prune(instance, worth, swapped))
}
