// Solves one instance that has sites to choose among. It isn't simplified first, since what's
// obvious when every target is required may be wrong when a site can be left out.

import ../checks/moats
import ../checks/totals { Layout, Places, has_many_stops, hold_stops, is_laid, is_low_total }
import ./branches { extend, nodes_of, prune, total_of }
import ./exact
import ./exact_sites { stops_of, with_all }
import ./growth
import ./instance { Cost, Edge, Instance }
import ./loop_free
import ./paths { Network }
import ./simplify { keep_cheapest }
import ./solve { Options, Solution, always_exact_targets }
import ./swap

pub data Chosen { solution: Solution, total: Int }

// `bare` is the tree for the targets alone. The result's total is never above that one's.
// Both have the `promised` edges, which have to be free, run between targets and make no loop.
pub fn choose(
  instance: Instance,
  worth: [Cost],
  bare: [Edge],
  options: Options,
  promised: [Edge] = [],
) -> Chosen {
  claim is_low_total(instance, worth, result.total, result.solution.is_exact)
  claim result.solution.is_exact or has_many_stops(instance.targets, worth)

  // Several links between the same two nodes shouldn't use up the budget.
  var lean = copy instance
  keep_cheapest(edit lean.edges)
  prove every rival: Layout {
    if is_laid(instance, rival) { is_laid(lean, rival) }
  }

  all = with_all(lean, stops_of(lean, worth))
  has_no_loop = loop_free.applies_to(lean)
  if has_no_loop
      or all.targets.size <= always_exact_targets
      or exact.fits(all, options.exact_steps) {
    best = if has_no_loop {
      loop_free.best_tree(lean, worth)
    } else {
      exact_sites.best_tree(lean, Network(lean.node_count, lean.edges), worth)
    }

    edges = prune(lean, worth, all.with_promised(promised, best.edges))

    // The floor is proved, but tracing the tree back isn't.
    total = total_of(lean, worth, edges)
    if total > best.floor { panic("the exact method's total isn't the least") }
    return Chosen { solution: Solution { edges, is_exact: true }, total }
  }

  prove every places: Places {
    if hold_stops(places, instance.targets, worth) { all.targets.size <= places.nodes.size }
  } by {
    pigeonhole(all.targets, node => node, places.nodes)
  }

  network = Network(lean.node_count, lean.edges)
  grown = growth.grow(lean, worth)
  from_moats = improve(lean, network, worth, grown.tree, promised, options.swap_rounds)
  from_bare = extend(lean, network, worth, copy bare)
  is_bare_better = total_of(lean, worth, from_bare) < total_of(lean, worth, from_moats)
  edges = if is_bare_better { from_bare } else { from_moats }
  total = total_of(lean, worth, edges)
  if not moats.vouch_for(grown.moats, lean, worth, total) {
    panic("the solver's total may be more than twice the least")
  }

  Chosen { solution: Solution { edges, is_exact: false }, total }
}

// Returns a tree whose total is no higher, which has the promised edges, in which every branch
// pays, and which leaves out no node that's worth its path.
fn improve(
  instance: Instance,
  network: Network,
  worth: [Cost],
  rough: [Edge],
  promised: [Edge],
  swap_rounds: Int,
) -> List<Edge> {
  tree = extend(instance, network, worth, prune(instance, worth, rough))

  // The served sites count as targets while paths are swapped, so that none is dropped.
  served = nodes_of(instance, tree).filter(node => worth[node] > 0)
  fixed = Instance { ..instance, targets: Set.of(instance.targets + served).keys() }
  swapped = fixed.with_promised(promised, swap.improve(fixed, network, tree, swap_rounds))
  extend(instance, network, worth, prune(instance, worth, swapped))
}
