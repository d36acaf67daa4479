// Solves one instance: simplifies it, and chooses a method for what's left.

import ../checks/joining { cost_of, is_least }
import ./exact
import ./instance { Edge, Instance, total_cost }
import ./nearby { join_nearby }
import ./paths { Network }
import ./simplify { simplify }
import ./swap

// This many targets take 15 searches of the graph, which is about what the other methods need.
pub const always_exact_targets = 5

// How much work to spend on each group of targets.
pub data Options {
  // A group is always solved exactly if its targets and sites are on five nodes or fewer, or if its
  // links make no loop. Any other is solved exactly if that takes at most this many steps. A step
  // is a nanosecond or so, and every four steps may need a byte of memory.
  exact_steps: Size = 1_000_000_000,
  // Otherwise its tree gets at most this many rounds of swapping paths for cheaper ones. A round
  // takes about two searches of the graph.
  swap_rounds: Size = 20,
}

pub data Solution { edges: List<Edge>, is_exact: Bool }

// The tree has the `promised` edges, which have to be free, run between targets and make no loop.
pub fn solve(original: Instance, promised: [Edge], options: Options) -> Solution {
  claim if result.is_exact { is_least(original, cost_of(result.edges)) }
  claim result.is_exact or original.targets.size > always_exact_targets

  simplified = simplify(original)
  instance = simplified.instance
  network = Network(instance.node_count, instance.edges)
  if instance.targets.size > always_exact_targets
      and not exact.fits(instance, options.exact_steps) {
    tree = swap.improve(instance, network, join_nearby(instance, network), options.swap_rounds)
    edges = original.with_promised(promised, simplified.restore(original, tree))
    return Solution { edges, is_exact: false }
  }

  best = exact.best_tree(instance, network)
  edges = original.with_promised(promised, simplified.restore(original, best.edges))

  // The floor is proved, but tracing the tree back and restoring it aren't.
  if total_cost(edges) > simplified.original_floor(best.floor) {
    panic("the exact method's tree isn't the best")
  }

  Solution { edges, is_exact: true }
}
