// Solves one instance: simplifies it, and chooses a method for what's left.

import ./exact
import ./instance { Edge, Instance }
import ./nearby { join_nearby }
import ./paths { Network }
import ./simplify { simplify }
import ./swap

// This many targets take 15 searches of the graph, which is about what the other methods need.
const always_exact_targets = 5

// How much work to spend on each group of targets.
pub data Options {
  // A group of more than five targets is solved exactly if that takes at most this many steps. A
  // step is a nanosecond or so, and every four steps may need a byte of memory.
  exact_steps: Size = 1_000_000_000,
  // Otherwise its tree gets at most this many rounds of swapping paths for cheaper ones. A round
  // takes about two searches of the graph.
  swap_rounds: Size = 20,
}

pub data Solution { edges: List<Edge>, is_exact: Bool }

pub fn solve(original: Instance, options: Options) -> Solution {
  simplified = simplify(original)
  instance = simplified.instance
  network = Network(instance.node_count, instance.edges)
  is_exact =
    instance.targets.size <= always_exact_targets or exact.fits(instance, options.exact_steps)
  tree = if is_exact {
    exact.best_tree(instance, network).edges
  } else {
    swap.improve(instance, network, join_nearby(instance, network), options.swap_rounds)
  }

  Solution { edges: simplified.restore(original, tree), is_exact }
}
