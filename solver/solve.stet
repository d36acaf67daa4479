// Solves one instance: simplifies it, and chooses a method for what's left.

import ./instance { Edge, Instance }
import ./nearby { join_nearby }
import ./paths { Network }
import ./simplify { simplify }

pub data Solution { edges: List<Edge>, is_exact: Bool }

pub fn solve(original: Instance) -> Solution {
  simplified = simplify(original)
  instance = simplified.instance
  tree = join_nearby(instance, Network(instance.node_count, instance.edges))
  Solution { edges: simplified.restore(original, tree), is_exact: instance.targets.size == 1 }
}
