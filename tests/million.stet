// What the scripts with graphs of a million nodes have in common.

import random
import steiner { Link }
import ./graphs { random_nodes }
import ./puzzles { Puzzle }
import ./timed { Limits, timed_plan }

pub const side = 1000
pub const size = side * side

pub const limits = Limits { cpu: 2m, memory: 1_500_000_000 }

pub fn scattered(edit rng: random.Rng, count: Int) -> List<Int> {
  random_nodes(edit rng, size, count)
}

// Panics unless `connect` gives this many trees.
pub fn try_connect(
  name: Str,
  take links: List<Link<Int>>,
  take targets: List<Int>,
  groups: Int,
  must_be_exact: Bool,
) {
  trees = timed_plan(name, Puzzle { node_count: size, links, targets }, limits).trees()
  if trees.size != groups { panic("the number of groups is wrong") }
  if must_be_exact and not trees.all(tree => tree.is_exact) { panic("it should have been exact") }
}
