// Calls `connect` on a graph of a million nodes, for test/large.stet and slow/large.stet.

import steiner { Link }

pub const side = 1000
pub const size = side * side

pub fn run(name: Str, links: [Link<Int>], targets: [Int], groups: Int, must_be_exact: Bool) {
  start = Clock.monotonic()
  trees = steiner.connect(size, links, targets).trees()
  cost = trees.sum(tree => tree.cost)
  Console.print("{name}: cost {cost} in {(Clock.monotonic() - start).ms()} ms")
  if trees.size != groups { panic("the number of groups is wrong") }
  if must_be_exact and not trees.all(tree => tree.is_exact) { panic("it should have been exact") }
}
