// Graphs of a million nodes, for test/large.stet and slow/large.stet.

import random
import steiner { Link }

pub const side = 1000
pub const size = side * side

pub fn run(name: Str, links: [Link<Int>], targets: [Int], groups: Int, must_be_exact: Bool) {
  start = Clock.monotonic()
  trees = steiner.connect(size, links, targets).trees()
  cost = trees.sum(tree => tree.cost)
  Console.print("{name}: cost {cost} in {(Clock.monotonic() - start).ms()} ms")
  if trees.size != groups { panic("the number of groups is wrong") }
  if must_be_exact and not trees.all(tree => tree.is_exact) { panic("it should have been exact") }
}

pub fn link(edit rng: random.Rng, from: Int, to: Int) -> Link<Int> {
  Link { from, to, cost: 1 + rng.below(100) }
}

pub fn grid(edit rng: random.Rng, width: Int) -> List<Link<Int>> {
  var links = List<Link<Int>>()
  for node in 0..size {
    if (node + 1) % width != 0 { links.push(link(edit rng, node, node + 1)) }
    if node + width < size { links.push(link(edit rng, node, node + width)) }
  }

  links
}

pub fn scattered(edit rng: random.Rng, count: Int) -> List<Int> {
  List.filled_by(count, _ => rng.below(size))
}
