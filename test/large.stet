// Runs graphs of about a million nodes, in shapes that could make one step or another quadratic.
// `connect` checks each tree itself, so this is mostly about time.

import random
import steiner { Link }

const side = 1000
const size = side * side

fn run(name: Str, links: [Link<Int>], targets: [Int], groups: Int, must_be_exact: Bool) {
  start = Clock.monotonic()
  trees = steiner.connect(size, links, targets).trees()
  cost = trees.sum(tree => tree.cost)
  Console.print("{name}: cost {cost} in {(Clock.monotonic() - start).ms()} ms")
  if trees.size != groups { panic("the number of groups is wrong") }
  if must_be_exact and not trees.all(tree => tree.is_exact) { panic("it should have been exact") }
}

fn link(edit rng: random.Rng, from: Int, to: Int) -> Link<Int> {
  Link { from, to, cost: 1 + rng.below(100) }
}

fn grid(edit rng: random.Rng, width: Int) -> List<Link<Int>> {
  var links = List<Link<Int>>()
  for node in 0..size {
    if (node + 1) % width != 0 { links.push(link(edit rng, node, node + 1)) }
    if node + width < size { links.push(link(edit rng, node, node + width)) }
  }

  links
}

fn scattered(edit rng: random.Rng, count: Int) -> List<Int> {
  List.filled_by(count, _ => rng.below(size))
}

fn main() {
  var rng = random.new(1)
  square = grid(edit rng, side)
  run("grid, 5 targets", square, scattered(edit rng, 5), 1, true)
  run(
    "grid, 10 targets in one corner",
    square,
    List.filled_by(10, _ => rng.below(20) * side + rng.below(20)),
    1,
    true,
  )
  run("grid, 100 targets", square, scattered(edit rng, 100), 1, false)
  run("grid, 10,000 targets", square, scattered(edit rng, 10_000), 1, false)
  run("grid, every node a target", square, List.filled_by(size, node => node), 1, true)

  run("ladder, a target at each end", grid(edit rng, 2), [0, size - 1], 1, true)
  run("strip, 50,000 targets", grid(edit rng, 4), scattered(edit rng, 50_000), 1, false)
  run("line, 1,000 targets", grid(edit rng, 1), scattered(edit rng, 1000), 1, true)

  star = List.filled_by(size, node => link(edit rng, 0, node))
  run("star, 100,000 targets", star, scattered(edit rng, 100_000), 1, true)

  rings = List.filled_by(size, node => link(edit rng, node, node - node % 10 + (node + 1) % 10))
  run("100,000 separate rings", rings, List.filled_by(size / 5, at => 5 * at), size / 10, true)

  tangle = grid(edit rng, 1) + List.filled_by(size, node => link(edit rng, node, rng.below(size)))
  run("random links, 5 targets", tangle, scattered(edit rng, 5), 1, true)
  run("random links, 1,000 targets", tangle, scattered(edit rng, 1000), 1, false)
}
