// Runs graphs of about a million nodes, in shapes that could make one step or another quadratic.
// `connect` checks each tree itself, so this is mostly about time. slow/large.stet has the shapes
// that take longest.

import random
import ../tests/million { grid, link, run, scattered, side, size }

fn main() {
  var rng = random.new(1)
  square = grid(edit rng, side)
  run("grid, 5 targets", square, scattered(edit rng, 5), 1, true)
  run(
    "grid, 10 targets in one corner",
    square,
    List.filled_by(10, _ => rng.below(20) * side + rng.below(20)),
    1,
    true,
  )
  run("grid, 100 targets", square, scattered(edit rng, 100), 1, false)
  run("grid, every node a target", square, List.filled_by(size, node => node), 1, true)

  run("ladder, a target at each end", grid(edit rng, 2), [0, size - 1], 1, true)
  run("line, 1,000 targets", grid(edit rng, 1), scattered(edit rng, 1000), 1, true)

  star = List.filled_by(size, node => link(edit rng, 0, node))
  run("star, 100,000 targets", star, scattered(edit rng, 100_000), 1, true)

  rings = List.filled_by(size, node => link(edit rng, node, node - node % 10 + (node + 1) % 10))
  run("100,000 separate rings", rings, List.filled_by(size / 5, at => 5 * at), size / 10, true)
}
