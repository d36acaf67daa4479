// Runs graphs of about a million nodes, in shapes that could make one step or another quadratic.
// `connect` checks each tree itself, so this is mostly about time. slow/large.stet has the shapes
// that take longest.

import random
import ../tests/graphs { grid, random_nodes, rings, star }
import ../tests/million { run, side, size }

fn main() {
  var rng = random.new(1)
  square = grid(edit rng, size, side)
  run("grid, 5 targets", square, random_nodes(edit rng, size, 5), 1, true)
  run(
    "grid, 10 targets in one corner",
    square,
    List.filled_by(10, _ => rng.below(20) * side + rng.below(20)),
    1,
    true,
  )
  run("grid, 100 targets", square, random_nodes(edit rng, size, 100), 1, false)
  run("grid, every node a target", square, List.filled_by(size, node => node), 1, true)

  run("ladder, a target at each end", grid(edit rng, size, 2), [0, size - 1], 1, true)
  run("line, 1,000 targets", grid(edit rng, size, 1), random_nodes(edit rng, size, 1000), 1, true)

  run(
    "star, 100,000 targets",
    star(edit rng, 0, size),
    random_nodes(edit rng, size, 100_000),
    1,
    true,
  )

  two_in_each = List.filled_by(size / 5, at => 5 * at)
  run("100,000 separate rings", rings(edit rng, size), two_in_each, size / 10, true)
}
