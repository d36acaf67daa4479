// Runs graphs of about a million nodes, in shapes that could make one step or another quadratic.
// `connect` checks each tree itself, so this is mostly about time. slow/large.stet has the shapes
// that take longest.

import random
import ../tests/graphs { grid, rings, star }
import ../tests/million { scattered, side, size, try_connect }

fn main() {
  var rng = random.new(1)
  square = grid(edit rng, size, side)
  try_connect("grid, 5 targets", square, scattered(edit rng, 5), 1, true)
  try_connect(
    "grid, 10 targets in one corner",
    square,
    List.filled_by(10, _ => rng.below(20) * side + rng.below(20)),
    1,
    true,
  )
  try_connect("grid, 100 targets", square, scattered(edit rng, 100), 1, false)
  try_connect("grid, every node a target", square, List.filled_by(size, node => node), 1, true)

  try_connect("ladder, a target at each end", grid(edit rng, size, 2), [0, size - 1], 1, true)
  try_connect("line, 1,000 targets", grid(edit rng, size, 1), scattered(edit rng, 1000), 1, true)

  try_connect(
    "star, 100,000 targets",
    star(edit rng, 0, size),
    scattered(edit rng, 100_000),
    1,
    true,
  )

  two_in_each = List.filled_by(size / 5, at => 5 * at)
  try_connect("100,000 separate rings", rings(edit rng, size), two_in_each, size / 10, true)
}
