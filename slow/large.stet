// The graphs of a million nodes that take too long for test/large.stet. Run this after a change to
// the solvers: `stet build slow/large.stet -o tmp/large && tmp/large`.

import random
import ../tests/graphs { grid, random_link }
import ../tests/million { scattered, side, size, try_connect }

fn main() {
  var rng = random.new(1)
  try_connect(
    "grid, 10,000 targets",
    grid(edit rng, size, side),
    scattered(edit rng, 10_000),
    1,
    false,
  )
  try_connect(
    "strip, 50,000 targets",
    grid(edit rng, size, 4),
    scattered(edit rng, 50_000),
    1,
    false,
  )

  tangle = grid(edit rng, size, 1)
    + List.filled_by(size, node => random_link(edit rng, node, rng.below(size)))
  try_connect("random links, 5 targets", tangle, scattered(edit rng, 5), 1, true)
  try_connect("random links, 1,000 targets", tangle, scattered(edit rng, 1000), 1, false)
}
