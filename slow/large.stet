// The graphs of a million nodes that take too long for test/large.stet. Run this after a change to
// the solvers: `stet build slow/large.stet -o tmp/large && tmp/large`.

import random
import ../tests/graphs { grid, random_link, random_nodes }
import ../tests/million { run, side, size }

fn main() {
  var rng = random.new(1)
  run(
    "grid, 10,000 targets",
    grid(edit rng, size, side),
    random_nodes(edit rng, size, 10_000),
    1,
    false,
  )
  run(
    "strip, 50,000 targets",
    grid(edit rng, size, 4),
    random_nodes(edit rng, size, 50_000),
    1,
    false,
  )

  tangle = grid(edit rng, size, 1)
    + List.filled_by(size, node => random_link(edit rng, node, rng.below(size)))
  run("random links, 5 targets", tangle, random_nodes(edit rng, size, 5), 1, true)
  run("random links, 1,000 targets", tangle, random_nodes(edit rng, size, 1000), 1, false)
}
