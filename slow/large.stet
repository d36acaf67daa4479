// The graphs of a million nodes that take too long for test/large.stet. Run this after a change to
// the solvers: `stet build slow/large.stet -o tmp/large && tmp/large`.

import random
import ../tests/million { grid, link, run, scattered, side, size }

fn main() {
  var rng = random.new(1)
  run("grid, 10,000 targets", grid(edit rng, side), scattered(edit rng, 10_000), 1, false)
  run("strip, 50,000 targets", grid(edit rng, 4), scattered(edit rng, 50_000), 1, false)

  tangle = grid(edit rng, 1) + List.filled_by(size, node => link(edit rng, node, rng.below(size)))
  run("random links, 5 targets", tangle, scattered(edit rng, 5), 1, true)
  run("random links, 1,000 targets", tangle, scattered(edit rng, 1000), 1, false)
}
