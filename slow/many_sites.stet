// Sites in a graph of a million nodes. Run this after a change to the solvers:
// `stet build slow/many_sites.stet -o tmp/many_sites && tmp/many_sites`.

import random
import steiner { Site }
import ../tests/graphs { grid, random_nodes }
import ../tests/million { side, size }

fn main() {
  var rng = random.new(1)
  links = grid(edit rng, size, side)
  for (count, most) in [(4, 100_000), (100_000, 200)] {
    sites =
      random_nodes(edit rng, size, count).map(node => Site<Int> { node, worth: rng.below(most) })
    start = Clock.monotonic()
    one = steiner.choose(size, links, [size / 2], sites).trees()[0]
    Console.print("{count} sites: total {one.total} in {(Clock.monotonic() - start).ms()} ms")
  }
}
