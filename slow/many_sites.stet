// Sites in a graph of a million nodes. Run this after a change to the solvers:
// `stet build slow/many_sites.stet -o tmp/many_sites && tmp/many_sites`.

import random
import steiner { Site }
import ../tests/graphs { grid }
import ../tests/million { limits, scattered, side, size }
import ../tests/puzzles { Puzzle }
import ../tests/timed { timed_choice }

fn main() {
  var rng = random.new(1)
  links = grid(edit rng, size, side)
  for (count, most) in [(4, 100_000), (100_000, 200)] {
    sites = scattered(edit rng, count).map(node => Site<Int> { node, worth: rng.below(most) })
    puzzle = Puzzle { node_count: size, links: copy links, targets: [size / 2], sites }
    _ = timed_choice("{count} sites", puzzle, limits)
  }
}
