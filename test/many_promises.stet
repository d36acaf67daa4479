// Runs graphs with many promised links, in shapes that could make one step or another quadratic.
// The package checks each tree itself, so this is mostly about time.

import random
import steiner { Link, Site }
import ../tests/graphs { grid, random_sites, rings, star }
import ../tests/puzzles { Puzzle }
import ../tests/timed { Limits, timed_choice, timed_plan }

const side = 300
const size = side * side

fn try_promises(name: Str, links: [Link<Int>], sites: [Site<Int>]) {
  puzzle = Puzzle { node_count: size, links, targets: [0], sites }
  limits = Limits { cpu: 10s }
  for trees in [
    timed_plan(name, puzzle, limits).trees(),
    timed_choice("{name}, with sites", puzzle, limits).trees().map(one => one.tree),
  ] {
    kept = trees.sum(tree => tree.links.count(at => links[at].is_promised))
    if kept != links.count(one => one.is_promised) { panic("a promise was broken") }
  }
}

fn promising(links: [Link<Int>], is_chosen: fn(Link<Int>) -> Bool) -> List<Link<Int>> {
  links.map(one => Link { ..one, is_promised: is_chosen(one) })
}

fn main() {
  var rng = random.new(1)
  streets = grid(edit rng, size, side)
  homes = random_sites(edit rng, size, 10_000, 150)
  for count in [2, 1000] {
    scattered = Set.of(rng.sample(streets, count))
    try_promises("grid, {count} scattered", promising(streets, one => scattered.has(one)), homes)
  }

  rows = promising(streets, one => one.to == one.from + 1)
  try_promises("grid, every row", rows, homes)
  try_promises(
    "built grid, every row",
    rows.map(one => Link { ..one, is_built: not one.is_promised }),
    homes,
  )

  spokes = star(edit rng, size - 1, size - 1)
  try_promises("star, every spoke", promising(spokes, _ => true), homes)

  one_in_each = promising(rings(edit rng, size), one => one.from % 10 == 0)
  try_promises("9,000 separate rings, one in each", one_in_each, homes)
}
