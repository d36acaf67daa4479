// Runs graphs with many promised links, in shapes that could make one step or another quadratic.
// The package checks each tree itself, so this is mostly about time.

import random
import steiner { Link, Site, Tree }
import ../tests/graphs { grid, random_sites, rings, star }

const side = 300
const size = side * side

fn report(name: Str, links: [Link<Int>], trees: [Tree<Int>], took: Duration) {
  Console.print("{name}: cost {trees.sum(tree => tree.cost)} in {took.ms()} ms")
  kept = trees.sum(tree => tree.links.count(at => links[at].is_promised))
  if kept != links.count(one => one.is_promised) { panic("a promise was broken") }
  if took > 30s { panic("it should have taken seconds") }
}

fn run(name: Str, links: [Link<Int>], sites: [Site<Int>]) {
  start = Clock.monotonic()
  plan = steiner.connect(size, links, [0])
  middle = Clock.monotonic()
  report(name, links, plan.trees(), middle - start)

  trees = steiner.choose(size, links, [0], sites).trees().map(one => one.tree)
  report("{name}, with sites", links, trees, Clock.monotonic() - middle)
}

fn promising(links: [Link<Int>], is_chosen: fn(Link<Int>) -> Bool) -> List<Link<Int>> {
  links.map(one => Link { ..one, is_promised: is_chosen(one) })
}

fn main() {
  var rng = random.new(1)
  streets = grid(edit rng, size, side)
  homes = random_sites(edit rng, size, 10_000, 150)
  for count in [2, 1000] {
    scattered = Set.of(rng.sample(streets, count))
    run("grid, {count} scattered", promising(streets, one => scattered.has(one)), homes)
  }

  rows = promising(streets, one => one.to == one.from + 1)
  run("grid, every row", rows, homes)
  run(
    "built grid, every row",
    rows.map(one => Link { ..one, is_built: not one.is_promised }),
    homes,
  )

  spokes = star(edit rng, size - 1, size - 1)
  run("star, every spoke", promising(spokes, _ => true), homes)

  one_in_each = promising(rings(edit rng, size), one => one.from % 10 == 0)
  run("9,000 separate rings, one in each", one_in_each, homes)
}
