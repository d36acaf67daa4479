// Runs graphs with many promised links, in shapes that could make one step or another quadratic.
// The package checks each tree itself, so this is mostly about time.

import random
import steiner { Link, Site, Tree }
import ../tests/million { link }

const side = 300
const size = side * side

fn report(name: Str, links: [Link<Int>], trees: [Tree<Int>], took: Duration) {
  Console.print("{name}: cost {trees.sum(tree => tree.cost)} in {took.ms()} ms")
  kept = trees.sum(tree => tree.links.count(at => links[at].is_promised))
  if kept != links.count(one => one.is_promised) { panic("a promise was broken") }
  if took > 30s { panic("it should have taken seconds") }
}

fn run(name: Str, links: [Link<Int>], sites: [Site<Int>]) {
  start = Clock.monotonic()
  plan = steiner.connect(size, links, [0])
  middle = Clock.monotonic()
  report(name, links, plan.trees(), middle - start)

  trees = steiner.choose(size, links, [0], sites).trees().map(one => one.tree)
  report("{name}, with sites", links, trees, Clock.monotonic() - middle)
}

fn promising(links: [Link<Int>], is_chosen: fn(Link<Int>) -> Bool) -> List<Link<Int>> {
  links.map(one => Link { ..one, is_promised: is_chosen(one) })
}

fn main() {
  var rng = random.new(1), streets = List<Link<Int>>()
  for node in 0..size {
    if (node + 1) % side != 0 { streets.push(link(edit rng, node, node + 1)) }
    if node + side < size { streets.push(link(edit rng, node, node + side)) }
  }

  homes = List.filled_by(10_000, _ => Site<Int> { node: rng.below(size), worth: rng.below(150) })
  for count in [2, 1000] {
    scattered = Set.of(rng.sample(streets, count))
    run("grid, {count} scattered", promising(streets, one => scattered.has(one)), homes)
  }

  rows = promising(streets, one => one.to == one.from + 1)
  run("grid, every row", rows, homes)
  run(
    "built grid, every row",
    rows.map(one => Link { ..one, is_built: not one.is_promised }),
    homes,
  )

  star = List.filled_by(size - 1, node => link(edit rng, size - 1, node))
  run("star, every spoke", promising(star, _ => true), homes)

  rings = List.filled_by(size, node => link(edit rng, node, node - node % 10 + (node + 1) % 10))
  run("9,000 separate rings, one in each", promising(rings, one => one.from % 10 == 0), homes)
}
