// Runs graphs with many sites, in shapes that could make one step or another quadratic. `choose`
// checks each tree itself, so this is mostly about time.

import random
import steiner { Link, Site }
import ../tests/graphs { grid, random_nodes, random_sites, rings, star }
import ../tests/puzzles { Puzzle }
import ../tests/timed { Limits, timed_choice }

const size = 90_000

fn try_choose(name: Str, links: [Link<Int>], targets: [Int], sites: [Site<Int>]) {
  puzzle = Puzzle { node_count: size, links, targets, sites }
  _ = timed_choice(name, puzzle, Limits { cpu: 20s })
}

// A graph with no loop has a method of its own, so one more link is needed to reach the others.
fn try_with_loop_too(name: Str, links: [Link<Int>], targets: [Int], sites: [Site<Int>]) {
  try_choose(name, links, targets, sites)
  try_choose(
    "{name}, with a loop",
    links + [Link { from: 1, to: 3, cost: 10_000_000 }],
    targets,
    sites,
  )
}

// The sites are on every other node of a street, and each pays once the one before is joined. Each
// also brings the tree a little nearer to a large district, which has nothing to offer.
fn try_street_past_district(district: [Link<Int>]) {
  end = 20_000
  var links = district.filter(one => one.from > end), sites = List<Site<Int>>()
  for node in 0..end by 2 {
    links.push(Link { from: node, to: node + 1, cost: 1_000_000 })
    links.push(Link { from: node + 1, to: node + 2, cost: 1 })
    links.push(Link { from: node, to: size - 1, cost: 800_000 - node })
    sites.push(Site { node: node + 2, worth: 1_000_002 })
  }

  try_choose("street past a district", links, [0], sites)
}

fn main() {
  var rng = random.new(1)
  streets = grid(edit rng, size, 300)
  for most in [50, 120, 200, 1_000_000] {
    try_choose(
      "grid, 10,000 sites worth up to {most}",
      streets,
      [size / 2 + 150],
      random_sites(edit rng, size, 10_000, most),
    )
  }

  targets = random_nodes(edit rng, size, 1000)
  try_choose("grid, 1,000 targets too", streets, targets, random_sites(edit rng, size, 10_000, 150))
  try_choose("grid, 4 sites", streets, [0], random_sites(edit rng, size, 4, 20_000))
  try_choose(
    "level grid",
    streets.map(one => Link { ..one, cost: 1 }),
    [0],
    random_sites(edit rng, size, 10_000, 6),
  )

  fine = streets.map(one => Link { ..one, cost: rng.below(1 << 40) })
  try_choose("grid with large costs", fine, [0], random_sites(edit rng, size, 10_000, 1 << 41))
  try_street_past_district(streets)
  try_with_loop_too("line", grid(edit rng, size, 1), [0], random_sites(edit rng, size, size, 120))

  try_with_loop_too("star", star(edit rng, 0, size), [1], random_sites(edit rng, size, size, 100))

  // The hub's cluster runs out of funds, and is set going again by each site in turn.
  spokes = List.filled_by(size, node => Link<Int> { from: 0, to: node, cost: 10 * node })
  try_with_loop_too(
    "star that grows in fits",
    spokes,
    [size - 1],
    List.filled_by(size / 2, node => Site<Int> { node, worth: 10 * node + 1 }),
  )

  try_choose(
    "9,000 separate rings",
    rings(edit rng, size),
    List.filled_by(size / 10, at => 10 * at),
    random_sites(edit rng, size, size / 2, 100),
  )
}
