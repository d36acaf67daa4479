// Times the streets that a user once found slow, and checks the answers that they should get.
// random_streets.stet draws more like the long one.

import steiner { Link, Options, Site }
import ../tests/puzzles { Puzzle }
import ../tests/timed { Limits, timed, timed_choice }

// Each of 100 streets has 20 nodes, a target on the first, and sites on the next 16.
fn short_streets(last_worth: Int, is_first_built: Bool) -> Puzzle {
  var puzzle = Puzzle { node_count: 2000 }
  for first in 0..2000 by 20 {
    puzzle.targets.push(first)
    for at in 1..20 {
      is_built = is_first_built and at == 1
      puzzle.links.push(Link { from: first + at - 1, to: first + at, cost: 10, is_built })
      if at <= 16 {
        puzzle.sites.push(Site { node: first + at, worth: if at == 16 { last_worth } else { 12 } })
      }
    }
  }

  puzzle
}

fn try_short_streets(name: Str, puzzle: Puzzle, served_count: Int, cost: Int, total: Int) {
  trees = timed_choice(name, puzzle, Limits { cpu: 1s }).trees()
  if trees.size != 100 { panic("each street should have a tree") }
  for street, one in trees {
    own = List.filled_by(16, at => 16 * street + at)
    if not (one.tree.is_exact
        and (one.tree.cost, one.total) == (cost, total)
        and one.served == own[..served_count]
        and one.left_out == own[served_count..]) {
      panic("a short street has the wrong answer")
    }
  }
}

const homes = 45_000

// The street runs toward a row of homes, and each pays only once the one before is joined.
fn long_street(extra_links: [Link<Int>]) -> Puzzle {
  var puzzle = Puzzle { node_count: 2 * homes + 1, targets: [0] }
  for i in 1..=homes { puzzle.links.push(Link { from: i - 1, to: i, cost: 10 }) }
  for i in 1..=homes {
    cost = 100 + 20 * (homes - i)
    puzzle.links.push(Link { from: i, to: homes + i, cost })
    puzzle.sites.push(Site { node: homes + i, worth: cost + 15 })
  }

  puzzle.links.extend(extra_links)
  puzzle
}

fn try_long_street(name: Str, puzzle: Puzzle) {
  no_budget = Options { exact_steps: 0, swap_rounds: 0 }
  limits = Limits { cpu: 5s }
  for choice in [
    timed_choice(name, puzzle, limits),
    timed_choice("{name}, no budget", puzzle, limits, no_budget),
    timed(
      "{name}, named",
      limits,
      () => steiner.choose_named(puzzle.links, puzzle.targets, puzzle.sites),
    ),
  ] {
    one = choice.trees()[0]
    if (one.served.size, one.tree.cost, one.total) != (homes, 20_254_500_000, 20_254_500_000) {
      panic("the long street has the wrong answer")
    }
  }
}

fn dear_link(from: Int, to: Int) -> Link<Int> { Link { from, to, cost: 1_000_000 } }

fn main() {
  try_short_streets("short streets", short_streets(12, false), 16, 160, 160)
  try_short_streets("short streets that stop early", short_streets(10, true), 15, 140, 150)

  try_long_street("long street", long_street([]))
  try_long_street("long street with one loop", long_street([dear_link(0, homes)]))
  fences = List.filled_by(homes - 1, at => dear_link(homes + 1 + at, homes + 2 + at))
  try_long_street("long street with many loops", long_street(fences))
}
