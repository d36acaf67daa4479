// Draws districts that have many links between them, and whose homes each bring a little to spend,
// at one time after another. So the districts' moats keep stopping and starting. That has to take
// about the time and memory of any graph of that size.

import random
import steiner { Link, Site }
import ../tests/puzzles { Puzzle }
import ../tests/timed { Limits, timed_choice }

const homes = 20_000

// `unit` multiplies every cost and worth.
data Shape { districts: Int, take_turns: Bool, unit: Int }

// Node n is in district `n % districts`, and has a home at `homes + n`. Nothing is worth joining.
fn town(edit rng: random.Rng, shape: Shape) -> Puzzle {
  Shape { districts, take_turns, unit } = shape
  target = 2 * homes
  var puzzle = Puzzle { node_count: target + 1, targets: [target] }
  var spent = List.filled(districts, 0)
  puzzle.links.push(Link { from: target, to: 0, cost: 10_000_000 * unit })

  // Each link between districts joins an even one, whose moat covers most of it, to an odd one.
  for district in 0..districts by 2 {
    puzzle.sites.push(Site { node: district, worth: 600_000 * unit })
    spent[district] = 600_000
  }

  var order = List.filled_by(homes, node => node)
  if not take_turns { rng.shuffle(edit order) }
  for at, node in order {
    if node >= districts {
      puzzle.links.push(Link { from: node - districts, to: node, cost: 0, is_built: true })
    }

    cost = (1_000_000 + rng.below(1000)) * unit
    puzzle.links.push(Link { from: node, to: (node + 1 + 2 * rng.below(homes)) % homes, cost })

    // The home's moat meets its district's at this time, with a little left over.
    (time, left_over) = (700_000 + 20 * at, 1 + rng.below(9))
    puzzle.links.push(Link {
      from: node,
      to: homes + node,
      cost: (time + spent[node % districts]) * unit,
    })

    puzzle.sites.push(Site { node: homes + node, worth: (time + left_over) * unit })
    spent[node % districts] += left_over
  }

  puzzle
}

fn main() {
  var rng = random.new(1)
  for districts in [2, 4, 20, 200] {
    for take_turns in [true, false] {
      for unit in [1, 1_000_000] {
        shape = Shape { districts, take_turns, unit }
        one = timed_choice("{shape}", town(edit rng, shape), Limits { cpu: 5s }).trees()[0]
        if not one.served.is_empty() { panic("a home was served that doesn't pay") }
      }
    }
  }
}
