// Draws streets whose homes each pay only once an earlier one is joined, with whatever might send a
// search ahead along them. Every home has to be served, in about the time of any graph of that
// size.

import random
import steiner { Link, Options, Site }
import ../tests/puzzles { Puzzle }
import ../tests/timed { Limits, timed_choice }

const homes = 30_000

type Loops = one | fences | second_street

// Each home's own way is shorter than the one before, longer, the same, or any length.
type Slope = falling | rising | level | uneven

// Sites that are worth far more than their paths.
type Riches = nowhere | at_target | along_street

data Shape {
  loops: Loops,
  slope: Slope,
  riches: Riches,
  // The links on the way from the street to each home.
  driveway: Int,
  // A home pays once the tree is this many street links away.
  lead: Int,
  // How much a street link's cost may be below 12.
  noise: Int,
}

// Adds a node, and a link to it.
fn add_node(edit puzzle: Puzzle, from: Int, cost: Int) -> Int {
  puzzle.links.push(Link { from, to: puzzle.node_count, cost })
  puzzle.node_count += 1
  puzzle.node_count - 1
}

// The street is nodes 0 to `homes`.
fn street(edit rng: random.Rng, shape: Shape) -> Puzzle {
  var puzzle = Puzzle { node_count: 1, targets: [0] }
  for i in 0..homes {
    _ = add_node(edit puzzle, i, 12 - rng.below(shape.noise + 1))
  }

  for i in 1..=homes {
    length = 100
      + 30 * match shape.slope {
        :falling => homes - i
        :rising => i
        :level => homes
        :uneven => rng.below(homes)
      }

    var node = i
    for _ in 0..shape.driveway { node = add_node(edit puzzle, node, length / shape.driveway) }
    puzzle.sites.push(Site { node, worth: length + 12 * shape.lead + 1 })
  }

  add_loops(edit puzzle, shape.loops)
  add_riches(edit puzzle, shape.riches)
  rng.shuffle(edit puzzle.links)
  puzzle
}

fn add_loops(edit puzzle: Puzzle, loops: Loops) {
  match loops {
    :one => puzzle.links.push(Link { from: 0, to: homes, cost: 10_000_000 })
    :fences => for at in 1..homes {
      puzzle.links.push(Link {
        from: puzzle.sites[at - 1].node,
        to: puzzle.sites[at].node,
        cost: 10_000_000,
      })
    }
    :second_street => {
      var node = 0
      for i in 1..=homes {
        node = add_node(edit puzzle, node, 13)
        puzzle.links.push(Link { from: i, to: node, cost: 5 })
      }
    }
  }
}

fn add_riches(edit puzzle: Puzzle, riches: Riches) {
  match riches {
    :nowhere => {}
    :at_target =>
      puzzle.sites.push(Site { node: add_node(edit puzzle, 0, 50), worth: 1_000_000_000 })
    :along_street => for i in 1000..homes by 1000 {
      puzzle.sites.push(Site { node: add_node(edit puzzle, i, 1_000_000), worth: 1_002_000 })
    }
  }
}

fn main() {
  var rng = random.new(1)
  for slope in Slope.all {
    for riches in Riches.all {
      for driveway in [1, 2] {
        shape = Shape {
          loops: Loops.all[rng.below(Loops.all.size)],
          slope,
          riches,
          driveway,
          lead: [1, 1, 3, 200][rng.below(4)],
          noise: [0, 4, 12][rng.below(3)],
        }

        puzzle = street(edit rng, shape)
        options = [Options { exact_steps: 0, swap_rounds: 0 }, Options {}][rng.below(2)]
        choice = timed_choice("{shape}", puzzle, Limits { cpu: 5s }, options)
        if choice.trees()[0].served.size != puzzle.sites.size { panic("a home was left out") }
      }
    }
  }
}
