// Tests that `connect` finds the best tree in every graph of four or five nodes and a few costs,
// whichever nodes are the targets. Random graphs could miss one of these.

import steiner { Link }
import ../tests/judge { fault_in }
import ../tests/puzzles { Puzzle }
import ../tests/sweeping { sweep }

// Each pair of nodes has no link, or one with any of these costs. Every numbering of a graph comes
// up, so the targets may as well be the first few nodes.
fn try_every_graph(node_count: Int, costs: [Int]) {
  nodes = List.filled_by(node_count, node => node)
  pairs = nodes.flat_map(to => nodes[..to].map(from => (from, to)))
  sweep("graphs of {node_count} nodes", (costs.size + 1).pow(pairs.size), code => {
    var puzzle = Puzzle { node_count, targets: [0] }, digits = code
    for (from, to) in pairs {
      if costs.get(digits % (costs.size + 1)) is some(cost) {
        puzzle.links.push(Link { from, to, cost })
      }

      digits /= costs.size + 1
    }

    for target in 1..node_count {
      puzzle.targets.push(target)
      if fault_in(puzzle) is some(fault) { return fault }
    }

    none
  })
}

fn main() {
  try_every_graph(4, [0, 1, 2, 3, steiner.max_total_cost / 6])
  try_every_graph(5, [2, 3])
}
