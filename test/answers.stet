// It isn't proved that a valid graph gets an answer, since `connect` panics if a solver's proposal
// fails a check. So this tries every tiny graph, and many that are too crowded to solve exactly.

import steiner { Link }
import ../tests/judge { fault_in, fault_in_swaps }
import ../tests/puzzles { Puzzle, random_puzzle }

fn report(name: Str, fault: Text?) {
  if fault is some(text) {
    Log.line("{name}: {text}")
    panic("a tree has the wrong cost")
  }
}

// Each pair of nodes has no link, or one with any of these costs. Every numbering of a graph comes
// up, so the targets may as well be the first few nodes.
fn try_every_graph(node_count: Int, costs: [Int]) {
  nodes = List.filled_by(node_count, node => node)
  pairs = nodes.flat_map(to => nodes[..to].map(from => (from, to)))
  graph_count = (costs.size + 1).pow(pairs.size)
  for code in 0..graph_count {
    var puzzle = Puzzle { node_count, targets: [0] }, digits = code
    for (from, to) in pairs {
      if costs.get(digits % (costs.size + 1)) is some(cost) {
        puzzle.links.push(Link { from, to, cost })
      }

      digits /= costs.size + 1
    }

    for target in 1..node_count {
      puzzle.targets.push(target)
      report("graph {code} of {node_count} nodes", fault_in(puzzle))
    }
  }

  Console.print("all {graph_count} graphs of {node_count} nodes have the best trees")
}

fn try_crowded(count: Int, size: Int) {
  for seed in 0..count {
    report("seed {seed} at size {size}", fault_in_swaps(random_puzzle(seed, size, 1).crowded(seed)))
  }

  Console.print("{count} crowded graphs of size {size} have answers")
}

fn main() {
  try_every_graph(4, [0, 1, 2, 3, steiner.max_total_cost / 6])
  try_every_graph(5, [2, 3])
  try_crowded(10_000, 40)
  try_crowded(1500, 300)
  try_crowded(50, 5000)
}
