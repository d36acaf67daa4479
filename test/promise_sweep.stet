// Judges many graphs that have promised links, with sites and without.

import steiner { Options }
import ../tests/judge { fault_in_choice }
import ../tests/puzzles { Puzzle, random_puzzle }
import ../tests/sweeping { sweep }

// `connect` is judged as `choose` is with no sites, since their trees have to be the same.
fn fault_without_sites(puzzle: Puzzle) -> Text? {
  Puzzle { node_count, links, targets, .. } = puzzle
  options = Options { exact_steps: 0, swap_rounds: 0 }
  chosen = steiner.choose(node_count, links, targets, [], options).trees().map(one => one.tree)
  if steiner.connect(node_count, links, targets, options).trees() != chosen {
    return "connect's trees aren't choose's"
  }

  fault_in_choice(Puzzle { ..puzzle, sites: [] })
}

fn main() {
  rounds = [(20_000, 8, 3, 3), (5000, 20, 5, 2), (5000, 40, 20, 20), (200, 200, 100, 100)]
  for (count, size, stops, promises) in rounds {
    sweep("graphs of size {size} with up to {promises} promised links", count, seed => {
      puzzle =
        random_puzzle(seed, size, stops).with_sites(seed, stops).with_promises(seed, promises)
      fault_in_choice(puzzle) else fault_without_sites(puzzle)
    })
  }
}
