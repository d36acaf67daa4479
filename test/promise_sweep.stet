// Judges many graphs that have promised links, with sites and without. A valid graph that got no
// answer would panic here, so this also tests that the package's own checks always pass.

import steiner { Options }
import ../tests/judge { fault_in_choice }
import ../tests/puzzles { Puzzle, random_puzzle }

// `connect` is judged as `choose` is with no sites, since their trees have to be the same.
fn fault_without_sites(puzzle: Puzzle) -> Text? {
  Puzzle { node_count, links, targets, .. } = puzzle
  options = Options { exact_steps: 0, swap_rounds: 0 }
  chosen = steiner.choose(node_count, links, targets, [], options).trees().map(one => one.tree)
  if steiner.connect(node_count, links, targets, options).trees() != chosen {
    return "connect's trees aren't choose's"
  }

  fault_in_choice(Puzzle { ..puzzle, sites: [] })
}

fn sweep(count: Int, size: Int, stops: Int, promises: Int) {
  for seed in 0..count {
    puzzle = random_puzzle(seed, size, stops).with_sites(seed, stops).with_promises(seed, promises)
    if (fault_in_choice(puzzle) else fault_without_sites(puzzle)) is some(fault) {
      Log.line("seed {seed} at size {size}, with up to {promises} promises: {fault}")
      panic("an answer breaks a rule")
    }
  }

  Console.print("{count} graphs of size {size} keep their promises")
}

fn main() {
  sweep(20_000, 8, 3, 3)
  sweep(5000, 20, 5, 2)
  sweep(5000, 40, 20, 20)
  sweep(200, 200, 100, 100)
}
