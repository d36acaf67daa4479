// Judges `choose` on many graphs. A valid graph that got no answer would panic here, so this also
// tests that its own checks always pass.

import ../tests/judge { fault_in_choice }
import ../tests/puzzles { random_puzzle }

fn sweep(count: Int, size: Int, stops: Int) {
  for seed in 0..count {
    if fault_in_choice(random_puzzle(seed, size, stops).with_sites(seed, stops)) is some(fault) {
      Log.line("seed {seed} at size {size}, with {stops} targets and sites: {fault}")
      panic("a choice breaks a rule")
    }
  }

  Console.print("{count} graphs of size {size} keep the rules for sites")
}

fn main() {
  sweep(50_000, 8, 5)
  sweep(5000, 20, 9)
  sweep(20_000, 40, 30)
  sweep(500, 200, 100)
}
