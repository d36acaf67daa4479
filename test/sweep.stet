// Compares `connect` with the reference on many graphs. A valid graph that got no answer would
// panic here, so this also tests that `connect`'s own checks always pass.

import ../tests/judge { fault_in }
import ../tests/puzzles { random_puzzle }

fn sweep(count: Int, size: Int, few: Int) {
  for seed in 0..count {
    if fault_in(random_puzzle(seed, size, few)) is some(fault) {
      Log.line("random_puzzle({seed}, {size}, {few}): {fault}")
      panic("a tree has the wrong cost")
    }
  }

  Console.print("{count} graphs of size {size} agree with the reference")
}

fn main() {
  sweep(100_000, 10, 5)
  sweep(15_000, 30, 8)
  sweep(1000, 100, 9)
}
