// Compares `connect` with the reference on many graphs.

import ../tests/judge { fault_in }
import ../tests/puzzles { random_puzzle }
import ../tests/sweeping { sweep }

fn main() {
  for (count, size, few) in [(100_000, 10, 5), (15_000, 30, 8), (1000, 100, 9)] {
    sweep("graphs of size {size}", count, seed => fault_in(random_puzzle(seed, size, few)))
  }
}
