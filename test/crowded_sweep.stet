// Tests that graphs with too many targets for the reference still get an answer from `connect`, and
// that more rounds of swapping never make it worse.

import ../tests/judge { fault_in_swaps }
import ../tests/puzzles { random_puzzle }
import ../tests/sweeping { sweep }

fn main() {
  for (count, size) in [(10_000, 40), (1500, 300), (50, 5000)] {
    sweep("crowded graphs of size {size}", count, seed => {
      fault_in_swaps(random_puzzle(seed, size, 1).crowded(seed))
    })
  }
}
