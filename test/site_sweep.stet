// Judges `choose` on many graphs.

import ../tests/judge { fault_in_choice }
import ../tests/puzzles { random_puzzle }
import ../tests/sweeping { sweep }

fn main() {
  for (count, size, stops) in [(50_000, 8, 5), (5000, 20, 9), (20_000, 40, 30), (500, 200, 100)] {
    sweep("graphs of size {size} with {stops} targets and sites", count, seed => {
      fault_in_choice(random_puzzle(seed, size, stops).with_sites(seed, stops))
    })
  }
}
