// A group whose links make no loop is exact, and takes time in step with its size. So graphs of the
// same size get the same limit, however their nodes, targets and sites are divided among groups.

import steiner
import ../tests/forests { random_forest }
import ../tests/puzzles { Puzzle }
import ../tests/timed { Limits, timed }

const node_count = 40_000

fn main() {
  for size in [10, 20, 100, 2000, node_count] {
    for stops in [3, 8, 11, 14, 17, size / 2].filter(count => count < size) + [size] {
      Puzzle { links, targets, sites, .. } =
        random_forest(size + stops, node_count / size, size, stops)
      trees = timed("groups of {size} nodes and {stops} stops", Limits { cpu: 2s }, () => {
        steiner.connect(node_count, links, targets).trees()
          + steiner.choose(node_count, links, targets, sites).trees().map(one => one.tree)
      })

      if not trees.all(tree => tree.is_exact) { panic("each tree should have been exact") }
    }
  }
}
