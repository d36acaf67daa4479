// Random graphs whose links make no loop.

import random
import steiner { Link, Site }
import ./puzzles { Puzzle }

type Shape = street | comb | bush | binary | star

// It has `count` groups of `size` nodes, each with targets and sites on up to `stops` of them.
// Worths are on the scale of the costs, so that many sites nearly pay.
pub fn random_forest(seed: Int, count: Int, size: Int, stops: Int) -> Puzzle {
  var rng = random.new(seed)
  var forest = Puzzle { node_count: count * size }
  most = [2, 20, steiner.max_total_cost / (4 * count * (size + stops))][rng.below(3)]
  for first in 0..count * size by size {
    shape = Shape.all[rng.below(Shape.all.size)]
    var stops_left = stops - 1
    for at in 1..size {
      parent = match shape {
        :street => at - 1
        :comb => max(at - 1 - at % 2, 0)
        :bush => rng.below(at)
        :binary => (at - 1) / 2
        :star => 0
      }

      is_promised = stops_left >= 2 and rng.below(8 * size) < stops
      if is_promised { stops_left -= 2 }
      forest.links.push(Link {
        from: first + parent,
        to: first + at,
        cost: rng.below(most + 1),
        is_built: rng.below(8) == 0,
        is_promised,
      })
    }

    nodes = rng.sample(List.filled_by(size, at => first + at), min(size, stops_left + 1))
    target_count = 1 + rng.below(1 + rng.below(nodes.size))
    forest.targets.extend(nodes[..target_count])
    for node in nodes[target_count..] {
      forest.sites.push(Site { node, worth: rng.below(3 * most) })
    }
  }

  rng.shuffle(edit forest.links)
  forest
}
