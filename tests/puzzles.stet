// The input to a call, and random ones that give every step of the solver something to do.

import graph { UnionFind }
import random
import steiner { Link, Site }

// `connect` is only given the first three.
pub data Puzzle {
  node_count: Int,
  links: List<Link<Int>> = [],
  targets: List<Int> = [],
  sites: List<Site<Int>> = [],
}

type Shape = tangle | grid | cube | wheel | hubs

// A graph of about `size` nodes, and then some more in chains and dead ends. It has up to `few`
// targets, or else up to `few` nodes that aren't targets.
pub fn random_puzzle(seed: Int, size: Int, few: Int) -> Puzzle {
  var rng = random.new(seed)
  var node_count = 2 + rng.below(size)
  var ends = pairs(edit rng, Shape.all[rng.below(Shape.all.size)], node_count)
  for _ in 0..rng.below(1 + size / 3) {
    if rng.below(3) == 0 or ends.is_empty() {
      ends.push((rng.below(node_count), node_count))
    } else {
      (a, b) = ends.swap_remove(rng.below(ends.size))
      ends.extend([(a, node_count), (node_count, b)])
    }

    node_count += 1
  }

  // Costs that are nearly level make for ties, and for trees that the quick method gets wrong.
  most = [1, 3, 20, 1000, steiner.max_total_cost / max(ends.size, 1)][rng.below(5)]
  spread = [most + 1, most, 1 + most / 3][rng.below(3)]
  has_built = rng.below(4) == 0
  var number = List.filled_by(node_count, node => node)
  rng.shuffle(edit number)
  rng.shuffle(edit ends)
  links = ends.map(((a, b)) => Link {
    from: number[a],
    to: number[b],
    cost: most - rng.below(spread),
    is_built: has_built and rng.below(8) == 0,
  })

  count = min(max(1 + rng.below(few), 1 + rng.below(few)), node_count - 1)
  targets = rng.sample(number, if rng.below(3) == 0 { node_count - count } else { count })
  Puzzle { node_count, links, targets }
}

fn pairs(edit rng: random.Rng, shape: Shape, count: Int) -> List<(Int, Int)> {
  width = 2 + rng.below(5)
  var ends = List<(Int, Int)>()
  for node in 1..count {
    neighbors: List<Int> = match shape {
      :tangle => List.filled_by(rng.below(width + 1), _ => rng.below(count))
      :grid => if node % width == 0 { [node - width] } else { [node - 1, node - width] }
      :cube => List.filled_by(8, bit => node ^ (1 << bit)).filter(other => other < node)
      :wheel => [0, 1 + node % (count - 1)]
      :hubs => List.filled_by(3, _ => rng.below(1 + count / 3))
    }

    ends.extend(neighbors.filter(other => other >= 0).map(other => (node, other)))
  }

  ends
}

// Moves the targets, so that there are too many both of them and of other nodes for the reference.
pub fn Puzzle.crowded(self, seed: Int) -> Puzzle {
  var rng = random.new(seed)
  Puzzle {
    ..self,
    targets: List.filled_by(@node_count / (1 + rng.below(5)), _ => rng.below(@node_count)),
  }
}

// Keeps some of the targets, and adds sites until there are `count` of both. Worths are on the
// scale of the costs, so that many sites nearly pay.
pub fn Puzzle.with_sites(self, seed: Int, count: Int) -> Puzzle {
  var rng = random.new(seed ^ 1)
  links = @links.map(link => Link {
    ..link,
    cost: if link.cost > 1000 { link.cost / 2 } else { link.cost },
  })

  targets = copy @targets.first_items(1 + min(rng.below(count), rng.below(count)))
  dearest = links.map(link => link.cost).max() else 0
  most = min(2 + dearest * (1 + rng.below(3)), steiner.max_total_cost / 2 / count)
  sites = List.filled_by(count - targets.size, _ => Site<Int> {
    node: rng.below(@node_count),
    worth: rng.below(most),
  })

  Puzzle { node_count: @node_count, links, targets, sites }
}

// Promises up to `count` of the links, which make no loop. Some get a twin that's built, so that
// there's another way that costs no more.
pub fn Puzzle.with_promises(take self, seed: Int, count: Int) -> Puzzle {
  var rng = random.new(seed ^ 2), joined = UnionFind.new()
  for _ in 0..min(1 + rng.below(count), @links.size) {
    at = rng.below(@links.size)
    link = @links[at]
    if not joined.union(link.from, link.to) { continue }
    @links[at].is_promised = true
    if rng.below(4) == 0 { @links.push(Link { ..link, is_built: true }) }
  }

  rng.shuffle(edit @links)
  self
}
