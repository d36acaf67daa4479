// Random graphs that give every step of the solver something to do, and a judge of its answers.

import random
import steiner { Link, Options }
import ./reference

pub data Puzzle { node_count: Int, links: List<Link<Int>>, targets: List<Int> }

type Shape = tangle | grid | cube | wheel | hubs

// A graph of about `size` nodes, and then some more in chains and dead ends. It has up to `few`
// targets, or else up to `few` nodes that aren't targets.
pub fn random_puzzle(seed: Int, size: Int, few: Int) -> Puzzle {
  var rng = random.new(seed)
  var node_count = 2 + rng.below(size)
  var ends = pairs(edit rng, Shape.all[rng.below(Shape.all.size)], node_count)
  for _ in 0..rng.below(1 + size / 3) {
    if rng.below(3) == 0 or ends.is_empty() {
      ends.push((rng.below(node_count), node_count))
    } else {
      (a, b) = ends.swap_remove(rng.below(ends.size))
      ends.extend([(a, node_count), (node_count, b)])
    }

    node_count += 1
  }

  // Costs that are nearly level make for ties, and for trees that the quick method gets wrong.
  most = [1, 3, 20, 1000, steiner.max_total_cost / max(ends.size, 1)][rng.below(5)]
  spread = [most + 1, most, 1 + most / 3][rng.below(3)]
  has_built = rng.below(4) == 0
  var number = List.filled_by(node_count, node => node)
  rng.shuffle(edit number)
  rng.shuffle(edit ends)
  links = ends.map(((a, b)) => Link {
    from: number[a],
    to: number[b],
    cost: most - rng.below(spread),
    is_built: has_built and rng.below(8) == 0,
  })

  count = min(max(1 + rng.below(few), 1 + rng.below(few)), node_count - 1)
  targets = rng.sample(number, if rng.below(3) == 0 { node_count - count } else { count })
  Puzzle { node_count, links, targets }
}

fn pairs(edit rng: random.Rng, shape: Shape, count: Int) -> List<(Int, Int)> {
  width = 2 + rng.below(5)
  var ends = List<(Int, Int)>()
  for node in 1..count {
    neighbors: List<Int> = match shape {
      :tangle => List.filled_by(rng.below(width + 1), _ => rng.below(count))
      :grid => if node % width == 0 { [node - width] } else { [node - 1, node - width] }
      :cube => List.filled_by(8, bit => node ^ (1 << bit)).filter(other => other < node)
      :wheel => [0, 1 + node % (count - 1)]
      :hubs => List.filled_by(3, _ => rng.below(1 + count / 3))
    }

    ends.extend(neighbors.filter(other => other >= 0).map(other => (node, other)))
  }

  ends
}

// Moves the targets, so that there are too many both of them and of other nodes for the reference.
pub fn Puzzle.crowded(self, seed: Int) -> Puzzle {
  var rng = random.new(seed)
  Puzzle {
    ..self,
    targets: List.filled_by(@node_count / (1 + rng.below(5)), _ => rng.below(@node_count)),
  }
}

// Says what's wrong with the trees that `connect` gives as it's allowed more swaps.
pub fn fault_in_swaps(puzzle: Puzzle) -> Text? {
  Puzzle { node_count, links, targets } = puzzle
  costs = [20, 2, 1, 0].map(swap_rounds => {
    steiner.connect(node_count, links, targets, Options { exact_steps: 0, swap_rounds })
      .trees()
      .sum(tree => tree.cost)
  })

  if costs.is_sorted() { none } else { "more rounds cost more: {costs}" }
}

// Says what's wrong with the cost of a tree that `connect` gives, with a budget or without.
pub fn fault_in(puzzle: Puzzle) -> Text? {
  Puzzle { node_count, links, targets } = puzzle
  exact = steiner.connect(node_count, links, targets).trees()
  quick = steiner.connect(node_count, links, targets, Options { exact_steps: 0 }).trees()
  for at, group in exact {
    best = reference.optimum(node_count, links, group.targets)
    for tree in [group, quick[at]] {
      if not best <= tree.cost <= 2 * best { return "it costs {tree.cost}, and the best {best}" }
      if tree.is_exact and tree.cost != best { return "{tree.cost} isn't exact, as {best} is less" }
      if not tree.is_exact and tree.targets.size <= 5 { return "a few targets aren't exact" }
    }
  }

  none
}
