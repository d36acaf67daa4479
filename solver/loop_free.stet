// The exact method for an instance that has sites and no loop. There's only one way to each node,
// so the best tree is what's left once the branches that don't pay are cut off.

import ../checks/moats { Moat }
import ../checks/totals { is_least_total }
import ../common/lookups { flags }
import ./branches { prune, total_of }
import ./exact { Best }
import ./instance { Cost, Edge, Instance, Peeled, peel }

// Whether the instance has no loop. It's connected, so it's enough to count its edges. One from a
// node to itself is no use to a tree, and doesn't count. Two between the same nodes would count as
// a loop, so run `simplify.keep_cheapest` on the edges first.
pub fn applies_to(instance: Instance) -> Bool {
  instance.edges.count(edge => edge.a != edge.b) < instance.node_count
}

// Returns a tree with the least total, in which every branch pays.
pub fn best_tree(instance: Instance, worth: [Cost]) -> Best {
  claim is_least_total(instance, worth, result.floor)

  whole = instance.edges.filter(edge => edge.a != edge.b)
  edges = prune(instance, worth, whole)
  floor = total_of(instance, worth, edges)

  // If twice this total is at most twice the least, it is the least.
  if not moats.vouch_for(moats_round_branches(instance, worth, whole), instance, worth, 2 * floor) {
    panic("the total of a graph with no loop isn't the least")
  }

  Best { edges, floor }
}

// Each branch gets a moat that only its own edge crosses. That's twice as wide as the edge's cost,
// or if the branch doesn't pay, as the worth that it has left.
fn moats_round_branches(instance: Instance, worth: [Cost], whole: [Edge]) -> List<Moat> {
  steps = peel(instance.node_count, whole, [instance.targets[0]])

  // A node's own moat has no width, and is inside that of the branch that it heads.
  var drawn = List.filled(instance.node_count, Moat {})
  for at, step in steps { drawn[step.leaf].parent = instance.node_count + at }

  var has_target = flags(instance.node_count, instance.targets), funds = copy worth
  for Peeled { leaf, edge } in steps {
    (above, cost) = (whole[edge].other_end(leaf), whole[edge].cost)
    spent = if has_target[leaf] { cost } else { min(cost, funds[leaf]) }
    if has_target[leaf] { has_target[above] = true } else { funds[above] += funds[leaf] - spent }
    drawn.push(Moat { parent: drawn[above].parent, width: 2 * spent })
  }

  drawn
}
