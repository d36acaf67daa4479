// Why moats that pass the checks bound the total of every tree.

part of moats

spec fn widths(moats: [Moat]) -> [Int] { moats.map(moat => Int(moat.width)) }

spec fn width(moats: [Moat], at: Int) -> Int {
  if 0 <= at < moats.size { moats[at].width } else { 0 }
}

spec fn outer(moats: [Moat], at: Int) -> Int {
  if 0 <= at < moats.size and moats[at].parent is some(parent) and at < parent <= moats.size {
    parent
  } else {
    moats.size
  }
}

// A moat counts as going round itself.
spec fn encloses(moats: [Moat], moat: Int, inner: Int) -> Bool {
  decreases max(moats.size - inner, 0)
  claim if result { inner <= moat }

  inner == moat or (0 <= inner < moats.size and encloses(moats, moat, outer(moats, inner)))
}

proof fn nests(moats: [Moat], moat: Int, middle: Int, inner: Int) {
  require encloses(moats, moat, middle), encloses(moats, middle, inner)
  decreases max(moats.size - inner, 0)
  claim encloses(moats, moat, inner)

  if inner != middle { nests(moats, moat, middle, outer(moats, inner)) }
}

// The width of those of the first `count` moats that go round a node.
spec fn depth_of(moats: [Moat], node: Int, count: Int) -> Int {
  if count <= 0 { return 0 }
  depth_of(moats, node, count - 1)
    + if encloses(moats, count - 1, node) { width(moats, count - 1) } else { 0 }
}

spec fn divides(moats: [Moat], moat: Int, a: Int, b: Int) -> Bool {
  encloses(moats, moat, a) != encloses(moats, moat, b)
}

// The same, for those that lie between two nodes.
spec fn between(moats: [Moat], a: Int, b: Int, count: Int) -> Int {
  if count <= 0 { return 0 }
  between(moats, a, b, count - 1)
    + if divides(moats, count - 1, a, b) { width(moats, count - 1) } else { 0 }
}

spec fn are_rings(moats: [Moat], rings: [Ring], from: Int) -> Bool {
  rings.size == moats.size + 1 and every at in max(from, 0)..rings.size {
    rings[at].depth == depth_of(moats, at, moats.size) and encloses(moats, rings[at].jump, at)
  }
}

proof fn one_moat_deeper(moats: [Moat], at: Int, count: Int) {
  require 0 <= at < moats.size
  claim depth_of(moats, at, count)
    == depth_of(moats, outer(moats, at), count) + if at < count { width(moats, at) } else { 0 }

  if count > 0 { one_moat_deeper(moats, at, count - 1) }
}

proof fn crosses_no_shared_moat(moats: [Moat], common: Int, a: Int, b: Int, count: Int) {
  require encloses(moats, common, a), encloses(moats, common, b)
  claim between(moats, a, b, count)
    <= depth_of(moats, a, count) + depth_of(moats, b, count) - 2 * depth_of(moats, common, count)

  if count > 0 {
    crosses_no_shared_moat(moats, common, a, b, count - 1)
    if encloses(moats, count - 1, common) { nests(moats, count - 1, common, a) }
  }
}

spec fn fit_edges(moats: [Moat], edges: [Edge]) -> Bool {
  every edge in edges { between(moats, edge.a, edge.b, moats.size) <= 2 * edge.cost }
}

// The moats that a tree has a node inside.
spec data Entered { moats: [Int] }

spec fn could_be_entered(moats: [Moat], targets: [Int], entered: Entered) -> Bool {
  (every target in targets { entered.moats.has(target) }) and every at in 0..moats.size {
    if entered.moats.has(at) { entered.moats.has(outer(moats, at)) }
  }
}

spec fn are_always_entered(moats: [Moat], targets: [Int], is_marked: [Bool]) -> Bool {
  every entered: Entered {
    if could_be_entered(moats, targets, entered) {
      every at in 0..is_marked.size {
        if is_marked[at] { entered.moats.has(at) }
      }
    }
  }
}

// The moats that a tree stays outside have no more funds than twice the worth that it leaves out.
spec fn are_covered(moats: [Moat], targets: [Int], worth: [Int], funds: [Int]) -> Bool {
  opaque
  every entered: Entered {
    if could_be_entered(moats, targets, entered) {
      missed(funds, entered.moats, moats.size) <= 2 * missed(worth, entered.moats, worth.size)
    }
  }
}

spec fn is_doubled(worth: [Int], funds: [Int]) -> Bool {
  every at in 0..funds.size {
    funds[at] == if at < worth.size { 2 * worth[at] } else { 0 }
  }
}

proof fn misses_double(worth: [Int], funds: [Int], chosen: [Int], count: Int) {
  require is_doubled(worth, funds), count <= funds.size
  claim missed(funds, chosen, count) == 2 * missed(worth, chosen, min(count, worth.size))

  if count > 0 { misses_double(worth, funds, chosen, count - 1) }
}

proof fn begin_with_worth(moats: [Moat], targets: [Int], worth: [Int], funds: [Int]) {
  require is_doubled(worth, funds), worth.size <= funds.size, funds.size == moats.size
  claim are_covered(moats, targets, worth, funds)

  prove every entered: Entered {
    missed(funds, entered.moats, moats.size) == 2 * missed(worth, entered.moats, worth.size)
  } by {
    misses_double(worth, funds, entered.moats, moats.size)
  }
}

// A tree that stays outside a moat's parent stays outside the moat too, so funds can move outward.
proof fn pass_on(
  moats: [Moat],
  targets: [Int],
  worth: [Int],
  funds: [Int],
  has_target: [Bool],
  at: Int,
) {
  require funds.size == moats.size, has_target.size == moats.size, 0 <= at < moats.size
  require are_covered(moats, targets, worth, funds), are_always_entered(moats, targets, has_target)
  require has_target[at] or funds[at] >= moats[at].width

  spec parent = outer(moats, at)
  spec paid = funds.with_item_at(at, width(moats, at))
  spec after = if parent == moats.size or has_target[at] {
    paid
  } else {
    paid.with_item_at(parent, funds[parent] + funds[at] - width(moats, at))
  }

  claim are_covered(moats, targets, worth, after)
}

spec fn is_crossed(moats: [Moat], moat: Int, nodes: [Int], steps: Int) -> Bool {
  any i in 0..min(steps + 1, nodes.size) { divides(moats, moat, nodes[i], nodes[0]) }
}

// The width of those of the first `count` moats that a tree crosses in its first few steps.
spec fn crossed_by(moats: [Moat], nodes: [Int], steps: Int, count: Int) -> Int {
  claim if steps == 0 { result == 0 }

  if count <= 0 { return 0 }
  crossed_by(moats, nodes, steps, count - 1)
    + if is_crossed(moats, count - 1, nodes, steps) { width(moats, count - 1) } else { 0 }
}

proof fn one_more_step(moats: [Moat], nodes: [Int], parent: Int, step: Int, count: Int) {
  require 0 <= parent < step < nodes.size

  spec gap = between(moats, nodes[parent], nodes[step], count)
  claim crossed_by(moats, nodes, step, count) <= crossed_by(moats, nodes, step - 1, count) + gap
  claim gap == between(moats, nodes[step], nodes[parent], count)
  claim if nodes[parent] == nodes[step] { gap == 0 }

  if count > 0 { one_more_step(moats, nodes, parent, step, count - 1) }
}

proof fn pays_to_cross(moats: [Moat], instance: Instance, rival: Layout, steps: Int) {
  require is_laid(instance, rival), fit_edges(moats, instance.edges), 0 <= steps <= rival.costs.size
  claim crossed_by(moats, rival.nodes, steps, moats.size) <= 2 * rival.costs[..steps].sum()

  if steps > 0 {
    pays_to_cross(moats, instance, rival, steps - 1)
    one_more_step(moats, rival.nodes, rival.parents[steps - 1], steps, moats.size)
  }
}

spec fn is_entered(moats: [Moat], moat: Int, nodes: [Int]) -> Bool {
  any node in nodes { encloses(moats, moat, node) }
}

spec fn entered_by(moats: [Moat], nodes: [Int]) -> [Int] {
  opaque

  claim every node in nodes { result.has(node) }
  claim every at in 0..moats.size + 1 { result.has(at) == is_entered(moats, at, nodes) }

  nodes + range_list(0, moats.size + 1).filter(at => is_entered(moats, at, nodes))
}

proof fn enters_the_parent(moats: [Moat], nodes: [Int], at: Int) {
  require 0 <= at < moats.size, is_entered(moats, at, nodes)
  claim is_entered(moats, outer(moats, at), nodes)

  if nodes.first_where(node => encloses(moats, at, node)) is some(inside) {
    nests(moats, outer(moats, at), at, inside)
  }
}

// Each moat is crossed, or isn't entered, or goes round the whole tree.
proof fn crosses_or_misses(moats: [Moat], nodes: [Int], root: Int, count: Int) {
  require nodes.has(root), count <= moats.size
  claim missed(widths(moats), [], count)
    <= crossed_by(moats, nodes, nodes.size - 1, count)
      + missed(widths(moats), entered_by(moats, nodes), count)
      + depth_of(moats, root, count)

  if count > 0 { crosses_or_misses(moats, nodes, root, count - 1) }
}

proof fn misses_less(worth: [Int], few: [Int], many: [Int], count: Int) {
  require (every node in few { many.has(node) }), every amount in worth { amount >= 0 }
  claim missed(worth, many, count) <= missed(worth, few, count)

  if count > 0 { misses_less(worth, few, many, count - 1) }
}

proof fn pays_for_every_moat(moats: [Moat], instance: Instance, worth: [Int], rival: Layout) {
  require is_laid(instance, rival), fit_edges(moats, instance.edges)
  require instance.targets.size > 0, depth_of(moats, instance.targets[0], moats.size) == 0
  require are_covered(moats, instance.targets, worth, widths(moats))
  require every amount in worth { amount >= 0 }
  claim missed(widths(moats), [], moats.size) <= 2 * total_for(rival, worth)

  entered = entered_by(moats, rival.nodes)
  prove every at in 0..moats.size {
    if entered.has(at) { entered.has(outer(moats, at)) }
  } by {
    enters_the_parent(moats, rival.nodes, at)
  }

  prove could_be_entered(moats, instance.targets, Entered { moats: entered })
  crosses_or_misses(moats, rival.nodes, instance.targets[0], moats.size)
  pays_to_cross(moats, instance, rival, rival.costs.size)
  misses_less(worth, rival.nodes, entered, worth.size)
}
