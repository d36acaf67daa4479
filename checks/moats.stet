// Checks that a total is at most twice the least, without knowing the least.
//
// The evidence is a set of nested moats, none of which has any width round the first target. The
// moats that an edge crosses are no wider in all than twice its cost. A moat with no target inside,
// together with those inside it, is no wider than twice the worth that's there. A tree either
// crosses a moat or leaves out all that's inside, so twice its total is at least the sum of the
// widths.
//
// It shares `flags` with the solvers, and common/lookups.stet says why that's safe.

part moats_proof

import ../common/lookups { flags }
import ../solver/instance { Cost, Edge, Instance }
import ./totals { Layout, is_laid, is_near_least_total, missed, total_for }

// Moat n goes round node n. `parent` is the next one out, which comes later in the list.
pub data Moat { parent: Int? = none, width: Cost = 0 }

pub fn vouch_for(moats: [Moat], instance: Instance, worth: [Cost], total: Int) -> Bool {
  claim if result { is_near_least_total(instance, worth, total) }

  rings = rings_of(moats)
  if rings[instance.targets[0]].depth != 0 or total > total_width(moats) { return false }
  if not are_narrow(moats, rings, instance.edges) { return false }
  if not are_paid_for(moats, instance.targets, worth) { return false }
  prove every rival: Layout {
    if is_laid(instance, rival) { total <= 2 * total_for(rival, worth) }
  } by {
    pays_for_every_moat(moats, instance, worth, rival)
  }

  true
}

fn total_width(moats: [Moat]) -> Int {
  claim result == missed(widths(moats), [], moats.size)

  var total = 0
  for moat in moats { total += moat.width }

  total
}

// The position `moats.size` stands for the open ground outside them all.
fn next_out(moats: [Moat], at: Int) -> Int {
  claim result == outer(moats, at)

  parent = moats[at].parent else return moats.size
  if not at < parent <= moats.size { panic("a moat's parent comes after it") }
  parent
}

// There are `level` moats from this one outward, which are `depth` wide in all. `jump` is one of
// them, chosen as in Myers's skew-binary lists, so that any other is a logarithmic number of steps
// away.
data Ring { depth: Int, level: Int, jump: Int }

fn rings_of(moats: [Moat]) -> List<Ring> {
  claim are_rings(moats, result, 0)

  var rings = List.filled(moats.size + 1, Ring { depth: 0, level: 0, jump: moats.size })
  for at in reverse 0..moats.size {
    invariant are_rings(moats, rings, at)

    parent = next_out(moats, at)
    next = rings[parent]
    far = rings[next.jump]
    is_even = next.level - far.level == far.level - rings[far.jump].level
    proof one_moat_deeper(moats, at, moats.size)
    proof nests(moats, far.jump, next.jump, parent)
    rings[at] = Ring {
      depth: next.depth + moats[at].width,
      level: next.level + 1,
      jump: if is_even { far.jump } else { parent },
    }
  }

  rings
}

// The innermost moat that goes round both nodes.
fn shared_moat(moats: [Moat], rings: [Ring], from: Int, to: Int) -> Int {
  proved require are_rings(moats, rings, 0)
  claim encloses(moats, result, from) and encloses(moats, result, to)

  var a = from, b = to
  while a != b {
    // Each side stays round the node that it started from.
    invariant encloses(moats, a, from) and encloses(moats, b, to)

    (next_a, next_b) = (step_toward(moats, rings, a, b), step_toward(moats, rings, b, a))
    proof nests(moats, next_a, a, from)
    proof nests(moats, next_b, b, to)  // Both sides go outward in the same way.
    (a, b) = (next_a, next_b)
  }

  a
}

// Goes outward from one moat, without passing the first that goes round the other too.
fn step_toward(moats: [Moat], rings: [Ring], at: Int, other: Int) -> Int {
  proved require are_rings(moats, rings, 0)
  claim encloses(moats, result, at)

  Ring { level, jump, .. } = rings[at]
  goal = rings[other]
  if level < goal.level { return at }
  can_jump = if level == goal.level { jump != goal.jump } else { rings[jump].level >= goal.level }
  if can_jump { jump } else { next_out(moats, at) }
}

fn are_narrow(moats: [Moat], rings: [Ring], edges: [Edge]) -> Bool {
  proved require are_rings(moats, rings, 0)
  claim if result { fit_edges(moats, edges) }

  for edge in edges {
    common = shared_moat(moats, rings, edge.a, edge.b)
    crossed = rings[edge.a].depth + rings[edge.b].depth - 2 * rings[common].depth
    if crossed > 2 * edge.cost { return false }
    proof crosses_no_shared_moat(moats, common, edge.a, edge.b, moats.size)
  }

  true
}

// Each moat is paid for out of the worth inside it, and passes on what's left to the next one out.
fn are_paid_for(moats: [Moat], targets: [Int], worth: [Cost]) -> Bool {
  claim if result { are_covered(moats, targets, worth, widths(moats)) }

  if moats.size < worth.size { return false }
  var has_target = flags(moats.size, targets)
  var funds = List.filled_by(moats.size, at => if at < worth.size { 2 * worth[at] } else { 0 })
  proof begin_with_worth(moats, targets, worth, funds)
  for at, moat in moats {
    // Funds only move outward, and only a moat that every tree enters may spend more than it has.
    invariant funds.size == moats.size
      and are_covered(moats, targets, worth, funds)
      and has_target.size == moats.size
      and are_always_entered(moats, targets, has_target)
    invariant every done in 0..at { funds[done] == moats[done].width }

    spare = funds[at] - moat.width
    if spare < 0 and not has_target[at] { return false }
    proof pass_on(moats, targets, worth, funds, has_target, at)
    funds[at] = moat.width
    parent = next_out(moats, at)
    if parent == moats.size { continue }
    if has_target[at] { has_target[parent] = true } else { funds[parent] += spare }
  }

  true
}
