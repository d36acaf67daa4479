// Checks that a tree costs at most twice the optimum, without knowing the optimum.
//
// The evidence is a dendrogram, like the one that clustering draws. Each target is at the foot of a
// vertical stem, and each stem but a group's first joins an earlier one at its top. Every node of
// the graph is placed somewhere on this drawing, so that the way between a link's ends is at most
// twice the link's price. A tree that joins a group's targets has to travel up all of their stems,
// so twice its cost is at least the sum of their heights.
//
// What's sunk in promised links is left out, of both the prices and the tree's cost. The solvers
// do that too, but this works it out for itself. It shares only `Link.price` with them, and
// common/lookups.stet says why that's safe.

part bound_proof

import ../steiner { Link, Tree }
import ./rules { has_all, is_tree }
import ./sunk { extra_bill, extra_charge, extra_cost, has_low_extra }

// A group's first stem has no parent.
pub data Stem { target: Int, parent: Int?, top: Int }

// A point that's higher than its stem's top is on the stem that this one joins, and so on.
pub data Point { stem: Int, height: Int }

// The groups' stems are in the order of their trees, and each node has a point.
pub data Dendrogram { stems: List<Stem>, points: List<Point> }

pub fn are_within_twice(links: [Link<Int>], trees: [Tree<Int>], drawing: Dendrogram) -> Bool {
  claim if result {
    every tree in trees { has_low_extra(links, tree) }
  }

  if not links.all(link => fits(drawing, link)) { return false }

  var first = 0
  for tree in trees {
    end = first + tree.targets.size
    if not stand_on(drawing, first, end, tree.targets) { return false }
    if unpromised_cost(links, tree) > total_height(drawing.stems, first + 1, end) { return false }

    prove every rival: Tree<Int> {
      if is_tree(links, rival) and has_all(rival, tree.targets) {
        heights(drawing.stems, first + 1, end) <= 2 * extra_bill(links, rival.links)
      }
    } by {
      travels_up_stems(links, rival, drawing, first, end, drawing.stems.size)
      pays_for_travel(links, rival, drawing, rival.links.size)
    }

    first = end
  }

  true
}

fn unpromised_price(link: Link<Int>) -> Int {
  if link.is_promised { 0 } else { link.price() }
}

fn unpromised_cost(links: [Link<Int>], tree: Tree<Int>) -> Int {
  claim result == extra_cost(links, tree)

  tree.cost - tree.links.sum(at => if links[at].is_promised { links[at].price() } else { 0 })
}

fn fits(drawing: Dendrogram, link: Link<Int>) -> Bool {
  claim if result {
    span(drawing, link, drawing.stems.size) <= 2 * unpromised_price(link)
  }

  from = drawing.points.get(link.from) else return false
  to = drawing.points.get(link.to) else return false
  distance(drawing.stems, from, to) <= 2 * unpromised_price(link)
}

// The length of the way between two points. The one on the later stem climbs, until they share one.
fn distance(stems: [Stem], from: Point, to: Point) -> Int {
  claim apart(stems, from, to, stems.size) <= result

  var a = from, b = to, climbed = 0
  loop {
    invariant apart(stems, from, to, stems.size) <= climbed + apart(stems, a, b, stems.size)

    if a.stem == b.stem {
      proof on_one_stem(stems, a, b, stems.size)
      return climbed + (a.height - b.height).abs()
    }

    if a.stem < b.stem { (a, b) = (b, a) }
    next = junction(stems, a) else panic("a link's ends are in one group")
    proof climb_one(stems, a, next, b, stems.size)
    climbed += next.height - a.height
    a = next
  }
}

// Where a point comes to if it climbs onto its stem's parent.
fn junction(stems: [Stem], point: Point) -> Point? {
  stem = try stems.get(point.stem)
  parent = try stem.parent
  if not 0 <= parent < point.stem { return none }
  Point { stem: parent, height: max(point.height, stem.top) }
}

// Whether the stems `first..end` each have one of these targets at the foot, and all but the first
// have a parent.
fn stand_on(drawing: Dendrogram, first: Int, end: Int, targets: [Int]) -> Bool {
  claim if result {
    are_planted(drawing, first, end)
      and every at in first..end { targets.has(drawing.stems[at].target) }
  }

  if not 0 <= first < end <= drawing.stems.size { return false }
  allowed = Set.of(targets)
  for at in first..end {
    target = drawing.stems[at].target
    foot = Point { stem: at, height: 0 }
    if not allowed.has(target) or drawing.points.get(target) != foot { return false }
    if (junction(drawing.stems, foot) is none) != (at == first) { return false }
  }

  true
}

fn total_height(stems: [Stem], from: Int, to: Int) -> Int {
  require 0 <= from <= to <= stems.size
  claim result == heights(stems, from, to)

  var total = 0
  for at in from..to { total += stems[at].top }

  total
}
