// Why a dendrogram that passes the checks bounds the cost of every tree.
//
// `rise` gives each point a coordinate for each stem: how much of that stem it would climb on its
// way up. Over all stems, two points' coordinates differ by no more than the way between them. And
// along any tree that has a group's targets, each stem's coordinate goes from its full height down
// to 0.

part of bound

spec fn rise(stems: [Stem], stem: Int, point: Point) -> Int {
  decreases max(point.stem, 0)
  claim result >= 0

  next = junction(stems, point) else return 0
  rise(stems, stem, next) + if stem == point.stem { next.height - point.height } else { 0 }
}

spec fn gap(a: Int, b: Int) -> Int {
  if a < b { b - a } else { a - b }
}

// How far apart two points are, in their first `count` coordinates.
spec fn apart(stems: [Stem], a: Point, b: Point, count: Int) -> Int {
  if count <= 0 { return 0 }
  apart(stems, a, b, count - 1) + gap(rise(stems, count - 1, a), rise(stems, count - 1, b))
}

// Climbing a stem only changes that stem's coordinate.
proof fn climb_one(stems: [Stem], a: Point, next: Point, b: Point, count: Int) {
  require junction(stems, a) == next
  claim apart(stems, a, b, count)
    <= apart(stems, next, b, count) + if a.stem < count { next.height - a.height } else { 0 }

  if count > 0 { climb_one(stems, a, next, b, count - 1) }
}

proof fn on_one_stem(stems: [Stem], a: Point, b: Point, count: Int) {
  require a.stem == b.stem
  decreases max(a.stem, 0)
  claim apart(stems, a, b, count) <= gap(a.height, b.height)

  if junction(stems, a) is some(next_a) and junction(stems, b) is some(next_b) {
    on_one_stem(stems, next_a, next_b, count)
    climb_both(stems, a, next_a, b, next_b, count)
  }
}

proof fn climb_both(stems: [Stem], a: Point, next_a: Point, b: Point, next_b: Point, count: Int) {
  require a.stem == b.stem, junction(stems, a) == next_a, junction(stems, b) == next_b
  claim apart(stems, a, b, count)
    <= apart(stems, next_a, next_b, count)
      + if a.stem < count { gap(next_a.height - a.height, next_b.height - b.height) } else { 0 }

  if count > 0 { climb_both(stems, a, next_a, b, next_b, count - 1) }
}

spec fn point_of(drawing: Dendrogram, node: Int) -> Point {
  drawing.points.get(node) else Point { stem: 0, height: 0 }
}

// How far apart a link's ends are, in their first `count` coordinates.
spec fn span(drawing: Dendrogram, link: Link<Int>, count: Int) -> Int {
  apart(drawing.stems, point_of(drawing, link.from), point_of(drawing, link.to), count)
}

spec fn coordinate(drawing: Dendrogram, stem: Int, node: Int) -> Int {
  rise(drawing.stems, stem, point_of(drawing, node))
}

// How much one coordinate changes over the first `length` links of a tree.
spec fn travel(
  links: [Link<Int>],
  tree: Tree<Int>,
  drawing: Dendrogram,
  stem: Int,
  length: Int,
) -> Int {
  claim result >= 0

  if length <= 0 { return 0 }
  used = tree.links.get(length - 1) else return 0
  link = links.get(used) else return 0
  travel(links, tree, drawing, stem, length - 1)
    + gap(coordinate(drawing, stem, link.from), coordinate(drawing, stem, link.to))
}

// The same, added up over the first `count` coordinates.
spec fn all_travel(
  links: [Link<Int>],
  tree: Tree<Int>,
  drawing: Dendrogram,
  count: Int,
  length: Int,
) -> Int {
  claim result >= 0
  claim if length <= 0 { result == 0 }

  if count <= 0 { return 0 }
  all_travel(links, tree, drawing, count - 1, length)
    + travel(links, tree, drawing, count - 1, length)
}

proof fn travels_between_nodes(
  links: [Link<Int>],
  tree: Tree<Int>,
  drawing: Dendrogram,
  stem: Int,
  length: Int,
) {
  require is_tree(links, tree), 0 <= length < tree.nodes.size
  claim every i in 0..length + 1 {
    every j in 0..length + 1 {
      coordinate(drawing, stem, tree.nodes[i]) - coordinate(drawing, stem, tree.nodes[j])
        <= travel(links, tree, drawing, stem, length)
    }
  }

  if length > 0 {
    travels_between_nodes(links, tree, drawing, stem, length - 1)
  }
}

proof fn one_more_link(
  links: [Link<Int>],
  tree: Tree<Int>,
  drawing: Dendrogram,
  count: Int,
  length: Int,
) {
  require is_tree(links, tree), 0 <= length < tree.links.size
  claim all_travel(links, tree, drawing, count, length + 1)
    == all_travel(links, tree, drawing, count, length)
      + span(drawing, links[tree.links[length]], count)

  if count > 0 { one_more_link(links, tree, drawing, count - 1, length) }
}

spec fn all_fit(links: [Link<Int>], drawing: Dendrogram) -> Bool {
  every at in 0..links.size {
    span(drawing, links[at], drawing.stems.size) <= 2 * extra_charge(links, at)
  }
}

proof fn pays_for_travel(links: [Link<Int>], tree: Tree<Int>, drawing: Dendrogram, length: Int) {
  require is_tree(links, tree), all_fit(links, drawing), 0 <= length <= tree.links.size
  claim all_travel(links, tree, drawing, drawing.stems.size, length)
    <= 2 * extra_bill(links, tree.links[..length])

  if length > 0 {
    pays_for_travel(links, tree, drawing, length - 1)
    one_more_link(links, tree, drawing, drawing.stems.size, length - 1)
  }
}

spec fn heights(stems: [Stem], from: Int, to: Int) -> Int {
  decreases max(to - from, 0)

  if to <= from { return 0 }
  heights(stems, from, to - 1) + (stems.get(to - 1)?.top else 0)
}

// The stems `first..end` have their targets at their feet, and all but the first have a parent.
spec fn are_planted(drawing: Dendrogram, first: Int, end: Int) -> Bool {
  0 <= first < end <= drawing.stems.size and every at in first..end {
    point_of(drawing, drawing.stems[at].target) == Point { stem: at, height: 0 }
      and (junction(drawing.stems, Point { stem: at, height: 0 }) is none) == (at == first)
  }
}

proof fn travels_up_stems(
  links: [Link<Int>],
  tree: Tree<Int>,
  drawing: Dendrogram,
  first: Int,
  end: Int,
  count: Int,
) {
  require is_tree(links, tree), are_planted(drawing, first, end)
  require every at in first..end { tree.nodes.has(drawing.stems[at].target) }
  claim heights(drawing.stems, first + 1, min(count, end))
    <= all_travel(links, tree, drawing, count, tree.links.size)

  if count > 0 {
    travels_up_stems(links, tree, drawing, first, end, count - 1)
  }

  stem = count - 1
  if first < stem < end {
    travels_between_nodes(links, tree, drawing, stem, tree.links.size)

    // The tree has both of those targets, and between them this coordinate falls by a whole stem.
    prove coordinate(drawing, stem, drawing.stems[first].target) == 0
      and coordinate(drawing, stem, drawing.stems[stem].target) >= drawing.stems[stem].top
  }
}
