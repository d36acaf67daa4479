// A group's answer doesn't depend on anything that it can't reach.

import steiner { Link, Tree, max_node_count }

// Every link costs the same, and there are too many targets for an exact tree.
fn level_grid() -> List<Link<Int>> {
  var links = List<Link<Int>>()
  for node in reverse 0..225 {
    if node % 15 != 14 { links.push(Link { from: node, to: node + 1, cost: 1 }) }
    if node + 15 < 225 { links.push(Link { from: node, to: node + 15, cost: 1 }) }
  }

  links
}

const grid_targets: List<Int> = List.filled_by(33, at => 7 * at)

fn grid_alone() -> Tree<Int> {
  steiner.connect(10_000, level_grid(), grid_targets).trees()[0]
}

test "unused node numbers don't change a tree" {
  node_count = each(225, 873, 874, 10_000, max_node_count)
  expect steiner.connect(node_count, level_grid(), grid_targets).trees() == [grid_alone()]
  expect steiner.choose(node_count, level_grid(), grid_targets, []).trees().map(one => one.tree)
    == [grid_alone()]
}

test "a separate street doesn't change a tree, whether it comes first or last" {
  street = List.filled_by(4999, at => Link<Int> { from: 5000 + at, to: 5001 + at, cost: 1 })
  ends: List<Int> = [5000, 9999]
  alone = grid_alone()

  last = steiner.connect(10_000, level_grid() + street, grid_targets + ends).trees()
  expect last.size == 2 and last[0] == alone and last[1].cost == 4999

  first = steiner.connect(10_000, street + level_grid(), ends + grid_targets).trees()
  expect first.size == 2 and first[0].cost == 4999
  expect first[1] == Tree { ..alone, links: alone.links.map(at => at + 4999) }
}
