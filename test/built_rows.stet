// Times the two built rows that a user once found slow, and checks the answer that they should get.
// districts.stet draws more like them.

import steiner { Link, Site }
import ../tests/puzzles { Puzzle }
import ../tests/timed { Limits, timed_choice }

// Two built rows of `count` nodes, with a link between each pair and a home off each node.
fn try_built_rows(count: Int, limits: Limits, total: Int) {
  target = 4 * count
  var puzzle = Puzzle {
    node_count: target + 1,
    links: [Link { from: target, to: 0, cost: 10_000_000 }],
    targets: [target],
    sites: [Site { node: 0, worth: 600_000 }],
  }

  for i in 0..count {
    if i > 0 {
      for to in [i, count + i] {
        puzzle.links.push(Link { from: to - 1, to, cost: 0, is_built: true })
      }
    }

    puzzle.links.push(Link { from: i, to: count + i, cost: 1_000_000 })
    puzzle.links.push(Link { from: i, to: 2 * count + i, cost: 1_299_995 + 25 * i })
    puzzle.sites.push(Site { node: 2 * count + i, worth: 700_000 + 20 * i })
    puzzle.links.push(Link { from: count + i, to: 3 * count + i, cost: 700_005 + 25 * i })
    puzzle.sites.push(Site { node: 3 * count + i, worth: 700_010 + 20 * i })
  }

  one = timed_choice("built rows of {count}", puzzle, limits).trees()[0]
  if one.tree.nodes != [target] or one.left_out.size != puzzle.sites.size or one.total != total {
    panic("the built rows have the wrong answer")
  }
}

fn main() {
  try_built_rows(8000, Limits { cpu: 2s }, 12_480_520_000)
  try_built_rows(32_000, Limits { cpu: 10s }, 65_280_280_000)
}
