// A triangle of 0, 1 and 2, with a built link on to 3.
const triangle: List<Link<Int>> = [
  Link { from: 0, to: 1, cost: 1 },
  Link { from: 2, to: 1, cost: 2 },
  Link { from: 2, to: 0, cost: 4 },
  Link { from: 2, to: 3, cost: 8, is_built: true },
]

fn passes(targets: [Int], nodes: [Int], links: [Int], cost: Int) -> Bool {
  is_sound(triangle, Tree {
    targets: copy targets,
    nodes: copy nodes,
    links: copy links,
    cost,
    is_exact: false,
  })
}

test passes {
  [0, 3], [0, 1, 2, 3], [0, 1, 3], 3       => true
  [0, 3], [0, 1, 2, 3], [0, 1, 3], 11      => false  // It charges for the built link.
  [0, 2], [0, 1, 2, 3], [0, 1, 3], 3       => false  // It has a dead end.
  [1, 2], [0, 1, 2], [0, 1], 3             => false  // Its first node is a dead end.
  [0, 1, 3], [0, 1], [0], 1                => false  // It misses a target.
  [0, 1, 2], [0, 1, 2, 0], [0, 1, 2], 7    => false  // It has a loop.
  [0, 1, 2, 3], [0, 1, 2, 3], [0, 3, 3], 1 => false  // It's in two pieces.
  [0, 1], [0, 1], [4], 0                   => false  // Its link doesn't exist.
  [0, 1], [0, 1], [], 0                    => false  // It has no link at all.
}
