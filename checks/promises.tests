// A line from 0 to 3, whose first and last links are promised.
const line: List<Link<Int>> = [
  Link { from: 0, to: 1, cost: 1, is_promised: true },
  Link { from: 1, to: 2, cost: 2 },
  Link { from: 2, to: 3, cost: 4, is_promised: true },
]

test "a promise that's left out is caught, whatever is laid in its place" {
  expect are_all_laid(line, [2, 0]) and are_all_laid(line, [0, 1, 2])
  expect not are_all_laid(line, [0, 1]) and not are_all_laid(line, [2, 2])
}

fn passes(targets: [Int], links: [Int]) -> Bool {
  are_between_targets(line, Tree {
    targets: copy targets,
    nodes: [],
    links: copy links,
    cost: 0,
    is_exact: false,
  })
}

test passes {
  [0, 1], [0]       => true
  [1], [1]          => true
  [0], [0]          => false
  [0, 1, 3], [0, 2] => false
}
