// Targets 0 and 2 are 10 apart, by way of node 1.
const line: List<Link<Int>> = [Link { from: 0, to: 1, cost: 4 }, Link { from: 1, to: 2, cost: 6 }]

// Whether a stem of this height, with node 1 at this point, shows that the cost is low enough.
fn accepts(cost: Int, top: Int, middle: Point) -> Bool {
  drawing = Dendrogram {
    stems: [Stem { target: 0, parent: none, top: 0 }, Stem { target: 2, parent: 0, top }],
    points: [Point { stem: 0, height: 0 }, middle, Point { stem: 1, height: 0 }],
  }

  are_within_twice(
    line,
    [Tree { targets: [0, 2], nodes: [], links: [], cost, is_exact: false }],
    drawing,
  )
}

test "a cost is accepted up to the height of the stems" {
  expect accepts(10, 10, Point { stem: 0, height: 8 })
  expect not accepts(11, 10, Point { stem: 0, height: 8 })
}

test "no stem is tall enough to vouch for more than twice the optimum" {
  for top in 0..40 {
    for height in -5..40 {
      expect [0, 1].all(stem => not accepts(21, top, Point { stem, height }))
    }
  }
}
