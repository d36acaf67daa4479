import ./samples { ids, sample }

test "a tree leaves out the dearest edge of a loop" {
  triangle = sample(3, [(0, 1, 5), (1, 2, 1), (2, 0, 2)], [0, 1, 2])
  expect ids(triangle.tree_over([0, 1, 2])) == [1, 2]
}

test "a tree only passes through the chosen nodes" {
  triangle = sample(3, [(0, 1, 5), (1, 2, 1), (2, 0, 2)], [0, 1])
  expect ids(triangle.tree_over([0, 1, 0])) == [0]
}

test "a dead end is removed all the way back to its fork" {
  fork = sample(6, [(0, 1, 1), (1, 2, 1), (1, 5, 0), (5, 3, 0), (5, 4, 0)], [0, 2])
  expect ids(fork.tree_over([0, 1, 2, 3, 4, 5])) == [0, 1]
}

test "a promised edge takes the place of the dearest on its loop" {
  ring = sample(4, [(0, 1, 0), (1, 2, 1), (2, 3, 5), (3, 0, 2)], [0, 1, 2, 3])
  expect ids(ring.with_promised(ring.edges[..1], ring.edges[1..])) == [0, 1, 3]
}

test "a promised edge beats a way that's just as free, and leaves no stub of it" {
  triangle = sample(3, [(0, 2, 0), (2, 1, 0), (0, 1, 0)], [0, 1])
  expect ids(triangle.with_promised(triangle.edges[2..], triangle.edges[..2])) == [2]
}

test "a promised edge that's already in the tree is kept once" {
  line = sample(3, [(0, 1, 0), (1, 2, 4)], [0, 1, 2])
  expect ids(line.with_promised(line.edges[..1], line.edges)) == [0, 1]
}

test "peeling takes each leaf before the node that it hangs from" {
  line = sample(4, [(0, 1, 1), (1, 2, 1), (2, 3, 1)], [0])
  expect peel(4, line.edges, [0]).map(peeled => (peeled.leaf, peeled.edge))
    == [(3, 2), (2, 1), (1, 0)]
}

test "a loop isn't a dead end" {
  lasso = sample(3, [(0, 1, 1), (1, 2, 1), (2, 1, 1)], [0])
  expect ids(without_dead_ends(3, lasso.edges, [0])) == [0, 1, 2]
}
