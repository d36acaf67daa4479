import ./samples { sample }

// 0 - 1 - 2 - 3 - 4, and 2 - 5 - 6. The targets are 0, 3, 4 and 6.
fn forked() -> KeyPaths {
  edges = [(0, 1, 1), (1, 2, 2), (2, 3, 4), (3, 4, 8), (2, 5, 16), (5, 6, 32)]
  instance = sample(7, edges, [0, 3, 4, 6])
  KeyPaths(instance, instance.edges)
}

test "a key path ends at a target or a fork" {
  tree = forked()
  expect tree.paths.size == 5
  expect List.filled_by(7, node => tree.paths[tree.path_of(node)].cost) == [0, 3, 3, 4, 8, 48, 48]
  expect tree.paths[tree.path_of(6)].parent == tree.path_of(2)
}

test "taking a path out leaves each node above it, inside it or below it" {
  tree = forked()
  expect List.filled_by(7, node => tree.side(tree.path_of(2), node))
    == [:above, :inside, :below, :below, :below, :below, :below]
  expect List.filled_by(7, node => tree.side(tree.path_of(3), node))
    == [:above, :above, :above, :below, :below, :above, :above]
}
