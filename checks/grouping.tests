fn trees_for(groups: [List<Int>]) -> List<Tree<Int>> {
  groups.map(targets => Tree { targets, nodes: targets, links: [], cost: 0, is_exact: true })
}

test "a target can't go missing, or be made up" {
  expect has_just(trees_for([[0], [2]]), [2, 0, 2])
  expect not has_just(trees_for([[0]]), [0, 2])
  expect not has_just(trees_for([[0], [2, 1]]), [0, 2])
}

test "groups that a link could join are refused, whatever the evidence" {
  links: List<Link<Int>> = [Link { from: 0, to: 1, cost: 1 }]
  expect are_cut_off(links, trees_for([[0], [2]]), [0, 0, 1])

  group_of: List<Int?> = [each(none, some(0), some(1)), each(none, some(0), some(1))]
  expect not are_cut_off(links, trees_for([[0], [1]]), group_of)
}
