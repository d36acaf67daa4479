import tasks

fn link(from: Int, to: Int, cost: Int) -> Link<Int> { Link { from, to, cost } }

fn joined(node_count: Size, links: [Link<Int>], targets: [Int]) -> Tree<Int> {
  :joined(tree) = connect(node_count, links, targets) else panic("the targets weren't joined")
  tree
}

test "a tree grows from the first target, through the nodes that help" {
  tree = joined(5, [link(0, 1, 2), link(1, 2, 3), link(0, 2, 9), link(1, 3, 1)], [2, 0, 2])
  expect (tree.targets, tree.nodes, tree.links, tree.cost) == ([2, 0], [2, 1, 0], [1, 0], 5)
}

test "a built link is free, but is only used if it leads somewhere" {
  links = [
    link(0, 2, 5),
    Link { from: 0, to: 1, cost: 100, is_built: true },
    link(1, 2, 4),
    Link { from: 2, to: 3, cost: 100, is_built: true },
  ]
  tree = joined(4, links, [0, 2])
  expect (tree.links, tree.cost) == ([1, 2], 4)
}

test "targets that can't be joined come back as groups, each with its tree" {
  :separate(trees) =
    connect(6, [link(0, 1, 2), link(2, 3, 7)], [3, 0, 5, 1, 2]) else panic("joined")
  expect trees.map(tree => (tree.targets, tree.cost)) == [([3, 2], 7), ([0, 1], 2), ([5], 0)]
}

test "no targets need no nodes, and one target needs no links" {
  expect joined(0, [], []) == Tree { targets: [], nodes: [], links: [], cost: 0, is_exact: true }
  expect joined(2, [link(0, 1, 0), link(1, 1, 0)], [1])
    == Tree { targets: [1], nodes: [1], links: [], cost: 0, is_exact: true }
}

test "bad input is refused, with the place that's wrong" {
  node = each(-1, 2, Int.min_value(), Int.max_value())
  expect connect(2, [], [0, node]) fails :unknown_target(_)
  expect connect(2, [link(0, 1, 1), link(node, 1, 1)], [0]) fails :link_to_unknown_node(1)
  expect connect(2, [link(0, node, 1)], []) fails :link_to_unknown_node(0)
  expect connect(2, [link(0, 1, 1), link(0, 1, -1)], [0]) fails :negative_cost(1)
  expect connect(max_node_count + 1, [], []) fails :too_many_nodes
}

test "of several problems, a target's is reported first, and then the earliest link's" {
  links = [link(0, 1, -1), link(0, 5, 1)]
  expect connect(2, links, [7]) fails :unknown_target(7)
  expect connect(2, links, [0]) fails :negative_cost(0)
  expect connect(2, [link(0, 5, -1)], [0]) fails :link_to_unknown_node(0)
  expect connect(2, [link(0, 1, max_total_cost + 1), link(0, 1, -1)], [0]) fails :costs_too_large
}

test "costs may add up to the limit, and built links don't count toward it" {
  dear = link(0, 1, max_total_cost - 1)
  built = Link { from: 2, to: 3, cost: Int.max_value(), is_built: true }
  expect joined(4, [dear, link(1, 2, 1), built], [0, 3]).cost == max_total_cost
  expect connect(3, [dear, link(1, 2, each(2, Int.max_value()))], [0, 2]) fails :costs_too_large
}

test "nodes may be numbered up to the limit, and the unused numbers take no memory" {
  last = max_node_count - 1
  tree = tasks.isolated(
    limits: tasks.Limits { memory: 16 << 20 },
    () => joined(max_node_count, [link(0, last, 7)], [last, 0]),
  )
  expect (tree.nodes, tree.links, tree.cost) == ([last, 0], [0], 7)
}

test "a problem says what's wrong" {
  expect "{Problem.unknown_target(7)}" == "target 7 isn't one of the graph's nodes"
  expect "{Problem.negative_cost(3)}" == "link 3 has a negative cost"
  expect "{Problem.too_many_nodes}" == "a graph can have at most 4294967296 nodes"
  expect "{Problem.link_to_unknown_node(0)}"
    == "link 0 has an end that isn't one of the graph's nodes"
  expect "{Problem.costs_too_large}"
    == "the links that aren't built cost more than 1000000000000000000 in all"
}

// Targets 0..count lie on a ring, whose links cost a little less than two spokes to the hub.
// Joining nearby targets goes round the ring, and so comes as close to twice the optimum as it can.
fn wheel(count: Int) -> List<Link<Int>> {
  List.filled_by(count, node => link(node, count, 100))
    + List.filled_by(count, node => link(node, (node + 1) % count, 199))
}

test "five targets are exact with no budget, and six with the usual one" {
  (count, options) = each((5, Options { exact_steps: 0 }), (6, Options {}))
  tree = connect(count + 1, wheel(count), List.filled_by(count, node => node), options).trees()[0]
  expect tree.is_exact and tree.cost == 100 * count
}

test "a tree that may not be the best says so" {
  tree = joined(101, wheel(100), List.filled_by(100, node => node))
  expect not tree.is_exact and 10_000 <= tree.cost <= 20_000
}

test "nodes can have names, and a name that no link has is a group by itself" {
  links: List<Link<Text>> = [
    Link { from: "orders", to: "customers", cost: 1 },
    Link { from: "items", to: "orders", cost: 9, is_built: true },
  ]
  :joined(tree) = connect_named(links, ["customers", "items"]) else panic("not joined")
  expect tree.nodes == ["customers", "orders", "items"] and tree.links == [0, 1] and tree.cost == 1

  :separate(trees) = connect_named(links, ["staff", "items"]) else panic("joined")
  expect trees.map(group => group.nodes) == [["staff"], ["items"]]
}

// Joining nearby targets links each `side` to `left` for 12, and a swap moves it to `middle` for 9.
// The dear link from `spare` to `right` keeps the row from being simplified away.
fn row_of_detours(count: Int) -> (List<Link<Int>>, List<Int>) {
  var links = List<Link<Int>>(), targets: List<Int> = [0]
  for at in 0..count {
    (left, middle, side, spare, right) = (4 * at, 4 * at + 1, 4 * at + 2, 4 * at + 3, 4 * at + 4)
    links.extend([link(left, middle, 5), link(middle, right, 5), link(side, middle, 9)])
    links.extend([link(side, spare, 6), link(spare, left, 6), link(spare, right, 20)])
    targets.extend([side, right])
  }

  (links, targets)
}

test "a tree that isn't exact has its paths swapped, unless the options say not to" {
  (links, targets) = row_of_detours(6)
  (options, cost_of_each) = each(
    (Options { exact_steps: 0 }, 19),
    (Options { exact_steps: 0, swap_rounds: 1 }, 19),
    (Options { exact_steps: 0, swap_rounds: 0 }, 22),
  )

  for plan in [connect(25, links, targets, options), connect_named(links, targets, options)] {
    expect plan.trees().map(tree => (tree.cost, tree.is_exact)) == [(6 * cost_of_each, false)]
  }
}

test "the caller's budget decides whether named nodes get an exact tree" {
  (exact_steps, is_exact) = each((0, false), (1_000_000, true))
  links =
    wheel(6).map(link => Link<Text> { from: "n{link.from}", to: "n{link.to}", cost: link.cost })
  targets = List.filled_by(6, node => "n{node}")
  expect connect_named(links, targets, Options { exact_steps }).trees().map(tree => tree.is_exact)
    == [is_exact]
}

test "named links with bad costs are refused, unless they're built" {
  dear = Link<Text> { from: "a", to: "b", cost: max_total_cost }
  other = Link<Text> { from: "c", to: "d", cost: 1 }
  expect connect_named([dear, other], ["a", "b"]) fails :costs_too_large
  expect connect_named([dear, Link { ..other, cost: -1 }], ["a", "b"]) fails :negative_cost(1)
  expect connect_named([dear, Link { ..other, cost: each(-1, 1), is_built: true }], ["a"]) succeeds
}

test "each group has the whole budget to itself" {
  // One wheel takes about 13,000 steps, so this wouldn't do for twenty.
  links = List
    .filled_by(20, at => 7 * at)
    .flat_map(first => wheel(6).map(one => link(first + one.from, first + one.to, one.cost)))
  targets = List.filled_by(140, node => node).filter(node => node % 7 != 6)
  trees = connect(140, links, targets, Options { exact_steps: 20_000 }).trees()
  expect trees.map(tree => (tree.cost, tree.is_exact)) == List.filled(20, (600, true))
}

test "README.md's example gives what it says" {
  built = Link { from: 2, to: 3, cost: 8, is_built: true }
  tree = joined(4, [link(0, 1, 5), link(1, 2, 5), link(0, 3, 3), link(1, 3, 3), built], [0, 1, 2])
  expect (tree.links, tree.cost, tree.is_exact) == ([2, 4, 3], 6, true)
}
