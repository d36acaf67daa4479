// Worked cases for promised links. Most nodes are letters.

import steiner { Link, Options, Problem, Site, Tree, max_node_count, max_total_cost }
import tasks
import ./letters { built, choose, connect, link, no_budget, nodes, promised, site }

fn exact(targets: Str, in_tree: Str, links: [Int], cost: Int) -> Tree<Int> {
  Tree { targets: nodes(targets), nodes: nodes(in_tree), links: copy links, cost, is_exact: true }
}

test "a promised link is used, though its way is dearer" {
  (is_promised, expected) =
    each((true, exact("XYA", "XAY", [1, 2], 6)), (false, exact("XY", "XY", [0], 4)))
  links = [link('X', 'Y', 4), Link { ..link('X', 'A', 3), is_promised }, link('A', 'Y', 3)]
  expect connect(links, "XY") == :joined(expected)
}

test "of two links between the same nodes, the promised one is used" {
  (other, wanted) = (link('X', 'Y', 1), promised('X', 'Y', 3))
  (links, cost) =
    each(([other, wanted], 3), ([built(other), wanted], 3), ([built(other), built(wanted)], 0))
  expect connect(links, "XY") == :joined(exact("XY", "XY", [1], cost))
}

test "a promised link is used beside a built way, and none of that way is left" {
  links = [built(link('X', 'P', 9)), built(link('P', 'Y', 9)), promised('X', 'Y', 5)]
  expect connect(links, "XY") == :joined(exact("XY", "XY", [2], 5))
}

test "a promised link off to one side is joined, and its ends follow the targets" {
  links = [link('X', 'Y', 2), link('Y', 'A', 4), promised('B', 'A', 7)]
  expect connect(links, "XY") == :joined(exact("XYBA", "XYAB", [0, 1, 2], 13))
}

test "a promised link that can't be reached is a group of its own" {
  links = [link('X', 'Y', 2), promised('C', 'D', 6)]
  expect connect(links, "XY") == :separate([exact("XY", "XY", [0], 2), exact("CD", "CD", [1], 6)])
  expect connect(links, "") == :joined(exact("CD", "CD", [1], 6))
}

test "a promise makes a home pay" {
  (is_promised, expected) = each((true, "[0, 1] 12 [0, 1] [2] 16"), (false, "[] 0 [] [0, 1, 2] 7"))
  links = [
    Link { ..link('X', 'A', 10), is_promised },
    link('A', 'B', 2),
    link('X', 'B', 9),
    link('X', 'C', 5),
  ]
  :joined(one) =
    choose(links, "X", [site('A', 0), site('B', 3), site('C', 4)]).plan else panic("separate")
  expect "{one.tree.links} {one.tree.cost} {one.served} {one.left_out} {one.total}" == expected
  expect one.tree.is_exact
}

test "a site on a built way stays served when a promised link takes that way's place" {
  links = [built(link('X', 'P', 9)), built(link('P', 'Y', 9)), promised('X', 'Y', 5)]
  one = choose(links, "XY", [site('P', 1)]).trees()[0]
  expect one.tree.links.size == 2 and one.tree.links.has(2) and one.served == [0] and one.total == 5
}

test "a site that only a promised link's group could reach is in reach" {
  links = [link('X', 'Y', 2), promised('C', 'D', 6), link('D', 'A', 1)]
  choice = choose(links, "X", [site('A', 3), site('E', 3)])
  expect choice.trees().map(one => one.total) == [0, 7] and choice.out_of_reach == [1]
}

test "names can be pairs, and a promise can give the only targets" {
  links: List<Link<(Int, Int)>> = [
    Link { from: (0, 0), to: (0, 1), cost: 9, is_promised: true },
    Link { from: (0, 1), to: (1, 1), cost: 2 },
    Link { from: (0, 0), to: (1, 0), cost: 1 },
    Link { from: (1, 0), to: (1, 1), cost: 5, is_built: true },
  ]
  sites: List<Site<(Int, Int)>> = [Site { node: (1, 1), worth: 2 }, Site { node: (1, 0), worth: 0 }]
  :joined(one) = steiner.choose_named(links, [], sites).plan else panic("separate")
  expect one.tree.is_exact and one.tree.targets == [(0, 0), (0, 1)]
  expect one.tree.links.sorted() == [0, 2, 3] and one.served == [0, 1]
  expect (one.tree.cost, one.total) == (10, 10)
}

test "a long street with sites keeps its promises, beside built links" {
  street = List.filled_by(39, at => promised(u8('A' + at), u8('B' + at), 10))
  links =
    street.map(one => built(Link { ..one, is_promised: false })) + street + [link('M', '*', 4)]
  one = choose(links, "A", [site('*', 5)], Options { exact_steps: 0, swap_rounds: each(0, 20) })
    .trees()[0]
  expect one.tree.links.sorted() == List.filled_by(40, at => 39 + at) and one.total == 394
}

test "a long street keeps its promises with no budget" {
  homes = List.filled_by(40, at => u8('A' + at))
  street = List.filled_by(39, at => promised(homes[at], homes[at + 1], 10))
  links = street + homes.map(home => link(home, '*', 1))
  :joined(tree) = connect(links, "A", no_budget) else panic("separate")
  expect tree.links == List.filled_by(39, at => at) and tree.cost == 390
}

test "a promised link's cost follows the usual limits" {
  dear = promised('X', 'Y', max_total_cost)
  expect connect([dear, built(promised('Y', 'A', -1))], "").trees()[0].cost == max_total_cost
  expect connect([dear, link('Y', 'A', 1)], "") fails :costs_too_large
  expect connect([link('X', 'Y', 1), promised('Y', 'A', -1)], "") fails :negative_cost(1)
}

test "a promised link's bad end is the link's problem, and not a target's" {
  expect steiner.connect(2, [promised(0, 2, 1)], [0]) fails :link_to_unknown_node(0)
}

test "a tree that isn't exact is within twice the best, however dear its promise" {
  // The ring's links cost a little less than two spokes, so the best tree is all spokes.
  links = List.filled_by(8, at => link(u8('A' + at), '*', 100))
    + List.filled_by(8, at => link(u8('A' + at), u8('A' + (at + 1) % 8), 199))
    + [promised('A', 'Z', 1_000_000)]
  tree = connect(links, "ABCDEFGH", Options { exact_steps: 0 }).trees()[0]
  expect not tree.is_exact and tree.links.has(16) and 1_000_800 <= tree.cost <= 1_001_600
}

test "promised links that make a loop are refused, at the first that closes one" {
  (xy, ya, ax) = (promised('X', 'Y', 1), promised('Y', 'A', 1), promised('A', 'X', 1))
  expect connect([promised('X', 'X', 0)], "X") fails :promised_loop(0)
  expect connect([xy, built(promised('Y', 'X', 1))], "") fails :promised_loop(1)
  expect connect([xy, link('A', 'X', 1), ya, ax, xy], "B") fails :promised_loop(3)
  expect "{Problem.promised_loop(3)}" == "link 3 closes a loop of promised links"
}

test "a loop is allowed if one of its links isn't promised" {
  links = [
    built(link('A', 'X', 1)),
    promised('X', 'Y', 1),
    promised('Y', 'A', 1),
    link('X', 'X', 0),
  ]
  expect connect(links, "") == :joined(exact("XYA", "XYA", [1, 2], 2))
}

test "a loop is reported after the links' other problems, and before the sites'" {
  ring = promised('X', 'X', 1)
  expect connect([ring, link('X', 'Y', -1)], "") fails :negative_cost(1)
  expect choose([ring], "", [Site { node: -1, worth: -1 }]) fails :promised_loop(0)
}

test "a promised link's ends take no more memory for having large numbers" {
  far = Link<Int> { from: max_node_count - 1, to: 0, cost: 7, is_promised: true }
  costs = tasks.isolated(
    limits: tasks.Limits { memory: 16 << 20 },
    () => (
      steiner.connect(max_node_count, [far], []).trees()[0].cost,
      steiner.choose(max_node_count, [far], [], []).trees()[0].total,
    ),
  )

  expect costs == (7, 7)
}

test "README.md's example of a promise gives what it says" {
  keys: List<Link<Text>> = [
    Link { from: "orders", to: "addresses", cost: 1 },
    Link { from: "orders", to: "addresses", cost: 3, is_promised: true },
    Link { from: "customers", to: "orders", cost: 1 },
  ]
  :joined(tree) = steiner.connect_named(keys, ["customers"]) else panic("not joined")
  expect tree.targets == ["customers", "orders", "addresses"]
  expect (tree.links, tree.cost) == ([2, 1], 4)
}
