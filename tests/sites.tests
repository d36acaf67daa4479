// Worked cases for `choose` and `choose_named`. Most nodes are letters.

import steiner { Choice, Link, Options, Problem, Site, max_node_count, max_total_cost }
import tasks
import ./letters { built, choose, link, no_budget, nodes, site }

// Each tree's cost, served sites, left-out sites and total.
fn accounts(choice: Choice<Int>) -> Text {
  choice.trees().map(one => "{one.tree.cost} {one.served} {one.left_out} {one.total}").join("; ")
}

fn is_exact(choice: Choice<Int>) -> Bool { choice.trees().all(one => one.tree.is_exact) }

test "two sites share a trench that neither pays for alone" {
  links = [link('X', 'J', 10), link('J', 'A', 2), link('J', 'B', 2), link('X', 'C', 9)]
  choice = choose(links, "X", [site('A', 8), site('B', 8), site('C', 5)])
  expect accounts(choice) == "14 [0, 1] [2] 19" and is_exact(choice)
  expect choice.trees()[0].tree.links.sorted() == [0, 1, 2]
}

test "a site that only breaks even is left out" {
  (is_built, worth, expected, in_tree) = each(
    (false, 5, "0 [] [0] 5", "X"),
    (false, 6, "5 [0] [] 5", "XA"),
    (true, 1, "0 [0] [] 0", "XA"),
    (true, 0, "0 [] [0] 0", "X"),
  )

  choice = choose([Link { ..link('X', 'A', 5), is_built }], "X", [site('A', worth)])
  expect accounts(choice) == expected and is_exact(choice)
  expect choice.trees()[0].tree.nodes == nodes(in_tree)
}

const triangle: List<Link<Int>> = [link('X', 'Y', 10), link('X', 'A', 6), link('A', 'Y', 6)]

test "a site that's worth the detour moves the route" {
  choice = choose(triangle, "XY", [site('A', 3)])
  expect accounts(choice) == "12 [0] [] 12" and is_exact(choice)
  expect choice.trees().map(one => (one.tree.nodes, one.tree.links)) == [(nodes("XAY"), [1, 2])]
}

test "a site that isn't worth the detour leaves the route alone" {
  choice = choose(triangle, "XY", [site('A', 1)])
  expect accounts(choice) == "10 [] [0] 11" and is_exact(choice)
  expect choice.trees()[0].tree.links == [0]
}

test "sites on one node add up, and those on the way are served" {
  links = [link('X', 'P', 1), link('P', 'Y', 1), link('Y', 'A', 7)]
  choice = choose(links, "XY", [site('A', 4), site('P', 0), site('A', 4), site('X', 2)])
  expect accounts(choice) == "9 [0, 1, 2, 3] [] 9" and is_exact(choice)
  expect choice.trees().map(one => (one.tree.targets, one.tree.links)) == [(nodes("XY"), [0, 1, 2])]
}

test "a site belongs to the group that could reach it, or else is out of reach" {
  (targets, is_joined, expected, out_of_reach) = each(
    ("XY", false, "3 [0] [] 3; 0 [] [1] 5", "[2, 3, 4]"),
    ("X", true, "3 [0] [] 3", "[1, 2, 3, 4]"),
    ("", true, "0 [] [] 0", "[0, 1, 2, 3, 4]"),
  )

  sites = [site('A', 5), site('B', 5), site('C', 100), site('D', 100), site('E', 1)]
  choice = choose([link('X', 'A', 3), link('Y', 'B', 9), link('C', 'D', 1)], targets, sites)
  expect accounts(choice) == expected and is_exact(choice)
  expect (choice.plan is :joined(_)) == is_joined and "{choice.out_of_reach}" == out_of_reach
  expect choice.trees()[0].tree.nodes == nodes(if targets == "" { "" } else { "XA" })
}

test "a village pays for its road with no budget, and the farms are left out" {
  (homes, farms) = (List.filled_by(40, at => u8(100 + at)), List.filled_by(40, at => u8(140 + at)))
  links = [link('X', 'J', 100)]
    + homes.map(home => link(home, 'J', 1))
    + farms.map(farm => link(farm, 'X', 2))
  sites = homes.map(home => site(home, 10)) + farms.map(farm => site(farm, 1))
  choice = choose(links, "X", sites, no_budget)
  expect accounts(choice)
    == "140 {List.filled_by(40, at => at)} {List.filled_by(40, at => 40 + at)} 180"
}

// Eight nodes in a row, from `first` on.
fn street(first: u8) -> List<Link<Int>> {
  List.filled_by(7, at => link(first + u8(at), first + u8(at) + 1, 10))
}

// A site on each of a street's nodes but the first. Only the last doesn't pay.
fn homes_along(first: u8) -> List<Site<Int>> {
  List.filled_by(7, at => site(first + u8(at) + 1, if at < 6 { 12 } else { 8 }))
}

test "a doubled link isn't a loop, and nor is one from a node to itself" {
  links = street(0) + [link(4, 3, 4), link(5, 5, 1)]
  choice = steiner.choose(8, links, [0], homes_along(0), no_budget)
  expect accounts(choice) == "54 [0, 1, 2, 3, 4, 5] [6] 62" and is_exact(choice)
  expect choice.trees()[0].tree.links == [0, 1, 2, 7, 4, 5]
}

test "each group has its own exact mark" {
  (options, is_ring_exact) = each((no_budget, false), (Options {}, true))
  links = street(0) + street(8) + [link(8, 15, 100)]
  choice = steiner.choose(16, links, [0, 8], homes_along(0) + homes_along(8), options)
  expect accounts(choice) == "60 [0, 1, 2, 3, 4, 5] [6] 68; 60 [7, 8, 9, 10, 11, 12] [13] 68"
  expect choice.trees().map(one => one.tree.is_exact) == [true, is_ring_exact]
}

test "a site on a target that has no links is served" {
  choice = choose([link('a', 'b', 3)], "ac", [site('c', 5), site('b', 2), site('d', 7)])
  expect accounts(choice) == "0 [] [1] 2; 0 [0] [] 0" and is_exact(choice)
  expect choice.plan is :separate(_) and choice.out_of_reach == [2]
  expect choice.trees().map(one => one.tree.nodes) == [nodes("a"), nodes("c")]
  expect choice.trees().all(one => one.tree.links.is_empty())
}

test "a bad site is refused, with its position" {
  expect choose([link('X', 'A', 5)], "X", [site('A', 1), site('A', -1)]) fails :negative_worth(1)

  outside = Site<Int> { node: each(2, -1, Int.min_value(), Int.max_value()), worth: 1 }
  expect steiner.choose(2, [link(0, 1, 5)], [0], [outside]) fails :unknown_site(0)
  expect steiner.choose(2, [], [], [site(1, 1), outside]) fails :unknown_site(1)
}

test "a site outside the graph is reported before an earlier one's worth" {
  (links, sites) = ([link(0, 1, 1)], [site(1, -1), Site<Int> { node: 1000, worth: 1 }])
  expect steiner.choose(each(2, 1000), links, [0], sites) fails :unknown_site(1)
  expect steiner.choose_named(links, [0], sites) fails :negative_worth(0)
}

test "what connect refuses is refused with sites too" {
  expect choose([link('X', 'A', -5)], "X", [site('A', -1)]) fails :negative_cost(0)
  expect choose([link('X', 'A', max_total_cost + 1)], "X", []) fails :costs_too_large
  expect steiner.choose(2, [], [7], [site(9, 1)]) fails :unknown_target(7)
}

test "worths count toward the limit, even out of reach" {
  road = link('X', 'A', 5)
  expect accounts(choose([road], "X", [site('A', max_total_cost - 5)])) == "5 [0] [] 5"

  too_much = site(each('A', 'E'), each(max_total_cost - 4, Int.max_value()))
  expect choose([road], "X", [too_much]) fails :worths_too_large
}

test "a built link leaves more room for worths" {
  road = built(link('X', 'A', 5))
  expect accounts(choose([road], "X", [site('A', max_total_cost - 4)])) == "0 [0] [] 0"
}

test "a site's problem says what's wrong" {
  expect "{Problem.unknown_site(2)}" == "site 2 isn't at one of the graph's nodes"
  expect "{Problem.negative_worth(1)}" == "site 1 has a negative worth"
  expect "{Problem.worths_too_large}"
    == "the costs and worths come to more than 1000000000000000000 in all"
}

test "unused node numbers take no memory" {
  last = max_node_count - 1
  sites: List<Site<Int>> = [Site { node: last - 1, worth: 9 }, Site { node: last, worth: 9 }]
  choice = tasks.isolated(
    limits: tasks.Limits { memory: 16 << 20 },
    () => steiner.choose(max_node_count, [Link { from: 0, to: last, cost: 7 }], [0], sites),
  )

  expect accounts(choice) == "7 [1] [] 7" and choice.out_of_reach == [0]
}

test "five nodes are exact with no budget, and twelve among 100 with the usual one" {
  (count, options, expected) = each(
    (5, Options { exact_steps: 0 }, true),
    (6, Options { exact_steps: 0 }, false),
    (12, Options {}, true),
  )

  // Each link is given 100 times and each site twice, and the target is a site too.
  links =
    List.filled_by(30_000, at => link(u8(at % 100), u8((at + 1 + 5 * (at % 3)) % 100), 5 + at % 7))
  sites = List.filled_by(2 * count, at => site(u8(8 * (at / 2)), 2 + at))
  expect is_exact(steiner.choose(100, links, [0], sites, options)) == expected
}

test "README.md's example of sites gives what it says" {
  links: List<Link<Text>> = [
    Link { from: "exchange", to: "junction", cost: 10 },
    Link { from: "junction", to: "ash", cost: 2 },
    Link { from: "junction", to: "birch", cost: 2 },
    Link { from: "exchange", to: "cedar", cost: 9 },
  ]
  sites: List<Site<Text>> = [
    Site { node: "ash", worth: 8 },
    Site { node: "birch", worth: 8 },
    Site { node: "cedar", worth: 5 },
    Site { node: "island", worth: 50 },
  ]
  choice = steiner.choose_named(links, ["exchange"], sites)
  :joined(one) = choice.plan else panic("not joined")
  expect one.served == [0, 1] and one.left_out == [2] and choice.out_of_reach == [3]
  expect (one.tree.cost, one.total) == (14, 19)
}
