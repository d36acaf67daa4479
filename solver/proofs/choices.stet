// Carries what's proved of each group's instance back to the caller's links and sites.

part of choosing

// The worth of the `own` sites whose numbers in their group aren't among these.
spec fn lost_in_group(renumbered: [Int], sites: [Site<Int>], own: [Int], nodes: [Int]) -> Int {
  own.sum(at => if nodes.has(place_of(renumbered, sites, at)) { 0 } else { worth_of(sites, at) })
}

spec fn place_of(renumbered: [Int], sites: [Site<Int>], at: Int) -> Int {
  if 0 <= at < sites.size { number_in_group(renumbered, sites[at].node) } else { -1 }
}

spec fn sums_up(worth: [Int], renumbered: [Int], sites: [Site<Int>], own: [Int]) -> Bool {
  every rival: Layout {
    missed(worth, rival.nodes, worth.size) == lost_in_group(renumbered, sites, own, rival.nodes)
  }
}

spec fn is_only_on_sites(worth: [Int], renumbered: [Int], sites: [Site<Int>], own: [Int]) -> Bool {
  every node in 0..worth.size {
    worth[node] == 0 or any at in own { place_of(renumbered, sites, at) == node }
  }
}

// The tree's two lists are the `own` sites, in the same order.
spec fn divides_up(one: SiteTree<Int>, sites: [Site<Int>], own: [Int]) -> Bool {
  are_ascending(one.served, sites.size)
    and are_ascending(one.left_out, sites.size)
    and (every at in own { sites_of(one).has(at) })
    and every at in sites_of(one) { own.has(at) }
}

spec fn loses_the_same(one: SiteTree<Int>, sites: [Site<Int>], own: [Int]) -> Bool {
  every rival: Tree<Int> {
    lost(sites, sites_of(one), rival.nodes) == lost(sites, own, rival.nodes)
  }
}

proof fn stays_in_group(links: [Link<Int>], split: Split, at: Int, rival: Tree<Int>, count: Int) {
  require split.mirrors(links, at), is_tree(links, rival), 0 <= count <= rival.nodes.size
  claim every i in 0..count {
    is_in(split.group_of, rival.nodes[i], at) == is_in(split.group_of, rival.nodes[0], at)
  }

  if count > 1 { stays_in_group(links, split, at, rival, count - 1) }
}

proof fn hangs_from_parent(links: [Link<Int>], rival: Tree<Int>, i: Int) {
  require is_tree(links, rival), 0 <= i < rival.links.size

  spec parent = parent_of(links, rival, i + 1)
  claim 0 <= parent <= i
    and rules.runs_between(links[rival.links[i]], rival.nodes[parent], rival.nodes[i + 1])
}

spec fn layout_of(links: [Link<Int>], renumbered: [Int], rival: Tree<Int>) -> Layout {
  Layout {
    nodes: rival.nodes.map(node => number_in_group(renumbered, node)),
    parents: range_list(0, rival.links.size).map(i => parent_of(links, rival, i + 1)),
    costs: rival.links.map(at => extra_charge(links, at)),
  }
}

proof fn lays_a_rival(links: [Link<Int>], split: Split, at: Int, rival: Tree<Int>) {
  require split.mirrors(links, at), is_tree(links, rival)
  require has_all(rival, split.groups[at].targets()), split.groups[at].targets().size > 0

  spec layout = layout_of(links, split.renumbered, rival)
  claim is_laid(split.groups[at].instance, layout)
  claim layout.costs.sum() == extra_bill(links, rival.links)

  stays_in_group(links, split, at, rival, rival.nodes.size)
  prove rival.nodes.has(split.groups[at].targets()[0])
  prove every i in 0..rival.links.size {
    0 <= layout.parents[i] <= i
      and has_way(
        split.groups[at].instance.edges,
        layout.nodes[layout.parents[i]],
        layout.nodes[i + 1],
        layout.costs[i],
      )
  } by {
    hangs_from_parent(links, rival, i)
  }
}

proof fn loses_no_more(renumbered: [Int], sites: [Site<Int>], own: [Int], nodes: [Int]) {
  require every site in sites { site.worth >= 0 }
  claim 0
    <= lost_in_group(renumbered, sites, own, nodes.map(node => number_in_group(renumbered, node)))
    <= lost(sites, own, nodes)
}

proof fn chosen_total_is_low(
  links: [Link<Int>],
  split: Split,
  at: Int,
  sites: [Site<Int>],
  own: [Int],
  worth: [Int],
  one: SiteTree<Int>,
) {
  require split.mirrors(links, at),
    one.tree.targets == split.groups[at].targets(),
    one.tree.targets.size > 0
  require sums_up(worth, split.renumbered, sites, own), loses_the_same(one, sites, own)
  require every site in sites { site.worth >= 0 }
  require rules.has_no_negative_cost(links)
  require is_tree(links, one.tree), has_promised_ends(links, one.tree)
  require is_low_total(
    split.groups[at].instance,
    worth,
    one.total - sunk_bill(links, one.tree.links),
    one.tree.is_exact,
  )
  claim has_low_total(links, sites, one)

  prove every rival: Tree<Int> {
    if is_rival(links, rival, one.tree.targets) {
      is_low_beside(one, bill(links, rival.links) + lost(sites, sites_of(one), rival.nodes))
    }
  } by {
    lays_a_rival(links, split, at, rival)
    sunk.rival_pays_too(links, one.tree, rival)
    loses_no_more(split.renumbered, sites, own, rival.nodes)
  }
}

spec fn are_idle(sites: [Site<Int>], own: [Int], targets: [Int]) -> Bool {
  every at in own { worth_of(sites, at) <= 0 or is_on(sites, at, targets) }
}

// If no site can make a difference, the tree for the targets alone will do.
proof fn bare_tree_is_good(links: [Link<Int>], sites: [Site<Int>], own: [Int], one: SiteTree<Int>) {
  require rules.is_good_tree(links, one.tree), one.tree.targets.all_distinct(target => target)
  require site_rules.is_sound(links, sites, one), divides_up(one, sites, own)
  require are_idle(sites, own, one.tree.targets), every site in sites { site.worth >= 0 }
  claim is_good_site_tree(links, sites, one)

  prove every at in one.left_out { sites_of(one).has(at) and worth_of(sites, at) == 0 }
  prove one.total == one.tree.cost
  prove every nodes: List<Int> {
    if hold_all(nodes, sites, one) { one.tree.targets.size <= nodes.size }
  } by {
    pigeonhole(one.tree.targets, target => target, nodes)
  }
}

proof fn many_stops_take_many_nodes(
  links: [Link<Int>],
  split: Split,
  at: Int,
  sites: [Site<Int>],
  own: [Int],
  worth: [Int],
  one: SiteTree<Int>,
) {
  require split.mirrors(links, at), one.tree.targets == split.groups[at].targets()
  require is_only_on_sites(worth, split.renumbered, sites, own), divides_up(one, sites, own)
  require one.tree.is_exact or totals.has_many_stops(split.groups[at].instance.targets, worth)
  claim site_rules.is_exact_if_few(sites, one)

  prove every nodes: List<Int> {
    if hold_all(nodes, sites, one) and not one.tree.is_exact { nodes.size > 5 }
  } by {
    places = totals.Places { nodes: nodes.map(node => number_in_group(split.renumbered, node)) }
    prove every i, target in split.groups[at].instance.targets {
      nodes.has(one.tree.targets[i]) and places.nodes.has(target)
    }

    prove totals.hold_stops(places, split.groups[at].instance.targets, worth)
  }
}

// It lists those of the first `count` sites that are in one group.
spec fn is_site_share(
  own: [Int],
  at: Int,
  sites: [Site<Int>],
  count: Int,
  group_of: [Int?],
) -> Bool {
  are_ascending(own, count) and every site in 0..min(count, sites.size) {
    own.has(site) == is_in(group_of, sites[site].node, at)
  }
}

spec fn is_the_rest(
  out_of_reach: [Int],
  group_count: Int,
  sites: [Site<Int>],
  count: Int,
  group_of: [Int?],
) -> Bool {
  are_ascending(out_of_reach, count) and every site in 0..min(count, sites.size) {
    out_of_reach.has(site) != any at in 0..group_count { is_in(group_of, sites[site].node, at) }
  }
}

proof fn reaches_no_others(
  links: [Link<Int>],
  split: Split,
  at: Int,
  sites: [Site<Int>],
  own: [Int],
  one: SiteTree<Int>,
) {
  require split.mirrors(links, at), one.tree.targets == split.groups[at].targets()
  require is_site_share(own, at, sites, sites.size, split.group_of), divides_up(one, sites, own)
  claim lists_all_in_reach(links, sites, one)

  prove every rival: Tree<Int> {
    if is_tree(links, rival) and rules.has_any(rival, one.tree.targets) {
      every node in rival.nodes { is_in(split.group_of, node, at) }
    }
  } by {
    stays_in_group(links, split, at, rival, rival.nodes.size)
  }
}

proof fn lists_each_once(
  sites: [Site<Int>],
  group_of: [Int?],
  shares: [List<Int>],
  trees: [SiteTree<Int>],
  out_of_reach: [Int],
) {
  require trees.size == shares.size,
    is_the_rest(out_of_reach, shares.size, sites, sites.size, group_of)
  require every at in 0..shares.size {
    is_site_share(shares[at], at, sites, sites.size, group_of)
      and divides_up(trees[at], sites, shares[at])
  }

  claim site_rules.list_each_site_once(sites.size, trees, out_of_reach)
}

proof fn keeps_the_groups(
  links: [Link<Int>],
  targets: [Int],
  bare: [Tree<Int>],
  trees: [Tree<Int>],
) {
  require are_grouped(links, targets, bare), trees.size == bare.size
  require every at in 0..trees.size { trees[at].targets == bare[at].targets }
  claim are_grouped(links, targets, trees)
}
