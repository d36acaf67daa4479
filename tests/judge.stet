// Says what's wrong with the package's answers to a puzzle, going by README.md's words. It uses
// only the package's public calls, and shares no code with it.

import steiner { Choice, Link, Options, Site, SiteTree }
import ./puzzles { Puzzle }
import ./reference { all_distances, no_way }

// Says what's wrong with the trees that `connect` gives as it's allowed more swaps.
pub fn fault_in_swaps(puzzle: Puzzle) -> Text? {
  Puzzle { node_count, links, targets, .. } = puzzle
  costs = [20, 2, 1, 0].map(swap_rounds => {
    steiner.connect(node_count, links, targets, Options { exact_steps: 0, swap_rounds })
      .trees()
      .sum(tree => tree.cost)
  })

  if costs.is_sorted() { none } else { "more rounds cost more: {costs}" }
}

// Says what's wrong with the cost of a tree that `connect` gives, with a budget or without.
pub fn fault_in(puzzle: Puzzle) -> Text? {
  Puzzle { node_count, links, targets, .. } = puzzle
  exact = steiner.connect(node_count, links, targets).trees()
  quick = steiner.connect(node_count, links, targets, Options { exact_steps: 0 }).trees()
  for at, group in exact {
    best = reference.optimum(node_count, links, group.targets)
    for tree in [group, quick[at]] {
      if not best <= tree.cost <= 2 * best { return "it costs {tree.cost}, and the best {best}" }
      if tree.is_exact and tree.cost != best { return "{tree.cost} isn't exact, as {best} is less" }
      if not tree.is_exact and tree.targets.size <= 5 { return "a few targets aren't exact" }
    }
  }

  none
}

// Says what's wrong with an answer, for any of three budgets. The totals are only compared with the
// least if there are few targets and sites.
pub fn fault_in_choice(puzzle: Puzzle) -> Text? {
  Puzzle { node_count, links, targets, sites } = puzzle
  all_targets = reference.with_ends(links, targets)
  distance = all_distances(node_count, links)
  is_small = all_targets.size + sites.size <= 9
  choices: List<Choice<Int>> = [
    steiner.choose(node_count, links, targets, sites, Options { exact_steps: 10_000_000 }),
    steiner.choose(node_count, links, targets, sites, Options { exact_steps: 0, swap_rounds: 0 }),
    steiner.choose_named(links, targets, sites, Options { exact_steps: 0 }),
  ]

  unpromised = links.map(link => Link { ..link, is_promised: false })
  groups = steiner.connect(node_count, unpromised, all_targets, Options { exact_steps: 0 })
    .trees()
    .map(tree => tree.targets)
  positions = List.filled_by(sites.size, at => at)
  cut_off =
    positions.filter(at => all_targets.all(target => distance[target][sites[at].node] == no_way))
  for choice in choices {
    if choice.trees().map(one => one.tree.targets) != groups { return "the groups are wrong" }
    if (choice.plan is :joined(_)) != (groups.size == 1) {
      return "it's wrongly called joined or separate"
    }

    if choice.out_of_reach != cut_off { return "the wrong sites are out of reach" }
  }

  for number, group in groups {
    own = positions.filter(at => distance[group[0]][sites[at].node] < no_way)
    least: Int? = if is_small { least_total(puzzle, group, own.map(at => sites[at])) } else { none }
    is_few = Set.of(group + own.map(at => sites[at].node)).size <= 5
    for choice in choices {
      one = choice.trees()[number]
      if (fault_in_accounts(puzzle, own, one) else fault_in_branches(puzzle, distance, one))
          is some(fault) {
        return fault
      }

      if is_few and not one.tree.is_exact { return "a few targets and sites aren't exact" }
      best = least else continue
      if not best <= one.total <= if one.tree.is_exact { best } else { 2 * best } {
        return "the total is {one.total}, and the least {best}"
      }
    }
  }

  none
}

// Each site is either joined like a target, or paid for.
fn least_total(puzzle: Puzzle, targets: [Int], sites: [Site<Int>]) -> Int {
  var least = no_way
  for set in 0..1 << sites.size {
    var joined = copy targets, lost = 0
    for bit, site in sites {
      if (set >> bit) & 1 == 1 { joined.push_unique(site.node) } else { lost += site.worth }
    }

    // There's no need to try paying for a site whose node is joined anyway.
    if lost < least and lost + worth_on(sites, joined) == sites.sum(site => site.worth) {
      least = min(least, lost + reference.promised_optimum(puzzle.node_count, puzzle.links, joined))
    }
  }

  least
}

fn cost_of(link: Link<Int>) -> Int {
  if link.is_built { 0 } else { link.cost }
}

fn worth_on(sites: [Site<Int>], nodes: [Int]) -> Int {
  sites.sum(site => if nodes.has(site.node) { site.worth } else { 0 })
}

fn fault_in_accounts(puzzle: Puzzle, own: [Int], one: SiteTree<Int>) -> Text? {
  SiteTree { tree, served, left_out, total } = one
  if not tree.targets.all(target => tree.nodes.has(target)) { return "a target is missing" }
  for at, link in puzzle.links {
    if link.is_promised and tree.targets.has(link.from) and not tree.links.has(at) {
      return "promised link {at} is missing"
    }
  }

  if served != own.filter(at => tree.nodes.has(puzzle.sites[at].node)) {
    return "the wrong sites are served"
  }

  if left_out != own.filter(at => not served.has(at)) { return "the wrong sites are left out" }
  if tree.cost != tree.links.sum(at => cost_of(puzzle.links[at])) { return "the cost is wrong" }
  if total != tree.cost + left_out.sum(at => puzzle.sites[at].worth) { return "the total is wrong" }
  none
}

fn fault_in_branches(puzzle: Puzzle, distance: [List<Int>], one: SiteTree<Int>) -> Text? {
  tree = one.tree
  used = tree.links.map(at => puzzle.links[at])
  if tree.nodes[0] != tree.targets[0] or Set.of(tree.nodes).size != used.size + 1 {
    return "it isn't a tree from the first target"
  }

  for at, link in used {
    node = tree.nodes[at + 1]
    if not tree.nodes[..at + 1].any(
      earlier => [link.from, link.to].sorted() == [earlier, node].sorted()
    ) {
      return "link {at} can't be laid in its turn"
    }

    var beyond: List<Int> = [node], cost = cost_of(link)
    for later in at + 1..used.size {
      if beyond.has(used[later].from) or beyond.has(used[later].to) {
        beyond.push(tree.nodes[later + 1])
        cost += cost_of(used[later])
      }
    }

    if not tree.targets.any(target => beyond.has(target))
        and worth_on(puzzle.sites, beyond) <= cost {
      return "the branch at link {at} doesn't pay"
    }
  }

  for at in one.left_out {
    node = puzzle.sites[at].node
    worth = worth_on(puzzle.sites, [node])
    if tree.nodes.any(served => distance[node][served] < worth) {
      return "node {node} is worth its path"
    }
  }

  none
}
