// Why a tree that's good when the promised links are free is as good once they're paid for. Every
// rival has those links too, so it pays no less for them. None of this is compiled.

import ../steiner { Link, Tree }
import ./rules {
  bill, charge, has_all, has_no_negative_cost, has_promised_ends, is_cheapest, is_promised,
  is_rival, is_tree, is_within_twice,
}

// A link's charge is sunk if it's promised, and is otherwise extra.
pub spec fn sunk_charge(links: [Link<Int>], at: Int) -> Int {
  if is_promised(links, at) { charge(links, at) } else { 0 }
}

pub spec fn extra_charge(links: [Link<Int>], at: Int) -> Int {
  if is_promised(links, at) { 0 } else { charge(links, at) }
}

pub spec fn sunk_bill(links: [Link<Int>], used: [Int]) -> Int {
  used.sum(at => sunk_charge(links, at))
}

pub spec fn extra_bill(links: [Link<Int>], used: [Int]) -> Int {
  used.sum(at => extra_charge(links, at))
}

pub spec fn extra_cost(links: [Link<Int>], tree: Tree<Int>) -> Int {
  tree.cost - sunk_bill(links, tree.links)
}

// With the promised links free, it costs at most twice as much as any tree that has its targets.
pub spec fn has_low_extra(links: [Link<Int>], tree: Tree<Int>) -> Bool {
  every rival: Tree<Int> {
    if is_tree(links, rival) and has_all(rival, tree.targets) {
      extra_cost(links, tree) <= 2 * extra_bill(links, rival.links)
    }
  }
}

// With the promised links free, no tree that has its targets costs less.
pub spec fn has_least_extra(links: [Link<Int>], tree: Tree<Int>) -> Bool {
  every rival: Tree<Int> {
    if is_tree(links, rival) and has_all(rival, tree.targets) {
      extra_cost(links, tree) <= extra_bill(links, rival.links)
    }
  }
}

proof fn sinks_no_less(links: [Link<Int>], few: [Int], many: [Int]) {
  require has_no_negative_cost(links)
  require few.all_distinct(at => at), every at in few { not is_promised(links, at) or many.has(at) }
  claim 0 <= sunk_bill(links, few) <= sunk_bill(links, many)

  if few.last() is some(last) {
    if many.find(last) is some(found) {
      // The link leaves both lists, and takes the same charge from each.
      sum_without(many, found, at => sunk_charge(links, at))
      sinks_no_less(links, few[..few.size - 1], many.without(found))
    } else {
      sinks_no_less(links, few[..few.size - 1], many)
    }
  }
}

pub proof fn rival_pays_too(links: [Link<Int>], tree: Tree<Int>, rival: Tree<Int>) {
  require has_no_negative_cost(links)
  require is_tree(links, tree), has_promised_ends(links, tree), is_rival(links, rival, tree.targets)
  claim 0
    <= sunk_bill(links, tree.links)
    <= bill(links, rival.links) - extra_bill(links, rival.links)
  claim extra_bill(links, rival.links) >= 0

  sinks_no_less(links, tree.links, rival.links)
}

pub proof fn stays_low(links: [Link<Int>], tree: Tree<Int>) {
  require has_no_negative_cost(links)
  require is_tree(links, tree), has_promised_ends(links, tree)
  require if tree.is_exact { has_least_extra(links, tree) } else { has_low_extra(links, tree) }
  claim is_within_twice(links, tree) and (not tree.is_exact or is_cheapest(links, tree))

  prove every rival: Tree<Int> {
    if is_rival(links, rival, tree.targets) {
      tree.cost <= 2 * bill(links, rival.links)
        and (not tree.is_exact or tree.cost <= bill(links, rival.links))
    }
  } by {
    rival_pays_too(links, tree, rival)
  }
}
