// Why a choice that keeps the rules for numbered nodes keeps them for their names.

part of naming

spec fn are_numbered_sites<Node: Key>(
  names: [Node],
  numbered: [Site<Int>],
  sites: [Site<Node>],
) -> Bool {
  numbered.size == sites.size and every at in 0..sites.size {
    numbered[at].worth == sites[at].worth and numbered[at].node == first_at(names, sites[at].node)
  }
}

spec fn is_renamed_with_sites<Node: Key>(
  names: [Node],
  one: SiteTree<Int>,
  named: SiteTree<Node>,
) -> Bool {
  is_renamed(names, one.tree, named.tree)
    and named.served == one.served
    and named.left_out == one.left_out
    and named.total == one.total
}

// A call's input, both by name and by number.
pub spec data Inputs<Node> {
  links: [Link<Node>],
  targets: [Node],
  sites: [Site<Node>],
  numbered: Numbered<Node>,
  numbered_sites: [Site<Int>],
}

spec fn agree<Node: Key>(inputs: Inputs<Node>) -> Bool {
  stands_for(inputs.numbered, inputs.links, inputs.targets)
    and are_numbered_sites(inputs.numbered.names, inputs.numbered_sites, inputs.sites)
}

proof fn branches_still_pay<Node: Key>(
  inputs: Inputs<Node>,
  one: SiteTree<Int>,
  named: SiteTree<Node>,
) {
  require agree(inputs), is_renamed_with_sites(inputs.numbered.names, one, named)
  require every_branch_pays(inputs.numbered.links, inputs.numbered_sites, one)
  claim every_branch_pays(inputs.links, inputs.sites, named)

  Inputs { links, sites, numbered, numbered_sites, .. } = inputs
  has_the_same(numbered.names, one.tree.nodes, named.tree.nodes)
  prove every i in 0..one.tree.nodes.size {
    worth_at(sites, named.served, named.tree.nodes[i])
      == worth_at(numbered_sites, one.served, one.tree.nodes[i])
  }

  prove site_rules.parents_in(links, named.tree) == site_rules.parents_in(numbered.links, one.tree)
  prove site_rules.targets_in(named.tree) == site_rules.targets_in(one.tree)
  prove site_rules.gains_in(links, sites, named)
    == site_rules.gains_in(numbered.links, numbered_sites, one)
}

proof fn keeps_its_sites<Node: Key>(inputs: Inputs<Node>, rival: Tree<Node>) {
  require agree(inputs), is_tree(inputs.links, rival)

  spec image = with_numbers(inputs.numbered.names, rival)
  claim every at in 0..inputs.sites.size {
    if is_on(inputs.sites, at, rival.nodes) { is_on(inputs.numbered_sites, at, image.nodes) }
  }
}

proof fn total_stays_low<Node: Key>(
  inputs: Inputs<Node>,
  one: SiteTree<Int>,
  named: SiteTree<Node>,
) {
  require agree(inputs), is_renamed_with_sites(inputs.numbered.names, one, named)
  require every site in inputs.sites { site.worth >= 0 }
  require has_low_total(inputs.numbered.links, inputs.numbered_sites, one)
  claim has_low_total(inputs.links, inputs.sites, named)

  Inputs { links, targets, sites, numbered, numbered_sites } = inputs
  prove every rival: Tree<Node> {
    if is_rival(links, rival, named.tree.targets) {
      site_rules.is_low_beside(
        named,
        bill(links, rival.links) + lost(sites, sites_of(named), rival.nodes),
      )
    }
  } by {
    stays_a_rival(links, targets, numbered, one.tree, named.tree, rival)
    keeps_its_sites(inputs, rival)
    prove lost(numbered_sites, sites_of(one), with_numbers(numbered.names, rival).nodes)
      <= lost(sites, sites_of(one), rival.nodes)
  }
}

proof fn stays_good_with_sites<Node: Key>(
  inputs: Inputs<Node>,
  one: SiteTree<Int>,
  named: SiteTree<Node>,
) {
  require agree(inputs), is_renamed_with_sites(inputs.numbered.names, one, named)
  require every site in inputs.sites { site.worth >= 0 }
  require is_good_site_tree(inputs.numbered.links, inputs.numbered_sites, one)
  claim is_good_site_tree(inputs.links, inputs.sites, named)

  Inputs { links, sites, numbered, numbered_sites, .. } = inputs
  branches_still_pay(inputs, one, named)
  total_stays_low(inputs, one, named)
  has_the_same(numbered.names, one.tree.nodes, named.tree.nodes)
  prove site_rules.tells_the_truth(links, sites, named)
  prove every nodes: List<Node> {
    if hold_all(nodes, sites, named) and not named.tree.is_exact { nodes.size > 5 }
  } by {
    numbers: List<Int> = nodes.map(name => first_at(numbered.names, name))
    prove hold_all(numbers, numbered_sites, one)
  }
}

proof fn reaches_the_same<Node: Key>(
  inputs: Inputs<Node>,
  one: SiteTree<Int>,
  named: SiteTree<Node>,
) {
  require agree(inputs), is_renamed_with_sites(inputs.numbered.names, one, named)
  require lists_all_in_reach(inputs.numbered.links, inputs.numbered_sites, one)
  claim lists_all_in_reach(inputs.links, inputs.sites, named)

  prove every rival: Tree<Node> {
    if is_tree(inputs.links, rival) and has_any(rival, named.tree.targets) {
      every at in 0..inputs.sites.size {
        if is_on(inputs.sites, at, rival.nodes) { sites_of(named).has(at) }
      }
    }
  } by {
    numbers_a_rival(inputs.links, inputs.targets, inputs.numbered, rival)
    keeps_its_sites(inputs, rival)
  }
}

proof fn stay_grouped<Node: Key>(inputs: Inputs<Node>, trees: [Tree<Int>], named: [Tree<Node>]) {
  require agree(inputs), are_renamed(inputs.numbered.names, trees, named)
  require are_grouped(
    inputs.numbered.links,
    all_targets(inputs.numbered.links, inputs.numbered.targets),
    trees,
  )
  claim are_grouped(inputs.links, all_targets(inputs.links, inputs.targets), named)

  Inputs { links, targets, numbered, .. } = inputs
  names_the_ends(numbered.names, numbered.links, links)
  stay_shared_out(
    numbered.names,
    all_targets(numbered.links, numbered.targets),
    all_targets(links, targets),
    trees,
    named,
  )
  if trees.size != 1 { stay_separate(links, targets, numbered, trees, named) }
}

pub proof fn keeps_the_site_rules<Node: Key>(
  inputs: Inputs<Node>,
  trees: [SiteTree<Int>],
  named: [SiteTree<Node>],
  out_of_reach: [Int],
) {
  require agree(inputs), every site in inputs.sites { site.worth >= 0 }
  require trees.size == named.size,
    every at in 0..trees.size {
      is_renamed_with_sites(inputs.numbered.names, trees[at], named[at])
    }

  require is_good_choice(
    inputs.numbered.links, inputs.numbered.targets, inputs.numbered_sites, trees, out_of_reach,
  )
  claim is_good_choice(inputs.links, inputs.targets, inputs.sites, named, out_of_reach)

  prove every at in 0..trees.size {
    is_good_site_tree(inputs.links, inputs.sites, named[at])
      and lists_all_in_reach(inputs.links, inputs.sites, named[at])
  } by {
    stays_good_with_sites(inputs, trees[at], named[at])
    reaches_the_same(inputs, trees[at], named[at])
  }

  promises_stay_kept(
    inputs.links,
    inputs.targets,
    inputs.numbered,
    without_sites(trees),
    without_sites(named),
  )
  stay_grouped(inputs, without_sites(trees), without_sites(named))
}
