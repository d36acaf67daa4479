// Why a plan that keeps the rules for numbered nodes keeps them for their names.

part of naming

spec fn counts_up<Node: Key>(numbers: Map<Node, Int>) -> Bool {
  every at, entry in numbers.entry_list() { entry.value == at }
}

spec fn is_called<Node: Key>(names: [Node], node: Int, name: Node) -> Bool {
  0 <= node < names.size and names[node] == name
}

spec fn are_named<Node: Key>(names: [Node], nodes: [Int], named: [Node]) -> Bool {
  nodes.size == named.size and every at in 0..nodes.size { is_called(names, nodes[at], named[at]) }
}

spec fn are_numbered_links<Node: Key>(
  names: [Node],
  numbered: [Link<Int>],
  links: [Link<Node>],
) -> Bool {
  numbered.size == links.size and every at in 0..links.size {
    is_called(names, numbered[at].from, links[at].from)
      and is_called(names, numbered[at].to, links[at].to)
      and numbered[at].cost == links[at].cost
      and numbered[at].is_built == links[at].is_built
      and numbered[at].is_promised == links[at].is_promised
  }
}

pub spec fn stands_for<Node: Key>(
  numbered: Numbered<Node>,
  links: [Link<Node>],
  targets: [Node],
) -> Bool {
  numbered.names.all_distinct(name => name)
    and are_numbered_links(numbered.names, numbered.links, links)
    and are_named(numbered.names, numbered.targets, targets)
}

pub spec fn is_renamed<Node: Key>(names: [Node], tree: Tree<Int>, named: Tree<Node>) -> Bool {
  are_named(names, tree.targets, named.targets)
    and are_named(names, tree.nodes, named.nodes)
    and named.links == tree.links
    and named.cost == tree.cost
    and named.is_exact == tree.is_exact
}

pub spec fn are_renamed<Node: Key>(names: [Node], trees: [Tree<Int>], named: [Tree<Node>]) -> Bool {
  trees.size == named.size and every at in 0..trees.size { is_renamed(names, trees[at], named[at]) }
}

// A name that the graph doesn't have is given the number -1.
spec fn with_numbers<Node: Key>(names: [Node], rival: Tree<Node>) -> Tree<Int> {
  Tree {
    targets: [],
    nodes: rival.nodes.map(name => first_at(names, name)),
    links: rival.links,
    cost: 0,
    is_exact: false,
  }
}

proof fn numbers_a_rival<Node: Key>(
  links: [Link<Node>],
  targets: [Node],
  numbered: Numbered<Node>,
  rival: Tree<Node>,
) {
  require stands_for(numbered, links, targets), is_tree(links, rival)

  spec image = with_numbers(numbered.names, rival)
  claim is_tree(numbered.links, image)
    and bill(numbered.links, image.links) == bill(links, rival.links)
  claim every node, name in numbered.names {
    if rival.nodes.has(name) { image.nodes.has(node) }
  }
}

proof fn stays_a_rival<Node: Key>(
  links: [Link<Node>],
  targets: [Node],
  numbered: Numbered<Node>,
  tree: Tree<Int>,
  named: Tree<Node>,
  rival: Tree<Node>,
) {
  require stands_for(numbered, links, targets), is_renamed(numbered.names, tree, named)
  require is_rival(links, rival, named.targets)

  spec image = with_numbers(numbered.names, rival)
  claim is_rival(numbered.links, image, tree.targets)
    and bill(numbered.links, image.links) == bill(links, rival.links)
}

proof fn names_the_ends<Node: Key>(names: [Node], numbered: [Link<Int>], links: [Link<Node>]) {
  require are_numbered_links(names, numbered, links)
  claim are_named(names, ends_of_promises(numbered), ends_of_promises(links))

  if links.size > 0 {
    names_the_ends(names, numbered[..links.size - 1], links[..links.size - 1])
  }
}

proof fn promises_stay_kept<Node: Key>(
  links: [Link<Node>],
  targets: [Node],
  numbered: Numbered<Node>,
  trees: [Tree<Int>],
  named: [Tree<Node>],
) {
  require stands_for(numbered, links, targets), are_renamed(numbered.names, trees, named)
  require keep_promises(numbered.links, trees)
  claim keep_promises(links, named)
}

proof fn has_the_same<Node: Key>(names: [Node], nodes: [Int], named: [Node]) {
  require names.all_distinct(name => name), are_named(names, nodes, named)
  claim every node, name in names {
    nodes.has(node) == named.has(name) and first_at(nodes, node) == first_at(named, name)
  }
}

proof fn keeps_its_shape<Node: Key>(
  links: [Link<Node>],
  targets: [Node],
  numbered: Numbered<Node>,
  tree: Tree<Int>,
  named: Tree<Node>,
) {
  require stands_for(numbered, links, targets), is_renamed(numbered.names, tree, named)
  require is_tree(numbered.links, tree),
    has_all(tree, tree.targets),
    has_no_dead_end(numbered.links, tree)
  claim is_tree(links, named)
  claim has_all(named, named.targets)
  claim has_no_dead_end(links, named)
}

proof fn stays_good<Node: Key>(
  links: [Link<Node>],
  targets: [Node],
  numbered: Numbered<Node>,
  tree: Tree<Int>,
  named: Tree<Node>,
) {
  require stands_for(numbered, links, targets),
    is_renamed(numbered.names, tree, named),
    is_good_tree(numbered.links, tree)
  claim is_good_tree(links, named)

  keeps_its_shape(links, targets, numbered, tree, named)
  prove every rival: Tree<Node> {
    if is_rival(links, rival, named.targets) {
      named.cost <= 2 * bill(links, rival.links)
        and (not named.is_exact or named.cost <= bill(links, rival.links))
    }
  } by {
    stays_a_rival(links, targets, numbered, tree, named, rival)
  }
}

pub proof fn keeps_the_rules<Node: Key>(
  links: [Link<Node>],
  targets: [Node],
  numbered: Numbered<Node>,
  trees: [Tree<Int>],
  named: [Tree<Node>],
) {
  require stands_for(numbered, links, targets), are_renamed(numbered.names, trees, named)
  require are_good_trees(numbered.links, numbered.targets, trees)
  claim are_good_trees(links, targets, named)

  prove every at in 0..trees.size { is_good_tree(links, named[at]) } by {
    stays_good(links, targets, numbered, trees[at], named[at])
  }

  promises_stay_kept(links, targets, numbered, trees, named)
  names_the_ends(numbered.names, numbered.links, links)
  stay_shared_out(
    numbered.names,
    all_targets(numbered.links, numbered.targets),
    all_targets(links, targets),
    trees,
    named,
  )
}

proof fn stay_shared_out<Node: Key>(
  names: [Node],
  nodes: [Int],
  targets: [Node],
  trees: [Tree<Int>],
  named: [Tree<Node>],
) {
  require names.all_distinct(name => name),
    are_named(names, nodes, targets),
    are_renamed(names, trees, named)
  require names.size <= 1 << 48
  require share_out(trees, nodes), list_each_once(trees), keep_order(trees, nodes)
  claim share_out(named, targets)
  claim list_each_once(named)
  claim keep_order(named, targets)

  has_the_same(names, nodes, targets)
  prove every at in 0..trees.size {
    every node, name in names { trees[at].targets.has(node) == named[at].targets.has(name) }
  } by {
    has_the_same(names, trees[at].targets, named[at].targets)
  }
}

pub proof fn stay_separate<Node: Key>(
  links: [Link<Node>],
  targets: [Node],
  numbered: Numbered<Node>,
  trees: [Tree<Int>],
  named: [Tree<Node>],
) {
  require stands_for(numbered, links, targets),
    are_renamed(numbered.names, trees, named),
    must_be_separate(numbered.links, trees)
  claim must_be_separate(links, named)

  prove every rival: Tree<Node> {
    every i in 0..named.size {
      every j in 0..i {
        not (is_tree(links, rival)
          and has_any(rival, named[i].targets)
          and has_any(rival, named[j].targets))
      }
    }
  } by {
    numbers_a_rival(links, targets, numbered, rival)
  }
}
