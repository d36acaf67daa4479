// Splits a graph into the connected parts that have targets, so that each can be solved alone.
//
// The solvers break ties by their nodes' numbers. So a group's nodes are numbered by its own edges
// and targets alone, and never by the numbers that they had in the whole graph.

import graph { UnionFind }
import ../checks/grouping { are_parts, is_in, is_share }
import ../checks/rules { first_at }
import ../checks/joining { can_join, has_way, join_images }
import ../checks/sunk { extra_charge }
import ../steiner { Link }
import ./instance { Edge, Instance }

// Node n of the instance is `nodes[n]` of the whole graph. Its edges keep their ids.
pub data Group { nodes: List<Int>, instance: Instance }

// Its targets, as nodes of the whole graph.
pub spec fn Group.targets(self) -> [Int] {
  @instance.targets.map(target => @nodes.get(target) else 0)
}

// The group has any edge that could help to join its targets.
pub spec fn Group.loses_nothing(self, edges: [Edge]) -> Bool {
  every budget: Int {
    if can_join(edges, @targets(), budget) { can_join(@instance.edges, @instance.targets, budget) }
  }
}

// The groups are in the order of their first targets. `group_of` gives each node's position among
// them, or none if it's cut off from every target. `renumbered` gives its number in that group.
pub data Split { groups: List<Group>, group_of: List<Int?>, renumbered: List<Int> }

// The group at this position is a copy of one part of the caller's graph, which no link leaves.
pub spec fn Split.mirrors(self, links: [Link<Int>], at: Int) -> Bool {
  @has_numbered(at) and every id, link in links {
    extra_charge(links, id) >= 0
      and is_in(@group_of, link.from, at) == is_in(@group_of, link.to, at)
      and (not is_in(@group_of, link.from, at)
        or has_way(
          @groups[at].instance.edges,
          number_in_group(@renumbered, link.from),
          number_in_group(@renumbered, link.to),
          extra_charge(links, id),
        ))
  }
}

spec fn Split.has_numbered(self, at: Int) -> Bool {
  0 <= at < @groups.size
    and has_own_targets(@groups[at], at, @group_of, @renumbered)
    and every node in 0..@group_of.size {
      if is_in(@group_of, node, at) {
        0 <= number_in_group(@renumbered, node) < @groups[at].instance.node_count
      }
    }
}

// A target that repeats is kept once. Every node takes up memory, here and in the later steps, so
// there can't be more of them than the edges and targets could mention.
pub fn split(node_count: Int, edges: [Edge], targets: [Int]) -> Split {
  proved require every edge in edges { 0 <= edge.a < node_count and 0 <= edge.b < node_count }
  proved require every target in targets { 0 <= target < node_count }
  proved require 0 <= node_count <= 1 << 32
  proved require node_count <= 2 * edges.size + targets.size
  claim never panics
  claim every group in result.groups { group.loses_nothing(edges) }
  claim are_parts(edges, targets, result.group_of, result.groups.size)
  claim every at in 0..result.groups.size {
    is_share(result.groups[at].targets(), at, targets, targets.size, result.group_of)
  }

  claim every at in 0..result.groups.size {
    result.has_numbered(at)
      and has_edges(result.groups[at], at, edges, result.group_of, result.renumbered)
  }

  Parts { roots, next } = find_parts(node_count, edges)
  (group_of, count) = number_parts(roots, edges, targets)
  var groups = List.filled(count, Group {
    nodes: [],
    instance: Instance { node_count: 0, edges: [], targets: [] },
  })

  renumbered = add_nodes(edit groups, group_of, round_the_rings(next, targets))
  add_edges(edit groups, edges, group_of, renumbered)
  add_targets(edit groups, targets, group_of, renumbered)
  prove every at in 0..groups.size { groups[at].loses_nothing(edges) } by {
    keeps_its_part(groups[at], at, edges, group_of, renumbered)
  }

  Split { groups, group_of, renumbered }
}

// The nodes of a connected part have the same root, and `next` leads round them in a ring.
data Parts { roots: List<Size>, next: List<Int> }

// An edge that joins two parts puts its end b's ring after its end a's. That keeps most neighbors
// close together, however the edges are ordered, and a large graph then takes as little as half the
// time to solve.
fn find_parts(node_count: Int, edges: [Edge]) -> Parts {
  proved require every edge in edges { 0 <= edge.a < node_count and 0 <= edge.b < node_count }
  proved require 0 <= node_count <= 1 << 32
  claim never panics
  claim result.roots.size == node_count and are_roots(result.roots, edges)
  claim result.next.size == node_count and every node in result.next { 0 <= node < node_count }

  var joined = UnionFind.new(), next = List.filled_by(node_count, node => node)

  // For each root, the last node of its ring, whose `next` is the ring's first.
  var last_at_root = copy next
  for at, edge in edges {
    invariant every done in edges[..at] {
      joined.smallest_in_set(done.a) == joined.smallest_in_set(done.b)
    }

    (a, b) = (joined.find(edge.a), joined.find(edge.b))
    if not joined.union(a, b) { continue }

    // Each ring's last node now leads to the other's first, so b's last is the last of them all.
    // That's kept at the joined part's root, and UnionFind always makes that the smaller of the
    // two.
    next.swap(last_at_root[a], last_at_root[b])
    last_at_root[min(a, b)] = last_at_root[b]
  }

  Parts { roots: joined.labels(node_count), next }
}

spec fn are_roots(roots: [Size], edges: [Edge]) -> Bool {
  (every root in roots { root < roots.size }) and every edge in edges {
    0 <= edge.a < roots.size and 0 <= edge.b < roots.size and roots[edge.a] == roots[edge.b]
  }
}

// Lists every node once. A ring that has a target is listed from its first one.
//
// The other rings are in no group, and `add_nodes` skips them. They're listed for the proof, which
// has to show that no node of a group is missed. That's plain if none at all is, and otherwise it
// would take a proof that each ring goes round the whole of its part.
fn round_the_rings(next: [Int], targets: [Int]) -> List<Int> {
  proved require every node in next + targets { 0 <= node < next.size }
  claim never panics
  claim every node in result { 0 <= node < next.size }
  claim every node in 0..next.size { result.has(node) }

  var order = List<Int>(), is_listed = List.filled(next.size, false)
  starts = targets + List.filled_by(next.size, node => node)
  for at, start in starts {
    invariant every node in 0..next.size { not is_listed[node] or order.has(node) }
    invariant every done in starts[..at] { is_listed[done] }

    var node = start
    while not is_listed[node] {
      invariant node == start or is_listed[start]

      is_listed[node] = true
      order.push(node)
      node = next[node]
    }
  }

  order
}

// Returns each node's group, and how many there are.
fn number_parts(roots: [Size], edges: [Edge], targets: [Int]) -> (List<Int?>, Int) {
  proved require are_roots(roots, edges), every target in targets { 0 <= target < roots.size }
  claim never panics
  claim result.1 >= 0 and every own in result.0 {
    if own is some(at) { 0 <= at < result.1 }
  }

  claim result.0.size == roots.size and are_parts(edges, targets, result.0, result.1)

  node_count = roots.size
  var group_at_root = List<Int?>.filled(node_count, none), count = 0
  spec var leaders: [Int] = []
  for position, target in targets {
    invariant group_at_root.size == node_count and leaders.size == count
    invariant every root in 0..node_count {
      if group_at_root[root] is some(at) { 0 <= at < count }
    }

    invariant every p in 0..position {
      0 <= targets[p] < node_count
        and group_at_root[roots[targets[p]]] is some(at)
        and leaders[at] <= p
    }

    invariant every at in 0..count {
      0 <= leaders[at] < position
        and group_at_root[roots[targets[leaders[at]]]] == at
        and every earlier in 0..at { leaders[earlier] < leaders[at] }
    }

    if group_at_root[roots[target]] is none {
      spec leaders = leaders + [position]
      group_at_root[roots[target]] = count
      count += 1
    }
  }

  group_of = roots.map(root => group_at_root[root])
  (group_of, count)
}

// Returns each node's number in its own group.
fn add_nodes(edit groups: [Group], group_of: [Int?], order: [Int]) -> List<Int> {
  proved require every node in 0..group_of.size { order.has(node) }
  proved require every group in groups { group.instance.node_count == group.nodes.size }
  claim every group in groups { group.instance.node_count == group.nodes.size }
  claim result.size == group_of.size and has_nodes(groups, group_of, result)
  claim every at in 0..groups.size {
    groups[at].instance.targets == (old groups)[at].instance.targets
  }

  var renumbered = List.filled(group_of.size, 0)
  for done, node in order {
    invariant every earlier in order[..done] { has_node(groups, group_of, renumbered, earlier) }

    edit group = groups[group_of[node] else continue]
    renumbered[node] = group.nodes.size
    group.nodes.push(node)
    group.instance.node_count = group.nodes.size
  }

  renumbered
}

fn add_edges(edit groups: [Group], edges: [Edge], group_of: [Int?], renumbered: [Int]) {
  claim every at in 0..groups.size {
    groups[at].nodes == (old groups)[at].nodes
      and groups[at].instance.targets == (old groups)[at].instance.targets
      and groups[at].instance.node_count == (old groups)[at].instance.node_count
      and has_edges(groups[at], at, edges, group_of, renumbered)
  }

  for edge in edges {
    own = group_of[edge.a] else continue
    groups[own].instance.edges.push(Edge { ..edge, a: renumbered[edge.a], b: renumbered[edge.b] })
  }
}

fn add_targets(edit groups: [Group], targets: [Int], group_of: [Int?], renumbered: [Int]) {
  proved require has_nodes(groups, group_of, renumbered)
  proved require every group in groups { group.instance.targets.size == 0 }
  claim every at in 0..groups.size {
    groups[at].instance.edges == (old groups)[at].instance.edges
      and groups[at].instance.node_count == (old groups)[at].instance.node_count
      and has_own_targets(groups[at], at, group_of, renumbered)
      and is_share(groups[at].targets(), at, targets, targets.size, group_of)
  }

  var is_listed = List.filled(group_of.size, false)
  for position, target in targets {
    invariant every node in 0..is_listed.size {
      is_listed[node] == (0 <= first_at(targets, node) < position)
    }

    invariant every at in 0..groups.size {
      groups[at].nodes == (old groups)[at].nodes
        and has_own_targets(groups[at], at, group_of, renumbered)
    }

    invariant every at in 0..groups.size {
      is_share(groups[at].targets(), at, targets, position, group_of)
    }

    if is_listed[target] { continue }
    is_listed[target] = true
    own = group_of[target] else panic("each target was given a group")
    spec before = groups
    groups[own].instance.targets.push(renumbered[target])
    prove groups[own].targets() == before[own].targets() + [target]
  }
}

// A node's number in its own group.
pub spec fn number_in_group(renumbered: [Int], node: Int) -> Int { renumbered.get(node) else -1 }

spec fn has_nodes(groups: [Group], group_of: [Int?], renumbered: [Int]) -> Bool {
  every node in 0..group_of.size { has_node(groups, group_of, renumbered, node) }
}

// The node can be found from its number in its group.
spec fn has_node(groups: [Group], group_of: [Int?], renumbered: [Int], node: Int) -> Bool {
  every at in 0..groups.size {
    if is_in(group_of, node, at) {
      groups[at].nodes.get(number_in_group(renumbered, node)) is some(found) and found == node
    }
  }
}

spec fn has_edges(
  group: Group,
  at: Int,
  edges: [Edge],
  group_of: [Int?],
  renumbered: [Int],
) -> Bool {
  every edge in edges {
    if is_in(group_of, edge.a, at) {
      has_way(
        group.instance.edges,
        number_in_group(renumbered, edge.a),
        number_in_group(renumbered, edge.b),
        edge.cost,
      )
    }
  }
}

spec fn has_own_targets(group: Group, at: Int, group_of: [Int?], renumbered: [Int]) -> Bool {
  every target in group.instance.targets {
    group.nodes.get(target) is some(node)
      and is_in(group_of, node, at)
      and number_in_group(renumbered, node) == target
  }
}

// Merging all the other nodes into one turns the whole graph into the group's own.
proof fn keeps_its_part(group: Group, at: Int, edges: [Edge], group_of: [Int?], renumbered: [Int]) {
  require every edge in edges { is_in(group_of, edge.a, at) == is_in(group_of, edge.b, at) }
  require has_edges(group, at, edges, group_of, renumbered),
    has_own_targets(group, at, group_of, renumbered)
  claim group.loses_nothing(edges)

  join_images(
    edges,
    group.targets(),
    group.instance.edges,
    group.instance.targets,
    node => if is_in(group_of, node, at) { number_in_group(renumbered, node) } else { 0 },
  )
}
