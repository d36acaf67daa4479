// Splits a graph into the connected parts that have targets, so that each can be solved alone.

import graph { UnionFind }
import ./instance { Edge, Instance }

// Node n of the instance is `nodes[n]` of the whole graph. Its edges keep their ids.
pub data Group { nodes: List<Int>, instance: Instance }

// The groups are in the order of their first targets. `group_of` gives each node's position among
// them, or none if it's cut off from every target.
pub data Split { groups: List<Group>, group_of: List<Int?> }

// A target that repeats is kept once.
pub fn split(node_count: Int, edges: [Edge], targets: [Int]) -> Split {
  var joined = UnionFind.new()
  for edge in edges { _ = joined.union(edge.a, edge.b) }

  var group_at_root = List<Int?>.filled(node_count, none), groups = List<Group>()
  for target in targets {
    root = joined.find(target)
    if group_at_root[root] is none {
      group_at_root[root] = groups.size
      groups.push(Group { nodes: [], instance: Instance { node_count: 0, edges: [], targets: [] } })
    }
  }

  group_of = List.filled_by(node_count, node => group_at_root[joined.find(node)])
  var renumbered = List.filled(node_count, 0)
  for node in 0..node_count {
    edit group = groups[group_of[node] else continue]
    renumbered[node] = group.nodes.size
    group.nodes.push(node)
    group.instance.node_count += 1
  }

  for edge in edges {
    at = group_of[edge.a] else continue
    groups[at].instance.edges.push(Edge { ..edge, a: renumbered[edge.a], b: renumbered[edge.b] })
  }

  for target in Set.of(targets) {
    at = group_of[target] else panic("each target was given a group")
    groups[at].instance.targets.push(renumbered[target])
  }

  Split { groups, group_of }
}
