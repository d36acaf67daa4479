// Cuts a tree into its key paths. A key node is a target or a fork, and a key path runs from one
// key node to the next. Taking one out splits the tree in two, and strands no target.

import ../common/lookups { flags }
import ./instance { Edge, Instance }
import ./paths { Network }

// The tree hangs from its first target, and its nodes have positions in preorder. A path's inner
// nodes are at `top..bottom`, and its lower key node and all that hangs from that are at
// `bottom..end`.
pub data KeyPath { top: Int, bottom: Int, end: Int, parent: Int, cost: Int }

// A parent comes before its children in `paths`. Path 0 stands for the root, and has no edges.
pub type KeyPaths {
  pub readonly paths: List<KeyPath>,
  pub readonly nodes: List<Int>,
  positions: List<Int?>,
  path_at: List<Int>,
}

data Visit { node: Int, from: Int, cost: Int, path: Int, is_new_path: Bool }

pub fn KeyPaths.new(instance: Instance, tree: [Edge]) -> KeyPaths {
  network = Network(instance.node_count, tree)
  is_target = flags(instance.node_count, instance.targets)
  root = instance.targets[0]
  var paths = List<KeyPath>(), nodes = List<Int>(), path_at = List<Int>()
  var pending: List<Visit> = [Visit { node: root, from: root, cost: 0, path: 0, is_new_path: true }]
  while pending.pop() is some(visit) {
    at = nodes.size
    if visit.is_new_path {
      paths.push(KeyPath { top: at, bottom: at, end: at, parent: visit.path, cost: 0 })
    }

    // An inner node's only child is visited next, so a node is always on the newest path.
    path = paths.size - 1
    paths[path] = KeyPath {
      ..paths[path],
      bottom: at,
      end: at + 1,
      cost: paths[path].cost + visit.cost,
    }

    nodes.push(visit.node)
    path_at.push(path)

    arcs = network.arcs_from(visit.node)
    is_key = is_target[visit.node] or arcs.size > 2
    for arc in arcs {
      if arc.to == visit.from { continue }
      pending.push(Visit {
        node: arc.to,
        from: visit.node,
        cost: arc.cost,
        path,
        is_new_path: is_key,
      })
    }
  }

  for path in reverse 1..paths.size {
    KeyPath { parent, end, .. } = paths[path]
    paths[parent].end = max(paths[parent].end, end)
  }

  var positions = List<Int?>.filled(instance.node_count, none)
  for at, node in nodes { positions[node] = at }
  KeyPaths { paths, nodes, positions, path_at }
}

pub fn KeyPaths.position(self, node: Int) -> Int {
  @positions[node] else panic("the node is in the tree")
}

// The path that a node of the tree is inside, or is the lower end of.
pub fn KeyPaths.path_of(self, node: Int) -> Int { @path_at[@position(node)] }

// Where a node of the tree is left if a path is taken out.
pub type Side = above | inside | below

pub fn KeyPaths.side(self, path: Int, node: Int) -> Side {
  KeyPath { top, bottom, end, .. } = @paths[path]
  at = @position(node)
  if top <= at < bottom { :inside } else if bottom <= at < end { :below } else { :above }
}
