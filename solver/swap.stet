// Improves a tree by swapping key paths for cheaper detours, after Uchoa and Werneck's "Fast Local
// Search for Steiner Trees in Graphs".
//
// A round finds the best detour for every key path in about the time of two searches. It gives each
// node of the graph to the nearest node of the tree. A detour leaves the regions below the path and
// enters those above it, either by one bridge or by way of the regions of the path's own inner
// nodes.

import graph { UnionFind }
import ./instance { Edge, Instance }
import ./key_paths { KeyPaths, Side }
import ./paths { Network, Regions, unreached }

// Returns a tree that costs no more. It stops early when no key path has a cheaper detour.
pub fn improve(
  instance: Instance,
  network: Network,
  take tree: List<Edge>,
  max_rounds: Int,
) -> List<Edge> {
  for _ in 0..max_rounds {
    key_paths = KeyPaths(instance, tree)

    // Each node of a detour is within half of the detour's length of the tree.
    dearest = key_paths.paths.map(path => path.cost).max() else panic("a tree has a root")
    regions = network.regions(key_paths.nodes, dearest / 2)

    var detours = bridge_detours(key_paths, regions, instance.edges)
    add_inner_detours(key_paths, regions, network, edit detours)
    if detours.all(detour => detour is none) { break }
    tree = instance.tree_over(swapped_nodes(key_paths, regions, detours))
  }

  tree
}

// A way round a key path that's cheaper than it. It goes from the tree to the node `below`, through
// the nodes `between`, and from `above` back to the tree.
data Detour { below: Int, between: List<Int> = [], above: Int, length: Int }

// Returns each key path's best detour over a single bridge.
fn bridge_detours(tree: KeyPaths, regions: Regions, edges: [Edge]) -> List<Detour?> {
  var detours = List<Detour?>.filled(tree.paths.size, none)

  // The shortest bridges come first, so a path only needs the first that goes round it. It's then
  // merged with its parent, and `find`, which returns a set's least member, climbs past it.
  var served = UnionFind.new()
  for bridge in regions.bridges(edges) {
    for (below, above) in [(bridge.a, bridge.b), (bridge.b, bridge.a)] {
      start = regions.source[below]
      var path = tree.path_of(start)
      if tree.side(path, start) is :inside { path = tree.paths[path].parent }
      path = served.find(path)
      while tree.side(path, regions.source[above]) is :above {
        if bridge.length < tree.paths[path].cost {
          detours[path] = Detour { below, above, length: bridge.length }
        }

        _ = served.union(path, tree.paths[path].parent)
        path = served.find(path)
      }
    }
  }

  detours
}

// The side of a path that a node's region is on, if it's in a region.
fn side_of(tree: KeyPaths, regions: Regions, path: Int, node: Int) -> Side? {
  if regions.distance[node] == unreached { none } else { tree.side(path, regions.source[node]) }
}

// Returns the nodes in the regions of each path's inner nodes.
fn inner_regions(tree: KeyPaths, regions: Regions) -> List<List<Int>> {
  var inner = List.filled(tree.paths.size, List<Int>())
  for node, source in regions.source {
    if regions.distance[node] == unreached { continue }
    path = tree.path_of(source)
    if tree.side(path, source) is :inside { inner[path].push(node) }
  }

  inner
}

// Looks for better detours through each path's inner regions, by a search from the side below.
fn add_inner_detours(tree: KeyPaths, regions: Regions, network: Network, edit detours: [Detour?]) {
  // No two paths have an inner region in common, so these never have to be cleared.
  var distance = List.filled(network.node_count, unreached)
  var previous = List.filled(network.node_count, 0)
  for path, inner in inner_regions(tree, regions) {
    var to_beat = detours[path]?.length else tree.paths[path].cost
    for node in inner {
      for arc in network.arcs_from(node) {
        if side_of(tree, regions, path, arc.to) != :below { continue }
        through = regions.distance[arc.to] + arc.cost
        if through < min(to_beat, distance[node]) {
          (distance[node], previous[node]) = (through, arc.to)
        }
      }
    }

    network.spread(
      edit distance,
      inner.filter(node => distance[node] != unreached),
      (from, to, through) => {
        if through >= to_beat or side_of(tree, regions, path, to) != :inside { return false }
        previous[to] = from
        true
      },
    )

    var way_out: (Int, Int)? = none
    for node in inner {
      if distance[node] == unreached { continue }
      for arc in network.arcs_from(node) {
        if side_of(tree, regions, path, arc.to) != :above { continue }
        length = distance[node] + arc.cost + regions.distance[arc.to]
        if length < to_beat { (to_beat, way_out) = (length, (node, arc.to)) }
      }
    }

    (last, above) = way_out else continue
    var between = List<Int>(), below = last
    while side_of(tree, regions, path, below) == :inside {
      between.push(below)
      below = previous[below]
    }

    detours[path] = Detour { below, between, above, length: to_beat }
  }
}

// Makes the swaps that don't get in each other's way, and returns the nodes that the tree then has.
// A swap moves all that's below its path, so a detour that ends in a moved part may no longer go
// round its own path, and a path that a detour ends inside has to stay.
fn swapped_nodes(tree: KeyPaths, regions: Regions, detours: [Detour?]) -> List<Int> {
  var nodes = List<Int>(), ends = List<Int>(), must_stay = List.filled(tree.paths.size, false)

  // For a position that has moved, this is the end of a range that moved with it. Otherwise it's 0.
  var moved_until = List.filled(tree.nodes.size, 0)

  // Going from the leaves up makes the small moves first, since they rule out the fewest others.
  for at, path in reverse tree.paths {
    if detours[at] is some(detour)
        and not must_stay[at]
        and [detour.below, detour.above].all(
          end => moved_until[tree.position(regions.source[end])] == 0
        ) {
      landing = regions.source[detour.above]
      if tree.side(tree.path_of(landing), landing) is :inside {
        must_stay[tree.path_of(landing)] = true
      }

      var position = path.top
      while position < path.end {
        position = max(replace(edit moved_until[position], path.end), position + 1)
      }

      ends.extend([detour.below, detour.above])
      nodes.extend(detour.between)
      nodes.push(tree.nodes[path.bottom])
    } else {
      nodes.extend(tree.nodes[path.top..path.bottom + 1])
    }
  }

  nodes + regions.trails(ends)
}
