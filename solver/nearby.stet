// Mehlhorn's method: join each target to nearby ones by shortest paths, nearest first.
//
// Those paths are a minimum spanning tree of the distances between targets. A walk around the best
// tree visits every target at twice its cost, so the paths together cost no more than that.

import graph { UnionFind }
import ./instance { Edge, Instance }
import ./paths { Bridge, Network, Regions }

// Returns the shortest bridges that together join all the regions that can be joined, shortest
// first.
pub fn spanning_bridges(regions: Regions, edges: [Edge]) -> List<Bridge> {
  var joined = UnionFind.new(), bridges = regions.bridges(edges)
  bridges.retain(bridge => joined.union(regions.source[bridge.a], regions.source[bridge.b]))
  bridges
}

// Returns a tree that costs at most twice the optimum.
pub fn join_nearby(instance: Instance, network: Network) -> List<Edge> {
  regions = network.regions(instance.targets)
  ends = spanning_bridges(regions, instance.edges).flat_map(bridge => [bridge.a, bridge.b])
  instance.tree_over(regions.trails(ends))
}
