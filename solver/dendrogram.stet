// Draws the evidence that checks/bound.stet needs.
//
// A stem's top is the length of the bridge that merges its cluster of targets into another. So a
// group's stems add up to the cost of joining nearby targets, which no tree that we return exceeds.

import graph { UnionFind }
import ../checks/bound { Dendrogram, Point, Stem }
import ./groups { Group }
import ./instance { Instance }
import ./nearby { spanning_bridges }
import ./paths { Network, Regions }

pub fn draw(node_count: Int, groups: [Group]) -> Dendrogram {
  // The nodes that are in no group share one point, so their links have no way to go.
  var stems = List<Stem>(), points = List.filled(node_count, Point { stem: 0, height: 0 })
  for Group { nodes, instance } in groups {
    regions = Network(instance.node_count, instance.edges).regions(instance.targets)
    var stem_of = List.filled(instance.node_count, 0)
    for merge in reverse merges(instance, regions) {
      stem_of[merge.leader] = stems.size
      parent = merge.into.map(leader => stem_of[leader])
      stems.push(Stem { target: nodes[merge.leader], parent, top: merge.length })
    }

    for node, source in regions.source {
      points[nodes[node]] = Point { stem: stem_of[source], height: 2 * regions.distance[node] }
    }
  }

  Dendrogram { stems, points }
}

// A cluster is named by the target that leads it.
data Merge { leader: Int, into: Int?, length: Int }

// Returns the merges in order, and then the cluster that's left. The smaller cluster always goes
// into the larger, so that the check climbs only a logarithmic number of stems for each link.
fn merges(instance: Instance, regions: Regions) -> List<Merge> {
  var clusters = UnionFind.new(), found = List<Merge>()
  var leader = List.filled_by(instance.node_count, node => node)
  var size = List.filled(instance.node_count, 1)
  for bridge in spanning_bridges(regions, instance.edges) {
    (a, b) = (clusters.find(regions.source[bridge.a]), clusters.find(regions.source[bridge.b]))
    (smaller, larger) = if size[a] < size[b] { (a, b) } else { (b, a) }
    found.push(Merge { leader: leader[smaller], into: leader[larger], length: bridge.length })
    _ = clusters.union(a, b)
    merged = clusters.find(a)
    (leader[merged], size[merged]) = (leader[larger], size[a] + size[b])
  }

  found.push(Merge { leader: leader[clusters.find(instance.targets[0])], into: none, length: 0 })
  found
}
