// Shortest paths. The graph package has them too, but its costs are 32 bits, and the cost of an
// edge that stands for a whole path may not fit in that.

import ./instance { Edge }

// The distance of a node that no search has got to.
pub const unreached = Int.max_value()

// An edge, as seen from one of its ends.
pub data Arc { to: Int, cost: Int }

// The arcs that leave node n are `arcs[offsets[n]..offsets[n + 1]]`.
pub type Network { pub readonly node_count: Int, offsets: List<Int>, arcs: List<Arc> }

pub fn Network.new(node_count: Int, edges: [Edge]) -> Network {
  var offsets = List.filled(node_count + 1, 0)
  for edge in edges {
    offsets[edge.a] += 1
    offsets[edge.b] += 1
  }

  for node in 0..node_count { offsets[node + 1] += offsets[node] }

  // Each offset is now where its node's arcs end, and filling them in moves it to their start.
  var arcs = List.filled(2 * edges.size, Arc { to: 0, cost: 0 })
  for edge in reverse edges {
    for (from, to) in [(edge.a, edge.b), (edge.b, edge.a)] {
      offsets[from] -= 1
      arcs[offsets[from]] = Arc { to, cost: edge.cost }
    }
  }

  Network { node_count, offsets, arcs }
}

pub fn Network.arcs_from(self, node: Int) -> [Arc] { @arcs[@offsets[node]..@offsets[node + 1]] }

data Queued { distance: Int, node: Int }

fn is_nearer(a: Queued, b: Queued) -> Bool { a.distance < b.distance }

// Dijkstra's algorithm, from several starts whose distances are already set. A step from one node
// to another is taken if it's an improvement and `accept(from, to, new_distance)` agrees.
pub fn Network.spread(
  self,
  edit distance: [Int],
  starts: [Int],
  accept: fn(Int, Int, Int) -> Bool,
) {
  var queue = Heap.of(starts.map(node => Queued { distance: distance[node], node }), is_nearer)
  while queue.pop(is_nearer) is some(next) {
    if next.distance > distance[next.node] { continue }
    for arc in @arcs_from(next.node) {
      through = next.distance + arc.cost
      if through < distance[arc.to] and accept(next.node, arc.to, through) {
        distance[arc.to] = through
        queue.push(Queued { distance: through, node: arc.to }, is_nearer)
      }
    }
  }
}

// Each node's nearest source, how far that is, and the next node on the way to it. A source, or a
// node that wasn't reached, has itself for both.
pub data Regions { distance: List<Int>, source: List<Int>, toward: List<Int> }

// Divides the nodes that are within `radius` of a source among the sources.
pub fn Network.regions(self, sources: [Int], radius: Int = unreached) -> Regions {
  var distance = List.filled(@node_count, unreached)
  var source = List.filled_by(@node_count, node => node)
  var toward = List.filled_by(@node_count, node => node)
  for node in sources { distance[node] = 0 }
  @spread(edit distance, sources, (from, to, through) => {
    if through > radius { return false }
    source[to] = source[from]
    toward[to] = from
    true
  })

  Regions { distance, source, toward }
}

// Returns the nodes on the paths from `starts` to their sources, ends included. Each is listed
// once, since a great many paths may share one long stretch.
pub fn Regions.trails(self, starts: [Int]) -> List<Int> {
  var nodes = Set<Int>()
  for start in starts {
    var node = start
    while nodes.add(node) { node = @toward[node] }
  }

  nodes.keys()
}

// An edge from node `a` to node `b` of another region. `length` is that of the whole path that it
// completes, from one source to the other.
pub data Bridge { a: Int, b: Int, length: Int }

// Returns the bridges among these edges, shortest first.
pub fn Regions.bridges(self, edges: [Edge]) -> List<Bridge> {
  var bridges = List<Bridge>()
  for Edge { a, b, cost, .. } in edges {
    if @source[a] != @source[b] and @distance[a] != unreached and @distance[b] != unreached {
      bridges.push(Bridge { a, b, length: @distance[a] + cost + @distance[b] })
    }
  }

  bridges.sort_by_int(bridge => bridge.length)
  bridges
}
