// Goemans and Williamson's method, with the split edges of Hegde, Indyk and Schmidt's "A
// Nearly-Linear Time Framework for Graph-Structured Sparsity".
//
// Each node begins as a cluster. A cluster widens a moat around itself for as long as its sites can
// pay for that, or without end if it has a target, but never once it has the first target. When
// moats cover an edge, it joins their clusters. The best part of the first target's tree then has a
// total of no more than the moats' widths.
//
// Costs and worths are doubled here, so that two moats always meet at a whole number.

import ../checks/moats { Moat }
import ./instance { Cost, Edge, Instance }

// `tree` has every target, and hasn't been pruned.
pub data Grown { tree: List<Edge>, moats: List<Moat> }

pub fn grow(instance: Instance, worth: [Cost]) -> Grown {
  var growth = Growth(instance, worth), tree = List<Edge>()
  while growth.alarms.pop(is_sooner) is some(alarm) {
    edit cluster = growth.clusters[alarm.id]
    if cluster.alarm != alarm.at { continue }
    growth.now = alarm.at
    cluster.catch_up(alarm.at, edit growth.moats)
    if cluster.is_growing() {
      due = cluster.ends.pop(is_sooner) else panic("an end is due, since the funds aren't out")
      edge = instance.edges[due.id / 2]
      if growth.is_covered(edge, due.id) {
        tree.push(edge)
        growth.merge(growth.cluster_of[edge.a], growth.cluster_of[edge.b])
        continue
      }
    }

    growth.set_alarm(alarm.id)
  }

  tree.retain(edge => growth.cluster_of[edge.a] == growth.cluster_of[instance.targets[0]])
  Grown { tree, moats: take growth.moats }
}

data Due { at: Int, id: Int }

fn is_sooner(a: Due, b: Due) -> Bool { a.at < b.at }

// How much further a cluster may grow.
type Funds = rooted | unlimited | left(Int)

fn pooled(a: Funds, b: Funds) -> Funds {
  match (a, b) {
    (:rooted, _) | (_, :rooted) => :rooted
    (:left(own), :left(other)) => :left(own + other)
    else => :unlimited
  }
}

// A cluster's `clock` only runs while it grows. That, its funds and its moat's width are as they
// were at the time `updated`.
data Cluster {
  nodes: List<Int>,
  moat: Int,
  funds: Funds,
  clock: Int = 0,
  updated: Int = 0,
  // The ends of its edges, by when on its clock each will have covered its share.
  ends: Heap<Due> = Heap(),
  alarm: Int? = none,
}

fn Cluster.is_growing(self) -> Bool { @funds != :rooted and @funds != :left(0) }

fn Cluster.clock_at(self, now: Int) -> Int {
  if @is_growing() { @clock + now - @updated } else { @clock }
}

fn Cluster.catch_up(edit self, now: Int, edit moats: [Moat]) {
  grown = @clock_at(now) - @clock
  moats[@moat].width += grown
  if @funds is :left(amount) { @funds = :left(amount - grown) }
  (@clock, @updated) = (@clock + grown, now)
}

// Edge e has the ends 2e and 2e + 1, whose `shares` add up to its length. It can't be covered
// before one of them has covered its share, so it's only looked at then.
data Growth {
  clusters: List<Cluster>,
  cluster_of: List<Int>,
  // The moats round a node are as wide in all as this plus its cluster's clock.
  head_start: List<Int>,
  shares: List<Int>,
  // Whether one end of an edge has ever been given all that was left of it.
  was_one_sided: List<Bool>,
  moats: List<Moat>,
  alarms: Heap<Due> = Heap(),
  now: Int = 0,
}

fn Growth.new(instance: Instance, worth: [Cost]) -> Growth {
  Instance { node_count, edges, targets } = instance
  var clusters = List.filled_by(node_count, node => Cluster {
    nodes: [node],
    moat: node,
    funds: :left(2 * worth[node]),
  })

  for target in targets { clusters[target].funds = :unlimited }
  clusters[targets[0]].funds = :rooted
  for at, edge in edges {
    clusters[edge.a].ends.push(Due { at: edge.cost, id: 2 * at }, is_sooner)
    clusters[edge.b].ends.push(Due { at: edge.cost, id: 2 * at + 1 }, is_sooner)
  }

  var growth = Growth {
    clusters,
    cluster_of: List.filled_by(node_count, node => node),
    head_start: List.filled(node_count, 0),
    shares: List.filled_by(2 * edges.size, end => Int(edges[end / 2].cost)),
    was_one_sided: List.filled(edges.size, false),
    moats: List.filled(node_count, Moat {}),
  }

  for id in 0..node_count { growth.set_alarm(id) }
  growth
}

// Sets a cluster's alarm for when its next end is due, or its funds run out.
fn Growth.set_alarm(edit self, id: Int) {
  edit cluster = @clusters[id]
  cluster.alarm = none
  if not cluster.is_growing() { return }

  var wait = cluster.ends.peek().map(due => due.at - cluster.clock)
  if cluster.funds is :left(amount) { wait = min(amount, wait else amount) }
  at = cluster.updated + (wait else panic("an instance is connected"))
  cluster.alarm = at
  @alarms.push(Due { at, id }, is_sooner)
}

// How wide the moats round a node are in all.
fn Growth.reach(self, node: Int) -> Int {
  @head_start[node] + @clusters[@cluster_of[node]].clock_at(@now)
}

// Whether an edge, one of whose ends is due, now joins two clusters. If it doesn't yet, what's left
// of it is shared out again.
fn Growth.is_covered(edit self, edge: Edge, end: Int) -> Bool {
  (near, far) = if end % 2 == 0 { (edge.a, edge.b) } else { (edge.b, edge.a) }

  // An end whose share has changed is still in the heap under its old time too.
  if @cluster_of[near] == @cluster_of[far] or @reach(near) != @shares[end] { return false }
  gap = 2 * edge.cost - @reach(near) - @reach(far)
  if gap == 0 { return true }

  // A moat that has stopped usually stays so, and is then best given none of the gap. But two that
  // took turns would have every edge between them looked at on each turn. So that's only done once
  // for an edge, and each later look halves its gap.
  is_one_sided = not @clusters[@cluster_of[far]].is_growing() and not @was_one_sided[end / 2]
  if is_one_sided { @was_one_sided[end / 2] = true }
  far_part = if is_one_sided { 0 } else { gap / 2 }
  @set_share(end, near, @reach(near) + gap - far_part)
  @set_share(end ^ 1, far, @reach(far) + far_part)
  @set_alarm(@cluster_of[far])
  false
}

fn Growth.set_share(edit self, end: Int, node: Int, share: Int) {
  @shares[end] = share
  @clusters[@cluster_of[node]].ends.push(Due { at: share - @head_start[node], id: end }, is_sooner)
}

// The smaller cluster goes into the larger, so a node or an end moves a logarithmic number of
// times.
fn Growth.merge(edit self, a: Int, b: Int) {
  (from, into) = if @clusters[a].nodes.size < @clusters[b].nodes.size { (a, b) } else { (b, a) }
  for id in [from, into] {
    @clusters[id].catch_up(@now, edit @moats)
    @moats[@clusters[id].moat].parent = @moats.size
  }

  smaller = replace(edit @clusters[from], Cluster { nodes: [], moat: from, funds: :left(0) })
  edit larger = @clusters[into]
  shift = larger.clock - smaller.clock
  for node in smaller.nodes {
    @cluster_of[node] = into
    @head_start[node] -= shift
  }

  for due in smaller.ends.unordered() {
    larger.ends.push(Due { ..due, at: due.at + shift }, is_sooner)
  }

  larger.nodes.extend(smaller.nodes)
  (larger.moat, larger.funds) = (@moats.size, pooled(larger.funds, smaller.funds))
  @moats.push(Moat {})
  @set_alarm(into)
}
