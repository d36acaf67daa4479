// What promised links mean to the solvers. Every tree that keeps the promises pays the same for
// them, so that cost is *sunk*. The solvers see such a link as a free edge between two targets, and
// its price is added back afterward.

import graph { UnionFind }
import ../checks/rules { are_tied, closes_loop, ends_of_promises, has_promised_loop }
import ../checks/sunk { sunk_bill }
import ../common/lookups { positions_of }
import ../steiner { Link }
import ./instance { Edge, Instance }

// The ends of the promised links, in the order in which they count as targets.
pub fn promised_ends<Node: Key + Copy + Owned>(links: [Link<Node>]) -> List<Node> {
  claim result == ends_of_promises(links)

  var ends = List<Node>()
  for link in links {
    if link.is_promised { ends.extend([link.from, link.to]) }
  }

  ends
}

// Returns the position of the first link that closes a loop of promised links.
pub fn find_loop<Node: Key + Copy + Owned>(links: [Link<Node>]) -> Int? {
  claim if result is some(at) { closes_loop(links, at) } else { not has_promised_loop(links) }

  ends = promised_ends(links)
  if ends.is_empty() { return none }

  // Even nodes that have numbers get new ones, since each unused number would take up memory.
  numbers = positions_of(ends)
  var joined = UnionFind.new()
  for at, link in links {
    invariant every done in 0..at { not closes_loop(links, done) }
    invariant every a, from in numbers {
      every b, to in numbers {
        are_tied(links, at, a, b) == (joined.smallest_in_set(from) == joined.smallest_in_set(to))
      }
    }

    if not link.is_promised { continue }
    from = numbers.get(link.from) else panic("each end has a number")
    to = numbers.get(link.to) else panic("each end has a number")
    if not joined.union(from, to) { return at }
  }

  none
}

// They're all free, and testing that first saves looking up most of the links.
pub fn promised_edges(links: [Link<Int>], instance: Instance) -> List<Edge> {
  instance.edges.filter(edge => edge.cost == 0 and links[edge.id].is_promised)
}

// What it costs to use a link, on top of what's sunk.
pub fn extra_price(link: Link<Int>) -> Int {
  if link.is_promised { 0 } else { link.price() }
}

// What there is to pay for the promised links among those at these positions.
pub fn sunk_cost(links: [Link<Int>], used: [Int]) -> Int {
  claim result == sunk_bill(links, used)

  used.sum(at => if links[at].is_promised { links[at].price() } else { 0 })
}
