// The streets and rows that a user found slow, with the answers that they should get.

import steiner { Link, Site }
import ../tests/timed { Job, timed_choice }

// Each of 100 streets has 20 nodes, a target on the first, and sites on the next 16.
fn short_streets(last_worth: Int, is_first_built: Bool) -> Job {
  var job = Job { node_count: 2000 }
  for first in 0..2000 by 20 {
    job.targets.push(first)
    for at in 1..20 {
      is_built = is_first_built and at == 1
      job.links.push(Link { from: first + at - 1, to: first + at, cost: 10, is_built })
      if at <= 16 {
        job.sites.push(Site { node: first + at, worth: if at == 16 { last_worth } else { 12 } })
      }
    }
  }

  job
}

fn try_short_streets(name: Str, job: Job, served_count: Int, cost: Int, total: Int) {
  trees = timed_choice(name, job, 1s).trees()
  if trees.size != 100 { panic("each street should have a tree") }
  for street, one in trees {
    own = List.filled_by(16, at => 16 * street + at)
    if not (one.tree.is_exact
        and (one.tree.cost, one.total) == (cost, total)
        and one.served == own[..served_count]
        and one.left_out == own[served_count..]) {
      panic("a short street has the wrong answer")
    }
  }
}

fn main() {
  try_short_streets("short streets", short_streets(12, false), 16, 160, 160)
  try_short_streets("short streets that stop early", short_streets(10, true), 15, 140, 150)
}
