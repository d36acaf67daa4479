// Large graphs of regular shapes and random costs, for the scripts that are timed. `size` is the
// number of nodes.

import random
import steiner { Link, Site }

pub fn random_link(edit rng: random.Rng, from: Int, to: Int) -> Link<Int> {
  Link { from, to, cost: 1 + rng.below(100) }
}

// With a width of 1 it's a line, and with 2 a ladder.
pub fn grid(edit rng: random.Rng, size: Int, width: Int) -> List<Link<Int>> {
  var links = List<Link<Int>>()
  for node in 0..size {
    if (node + 1) % width != 0 { links.push(random_link(edit rng, node, node + 1)) }
    if node + width < size { links.push(random_link(edit rng, node, node + width)) }
  }

  links
}

// A link from the hub to each of the nodes `0..spokes`.
pub fn star(edit rng: random.Rng, hub: Int, spokes: Int) -> List<Link<Int>> {
  List.filled_by(spokes, node => random_link(edit rng, hub, node))
}

// Separate rings of ten nodes each.
pub fn rings(edit rng: random.Rng, size: Int) -> List<Link<Int>> {
  List.filled_by(size, node => random_link(edit rng, node, node - node % 10 + (node + 1) % 10))
}

pub fn random_nodes(edit rng: random.Rng, size: Int, count: Int) -> List<Int> {
  List.filled_by(count, _ => rng.below(size))
}

// Each is worth less than `most`.
pub fn random_sites(edit rng: random.Rng, size: Int, count: Int, most: Int) -> List<Site<Int>> {
  List.filled_by(count, _ => Site { node: rng.below(size), worth: rng.below(most) })
}
