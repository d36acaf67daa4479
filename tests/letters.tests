// Helpers for the worked cases, whose nodes are letters.

import steiner { Choice, Link, Options, Plan, Site, max_node_count }

pub fn link(from: u8, to: u8, cost: Int) -> Link<Int> { Link { from, to, cost } }

pub fn promised(from: u8, to: u8, cost: Int) -> Link<Int> {
  Link { from, to, cost, is_promised: true }
}

pub fn built(link: Link<Int>) -> Link<Int> { Link { ..link, is_built: true } }

pub fn site(node: u8, worth: Int) -> Site<Int> { Site { node, worth } }

pub fn nodes(letters: Str) -> List<Int> { letters.bytes.map(letter => Int(letter)) }

pub const no_budget = Options { exact_steps: 0, swap_rounds: 0 }

// Numbers are treated as names if there are more than the links could mention. These links from a
// node to itself make room for 256, so that they're used as they are.
const padding: List<Link<Int>> = List.filled(128, link(0, 0, 0))

// Asks in each of three ways: by name, by numbers that are mostly unused, and by numbers that are
// used as they are.
pub fn choose(
  links: [Link<Int>],
  targets: Str,
  sites: [Site<Int>],
  options: Options = Options {},
) -> Choice<Int> {
  match each(0..3) {
    0 => steiner.choose_named(links, nodes(targets), sites, options)
    1 => steiner.choose(max_node_count, links, nodes(targets), sites, options)
    else => steiner.choose(256, links + padding, nodes(targets), sites, options)
  }
}

// Asks in the same three ways with no sites, and then with an empty list of them.
pub fn connect(links: [Link<Int>], targets: Str, options: Options = Options {}) -> Plan<Int> {
  match each(0..4) {
    0 => steiner.connect_named(links, nodes(targets), options)
    1 => steiner.connect(max_node_count, links, nodes(targets), options)
    2 => steiner.connect(256, links + padding, nodes(targets), options)
    else => match choose(links, targets, [], options).plan {
      :joined(one) => :joined(one.tree)
      :separate(trees) => :separate(trees.map(one => one.tree))
    }
  }
}
