// A generic function is proved for the types that it's given, so this gives `connect_named` and
// `choose_named` the usual kinds of name.

import ./steiner { Choice, Link, Options, Plan, Problem, Site, choose_named, connect_named }

pub fn by_text(links: [Link<Text>], targets: [Text], options: Options) -> Plan<Text> fails Problem {
  connect_named(links, targets, options)
}

pub fn by_id(links: [Link<Int>], targets: [Int], options: Options) -> Plan<Int> fails Problem {
  connect_named(links, targets, options)
}

pub fn by_position(
  links: [Link<(Int, Int)>],
  targets: [(Int, Int)],
  options: Options,
) -> Plan<(Int, Int)> fails Problem {
  connect_named(links, targets, options)
}

pub fn sites_by_text(
  links: [Link<Text>],
  targets: [Text],
  sites: [Site<Text>],
  options: Options,
) -> Choice<Text> fails Problem {
  choose_named(links, targets, sites, options)
}

pub fn sites_by_id(
  links: [Link<Int>],
  targets: [Int],
  sites: [Site<Int>],
  options: Options,
) -> Choice<Int> fails Problem {
  choose_named(links, targets, sites, options)
}

pub fn sites_by_position(
  links: [Link<(Int, Int)>],
  targets: [(Int, Int)],
  sites: [Site<(Int, Int)>],
  options: Options,
) -> Choice<(Int, Int)> fails Problem {
  choose_named(links, targets, sites, options)
}
