// A generic function is proved for the types that it's given, so this gives `connect_named` the
// usual kinds of name.

import ./steiner { Link, Options, Plan, Problem, connect_named }

pub fn by_text(links: [Link<Text>], targets: [Text], options: Options) -> Plan<Text> fails Problem {
  connect_named(links, targets, options)
}

pub fn by_id(links: [Link<Int>], targets: [Int], options: Options) -> Plan<Int> fails Problem {
  connect_named(links, targets, options)
}

pub fn by_position(
  links: [Link<(Int, Int)>],
  targets: [(Int, Int)],
  options: Options,
) -> Plan<(Int, Int)> fails Problem {
  connect_named(links, targets, options)
}
