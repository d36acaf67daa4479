// How the scripts try many graphs. It isn't proved that a valid graph gets an answer, since the
// package panics if a solver's tree fails one of its checks. So each sweep tests that too.

import steiner

// Panics at the first of the graphs `0..count` in whose answer a fault is found.
pub fn sweep(name: Str, count: Int, find_fault: fn(Int) -> Text? fails steiner.Problem) {
  for number in 0..count {
    if find_fault(number) is some(fault) {
      Log.line("{name}, number {number}: {fault}")
      panic("an answer breaks a rule")
    }
  }

  Console.print("{count} {name} keep the rules")
}
