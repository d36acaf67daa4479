// Calls with limits on their time and memory. Every script that times the package does so here.

import steiner { Choice, Options, Plan }
import tasks
import ./puzzles { Puzzle }

// `cpu` is the processor's time, and `memory` is in bytes.
pub data Limits { cpu: Duration, memory: Int = 500_000_000 }

// The scripts run side by side, so a call may take this many times longer by the clock.
const clock_allowance = 3

// Runs some work, and panics if it goes over a limit.
pub fn timed<Result: Owned + Copy>(
  name: Str,
  limits: Limits,
  work: fn() -> Result fails steiner.Problem,
) -> Result {
  start = Clock.monotonic()
  stop_at = tasks.Limits { cpu: :total(limits.cpu), memory: limits.memory }
  result = tasks.isolated(limits: stop_at, () => work()) catch tasks.StopReport(report) {
    Log.line("{name}: {report}")
    panic("a call was stopped")
  }

  took = Clock.monotonic() - start
  Console.print("{name}: {took.ms()} ms")
  if took > limits.cpu * clock_allowance { panic("a call took too long") }
  result
}

pub fn timed_plan(name: Str, puzzle: Puzzle, limits: Limits) -> Plan<Int> {
  Puzzle { node_count, links, targets, .. } = puzzle
  plan = timed(name, limits, () => steiner.connect(node_count, links, targets))
  Console.print("  cost {plan.trees().sum(tree => tree.cost)}")
  plan
}

pub fn timed_choice(
  name: Str,
  puzzle: Puzzle,
  limits: Limits,
  options: Options = Options {},
) -> Choice<Int> {
  Puzzle { node_count, links, targets, sites } = puzzle
  choice = timed(name, limits, () => steiner.choose(node_count, links, targets, sites, options))
  trees = choice.trees()
  Console.print("  {trees.sum(one => one.served.size)} served, total {trees.sum(one => one.total)}")
  choice
}
