// Calls with limits on their time and memory, for the scripts in test/.

import steiner { Choice, Options }
import tasks
import ./puzzles { Puzzle }

// Runs some work, and panics if it needs more than this much of the processor's time, or 500 MB.
pub fn timed<Result: Owned + Copy>(
  name: Str,
  limit: Duration,
  work: fn() -> Result fails steiner.Problem,
) -> Result {
  start = Clock.monotonic()
  limits = tasks.Limits { cpu: :total(limit), memory: 500_000_000 }
  result = tasks.isolated(limits: limits, () => work()) catch tasks.StopReport(report) {
    Log.line("{name}: {report}")
    panic("a call was stopped")
  }

  Console.print("{name}: {(Clock.monotonic() - start).ms()} ms")
  result
}

pub fn timed_choice(
  name: Str,
  puzzle: Puzzle,
  limit: Duration,
  options: Options = Options {},
) -> Choice<Int> {
  Puzzle { node_count, links, targets, sites } = puzzle
  timed(name, limit, () => steiner.choose(node_count, links, targets, sites, options))
}
