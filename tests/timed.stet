// Calls with limits on their time and memory, for the scripts in test/.

import steiner { Choice, Link, Options, Site }
import tasks

pub data Job {
  node_count: Int,
  links: List<Link<Int>> = [],
  targets: List<Int> = [],
  sites: List<Site<Int>> = [],
  options: Options = Options {},
}

// Runs some work, and panics if it needs more than this much of the processor's time, or 500 MB.
pub fn timed<Result: Owned + Copy>(
  name: Str,
  limit: Duration,
  work: fn() -> Result fails steiner.Problem,
) -> Result {
  start = Clock.monotonic()
  limits = tasks.Limits { cpu: :total(limit), memory: 500_000_000 }
  result = tasks.isolated(limits: limits, () => work()) catch tasks.StopReport(report) {
    Log.line("{name}: {report}")
    panic("a call was stopped")
  }

  Console.print("{name}: {(Clock.monotonic() - start).ms()} ms")
  result
}

pub fn timed_choice(name: Str, job: Job, limit: Duration) -> Choice<Int> {
  Job { node_count, links, targets, sites, options } = job
  timed(name, limit, () => steiner.choose(node_count, links, targets, sites, options))
}
