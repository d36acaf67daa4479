import system { FakeLog, FakeStdout }

test "the demo lays two networks, and finds four joins" {
  var stdout = FakeStdout.new()
  code = with Console = edit stdout, Log = FakeLog.new() { main() }
  printed = stdout.out.utf8_lossy()
  expect code == 0
  expect printed.contains("Joining A, B, C, D, E costs 25, which is the least possible.\n")
  expect printed.contains("Joining F, G costs 3, which is the least possible.\n")
  expect printed.ends_with(
    "FROM customers JOIN orders JOIN order_lines JOIN products JOIN suppliers\n"
  )
}
