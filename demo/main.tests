import system { FakeLog, FakeStdout }

test "the demo shows a window widening, and ends with a fault" {
  var stdout = FakeStdout.new()
  code = with Console = edit stdout, Log = FakeLog.new() { main() }
  printed = stdout.out.utf8_lossy()
  expect code == 0
  expect printed.contains("600 bytes at 160\n    drive    1024 bytes at 0 [######..]\n")
  expect printed.contains("A map is refused: there aren't enough usable free bytes")
  expect printed.contains("planner reading the scan is allowed\n")
  expect printed.contains("planner reading the motor state faults at 0\n")
}
