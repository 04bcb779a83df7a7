import system { FakeLog, FakeStdout }

test "the demo finds the shelving that fits the wall" {
  var stdout = FakeStdout.new()
  with Console = edit stdout, Log = FakeLog.new() { main() }
  expect stdout.out.utf8_lossy().lines()[1..] == [
    "In short: 120..=330, 400..=410, 600..=970 (approximate)",
    "To fit 650..=800: bays 10..=12; width 60, 80; trim 0..=10",
    "With 13 bays or more: 780, 840, 900, 960.. (approximate)",
  ]
}
