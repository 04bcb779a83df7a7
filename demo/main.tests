import system { FakeLog, FakeStdout }

test "the demo finds the shelving that fits the wall" {
  var stdout = FakeStdout.new()
  with Console = edit stdout, Log = FakeLog.new() { expect main() == 0 }
  expect stdout.out.utf8_lossy().lines()[1..] == [
    "In short: 120..=330, 400..=410, 600..=970 (approximate)",
    "To fit 650..=800: bays 10..=12; width 60, 80; trim 0..=10",
    "With 13 bays or more: 780, 840, 900, 960.. (approximate)",
    "By the rules: bays 10..=12; width 60, 80; trim 0..=10",
    "Lengths that fit: 660..=670, 720..=730, 800",
    "With a width of 80: bays 10; width 80; trim 0",
    "Undone: bays 10..=12; width 60, 80; trim 0..=10",
    "Holes from 100 to 200: 101, 133, 165, 197",
  ]
}
