import system { FakeLog, FakeStdout }

test "the drawing is printed before and after its edits" {
  var stdout = FakeStdout.new()
  code = with Console = edit stdout, Log = FakeLog.new() { main() }
  expect code == 0
  expect stdout.out.utf8_lossy().lines() == [
    "At first:",
    "  black rectangles at [0]",
    "  red rectangles at [20]",
    "  red labels: door",
    "  red rectangles at [40]",
    "After editing:",
    "  black rectangles at [100]",
    "  red rectangles at [120, 140]",
    "  blue labels: DOOR",
    "Rectangle 2 is at position 3.",
    "Refused: lane a has length 2, but its replacement has length 1.",
  ]
}
