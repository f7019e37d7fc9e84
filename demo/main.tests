import system { FakeLog, FakeStdout }

test "the demo shows who holds up collection at each stage" {
  var stdout = FakeStdout.new()
  code = with Console = edit stdout, Log = FakeLog.new() { main() }
  expect code == 0
  expect stdout.out.utf8_lossy().lines() == [
    "Ann meets Bo, while Cy is offline:",
    "  Add a bus lane on Elm.",
    "  tombstones: 0 removed, 12 kept",
    "  Cy holds up 12 by not having seen their deletion",
    "Cy comes back, with a late edit and a comment:",
    "  Add a very bus lane on Elm.",
    "  tombstones: 11 removed, 1 kept",
    "  Cy holds up 1 with comments",
    "Ann resolves the comment:",
    "  Add a very bus lane on Elm.",
    "  tombstones: 1 removed, 0 kept",
  ]
}
