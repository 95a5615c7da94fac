import system { FakeLog, FakeStdout }

test "the photo on screen loads first, and the save comes last" {
  var stdout = FakeStdout.new()
  code = with Console = edit stdout, Log = FakeLog.new() { main() }
  expect code == 0
  expect stdout.out.utf8_lossy().lines() == [
    "frame 1: decode gull, decode gull",
    "frame 2: decode gull, measure gull, place gull, show gull",
    "frame 3: decode heron, decode otter",
    "frame 4: decode corrupt, decode heron",
    "frame 5: decode otter, decode heron, measure heron, place heron",
    "frame 6: decode otter, measure otter, place otter",
    "frame 7: idle",
    "frame 8: idle",
    "frame 9: idle",
    "frame 10: idle",
    "frame 11: idle",
    "frame 12: save",
    "  3.333ms over, because an overdue step was forced: save (task 9) took 12ms, predicted 12ms",
  ]
}
