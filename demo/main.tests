import system { FakeLog, FakeStdout }

test "the gallery loads, and only the save overruns" {
  var stdout = FakeStdout.new()
  code = with Console = edit stdout, Log = FakeLog.new() { main() }
  expect code == 0
  expect stdout.out.utf8_lossy().lines() == [
    "frame 1: decode heron, decode otter",
    "frame 2: decode gull, decode heron",
    "frame 3: decode otter, decode gull",
    "frame 4: decode heron, decode otter",
    "frame 5: measure heron, measure otter, place heron, place otter, decode gull",
    "frame 6: save",
    "  3.333ms over, because an overdue step was forced: save (task 0) took 12ms, predicted 12ms",
    "frame 7: measure gull, place gull",
  ]
}
