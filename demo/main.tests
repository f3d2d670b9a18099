import system { FakeLog, FakeStdout }

test "the chart and the log each hear of every change once" {
  var stdout = FakeStdout.new()
  code = with Console = edit stdout, Log = FakeLog.new() { main() }
  expect code == 0
  expect stdout.out.utf8_lossy().lines() == [
    "frame 0",
    "  chart: Gull appears at 0,1",
    "  chart: Hawk appears at 5,2",
    "  log: Gull appears at 0,1",
    "  log: Hawk appears at 5,2",
    "frame 1",
    "  chart: Gull is gone",
    "  chart: Hawk moves to 10,2",
    "frame 2",
    "  chart: Tern appears at 0,3",
    "  chart: Hawk moves to 15,2",
    "frame 3",
    "  log: Gull is gone",
    "  log: Tern appears at 0,3",
    "  log: Hawk moves to 15,2",
    "frame 4",
    "frame 5",
    "frame 6",
    "  log: Tern is found at 0,3",
    "  log: Hawk is found at 15,2",
  ]
}
