import system { FakeLog, FakeStdout }

test "the chart and the log each hear of every change once" {
  var stdout = FakeStdout.new()
  code = with Console = edit stdout, Log = FakeLog.new() { main() }
  expect code == 0
  expect stdout.out.utf8_lossy().lines() == [
    "frame 0",
    "  chart: Gull appears at 0,1",
    "  chart: Hawk appears at 5,2",
    "  log: Gull appears at 0,1",
    "  log: Hawk appears at 5,2",
    "frame 1",
    "  chart: Gull is gone",
    "  chart: Hawk moves to 10,2",
    "frame 2",
    "  chart: Tern appears at 0,3",
    "  chart: Hawk moves to 15,2",
    "frame 3",
    "  log: Gull is gone",
    "  log: Tern appears at 0,3",
    "  log: Hawk moves to 15,2",
    "frame 4",
    "frame 5",
    "frame 6",
    "  log: Tern is found at 0,3",
    "  log: Hawk is found at 15,2",
  ]
}

// Has a watcher take a report and do nothing with it, and then recover as README.md says to.
fn Watcher.fail_run(self, edit harbor: Harbor) {
  _ = harbor.world.read(@reader)
  harbor.world.request_rescan(@reader)
}

test "a ship that sank leaves the chart, even if the run that heard of it failed"
    with Console = FakeStdout.new() {
  var harbor = Harbor.new()
  var chart = Watcher.new("chart", edit harbor)
  gull = harbor.launch("Gull", 1)
  chart.run(edit harbor)
  harbor.world.despawn(gull)
  chart.fail_run(edit harbor)
  chart.run(edit harbor)
  expect chart.shown.is_empty()
}

test "the chart gets over a ship that only a failed run heard of" with Console = FakeStdout.new() {
  var harbor = Harbor.new()
  var chart = Watcher.new("chart", edit harbor)
  gull = harbor.launch("Gull", 1)
  chart.fail_run(edit harbor)
  harbor.world.despawn(gull)
  chart.run(edit harbor)
  expect chart.shown.is_empty()
}

type Pick = Int where 0 <= it < 3
type Step = launch | sink(Pick) | sail | run | fail_run | save | restore

test "after each run the chart shows just the ships there are, whatever went wrong before" (
  steps: List<Step>,
) with Console = FakeStdout.new() {
  var harbor = Harbor.new()
  var chart = Watcher.new("chart", edit harbor), saved = copy harbor
  for at, step in steps + [:run] {
    ships = harbor.world.matching([])
    match step {
      :launch => {
        ship = harbor.launch("ship {at}", at)
        harbor.speeds.set(edit harbor.world, ship, 1)
      }
      :sink(pick) => if ships.get(pick) is some(ship) { harbor.world.despawn(ship) }
      :sail => harbor.sail()
      :run => {
        chart.run(edit harbor)
        expect chart.shown.size == ships.size
        expect ships.all(ship => chart.shown.get(ship) == harbor.names.get(harbor.world, ship))
      }
      :fail_run => chart.fail_run(edit harbor)
      :save => saved = copy harbor
      :restore => {
        harbor = copy saved
        harbor.world.request_rescan(chart.reader)
      }
    }
  }
}
