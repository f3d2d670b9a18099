// A harbor in which ships move in every frame, a chart is redrawn in every frame, and a log is
// written in every third. The chart and the log each go by what changed since their own last run.
import ticks { Entity, Reader, Table, World }

data Position { x: Int, y: Int }

type Harbor { world: World, names: Table<Text>, positions: Table<Position>, speeds: Table<Int> }

fn Harbor.new() -> Harbor {
  var world = World.new()
  names = Table<Text>.new(edit world)
  positions = Table<Position>.new(edit world)
  speeds = Table<Int>.new(edit world)
  Harbor { world, names, positions, speeds }
}

fn Harbor.launch(edit self, name: Str, y: Int) -> Entity {
  ship = @world.spawn()
  @names.set(edit @world, ship, name)
  @positions.set(edit @world, ship, Position { x: 0, y })
  ship
}

fn Harbor.sail(edit self) {
  for ship in @world.matching([:present(@speeds.id), :present(@positions.id)]) {
    speed = @speeds.get(@world, ship) else panic("it matched")
    @positions.change(edit @world, ship, (edit position) => position.x += speed)
  }
}

// A routine that keeps its own picture of the ships, and prints what it had to do to it.
type Watcher { title: Text, reader: Reader, shown: Map<Entity, Text> = Map() }

fn Watcher.new(title: Str, edit harbor: Harbor) -> Watcher {
  reader = harbor.world.register([:changed(harbor.positions.id), :present(harbor.names.id)])
  Watcher { title, reader }
}

fn Watcher.run(edit self, edit harbor: Harbor) {
  match harbor.world.read(@reader) {
    :changes(changes) => {
      for ship in changes.removed { @forget(ship) }
      for ship in changes.added { @show(harbor, ship, "appears at") }
      for ship in changes.changed { @show(harbor, ship, "moves to") }
    }
    :rescan(rescan) => {
      // `rescan.removed` wouldn't be enough after a run that failed, or a restored snapshot.
      for ship in Set.of(@shown.keys()).difference(Set.of(rescan.matching)) { @forget(ship) }
      for ship in rescan.matching { @show(harbor, ship, "is found at") }
    }
  }
}

fn Watcher.forget(edit self, ship: Entity) {
  name = @shown.swap_remove(ship) else panic("a reader only loses what it was given")
  Console.print("  {@title}: {name} is gone")
}

fn Watcher.show(edit self, harbor: Harbor, ship: Entity, verb: Str) {
  name = harbor.names.get(harbor.world, ship) else panic("it matched")
  position = harbor.positions.get(harbor.world, ship) else panic("it matched")
  @shown[ship] = name
  Console.print("  {@title}: {name} {verb} {position.x},{position.y}")
}

fn main() {
  var harbor = Harbor.new()
  var chart = Watcher.new("chart", edit harbor), log = Watcher.new("log", edit harbor)
  gull = harbor.launch("Gull", 1)
  hawk = harbor.launch("Hawk", 2)
  harbor.speeds.set(edit harbor.world, hawk, 5)

  for frame in 0..=6 {
    Console.print("frame {frame}")
    match frame {
      1 => harbor.world.despawn(gull)
      2 => _ = harbor.launch("Tern", 3)  // Tern takes Gull's slot.
      3 => _ = harbor.speeds.remove(edit harbor.world, hawk)
      5 => harbor.world.request_rescan(log.reader)  // A very long sleep has the same effect.
      else => {}
    }

    harbor.sail()
    chart.run(edit harbor)
    if frame % 3 == 0 { log.run(edit harbor) }
  }
}
