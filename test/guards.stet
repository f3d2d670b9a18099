// Has `stet prove` show that no index, conversion or contract in the package can fail, by making
// each of its calls under the line below.
//
// That line can't go in ticks.stet. Each importer's release would then have to prove the guards of
// its own kinds of table, without the claims that they rest on, and would fail.
import ticks { Table, World }

must only panic explicitly

fn main() {
  var world = World.new()
  var xs = Table<Int>.new(edit world)
  reader = world.register([:changed(xs.id)])
  ship = world.spawn()
  xs.set(edit world, ship, 1)
  xs.change(edit world, ship, (edit x) => x = 2)
  xs.set_as(edit world, reader, ship, 3)
  xs.change_as(edit world, reader, ship, (edit x) => x = 4)
  _ = (xs.has(world, ship), xs.get(world, ship), world.matching([]), world.is_alive(ship))
  _ = world.read_at_most(reader, 0)
  world.request_rescan(reader)
  _ = world.read(reader)
  _ = xs.remove(edit world, ship)
  world.despawn(ship)
  xs.drop_despawned(edit world)
  world.unregister(reader)
}
