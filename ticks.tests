import sim
import tasks

test "tables of different types keep their own components" {
  var world = World.new()
  var names = Table<Text>.new(edit world), ages = Table<Int>.new(edit world)
  ann = world.spawn()
  names.set(edit world, ann, "Ann")
  expect names.get(world, ann) == "Ann" and not ages.has(world, ann)
  expect not ages.change(edit world, ann, (edit age) => age += 1)
  expect ages.remove(edit world, ann) is none

  ages.set(edit world, ann, 30)
  expect ages.change(edit world, ann, (edit age) => age += 1)
  names.set(edit world, ann, "Anna")
  expect names.remove(edit world, ann) == "Anna"
  expect names.get(world, ann) is none and ages.get(world, ann) == 31
}

test "an entity neither inherits a slot's components nor shares them with the one before" {
  var world = World.new()
  var names = Table<Text>.new(edit world)
  gull = world.spawn()
  names.set(edit world, gull, "Gull")
  expect world.despawn(gull)
  tern = world.spawn()
  expect tern.slot == gull.slot and names.get(world, tern) is none
  expect not names.change(edit world, tern, (edit name) => name.clear())
  expect names.remove(edit world, tern) is none

  names.set(edit world, tern, "Tern")
  expect names.set(edit world, gull, "Ghost") fails Despawned { entity: gull }
  expect names.get(world, gull) is none
  expect not names.change(edit world, gull, (edit name) => name.clear())
  expect names.remove(edit world, gull) is none and not world.despawn(gull)
  names.drop_despawned(edit world)
  expect names.get(world, tern) == "Tern"
}

test "a despawned entity's component is freed" {
  var world = World.new()
  var names = Table<Text>.new(edit world)
  (gull, tern) = (world.spawn(), world.spawn())
  names.set(edit world, gull, "Gull")
  world.despawn(gull)
  if each(true, false) {
    names.drop_despawned(edit world)
  } else {
    names.set(edit world, tern, "Tern")
  }

  expect names.components.get(gull.slot) is none
}

test "a table can hold a component that's optional, or that can't be copied" {
  var world = World.new()
  var targets = Table<Entity?>.new(edit world), keys = Table<DoorKey>.new(edit world)
  guard = world.spawn()
  targets.set(edit world, guard, none)
  keys.set(edit world, guard, DoorKey { door: 7 })
  expect targets.get(world, guard) is some(target) and target is none
  expect keys.remove(edit world, guard) is some(key) and key.door == 7
}

unique type DoorKey { door: Int }

test "a query finds the entities that have the right components, in every block" {
  var world = World.new()
  var twos = Table<Int>.new(edit world), threes = Table<Int>.new(edit world)
  all = List.filled_by(5000, _ => world.spawn())
  for n, entity in all {
    if n % 2 == 0 { twos.set(edit world, entity, n) }
    if n % 3 == 0 and n < 1000 { threes.set(edit world, entity, n) }
  }

  world.despawn(all[6])
  alive = all.filter(entity => entity.slot != 6)
  expect world.matching([]) == alive
  expect world.matching([:any_changed([twos.id, threes.id])]) == alive
  expect world.matching([:absent(twos.id)]) == alive.filter(entity => entity.slot % 2 == 1)
  expect world.matching([:changed(twos.id), :present(threes.id)])
    == alive.filter(entity => entity.slot % 6 == 0 and entity.slot < 1000)
  expect world.matching([:present(twos.id), :absent(twos.id)]).is_empty()
}

test "a table that has fallen behind its world doesn't pass a component off as missing" {
  var world = World.new()
  var names = Table<Text>.new(edit world)
  stale = copy names
  gull = world.spawn()
  names.set(edit world, gull, "Gull")
  sim.allow_panics(1)
  expect tasks.isolated(() => stale.get(world, gull) is none) fails tasks.StopReport { .. }
}
