import ticks { Changes, Rescan, Table, Unregistered }
import ./scene { Aground, Scene }

test "a reader starts with all that matches, and is then given only what changed" {
  var scene = Scene.new()
  (gull, tern) = (scene.spawn(), scene.spawn())
  reader = scene.world.register([:changed(scene.positions.id), :present(scene.shapes.id)])
  expect scene.changes(reader) == Changes { added: [gull, tern] }
  expect scene.changes(reader) == Changes {}

  scene.positions.change(edit scene.world, tern, (edit x) => x += 1)
  expect scene.positions.get(scene.world, gull) == 1
  scene.reshape(gull)
  expect scene.changes(reader) == Changes { changed: [tern] }
}

test "an edit that fails halfway is still reported" {
  var scene = Scene.new()
  gull = scene.spawn()
  reader = scene.renderer()
  expect scene.positions.change(edit scene.world, gull, (edit x) => {
    x = 2
    fail Aground {}
  }) fails Aground {}

  expect scene.positions.get(scene.world, gull) == 2
  expect scene.changes(reader) == Changes { changed: [gull] }
}

test "readers don't consume each other's changes or removals" {
  var scene = Scene.new()
  (gull, tern, hawk) = (scene.spawn(), scene.spawn(), scene.spawn())
  (fast, slow) = (scene.renderer(), scene.renderer())
  scene.move(gull)
  scene.world.despawn(hawk)
  expect scene.changes(fast) == Changes { removed: [hawk], changed: [gull] }
  scene.move(tern)
  expect scene.changes(fast) == Changes { changed: [tern] }
  expect scene.changes(slow) == Changes { removed: [hawk], changed: [gull, tern] }
  expect scene.changes(slow) == Changes {}
}

test "an entity that reuses a slot is new, and one that came and went isn't reported" {
  var scene = Scene.new()
  gull = scene.spawn()
  reader = scene.renderer()
  scene.world.despawn(gull)
  scene.world.despawn(scene.spawn())
  tern = scene.spawn()
  expect tern.slot == gull.slot
  expect scene.changes(reader) == Changes { removed: [gull], added: [tern] }
}

test "a move that was made without a shape isn't lost" {
  var scene = Scene.new()
  gull = scene.spawn()
  reader = scene.renderer()
  scene.remove_shape(gull)
  expect scene.changes(reader) == Changes { removed: [gull] }
  scene.move(gull)
  expect scene.changes(reader) == Changes {}
  scene.reshape(gull)
  expect scene.changes(reader) == Changes { added: [gull] }

  scene.remove_shape(gull)
  scene.reshape(gull)
  expect scene.changes(reader) == Changes { removed: [gull], added: [gull] }
}

test "two conditions on change need both, while any_changed needs one" {
  var scene = Scene.new()
  (gull, tern, hawk) = (scene.spawn(), scene.spawn(), scene.spawn())
  both = scene.world.register([:changed(scene.positions.id), :changed(scene.shapes.id)])
  either = scene.world.register([:any_changed([scene.positions.id, scene.shapes.id])])
  expect scene.changes(both) == scene.changes(either)

  scene.move(gull)
  scene.reshape(gull)
  scene.move(tern)
  scene.remove_shape(hawk)
  expect scene.changes(both) == Changes { removed: [hawk], changed: [gull] }
  expect scene.changes(either) == Changes { changed: [gull, tern, hawk] }
}

test "any_changed hears of every table in its list, and of nothing if that's empty" {
  var scene = Scene.new()
  var tables = List.filled_by(9, _ => Table<Int>.new(edit scene.world))
  gull = scene.spawn()
  wide = scene.world.register([:any_changed(tables.map(each_table => each_table.id))])
  empty = scene.world.register([:any_changed([])])
  expect scene.changes(wide) == scene.changes(empty)

  tables[each(0..9)].set(edit scene.world, gull, 1)
  expect scene.changes(wide) == Changes { changed: [gull] }
  expect scene.changes(empty) == Changes {}
}

test "a query can repeat a condition, or watch a component that has to be absent" {
  var scene = Scene.new()
  a = scene.place()
  repeats = scene.reader_of([:changed(scene.positions.id), :changed(scene.positions.id)])
  shapeless = scene.reader_of([:absent(scene.shapes.id), :any_changed([scene.shapes.id])])
  scene.move(a)
  scene.reshape(a)
  scene.remove_shape(a)
  expect scene.changes(repeats) == Changes { changed: [a] }
  expect scene.changes(shapeless) == Changes { removed: [a], added: [a] }
}

test "a reader can ask for one rescan" {
  var scene = Scene.new()
  (gull, tern) = (scene.spawn(), scene.spawn())
  reader = scene.renderer()
  scene.world.despawn(gull)
  scene.world.request_rescan(reader)
  expect scene.world.read(reader) == :rescan(Rescan { removed: [gull], matching: [tern] })
  expect scene.changes(reader) == Changes {}
}

test "asking twice before a first run gives one rescan, which removes nothing" {
  var scene = Scene.new()
  (a, b) = (scene.place(), scene.place())
  reader = scene.fresh_position_reader()
  scene.world.despawn(b)
  for _ in 0..2 { scene.world.request_rescan(reader) }
  expect scene.world.read(reader) == :rescan(Rescan { removed: [], matching: [a] })
  expect scene.changes(reader) == Changes {}
}

test "an unregistered reader can't read in the place of a later one" {
  var scene = Scene.new()
  first = scene.renderer()
  expect scene.world.unregister(first)
  second = scene.renderer()
  gull = scene.spawn()
  expect scene.world.read(first) fails Unregistered {}
  expect scene.world.request_rescan(first) fails Unregistered {}
  expect not scene.world.unregister(first)
  expect scene.changes(second) == Changes { added: [gull] }
}

test "a copy of a world and its tables is a snapshot, with its readers' places" {
  var scene = Scene.new()
  gull = scene.spawn()
  reader = scene.renderer()
  scene.move(gull)
  var snapshot = copy scene
  scene.world.despawn(gull)
  expect scene.changes(reader) == Changes { removed: [gull] }
  expect snapshot.changes(reader) == Changes { changed: [gull] }
}

test "the errors say what went wrong" {
  var scene = Scene.new()
  a = scene.place()
  reader = scene.position_reader()
  scene.world.despawn(a)
  scene.world.unregister(reader)

  var messages = List<Text>()
  scene.positions.set(edit scene.world, a, 1) catch e { messages.push("{e}") }
  scene.world.request_rescan(reader) catch e { messages.push("{e}") }
  expect messages
    == ["entity 0v0 has been despawned", "the reader isn't registered with this world"]
}
