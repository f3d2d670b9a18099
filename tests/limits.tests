import sim
import tasks
import ticks { Changes, Rescan, Unregistered }
import ./scene { Scene, gives, gives_rescan }

test "a first run owes all that matches, and never mentions one that goes before its turn" {
  var scene = Scene.new()
  (a, b, c, d, e) = scene.spawn_five()
  reader = scene.fresh_position_reader()
  expect scene.world.read_at_most(reader, 0) == gives(Changes {}, owed: 5)
  expect scene.world.read_at_most(reader, 2) == gives(Changes { added: [a, b] }, owed: 3)
  scene.move(a)
  scene.move(d)
  scene.world.despawn(c)
  expect scene.world.read_at_most(reader, 2) == gives(Changes { added: [d, e] }, owed: 1)
  expect scene.world.read_at_most(reader, 2) == gives(Changes { changed: [a] }, owed: 0)
}

test "entities that keep changing take turns" {
  var scene = Scene.new()
  (a, b, c, d, e) = scene.spawn_five()
  reader = scene.position_reader()
  for turn in [[a, b], [c, d], [a, e], [b, c]] {
    for entity in [a, b, c, d, e] { scene.move(entity) }
    expect scene.world.read_at_most(reader, 2) == gives(Changes { changed: copy turn[..] }, owed: 3)
  }
}

test "an owed change becomes a removal, and a newcomer in its slot goes to the back" {
  var scene = Scene.new()
  (a, _, _, _, e) = scene.spawn_five()
  reader = scene.position_reader()
  scene.move(a)
  scene.move(e)
  expect scene.world.read_at_most(reader, 0) == gives(Changes {}, owed: 2)
  scene.world.despawn(e)
  f = scene.spawn()
  expect f.slot == e.slot
  expect scene.world.read_at_most(reader, 1) == gives(Changes { removed: [e] }, owed: 2)
  expect scene.world.read_at_most(reader, 1) == gives(Changes { changed: [a] }, owed: 1)
  expect scene.world.read_at_most(reader, 1) == gives(Changes { added: [f] }, owed: 0)
}

test "removed and added are two entries, and the removal isn't told twice" {
  var scene = Scene.new()
  (_, b, _, _, _) = scene.spawn_five()
  reader = scene.position_reader()
  scene.remove_position(b)
  scene.move(b)
  expect scene.world.read_at_most(reader, 1) == gives(Changes { removed: [b] }, owed: 1)
  scene.remove_position(b)
  expect scene.world.read_at_most(reader, 5) == gives(Changes {}, owed: 0)
}

test "an entity that stops matching and starts again loses its place in line" {
  var scene = Scene.new()
  (a, b, c, d, e) = scene.spawn_five()
  reader = scene.fresh_position_reader()
  _ = scene.world.read_at_most(reader, 0)
  scene.remove_position(a)
  scene.move(a)
  expect scene.world.read_at_most(reader, 4) == gives(Changes { added: [b, c, d, e] }, owed: 1)
  expect scene.changes(reader) == Changes { added: [a] }
}

test "a rescan ignores the limit, and removes only what the reader still holds" {
  var scene = Scene.new()
  (a, b, c, d, e) = scene.spawn_five()
  reader = scene.fresh_position_reader()
  expect scene.world.read_at_most(reader, 3) == gives(Changes { added: [a, b, c] }, owed: 2)
  for entity in [d, b, a] { scene.world.despawn(entity) }
  expect scene.world.read_at_most(reader, 1) == gives(Changes { removed: [a] }, owed: 2)
  scene.world.request_rescan(reader)
  expect scene.world.read_at_most(reader, 1)
    == gives_rescan(Rescan { removed: [b], matching: [c, e] })
  expect scene.world.read_at_most(reader, 1) == gives(Changes {}, owed: 0)
}

test "a rescan drops an owed removal if the entity matches again" {
  var scene = Scene.new()
  (a, b, c, d, e) = scene.spawn_five()
  reader = scene.position_reader()
  for entity in [a, b] { scene.remove_position(entity) }
  scene.move(b)
  expect scene.world.read_at_most(reader, 0).owed == 3
  scene.move(a)
  scene.remove_position(b)
  scene.world.request_rescan(reader)
  expect scene.world.read(reader) == :rescan(Rescan { removed: [b], matching: [a, c, d, e] })
}

test "what's owed outlasts the counter's wraps, and isn't taken from another reader" {
  var scene = Scene.new()
  (a, _, _, d, e) = scene.spawn_five()
  first = scene.fresh_position_reader()
  second = scene.fresh_position_reader()
  expect scene.changes(first) == scene.changes(second)
  scene.move(d)
  scene.move(e)
  expect scene.world.read_at_most(first, 1) == gives(Changes { changed: [d] }, owed: 1)
  expect scene.changes(second) == Changes { changed: [d, e] }
  for _ in 0..140_000 {
    scene.move(a)
    expect scene.world.read_at_most(first, 0) == gives(Changes {}, owed: 2)
  }

  expect scene.world.read_at_most(first, 1) == gives(Changes { changed: [e] }, owed: 1)
  expect scene.changes(first) == Changes { changed: [a] }
}

test "a reader that's owed something oversleeps just when any other would" {
  var scene = Scene.new()
  (a, b, c, d, e) = scene.spawn_five()
  sleeper = scene.fresh_position_reader()
  busy = scene.renderer()
  _ = scene.world.read_at_most(sleeper, 1)
  ticks = each(60_000, 60_001)
  for _ in 0..ticks {
    scene.move(a)
    _ = scene.world.read_at_most(busy, 0)
  }

  expect scene.world.read_at_most(sleeper, 1)
    == if ticks == 60_001 {
      gives_rescan(Rescan { removed: [], matching: [a, b, c, d, e] })
    } else {
      gives(Changes { added: [b] }, owed: 4)
    }
}

test "edits on either side of a limited run don't meet two conditions on change" {
  var scene = Scene.new()
  (a, b, c, _, _) = scene.spawn_five()
  reader = scene.reader_of([:changed(scene.positions.id), :changed(scene.shapes.id)])
  for entity in [a, b, c] { scene.move(entity) }
  for entity in [a, b] { scene.reshape(entity) }
  expect scene.world.read_at_most(reader, 1) == gives(Changes { changed: [a] }, owed: 1)
  scene.reshape(c)
  expect scene.world.read_at_most(reader, 5) == gives(Changes { changed: [b] }, owed: 0)
}

test "a limit can be as large as any Int, but the reader has to be registered" {
  var scene = Scene.new()
  (a, b, c, d, e) = scene.spawn_five()
  reader = scene.fresh_position_reader()
  _ = scene.world.read_at_most(reader, 0)
  expect scene.world.read_at_most(reader, Int.max_value())
    == gives(Changes { added: [a, b, c, d, e] }, owed: 0)
  scene.world.unregister(reader)
  expect scene.world.read_at_most(reader, 1) fails Unregistered {}
}

test "a negative limit panics" {
  var scene = Scene.new()
  _ = scene.place()
  reader = scene.fresh_position_reader()
  limit = each(-1, Int.min_value())
  sim.allow_panics(1)
  expect tasks.isolated(() => {
    var world = copy scene.world
    world.read_at_most(reader, limit)
  }) fails tasks.StopReport { .. }
}
