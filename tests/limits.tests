import ticks { Changes, Entity, LimitedReport, Reader, Rescan, Unregistered }
import ./scene { Scene }

// Five entities in rising slots, and a reader of "position changed" that has never run.
fn five() -> (Scene, Reader, [Entity; 5]) {
  var scene = Scene.new()
  entities = [scene.spawn(), scene.spawn(), scene.spawn(), scene.spawn(), scene.spawn()]
  reader = scene.world.register([:changed(scene.positions.id)])
  (scene, reader, entities)
}

fn gives(changes: Changes, owed: Int) -> LimitedReport {
  LimitedReport { report: :changes(changes), owed }
}

test "a first run owes all that matches, and never mentions one that goes before its turn" {
  (start, reader, [a, b, c, d, e]) = five()
  var scene = start
  expect scene.world.read_at_most(reader, 0) == gives(Changes {}, owed: 5)
  expect scene.world.read_at_most(reader, 2) == gives(Changes { added: [a, b] }, owed: 3)
  scene.move(a)
  scene.move(d)
  scene.world.despawn(c)
  expect scene.world.read_at_most(reader, 2) == gives(Changes { added: [d, e] }, owed: 1)
  expect scene.world.read_at_most(reader, 2) == gives(Changes { changed: [a] }, owed: 0)
}

test "entities that keep changing take turns" {
  (start, reader, [a, b, c, d, e]) = five()
  var scene = start
  _ = scene.changes(reader)
  for turn in [[a, b], [c, d], [a, e], [b, c]] {
    for entity in [a, b, c, d, e] { scene.move(entity) }
    expect scene.world.read_at_most(reader, 2) == gives(Changes { changed: copy turn[..] }, owed: 3)
  }
}

test "an owed change becomes a removal, and a newcomer in its slot goes to the back" {
  (start, reader, [a, _, _, _, e]) = five()
  var scene = start
  _ = scene.changes(reader)
  scene.move(a)
  scene.move(e)
  expect scene.world.read_at_most(reader, 0) == gives(Changes {}, owed: 2)
  scene.world.despawn(e)
  f = scene.spawn()
  expect f.slot == e.slot
  expect scene.world.read_at_most(reader, 1) == gives(Changes { removed: [e] }, owed: 2)
  expect scene.world.read_at_most(reader, 1) == gives(Changes { changed: [a] }, owed: 1)
  expect scene.world.read_at_most(reader, 1) == gives(Changes { added: [f] }, owed: 0)
}

test "removed and added are two entries, and the removal isn't told twice" {
  (start, reader, [_, b, _, _, _]) = five()
  var scene = start
  _ = scene.changes(reader)
  scene.remove_position(b)
  scene.move(b)
  expect scene.world.read_at_most(reader, 1) == gives(Changes { removed: [b] }, owed: 1)
  scene.remove_position(b)
  expect scene.world.read_at_most(reader, 5) == gives(Changes {}, owed: 0)
}

test "an entity that stops matching and starts again loses its place in line" {
  (start, reader, [a, b, c, d, e]) = five()
  var scene = start
  _ = scene.world.read_at_most(reader, 0)
  scene.remove_position(a)
  scene.move(a)
  expect scene.world.read_at_most(reader, 4) == gives(Changes { added: [b, c, d, e] }, owed: 1)
  expect scene.changes(reader) == Changes { added: [a] }
}

test "a rescan ignores the limit, and removes only what the reader still holds" {
  (start, reader, [a, b, c, d, e]) = five()
  var scene = start
  expect scene.world.read_at_most(reader, 3) == gives(Changes { added: [a, b, c] }, owed: 2)
  for entity in [d, b, a] { scene.world.despawn(entity) }
  expect scene.world.read_at_most(reader, 1) == gives(Changes { removed: [a] }, owed: 2)
  scene.world.request_rescan(reader)
  expect scene.world.read_at_most(reader, 1)
    == LimitedReport { report: :rescan(Rescan { removed: [b], matching: [c, e] }), owed: 0 }
  expect scene.world.read_at_most(reader, 1) == gives(Changes {}, owed: 0)
}

test "a rescan drops an owed removal if the entity matches again" {
  (start, reader, [a, b, c, d, e]) = five()
  var scene = start
  _ = scene.changes(reader)
  for entity in [a, b] { scene.remove_position(entity) }
  scene.move(b)
  expect scene.world.read_at_most(reader, 0).owed == 3
  scene.move(a)
  scene.remove_position(b)
  scene.world.request_rescan(reader)
  expect scene.world.read(reader) == :rescan(Rescan { removed: [b], matching: [a, c, d, e] })
}

test "what's owed outlasts the counter's wraps, and isn't taken from another reader" {
  (start, first, [a, _, _, d, e]) = five()
  var scene = start
  second = scene.world.register([:changed(scene.positions.id)])
  expect scene.changes(first) == scene.changes(second)
  scene.move(d)
  scene.move(e)
  expect scene.world.read_at_most(first, 1) == gives(Changes { changed: [d] }, owed: 1)
  expect scene.changes(second) == Changes { changed: [d, e] }
  for _ in 0..140_000 {
    scene.move(a)
    expect scene.world.read_at_most(first, 0) == gives(Changes {}, owed: 2)
  }

  expect scene.world.read_at_most(first, 1) == gives(Changes { changed: [e] }, owed: 1)
  expect scene.changes(first) == Changes { changed: [a] }
}

test "a reader that's owed something oversleeps just when any other would" {
  (start, sleeper, [a, b, c, d, e]) = five()
  var scene = start
  busy = scene.renderer()
  _ = scene.world.read_at_most(sleeper, 1)
  ticks = each(60_000, 60_001)
  for _ in 0..ticks {
    scene.move(a)
    _ = scene.world.read_at_most(busy, 0)
  }

  expect scene.world.read_at_most(sleeper, 1)
    == if ticks == 60_001 {
      LimitedReport { report: :rescan(Rescan { removed: [], matching: [a, b, c, d, e] }), owed: 0 }
    } else {
      gives(Changes { added: [b] }, owed: 4)
    }
}

test "edits on either side of a limited run don't meet two conditions on change" {
  (start, _, [a, b, c, _, _]) = five()
  var scene = start
  reader = scene.world.register([:changed(scene.positions.id), :changed(scene.shapes.id)])
  _ = scene.changes(reader)
  for entity in [a, b, c] { scene.move(entity) }
  for entity in [a, b] { scene.reshape(entity) }
  expect scene.world.read_at_most(reader, 1) == gives(Changes { changed: [a] }, owed: 1)
  scene.reshape(c)
  expect scene.world.read_at_most(reader, 5) == gives(Changes { changed: [b] }, owed: 0)
}

test "a limit can be as large as any Int, but the reader has to be registered" {
  (start, reader, [a, b, c, d, e]) = five()
  var scene = start
  _ = scene.world.read_at_most(reader, 0)
  expect scene.world.read_at_most(reader, Int.max_value())
    == gives(Changes { added: [a, b, c, d, e] }, owed: 0)
  scene.world.unregister(reader)
  expect scene.world.read_at_most(reader, 1) fails Unregistered {}
}
