import ticks { Changes, Despawned, Rescan, Unregistered }
import ./scene { Aground, Scene, gives }

test "an author's edits are made, and don't come back to it" {
  var scene = Scene.new()
  (a, b, _) = scene.place_three()
  reader = scene.position_reader()
  for entity in [a, b] { scene.move(entity) }
  expect scene.changes(reader) == Changes { changed: [a, b] }
  scene.positions.set_as(edit scene.world, reader, a, 10)
  scene.change_position_as(reader, b)
  expect [a, b].all(entity => scene.positions.get(scene.world, entity) == 10)
  expect scene.changes(reader) == Changes {}
  scene.move(a)
  expect scene.changes(reader) == Changes { changed: [a] }
}

test "two authors with the same query are given each other's edits" {
  var scene = Scene.new()
  (a, b, _) = scene.place_three()
  (first, second) = (scene.position_reader(), scene.position_reader())
  scene.change_position_as(first, a)
  scene.change_position_as(second, b)
  expect scene.changes(first) == Changes { changed: [b] }
  expect scene.changes(second) == Changes { changed: [a] }
}

test "an author is told if its set makes an entity start or stop matching" {
  var scene = Scene.new()
  (a, _, _) = scene.place_three()
  reader = scene.reader_of([:changed(scene.positions.id), :absent(scene.shapes.id)])
  d = scene.world.spawn()
  scene.positions.set_as(edit scene.world, reader, d, 10)
  scene.reshape_as(reader, a)
  expect scene.changes(reader) == Changes { removed: [a], added: [d] }
  expect scene.changes(reader) == Changes {}
}

test "an author's edits don't meet its any_changed" {
  var scene = Scene.new()
  (a, b, c) = scene.place_three()
  reader = scene.reader_of([:any_changed([scene.positions.id, scene.shapes.id])])
  scene.change_position_as(reader, a)
  scene.reshape_as(reader, b)
  scene.move(c)
  expect scene.changes(reader) == Changes { changed: [c] }
}

test "an author isn't owed its edits, and a rescan still lists them" {
  var scene = Scene.new()
  (a, b, c) = scene.place_three()
  reader = scene.position_reader()
  for entity in [a, b, c] { scene.change_position_as(reader, entity) }
  expect scene.world.read_at_most(reader, 0) == gives(Changes {}, owed: 0)
  scene.change_position_as(reader, a)
  scene.world.request_rescan(reader)
  expect scene.world.read(reader) == :rescan(Rescan { removed: [], matching: [a, b, c] })
}

test "an author that isn't registered fails the call first, and nothing is edited" {
  var scene = Scene.new(), other = Scene.new()
  (a, _, _) = scene.place_three()
  (bare, gone) = (scene.world.spawn(), scene.world.spawn())
  scene.world.despawn(gone)
  (first, second) = (scene.position_reader(), scene.position_reader())
  (_, stranger) = (other.position_reader(), other.position_reader())
  scene.world.unregister(first)

  (author, entity) = (each(first, stranger), each(a, bare, gone))
  expect scene.positions.set_as(edit scene.world, author, entity, 10) fails Unregistered {}
  expect scene.positions.change_as(
    edit scene.world,
    author,
    entity,
    (edit x) => x = 10,
  ) fails Unregistered {}
  expect scene.positions.get(scene.world, a) == 1
  expect scene.changes(second) == Changes {}
}

test "a registered author gets the usual answers for an entity that's gone or has no component" {
  var scene = Scene.new()
  (bare, gone) = (scene.world.spawn(), scene.place())
  scene.world.despawn(gone)
  reader = scene.position_reader()
  expect scene.positions.set_as(edit scene.world, reader, gone, 10) fails Despawned { entity: gone }
  expect not scene.positions.change_as(
    edit scene.world,
    reader,
    each(bare, gone),
    (edit x) => x = 10,
  )
}

test "an author's edits age another reader as any would, through two wraps" {
  var scene = Scene.new()
  (a, b, c) = scene.place_three()
  (first, second) = (scene.position_reader(), scene.position_reader())
  for _ in 0..140_000 {
    scene.change_position_as(first, a)
    expect scene.changes(first) == Changes {}
  }

  expect scene.world.read(second) == :rescan(Rescan { removed: [], matching: [a, b, c] })
}

test "a clamp visits each entity that stands still once" {
  var scene = Scene.new()
  crowd = List.filled_by(1000, _ => scene.place())
  clamp = scene.fresh_position_reader()
  for frame in 0..100 {
    changes = scene.changes(clamp)
    expect changes == if frame == 0 { Changes { added: crowd } } else { Changes {} }
    for entity in changes.added + changes.changed { scene.change_position_as(clamp, entity) }
  }
}

test "an author's edit doesn't hide another, before it or after it" {
  var scene = Scene.new()
  (a, b, _) = scene.place_three()
  (reader, other) = (scene.position_reader(), scene.position_reader())
  (others_turn, is_named, ticks_between) = (each(0..3), each(true, false), each(true, false))
  for turn in 0..3 {
    if turn != others_turn {
      for entity in [a, b] { scene.change_position_as(reader, entity) }
    } else if is_named {
      scene.change_position_as(other, a)
    } else {
      scene.move(a)
    }

    if ticks_between { _ = scene.changes(other) }
  }

  expect scene.changes(reader) == Changes { changed: [a] }
}

test "an author's set doesn't hide a component's removal, before it or after it" {
  var scene = Scene.new()
  (a, b) = (scene.spawn(), scene.spawn())
  reader = scene.reader_of([:any_changed([scene.shapes.id])])
  scene.remove_shape(a)
  for entity in [a, b] { scene.reshape_as(reader, entity) }
  scene.remove_shape(b)
  expect scene.changes(reader) == Changes { changed: [a, b] }
}

test "an author's edit doesn't meet one of two conditions on change" {
  var scene = Scene.new()
  (a, b) = (scene.spawn(), scene.spawn())
  reader = scene.reader_of([:changed(scene.positions.id), :changed(scene.shapes.id)])
  scene.reshape(b)
  for entity in [a, b] {
    scene.move(entity)
    scene.reshape_as(reader, entity)
  }

  expect scene.changes(reader) == Changes { changed: [b] }
}

test "what an author is owed keeps its place when it edits that entity" {
  var scene = Scene.new()
  (a, _, c) = scene.place_three()
  reader = scene.position_reader()
  scene.move(c)
  expect scene.world.read_at_most(reader, 0).owed == 1
  scene.move(a)
  scene.change_position_as(reader, c)
  expect scene.world.read_at_most(reader, 1) == gives(Changes { changed: [c] }, owed: 1)
  expect scene.changes(reader) == Changes { changed: [a] }
}

test "a snapshot has its own copy of what an author is owed and has edited" {
  var scene = Scene.new()
  (a, b, c) = scene.place_three()
  reader = scene.position_reader()
  for entity in [b, c] { scene.move(entity) }
  expect scene.world.read_at_most(reader, 1) == gives(Changes { changed: [b] }, owed: 1)
  scene.change_position_as(reader, a)
  var snapshot = copy scene
  scene.move(a)
  expect scene.changes(reader) == Changes { changed: [a, c] }
  expect snapshot.changes(reader) == Changes { changed: [c] }
}

test "being an author doesn't end a sleep, or hide an edit from the start of one" {
  var scene = Scene.new()
  (a, b, c) = scene.place_three()
  (sleeper, busy) = (scene.position_reader(), scene.position_reader())
  scene.move(b)
  ticks = each(60_000, 60_001, 70_000)
  for _ in 1..ticks {
    scene.change_position_as(sleeper, a)
    expect scene.changes(busy).changed.has(a)
  }

  for entity in [b, c] { scene.change_position_as(sleeper, entity) }
  if ticks == 60_000 {
    expect scene.changes(sleeper) == Changes { changed: [b] }
  } else {
    expect scene.world.read(sleeper) == :rescan(Rescan { removed: [], matching: [a, b, c] })
  }

  scene.change_position_as(sleeper, b)
  scene.move(a)
  expect scene.changes(sleeper) == Changes { changed: [a] }
}

test "an edit that fails halfway is reported to all but its author" {
  var scene = Scene.new()
  a = scene.place()
  (author, other) = (scene.position_reader(), scene.position_reader())
  expect scene.positions.change_as(edit scene.world, author, a, (edit x) => {
    x = 2
    fail Aground {}
  }) fails Aground {}

  expect scene.positions.get(scene.world, a) == 2
  expect scene.changes(author) == Changes {}
  expect scene.changes(other) == Changes { changed: [a] }
}
