import ticks { Changes, Entity, Reader, Rescan }
import ./scene { Scene }

// Makes the positions tick, by moving an entity and running a reader that has to see each move.
fn keep_moving(edit scene: Scene, busy: Reader, entity: Entity, times: Size) {
  for _ in 0..times {
    scene.move(entity)
    expect scene.changes(busy).changed.has(entity)
  }
}

test "the longest sleep loses nothing, even across the wrap" {
  var scene = Scene.new()
  (still, gull, tern) = (scene.spawn(), scene.spawn(), scene.spawn())
  busy = scene.renderer()
  keep_moving(edit scene, busy, tern, 10_000)
  sleeper = scene.renderer()
  scene.move(gull)
  keep_moving(edit scene, busy, tern, 60_000)
  expect scene.changes(sleeper) == Changes { changed: [gull, tern] }
  expect scene.world.is_alive(still) and ticks.max_sleep_ticks == 60_000
}

test "a longer sleep ends in one rescan, which still has the removals" {
  var scene = Scene.new()
  (gull, tern, hawk, kite) = (scene.spawn(), scene.spawn(), scene.spawn(), scene.spawn())
  (busy, sleeper) = (scene.renderer(), scene.renderer())
  scene.world.despawn(gull)
  scene.remove_shape(hawk)
  newcomer = scene.spawn()
  _ = scene.changes(busy)

  // With the tick above, the second of these leaves the counter just where the reader last saw it.
  keep_moving(edit scene, busy, tern, each(60_000, 65_535))
  expect scene.world.read(sleeper)
    == :rescan(Rescan { removed: [gull, hawk], matching: [newcomer, tern, kite] })

  scene.move(kite)
  expect scene.changes(sleeper) == Changes { changed: [kite] }
}

test "edits don't age a reader that doesn't watch them, or that has yet to run" {
  var scene = Scene.new()
  gull = scene.spawn()
  busy = scene.renderer()
  late = scene.world.register([:changed(scene.positions.id)])
  sleeper = scene.world.register([:changed(scene.shapes.id), :present(scene.positions.id)])
  _ = scene.changes(sleeper)
  scene.reshape(gull)
  keep_moving(edit scene, busy, gull, 70_000)
  expect scene.changes(sleeper) == Changes { changed: [gull] }
  expect scene.changes(late) == Changes { added: [gull] }
}

test "runs without edits, and edits without runs, don't age a reader" {
  var scene = Scene.new()
  gull = scene.spawn()
  (busy, sleeper) = (scene.renderer(), scene.renderer())
  for _ in 0..70_000 { scene.move(gull) }
  for _ in 0..70_000 { _ = scene.changes(busy) }
  expect scene.changes(sleeper) == Changes { changed: [gull] }
}
