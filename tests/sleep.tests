import ticks { Changes, Condition, Entity, LimitedReport, Reader, Report, Rescan }
import ./scene { Scene, gives, gives_rescan }

// Makes the positions tick, by moving an entity and running a reader that has to see each move.
fn keep_moving(edit scene: Scene, busy: Reader, entity: Entity, times: Size) {
  for _ in 0..times {
    scene.move(entity)
    expect scene.changes(busy).changed.has(entity)
  }
}

test "the longest sleep loses nothing, even across the wrap" {
  var scene = Scene.new()
  (still, gull, tern) = (scene.spawn(), scene.spawn(), scene.spawn())
  busy = scene.renderer()
  keep_moving(edit scene, busy, tern, 10_000)
  sleeper = scene.renderer()
  scene.move(gull)
  keep_moving(edit scene, busy, tern, 60_000)
  expect scene.changes(sleeper) == Changes { changed: [gull, tern] }
  expect scene.world.is_alive(still) and ticks.max_sleep_ticks == 60_000
}

test "a longer sleep ends in one rescan, which still has the removals" {
  var scene = Scene.new()
  (gull, tern, hawk, kite) = (scene.spawn(), scene.spawn(), scene.spawn(), scene.spawn())
  (busy, sleeper) = (scene.renderer(), scene.renderer())
  scene.world.despawn(gull)
  scene.remove_shape(hawk)
  newcomer = scene.spawn()
  _ = scene.changes(busy)

  // With the tick above, the second of these leaves the counter just where the reader last saw it.
  keep_moving(edit scene, busy, tern, each(60_000, 65_535))
  expect scene.world.read(sleeper)
    == :rescan(Rescan { removed: [gull, hawk], matching: [newcomer, tern, kite] })

  scene.move(kite)
  expect scene.changes(sleeper) == Changes { changed: [kite] }
}

test "edits don't age a reader that doesn't watch them, or that has yet to run" {
  var scene = Scene.new()
  gull = scene.spawn()
  busy = scene.renderer()
  late = scene.fresh_position_reader()
  sleeper = scene.reader_of([:changed(scene.shapes.id), :present(scene.positions.id)])
  scene.reshape(gull)
  keep_moving(edit scene, busy, gull, 70_000)
  expect scene.changes(sleeper) == Changes { changed: [gull] }
  expect scene.changes(late) == Changes { added: [gull] }
}

test "runs without edits, and edits without runs, don't age a reader" {
  var scene = Scene.new()
  gull = scene.spawn()
  (busy, sleeper) = (scene.renderer(), scene.renderer())
  for _ in 0..70_000 { scene.move(gull) }
  for _ in 0..70_000 { _ = scene.changes(busy) }
  expect scene.changes(sleeper) == Changes { changed: [gull] }
}

test "the runs of a reader that doesn't follow a table don't make it tick" {
  var scene = Scene.new()
  gull = scene.spawn()
  sleeper = scene.world.register([:changed(scene.shapes.id)])
  busy = scene.fresh_position_reader()
  expect scene.changes(sleeper) == scene.changes(busy)
  for _ in 0..70_000 {
    scene.remove_shape(gull)
    scene.reshape(gull)
    _ = scene.changes(busy)
  }

  expect scene.changes(sleeper) == Changes { removed: [gull], added: [gull] }
}

// Has a reader sleep while `stir` is called before each of another's runs, and returns its report.
fn sleep_through(
  edit scene: Scene,
  query: [Condition],
  ticks: Size,
  stir: fn(edit Scene),
) -> Report {
  (busy, sleeper) = (scene.world.register(query), scene.reader_of(query))
  for _ in 0..ticks {
    stir(edit scene)
    _ = scene.changes(busy)
  }

  scene.world.read(sleeper)
}

test "additions and removals alone age a reader, in a table that has to be present or absent" {
  var scene = Scene.new()
  (gull, tern) = (scene.spawn(), scene.spawn())
  scene.remove_shape(tern)
  wants_shape = each(true, false)
  shape: Condition = if wants_shape { :present(scene.shapes.id) } else { :absent(scene.shapes.id) }
  ticks = each(60_000, 60_001)
  report = sleep_through(edit scene, [:present(scene.positions.id), shape], ticks, (edit awake) => {
    awake.remove_shape(gull)
    awake.reshape(gull)
  })

  if ticks == 60_001 {
    expect report
      == :rescan(Rescan { removed: [], matching: [if wants_shape { gull } else { tern }] })
  } else if wants_shape {
    expect report == :changes(Changes { removed: [gull], added: [gull] })
  } else {
    expect report == :changes(Changes {})
  }
}

test "spawns and despawns age a reader of every entity, and no other" {
  var scene = Scene.new()
  gull = scene.spawn()
  renderer = scene.renderer()
  ticks = each(60_000, 60_001)
  report = sleep_through(edit scene, [], ticks, (edit awake) => {
    awake.world.despawn(awake.world.spawn())
  })

  if ticks == 60_001 {
    expect report == :rescan(Rescan { removed: [], matching: [gull] })
  } else {
    expect report == :changes(Changes {})
  }

  expect scene.changes(renderer) == Changes {}
}

test "any one of the tables that a reader watches is enough to age it" {
  var scene = Scene.new()
  gull = scene.spawn()
  (busy, quiet) = (scene.positions.id, scene.shapes.id)
  query: List<Condition> = match each(0..4) {
    0 => [:any_changed([busy, quiet])]
    1 => [:any_changed([quiet, busy])]
    2 => [:changed(busy), :changed(quiet)]
    else => [:changed(quiet), :changed(busy)]
  }

  report = sleep_through(edit scene, query, 60_001, (edit awake) => awake.move(gull))
  expect report == :rescan(Rescan { removed: [], matching: [gull] })
}

// A level generator that checks for overlaps, and a routine that ran in the frame before the load.
type Level { scene: Scene, checker: Reader, mesher: Reader, loaded: List<Entity> = [] }

fn Level.new() -> Level {
  var scene = Scene.new()
  mesher = scene.position_reader()
  checker = scene.fresh_position_reader()
  Level { scene, checker, mesher }
}

fn Level.load(edit self, count: Size, checks_each: Bool) {
  for _ in 0..count {
    @loaded.push(@scene.place())
    if checks_each { _ = @scene.changes(@checker) }
  }
}

fn Level.mesh(edit self, limit: Size) -> LimitedReport { @scene.world.read_at_most(@mesher, limit) }

fn Level.first_hundred(self) -> Changes { Changes { added: copy @loaded[..100] } }

test "one frame can use up a limited reader's sleep" {
  var level = Level.new()
  (count, limit) = each((100_000, 100), (60_001, 0))
  level.load(count, checks_each: true)
  expect level.mesh(limit) == gives_rescan(Rescan { removed: [], matching: level.loaded })
}

test "a run of 0 in every 60,000 ticks keeps a reader's limit through a load" {
  var level = Level.new()
  level.load(60_000, checks_each: true)
  expect level.mesh(0) == gives(Changes {}, owed: 60_000)
  level.load(40_000, checks_each: true)
  expect level.mesh(100) == gives(level.first_hundred(), owed: 99_900)
}

test "running the other reader once, after a load, keeps a reader's limit" {
  var level = Level.new()
  level.load(100_000, checks_each: false)
  expect level.scene.changes(level.checker) == Changes { added: level.loaded }
  expect level.mesh(100) == gives(level.first_hundred(), owed: 99_900)
}
