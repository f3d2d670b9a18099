// Pairs a table, a reader or an entity with a world that isn't its own.
import sim
import tasks
import ticks { Changes, Entity, Table, Unregistered, World }
import ./scene { Scene }

type Edit = set | set_as | change | change_as | remove | drop_despawned
type Call = has | get | modify(Edit)

fn modify(edit xs: Table<Int>, edit world: World, entity: Entity, how: Edit) {
  author = world.register([])
  match how {
    :set => xs.set(edit world, entity, 2)
    :set_as => xs.set_as(edit world, author, entity, 2)
    :change => xs.change(edit world, entity, (edit x) => x = 2)
    :change_as => xs.change_as(edit world, author, entity, (edit x) => x = 2)
    :remove => _ = xs.remove(edit world, entity)
    :drop_despawned => xs.drop_despawned(edit world)
  }
}

// Tries every call of a table, each in a run of its own.
fn expect_refused(xs: Table<Int>, world: World, entity: Entity) {
  call = each(
    Call.has,
    :get,
    :modify(:set),
    :modify(:set_as),
    :modify(:change),
    :modify(:change_as),
    :modify(:remove),
    :modify(:drop_despawned),
  )
  sim.allow_panics(1)
  expect tasks.isolated(() => {
    var own_xs = copy xs, own_world = copy world
    match call {
      :has => _ = xs.has(world, entity)
      :get => _ = xs.get(world, entity)
      :modify(how) => modify(edit own_xs, edit own_world, entity, how)
    }
  }) fails tasks.StopReport { .. }
}

test "a table refuses another world, even one that was built in the same way" {
  var scene = Scene.new(), twin = Scene.new()
  gull = scene.spawn()
  expect twin.spawn() == gull
  expect_refused(scene.positions, if each(true, false) { twin.world } else { World.new() }, gull)
}

test "a table and a world are refused once either has been through an edit without the other" {
  var scene = Scene.new()
  (gull, tern) = (scene.spawn(), scene.spawn())
  scene.world.despawn(tern)
  before = copy scene
  modify(edit scene.positions, edit scene.world, gull, each(Edit.all))
  if each(true, false) {
    expect_refused(scene.positions, before.world, gull)
  } else {
    expect_refused(before.positions, scene.world, gull)
  }
}

test "two copies that went different ways can't swap tables, even after as many edits" {
  var scene = Scene.new()
  (gull, tern) = (scene.spawn(), scene.spawn())
  var snapshot = copy scene
  scene.move(gull)
  snapshot.move(tern)
  expect_refused(scene.positions, snapshot.world, gull)
}

test "two copies can't swap tables after one set a component that the other removed" {
  var scene = Scene.new()
  gull = scene.spawn()
  var snapshot = copy scene
  scene.move(gull)
  _ = snapshot.positions.remove(edit snapshot.world, gull)
  expect_refused(snapshot.positions, scene.world, gull)
}

test "two copies can't swap tables after they set different entities in the same slot" {
  var scene = Scene.new()
  gull = scene.world.spawn()
  var snapshot = copy scene
  scene.move(gull)
  snapshot.world.despawn(gull)
  tern = snapshot.world.spawn()
  snapshot.move(tern)
  expect tern.slot == gull.slot
  expect_refused(scene.positions, snapshot.world, tern)
}

test "two copies can't swap tables after they always moved opposite entities" {
  var scene = Scene.new()
  (gull, tern) = (scene.spawn(), scene.spawn())
  var snapshot = copy scene
  for turn in 0..1024 {
    // This is the Thue-Morse sequence, in which two players take turns fairly.
    is_gulls_turn = turn.count_ones() % 2 == 0
    scene.move(if is_gulls_turn { gull } else { tern })
    snapshot.move(if is_gulls_turn { tern } else { gull })
  }

  expect_refused(scene.positions, snapshot.world, gull)
}

test "a table that's out of step panics, even if the author isn't registered either" {
  var scene = Scene.new()
  stale = copy scene.positions
  gull = scene.place()
  stranger = scene.position_reader()
  scene.world.unregister(stranger)
  is_set = each(true, false)
  sim.allow_panics(1)
  expect tasks.isolated(() => {
    var xs = copy stale, world = copy scene.world
    if is_set {
      xs.set_as(edit world, stranger, gull, 2)
    } else {
      _ = xs.change_as(edit world, stranger, gull, (edit x) => x = 2)
    }
  }) fails tasks.StopReport { .. }
}

test "a query can't name another world's table" {
  scene = Scene.new()
  other = if each(true, false) { Scene.new().world } else { World.new() }
  id = scene.positions.id
  query = [each(ticks.Condition.present(id), :absent(id), :changed(id), :any_changed([id]))]
  registers = each(true, false)
  sim.allow_panics(1)
  expect tasks.isolated(() => {
    var world = copy other
    if registers { _ = world.register(query) } else { _ = world.matching(query) }
  }) fails tasks.StopReport { .. }
}

test "a reader can't consume the changes of one in another world, or in another copy" {
  var scene = Scene.new()
  var other = if each(true, false) { Scene.new() } else { copy scene }
  (stranger, reader) = (scene.renderer(), other.renderer())
  gull = other.spawn()
  expect other.world.read(stranger) fails Unregistered {}
  expect other.world.request_rescan(stranger) fails Unregistered {}
  expect not other.world.unregister(stranger)
  expect other.changes(reader) == Changes { added: [gull] }
}

test "another world's entity names the one that has its slot and generation" {
  var scene = Scene.new(), other = Scene.new()
  (a, stranger) = (scene.place(), other.place())
  reader = scene.position_reader()
  scene.positions.set(edit scene.world, stranger, 7)
  expect scene.positions.get(scene.world, a) == 7
  expect scene.changes(reader) == Changes { changed: [a] }
}
