import sim
import ticks { Changes, Entity, Table, World }
import ./scene { Scene }

// A component is large, so that all else that a table keeps is less than one block of them.
const component_bytes = 256
const block_bytes = 64 * (component_bytes + 1)
const max_spare_blocks = 4
const block_count = 12

type Component = [u8; component_bytes]
type Lane = Int where 0 <= it < 3
type Action = set | remove | respawn | drop_despawned

// An action on one lane, in each block that has a bit in `blocks`.
data Step { action: Action, lane: Lane, blocks: u16 }

type Store {
  world: World,
  table: Table<Component>,
  entities: List<Entity>,
  values: Map<u32, u8> = Map(),  // Each slot's component is filled with one byte.
  unfreed: Set<u32> = Set(),     // The slots whose despawned entity's component is still held.
  next_value: u8 = 0,
}

fn Store.new() -> Store {
  var world = World.new()
  table = Table<Component>.new(edit world)
  entities = List.filled_by(block_count * 64, _ => world.spawn())
  Store { world, table, entities }
}

fn slot_of(block: Int, lane: Lane) -> u32 { u32(block * 64 + [0, 1, 63][lane]) }

fn Store.apply(edit self, action: Action, slot: u32) {
  entity = @entities[slot]
  match action {
    :set => {
      @next_value +%= 1
      @table.set(edit @world, entity, [@next_value; component_bytes])
      @values[slot] = @next_value
      @unfreed = Set()
    }
    :remove => {
      expected = @values.swap_remove(slot).map(value => [value; component_bytes])
      expect @table.remove(edit @world, entity) == expected
    }
    :respawn => {
      @world.despawn(entity)
      @entities[slot] = @world.spawn()
      expect @entities[slot].slot == slot
      if @values.swap_remove(slot) is not none { @unfreed.add(slot) }
    }
    :drop_despawned => {
      @table.drop_despawned(edit @world)
      @unfreed = Set()
    }
  }
}

// How many blocks of components the table has room for, going by what it takes to copy it.
fn Store.room(self) -> Int {
  var copies = List<Table<Component>>()
  sim.bytes_allocated(() => copies.push(@table)) / block_bytes
}

test "a table has room for the blocks that hold a component, and a few more" (steps: List<Step>) {
  var store = Store.new()
  for step in steps {
    for block in 0..block_count {
      if (step.blocks >> block) & 1 == 1 { store.apply(step.action, slot_of(block, step.lane)) }
    }

    in_use = Set.of((store.values.keys() + store.unfreed.keys()).map(slot => slot / 64)).size
    expect in_use <= store.room() <= in_use + max_spare_blocks
    for block in 0..block_count {
      for lane in 0..3 {
        slot = slot_of(block, lane)
        expect store.table.get(store.world, store.entities[slot])
          == store.values.get(slot).map(value => [value; component_bytes])
      }
    }
  }
}

test "emptying a block and using it again alters no component and no report" {
  var scene = Scene.new()
  crowd = List.filled_by(65, _ => scene.world.spawn())
  for slot, entity in crowd { scene.positions.set(edit scene.world, entity, slot) }
  reader = scene.position_reader()

  for entity in crowd[..63] { scene.remove_position(entity) }
  expect scene.positions.get(scene.world, crowd[63]) == 63
  scene.remove_position(crowd[63])
  expect scene.positions.get(scene.world, crowd[64]) == 64
  scene.positions.set(edit scene.world, crowd[5], 500)
  expect scene.positions.get(scene.world, crowd[5]) == 500
  expect crowd.filter(entity => scene.positions.has(scene.world, entity)) == [crowd[5], crowd[64]]

  changes = scene.changes(reader)
  expect (Changes { ..changes, removed: changes.removed.sorted_by(entity => entity.slot) })
    == Changes { removed: copy crowd[..64], added: [crowd[5]] }
}

test "a snapshot keeps a component whose room has gone to another entity" {
  var scene = Scene.new()
  a = scene.place()
  reader = scene.position_reader()
  snapshot = copy scene

  scene.world.despawn(a)
  b = scene.world.spawn()
  scene.positions.set(edit scene.world, b, 2)
  expect b.slot == a.slot
  expect scene.positions.get(scene.world, b) == 2 and scene.positions.get(scene.world, a) is none
  expect scene.changes(reader) == Changes { removed: [a], added: [b] }
  expect snapshot.positions.get(snapshot.world, a) == 1
}

// Gives these entities a position, and then takes them all away.
fn Scene.flicker(edit self, entities: [Entity]) {
  for entity in entities { @move(entity) }
  for entity in entities { @remove_position(entity) }
}

test "the only components of a few blocks come and go without allocating" {
  var scene = Scene.new()
  crowd = List.filled_by(block_count * 64, _ => scene.world.spawn())
  loners = List.filled_by(block_count, block => crowd[block * 64])
  scene.flicker(loners)

  at_once = each(1..=max_spare_blocks)
  expect sim.bytes_allocated(() => {
    for group in loners.chunks(at_once) { scene.flicker(group) }
  }) == 0
}

test "a reader's line keeps its room, so working off scattered entries again allocates less" {
  var scene = Scene.new()
  crowd = List.filled_by(100 * 64, _ => scene.spawn())
  reader = scene.renderer()
  costs = List.filled_by(2, _ => {
    for block in 0..100 { scene.move(crowd[block * 64]) }
    bytes = sim.bytes_allocated(() => expect scene.world.read_at_most(reader, 0).owed == 100)
    _ = scene.changes(reader)
    bytes
  })

  expect costs[1] < costs[0] / 10
}
