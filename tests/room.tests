import sim
import ticks { Entity, Table, World }

// A component is large, so that all else that a table keeps is less than one block of them.
const component_bytes = 256
const block_bytes = 64 * (component_bytes + 1)
const max_spare_blocks = 4
const block_count = 12

type Component = [u8; component_bytes]
type Lane = Int where 0 <= it < 3
type Action = set | remove | respawn | drop_despawned

// An action on one lane, in each block that has a bit in `blocks`.
data Step { action: Action, lane: Lane, blocks: u16 }

type Store {
  world: World,
  table: Table<Component>,
  entities: List<Entity>,
  values: Map<u32, u8> = Map(),  // Each slot's component is filled with one byte.
  unfreed: Set<u32> = Set(),     // The slots whose despawned entity's component is still held.
  next_value: u8 = 0,
}

fn Store.new() -> Store {
  var world = World.new()
  table = Table<Component>.new(edit world)
  entities = List.filled_by(block_count * 64, _ => world.spawn())
  Store { world, table, entities }
}

fn slot_of(block: Int, lane: Lane) -> u32 { u32(block * 64 + [0, 1, 63][lane]) }

fn Store.apply(edit self, action: Action, slot: u32) {
  entity = @entities[slot]
  match action {
    :set => {
      @next_value +%= 1
      @table.set(edit @world, entity, [@next_value; component_bytes])
      @values[slot] = @next_value
      @unfreed = Set()
    }
    :remove => {
      expected = @values.swap_remove(slot).map(value => [value; component_bytes])
      expect @table.remove(edit @world, entity) == expected
    }
    :respawn => {
      @world.despawn(entity)
      @entities[slot] = @world.spawn()
      expect @entities[slot].slot == slot
      if @values.swap_remove(slot) is not none { @unfreed.add(slot) }
    }
    :drop_despawned => {
      @table.drop_despawned(edit @world)
      @unfreed = Set()
    }
  }
}

// How many blocks of components the table has room for, going by what it takes to copy it.
fn Store.room(self) -> Int {
  var copies = List<Table<Component>>()
  sim.bytes_allocated(() => copies.push(@table)) / block_bytes
}

test "a table has room for the blocks that hold a component, and a few more" (steps: List<Step>) {
  var store = Store.new()
  for step in steps {
    for block in 0..block_count {
      if (step.blocks >> block) & 1 == 1 { store.apply(step.action, slot_of(block, step.lane)) }
    }

    in_use = Set.of((store.values.keys() + store.unfreed.keys()).map(slot => slot / 64)).size
    expect in_use <= store.room() <= in_use + max_spare_blocks
    for block in 0..block_count {
      for lane in 0..3 {
        slot = slot_of(block, lane)
        expect store.table.get(store.world, store.entities[slot])
          == store.values.get(slot).map(value => [value; component_bytes])
      }
    }
  }
}
