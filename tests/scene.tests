// A world with two tables, which the other tests share.
import ticks { Changes, Entity, Reader, Table, World }

pub data Scene { world: World, positions: Table<Int>, shapes: Table<Text> }

pub fn Scene.new() -> Scene {
  var world = World.new()
  positions = Table<Int>.new(edit world)
  shapes = Table<Text>.new(edit world)
  Scene { world, positions, shapes }
}

// Spawns an entity that has both components.
pub fn Scene.spawn(edit self) -> Entity {
  entity = @world.spawn()
  @move(entity)
  @reshape(entity)
  entity
}

pub fn Scene.move(edit self, entity: Entity) { @positions.set(edit @world, entity, 1) }

pub fn Scene.reshape(edit self, entity: Entity) { @shapes.set(edit @world, entity, "box") }

pub fn Scene.remove_position(edit self, entity: Entity) {
  _ = @positions.remove(edit @world, entity)
}

pub fn Scene.remove_shape(edit self, entity: Entity) { _ = @shapes.remove(edit @world, entity) }

// Registers a reader of "position changed and shape present", and has it run once.
pub fn Scene.renderer(edit self) -> Reader {
  reader = @world.register([:changed(@positions.id), :present(@shapes.id)])
  _ = @world.read(reader)
  reader
}

// Runs a reader that shouldn't be told to rescan.
pub fn Scene.changes(edit self, reader: Reader) -> Changes {
  :changes(changes) = @world.read(reader) else panic("the reader was told to rescan")
  changes
}
