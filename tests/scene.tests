// A world with two tables, and the steps and reports that the other tests share.
import ticks { Changes, Condition, Entity, LimitedReport, Reader, Rescan, Table, World }

pub data Scene { world: World, positions: Table<Int>, shapes: Table<Text> }

pub fn Scene.new() -> Scene {
  var world = World.new()
  positions = Table<Int>.new(edit world)
  shapes = Table<Text>.new(edit world)
  Scene { world, positions, shapes }
}

// Entities

// Spawns an entity that has a position, and no shape.
pub fn Scene.place(edit self) -> Entity {
  entity = @world.spawn()
  @move(entity)
  entity
}

pub fn Scene.place_three(edit self) -> (Entity, Entity, Entity) { (@place(), @place(), @place()) }

// Spawns an entity that has both components.
pub fn Scene.spawn(edit self) -> Entity {
  entity = @place()
  @reshape(entity)
  entity
}

pub fn Scene.spawn_five(edit self) -> (Entity, Entity, Entity, Entity, Entity) {
  (@spawn(), @spawn(), @spawn(), @spawn(), @spawn())
}

// Edits

// `move`, `reshape` and `reshape_as` are sets, so they add the component if it isn't there.
pub fn Scene.move(edit self, entity: Entity) { @positions.set(edit @world, entity, 1) }

pub fn Scene.reshape(edit self, entity: Entity) { @shapes.set(edit @world, entity, "box") }

pub fn Scene.reshape_as(edit self, author: Reader, entity: Entity) {
  @shapes.set_as(edit @world, author, entity, "ball")
}

// This is an edit in place, so the entity has to have a position.
pub fn Scene.change_position_as(edit self, author: Reader, entity: Entity) {
  expect @positions.change_as(edit @world, author, entity, (edit x) => x = 10)
}

pub fn Scene.remove_position(edit self, entity: Entity) {
  _ = @positions.remove(edit @world, entity)
}

pub fn Scene.remove_shape(edit self, entity: Entity) { _ = @shapes.remove(edit @world, entity) }

// What a closure fails with, partway through an edit.
pub data Aground {}

// Readers

// Registers a reader, and has it run once.
pub fn Scene.reader_of(edit self, query: [Condition]) -> Reader {
  reader = @world.register(query)
  _ = @changes(reader)
  reader
}

// A reader of "position changed and shape present" that has just run.
pub fn Scene.renderer(edit self) -> Reader {
  @reader_of([:changed(@positions.id), :present(@shapes.id)])
}

// A reader of "position changed" that has just run.
pub fn Scene.position_reader(edit self) -> Reader { @reader_of([:changed(@positions.id)]) }

// A reader of "position changed" that has never run.
pub fn Scene.fresh_position_reader(edit self) -> Reader {
  @world.register([:changed(@positions.id)])
}

// Reports

// Runs a reader that shouldn't be told to rescan.
pub fn Scene.changes(edit self, reader: Reader) -> Changes {
  :changes(changes) = @world.read(reader) else panic("the reader was told to rescan")
  changes
}

// What a limited run should return, if it isn't a rescan.
pub fn gives(changes: Changes, owed: Int) -> LimitedReport {
  LimitedReport { report: :changes(changes), owed }
}

// What it should return if it is one, which leaves nothing owed.
pub fn gives_rescan(rescan: Rescan) -> LimitedReport {
  LimitedReport { report: :rescan(rescan), owed: 0 }
}
