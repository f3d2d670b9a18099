// Change tracking for the entity tables of a game or a simulation.

pub module

part history, ticks_spec

import ./core/column {
  Column, are_empty_where_vacant, is_stamped_if, is_ticked_if, stamped_membership, ticked_at_most,
}
import ./core/entities { Entities }
import ./core/ledger { Edit, Fingerprint, Ledger, Tag, new_tag }
import ./core/pages { Pages }
import ./core/query { Query }
import ./core/report { Listing, is_in_slot_order, no_limit }
import ./core/stamps
import ./core/tracker {
  Tracker, keeps_what_matches, misses_all_but_its_own, sees_what_is_written, starts_afresh,
  stays_valid, survives_despawn,
}

// A reader is told to rescan once a table that it follows has ticked more often than this since its
// last run. A table ticks when it's written to for the first time since a reader of it ran. So
// one frame can use up all of these, if another reader runs after each of its writes.
pub const max_sleep_ticks = stamps.max_lookback

// Names one entity for good. One that reuses its `slot` has a later `generation`.
pub type Entity = entities.Entity

// All 2^32 slots are in use.
pub type Full = entities.Full

// What a reader is told at the start of a run: `:changes(Changes)` or `:rescan(Rescan)`.
pub type Report = report.Report

// The entities that were `removed`, `added` and `changed`. Handle them in that order.
pub type Changes = report.Changes

// The entities that were `removed` since the last report, and all that are `matching` now, which
// may have changed.
pub type Rescan = report.Rescan

// The most entries that a run may be given, which is any Int from 0 up.
pub type Limit = report.Limit

// A limited run's `report`, and how many entries are still `owed`.
pub type LimitedReport = report.LimitedReport

// Names a routine that was registered with a world.
pub type Reader { id: Int, tag: Tag }

// The reader has been unregistered, or is from another world.
pub data Unregistered {}

Unregistered is Shown {
  fn text(self) -> Text { "the reader isn't registered with this world" }
}

// A component can't be given to an entity that has been despawned.
pub data Despawned { entity: Entity }

Despawned is Shown {
  fn text(self) -> Text { "entity {@entity} has been despawned" }
}

// Names a table in a condition, whatever its type.
pub type TableId { column: Size, tag: Tag }
  claim @column != alive_column

// A query is a list of conditions, all of which have to hold. An entity *matches* it if it has the
// right components, whether or not they have changed.
pub type Condition =
  | present(TableId)            // The entity has this component.
  | absent(TableId)             // It doesn't.
  | changed(TableId)            // It has this component, which was set or edited.
  | any_changed(List<TableId>)  // One of these was set, edited or removed. It needn't have any.

// The first column has no table. It has every living entity, so that spawning and despawning are
// stamped as additions and removals are.
const alive_column = 0

// Holds the entities, and the stamps of all their tables. It panics if it's given another world's
// table, or one that was copied apart from it.
pub type World {
  entities: Entities,
  columns: List<Column>,
  ledgers: List<Ledger>,  // There's one for each column.
  trackers: Map<Reader, Tracker>,
  next_reader_id: Int,
}
  claim @columns.size > alive_column and @ledgers.size == @columns.size

  // A vacant slot is in no column, and one that's in use is in the first.
  claim are_empty_where_vacant(@columns, @entities)
  claim every slot: u32 {
    if @entities.is_in_use(slot) {
      @columns.size > alive_column and @columns[alive_column].has(slot)
    }
  }

  // Freeing an orphan never takes a living entity's component.
  claim every at, ledger in @ledgers {
    every slot in ledger.orphans {
      alive_column < at < @columns.size and not @columns[at].has(slot)
    }
  }

  // A new reader never takes another's place, and each agrees with the columns.
  claim every reader, _ in @trackers { reader.id < @next_reader_id }
  claim every _, tracker in @trackers { tracker.is_valid(@columns, @entities) }
  claim every _, tracker in @trackers { tracker.owes_consistently(@entities) }

  // One reader's own edits are never taken for another's.
  claim every reader, tracker in @trackers { tracker.id == reader.id }
  claim every one, _ in @trackers {
    every other, _ in @trackers { one == other or one.id != other.id }
  }

pub fn World.new() -> World {
  claim every entity: Entity { not result.is_alive(entity) }

  World {
    entities: Entities.new(),
    columns: [Column.new()],
    ledgers: [Ledger.new(Tag(0))],
    trackers: Map(),
    next_reader_id: 0,
  }
}

// Makes an entity that has no components.
pub fn World.spawn(edit self) -> Entity fails Full {
  claim @follows(old self, :other)
  claim succeeds or @entities.slot_count() == 1 << 32
  claim if succeeds { @is_alive(result) and not (old self).has_spawned(result) }
  claim if succeeds {
    every other: Entity {
      @is_alive(other) == (other == result or (old self).is_alive(other))
    }
  }

  claim @has_same_components(old self)

  entity = @entities.spawn()
  @columns[alive_column].write(entity.slot)
  proof all_stay_valid(old self, @columns, @entities)
  entity
}

// Removes an entity from the world and from every table. Returns false if it was already gone.
pub fn World.despawn(edit self, entity: Entity) -> ignorable Bool {
  claim @follows(old self, :other)
  claim result == (old self).is_alive(entity)
  claim every other: Entity {
    @is_alive(other) == (other != entity and (old self).is_alive(other))
  }

  claim every id: TableId {
    every other: Entity {
      @has(id, other) == (other != entity and (old self).has(id, other))
    }
  }

  if not @entities.despawn(entity) { return false }
  for index, edit column in @columns {
    invariant @columns.size == old @columns.size and @ledgers.size == @columns.size
    invariant every at in 0..@columns.size {
      if at < index {
        @columns[at].lost((old @columns)[at], entity.slot)
      } else {
        identical(@columns[at], (old @columns)[at])
      }
    }

    invariant every at, ledger in @ledgers {
      every slot in ledger.orphans { at != alive_column and not @columns[at].has(slot) }
    }

    if column.remove(entity.slot) and index != alive_column {
      @ledgers[index].orphans.push(entity.slot)
    }
  }

  note_despawn(edit @trackers, entity)
  proof all_survive_despawn(old self, @trackers, @columns, @entities, entity)
  true
}

fn note_despawn(edit trackers: Map<Reader, Tracker>, entity: Entity) {
  claim every reader: Reader { trackers.has(reader) == (old trackers).has(reader) }
  claim every reader, tracker in trackers {
    (old trackers).get(reader) is some(before) and tracker.noted_despawn(before, entity)
  }

  for _, edit tracker in trackers { tracker.note_despawn(entity) }
}

pub fn World.is_alive(self, entity: Entity) -> Bool { @entities.is_alive(entity) }

// Returns every entity that matches a query, in the order of their slots.
pub fn World.matching(self, conditions: [Condition]) -> List<Entity> {
  claim every entity: Entity { result.has(entity) == @matches(conditions, entity) }
  claim is_in_slot_order(result)

  query = @query_of(conditions)
  proof matches_as_asked(self, query, conditions)
  query.matching(@columns, @entities)
}

// Registers a routine. On its first run, every entity that matches is reported as added.
pub fn World.register(edit self, conditions: [Condition]) -> Reader uses Random {
  claim @follows(old self, :other) and @has_same_contents(old self)
  claim not (old @trackers).has(result)
  claim @trackers.get(result) is some(added)
    and added.is_new()
    and asks_for(added.query, conditions)

  tracker = Tracker.new(@next_reader_id, @query_of(conditions))
  reader = Reader { id: @next_reader_id, tag: new_tag() }
  @next_reader_id += 1
  @trackers[reader] = tracker
  reader
}

// Frees what was kept for a reader. Returns false if it had already been unregistered.
pub fn World.unregister(edit self, reader: Reader) -> ignorable Bool {
  claim @follows(old self, :unregister(reader)) and @has_same_contents(old self)
  claim result == (old @trackers).has(reader) and not @trackers.has(reader)

  @trackers.swap_remove(reader) is not none
}

// Starts a reader's run, and returns what has happened since its last one, along with all that it's
// still owed. The routine is free to change the world as it goes through the report, and hears of
// those changes on its next run, apart from edits that name it as author.
pub fn World.read(edit self, reader: Reader) -> Report fails Unregistered {
  claim @follows(old self, :read(reader)) and @has_same_contents(old self)
  claim fails == not (old @trackers).has(reader)
  claim if succeeds {
    @gave(result, reader, no_limit, old self) and @total_owed(reader) == 0
  }

  // A run doesn't bring a rescan any closer for the readers of other tables.
  claim if (old @trackers).get(reader) is some(runner) {
    runner.query.ticked_no_others(old @columns, @columns)
  }

  limited = @read_at_most(reader, no_limit)
  take limited.report
}

// As `read`, but gives at most `limit` entries in `removed`, `added` and `changed` together, and
// owes the rest to later runs. Removals go first, and then what has waited longest. A rescan
// ignores the limit, and leaves nothing owed. One busy frame can bring that about: see
// `max_sleep_ticks`.
pub fn World.read_at_most(edit self, reader: Reader, limit: Limit) -> LimitedReport
    fails Unregistered {
  claim @follows(old self, :read(reader)) and @has_same_contents(old self)
  claim fails == not (old @trackers).has(reader)
  claim if succeeds {
    @gave(result.report, reader, limit, old self) and result.owed == @total_owed(reader)
  }

  claim if (old @trackers).get(reader) is some(runner) {
    runner.query.ticked_no_others(old @columns, @columns)
  }

  edit tracker = @trackers.get(reader) else fail Unregistered {}
  limited = tracker.read(edit @columns, @entities, limit)
  proof all_stay_valid(old self, @columns, @entities)
  limited
}

// Makes a reader's next report a rescan, for a routine that has lost track, or to test how a
// routine handles one. A removal is only ever reported once, so a routine that didn't finish its
// last report has to drop whatever isn't in the rescan's `matching`, and can't go by its `removed`.
pub fn World.request_rescan(edit self, reader: Reader) fails Unregistered {
  claim @follows(old self, :request_rescan(reader)) and @has_same_contents(old self)
  claim fails == not (old @trackers).has(reader)
  claim if succeeds {
    @trackers.get(reader) is some(now) and now.noted_request((old @trackers)[reader])
  }

  edit tracker = @trackers.get(reader) else fail Unregistered {}
  tracker.request_rescan()
}

fn World.query_of(self, conditions: [Condition]) -> Query {
  claim result.fits(@columns) and asks_for(result, conditions)

  var present = List<Size>(), absent = List<Size>(), watched = List<List<Size>>()
  for at, condition in conditions {
    invariant lists_columns(present, absent, conditions[..at])
      and lists_groups(watched, conditions[..at])

    match condition {
      :present(id) => present.push_unique(@column_of(id))
      :absent(id) => absent.push_unique(@column_of(id))
      :changed(id) => {
        present.push_unique(@column_of(id))
        watched.push([@column_of(id)])
      }
      :any_changed(ids) => watched.push(ids.map(id => @column_of(id)))
    }
  }

  if present.is_empty() { present.push(alive_column) }
  Query { present, absent, watched }
}

fn World.column_of(self, id: TableId) -> Size {
  claim result == id.column and result < @columns.size

  if @ledgers.get(id.column)?.tag != id.tag { panic("the table is from another world") }
  id.column
}

fn World.check_registered(self, reader: Reader) fails Unregistered {
  if not @trackers.has(reader) { fail Unregistered {} }
}

inline fn World.write(edit self, id: TableId, entity: Entity, author: Reader?) {
  proved require @is_alive(entity)
  proved require if author is some(reader) { @trackers.has(reader) }
  proved require id.column < @ledgers.size and not @ledgers[id.column].orphans.has(entity.slot)
  claim @wrote(old self, id, entity, author) and @has(id, entity)

  if author is some(reader) and @trackers[reader].may_own(@columns, id.column, entity.slot) {
    @columns[id.column].write_own(entity.slot, reader.id)
  } else {
    @columns[id.column].write(entity.slot)
  }

  proof all_stay_valid(old self, @columns, @entities)
}

// Returns false if the entity has no such component.
fn World.remove(edit self, id: TableId, entity: Entity) -> Bool {
  proved require @is_alive(entity) and id.column < @columns.size
  claim result == (old self).has(id, entity) and not @has(id, entity)
  claim if result { @wrote(old self, id, entity, author: none) } else { @is_unchanged(old self) }

  was_there = @columns[id.column].remove(entity.slot)
  proof all_stay_valid(old self, @columns, @entities)
  was_there
}

// How many emptied blocks a table keeps the room of, for the next ones that need it.
const max_spare_blocks = 4

// Holds one kind of component. Every call that can change one takes the world, and stamps it.
pub type Table<T: Owned> {
  pub readonly id: TableId,
  fingerprint: Fingerprint,
  components: Pages<T>,
}
  claim @components.max_spares <= 4

pub fn Table.new(edit world: World) -> Table<T> uses Random {
  claim world.is_unchanged(old world) and result.id.column == old world.columns.size
  claim every entity: Entity { not world.has(result.id, entity) }

  ledger = Ledger.new(new_tag())
  id = TableId { column: world.columns.size, tag: ledger.tag }
  world.columns.push(Column.new())
  world.ledgers.push(ledger)
  Table { id, fingerprint: ledger.fingerprint, components: Pages<T>.new(max_spare_blocks) }
}

pub fn Table.has(self, world: World, entity: Entity) -> Bool {
  claim result == world.has(@id, entity)

  @check_world(world)
  world.is_alive(entity) and world.columns[@id.column].present.has(entity.slot)
}

// Lends a component to be read, which isn't a change.
pub fn Table.get(self, world: World, entity: Entity) -> read T? {
  from self
  claim (result is not none) == world.has(@id, entity)
  claim if result is some(component) { identical(@value_of(entity), some(component)) }

  if @has(world, entity) { @stored(entity) } else { none }
}

// Has `update` edit a component in place, or returns false if the entity has none. That counts as a
// change even if the component is left as it was, or if `update` fails.
//
// The component isn't returned, since a reader could then run between its stamp and its edit. This
// call holds the world until `update` is done, so the compiler rules that out.
pub inline fn Table.change<T: Owned, E>(
  edit self,
  edit world: World,
  entity: Entity,
  update: fn(edit T) fails E,
) -> ignorable Bool fails E {
  claim @id == old @id and world.has_same_contents(old world)
  claim if succeeds { result == world.has(@id, entity) }
  claim if world.has(@id, entity) {
    world.wrote(old world, @id, entity, author: none)
  } else {
    world.is_unchanged(old world)
  }

  claim @keeps_values(old self, world, but: entity)

  @change_with(edit world, none, entity, update)
}

// As `change`, but the edit meets none of its author's conditions on change. For every other reader
// it's an ordinary edit, even if the value stays the same, so look with `get` first. If the author
// isn't registered, it fails and edits nothing.
pub inline fn Table.change_as<T: Owned, E>(
  edit self,
  edit world: World,
  author: Reader,
  entity: Entity,
  update: fn(edit T) fails E,
) -> ignorable Bool fails Unregistered | E {
  claim @id == old @id and world.has_same_contents(old world)
  claim if succeeds { result == world.has(@id, entity) }
  claim if (old world).is_registered(author) and world.has(@id, entity) {
    world.wrote(old world, @id, entity, author)
  } else {
    world.is_unchanged(old world)
  }

  claim (old world).is_registered(author)
    or (fails and identical(self, old self) and identical(world, old world))
  claim @keeps_values(old self, world, but: entity)

  @check_world(world)
  world.check_registered(author)
  @change_with(edit world, author, entity, update)
}

inline fn Table.change_with<T: Owned, E>(
  edit self,
  edit world: World,
  author: Reader?,
  entity: Entity,
  update: fn(edit T) fails E,
) -> Bool fails E {
  if not @has(world, entity) { return false }
  world.write(@id, entity, author)
  @note_edit(edit world, :wrote(entity))
  update(edit @stored(entity))
  true
}

// Gives an entity a component, or replaces the one that it has.
pub fn Table.set(edit self, edit world: World, entity: Entity, take component: T) fails Despawned {
  claim @id == old @id and fails == not (old world).is_alive(entity)
  claim if succeeds {
    world.wrote(old world, @id, entity, author: none) and world.has(@id, entity)
  } else {
    world.is_unchanged(old world)
  }

  claim if succeeds { identical(@value_of(entity), some(component)) }
  claim @keeps_values(old self, world, but: entity)

  @set_with(edit world, none, entity, component)
}

// As `set`, but the edit meets none of its author's conditions on change. The author is still told
// if the entity starts or stops matching, and for every other reader it's an ordinary edit. If the
// author isn't registered, it fails and edits nothing.
pub fn Table.set_as(edit self, edit world: World, author: Reader, entity: Entity, take component: T)
    fails Unregistered | Despawned {
  claim @id == old @id
    and succeeds == ((old world).is_registered(author) and (old world).is_alive(entity))
  claim if succeeds {
    world.wrote(old world, @id, entity, author) and world.has(@id, entity)
  } else {
    identical(self, old self) and identical(world, old world)
  }

  claim if not (old world).is_registered(author) { fails Unregistered }
  claim if succeeds { identical(@value_of(entity), some(component)) }
  claim @keeps_values(old self, world, but: entity)

  @check_world(world)
  world.check_registered(author)
  @set_with(edit world, author, entity, component)
}

inline fn Table.set_with(
  edit self,
  edit world: World,
  author: Reader?,
  entity: Entity,
  take component: T,
) fails Despawned {
  proved require if author is some(reader) { world.is_registered(reader) }

  @check_world(world)
  if not world.is_alive(entity) { fail Despawned { entity } }

  // This has to come first, since the slot may be an orphan's. The test saves most sets a call.
  if not world.ledgers[@id.column].orphans.is_empty() { @drop_despawned(edit world) }
  @components.put(entity.slot, component)
  world.write(@id, entity, author)
  @note_edit(edit world, :wrote(entity))
}

// Takes a component away from an entity, and returns it.
pub fn Table.remove(edit self, edit world: World, entity: Entity) -> T? {
  claim @id == old @id and not world.has(@id, entity)
  claim (result is not none) == (old world).has(@id, entity)
  claim if result is not none {
    world.wrote(old world, @id, entity, author: none)
  } else {
    world.is_unchanged(old world)
  }

  claim result is none or identical(result, (old self).value_of(entity))
  claim @keeps_values(old self, world, but: entity)

  @check_world(world)
  if not world.is_alive(entity) or not world.remove(@id, entity) { return none }
  @note_edit(edit world, :emptied(entity.slot))
  some(@components.remove(entity.slot) else panic(out_of_step))
}

// Frees the components of despawned entities now, and gives back the room of the blocks that this
// empties. Otherwise the next `set` does. Nothing can read them in the meantime, so this only
// matters if they take a lot of memory, or hold a file.
pub fn Table.drop_despawned(edit self, edit world: World) {
  claim @id == old @id and identical(world, World { ..old world, ledgers: world.ledgers })
  claim @id.column < world.ledgers.size and world.ledgers[@id.column].orphans.is_empty()
  claim @keeps_values(old self, world, but: none)

  @check_world(world)
  while world.ledgers[@id.column].orphans.pop() is some(slot) {
    _ = @components.remove(slot)
    @note_edit(edit world, :emptied(slot))
  }
}

// Every call makes this check before it reads or changes anything.
fn Table.check_world(self, world: World) {
  if world.ledgers.get(@id.column)?.fingerprint != @fingerprint { panic(out_of_step) }
}

fn Table.note_edit(edit self, edit world: World, made: Edit) {
  proved require @id.column < world.ledgers.size

  @fingerprint = world.ledgers[@id.column].note_edit(made)
}

// Returns a component that the world says is there.
fn Table.stored(self, entity: Entity) -> edit T {
  @components.get(entity.slot) else panic(out_of_step)
}

const out_of_step = "the table is from another world, or the two were copied apart"
