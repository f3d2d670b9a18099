// A world, which holds the entities and the readers, and stamps what happens in its tables.
part of ticks

// The first column has no table. It has every living entity, so that spawning and despawning are
// stamped as additions and removals are.
const alive_column = 0

// Holds the entities, and the stamps of all their tables. It panics if it's given another world's
// table, or one that was copied apart from it.
pub type World {
  entities: Entities,
  columns: List<Column>,
  ledgers: List<Ledger>,  // There's one for each column.
  trackers: Map<Reader, Tracker>,
  next_reader_id: Int,
}
  claim @columns.size > alive_column and @ledgers.size == @columns.size

  // A vacant slot is in no column, and one that's in use is in the first.
  claim are_empty_where_vacant(@columns, @entities)
  claim every slot: u32 {
    if @entities.is_in_use(slot) {
      @columns.size > alive_column and @columns[alive_column].has(slot)
    }
  }

  // Freeing a despawned entity's component never takes a living entity's.
  claim every at, ledger in @ledgers {
    every slot in ledger.unfreed {
      alive_column < at < @columns.size and not @columns[at].has(slot)
    }
  }

  // A new reader never takes another's place, and each agrees with the columns.
  claim every reader, _ in @trackers { reader.id < @next_reader_id }
  claim every _, tracker in @trackers { tracker.is_valid(@columns, @entities) }
  claim every _, tracker in @trackers { tracker.owes_consistently(@entities) }

  // One reader's own edits are never taken for another's.
  claim every reader, tracker in @trackers { tracker.id == reader.id }
  claim every one, _ in @trackers {
    every other, _ in @trackers { one == other or one.id != other.id }
  }

pub fn World.new() -> World {
  claim every entity: Entity { not result.is_alive(entity) }

  World {
    entities: Entities.new(),
    columns: [Column.new()],
    // This ledger only keeps the two lists in step. No TableId names the first column, so its tag
    // is never compared, and a fixed one means that making a world doesn't use Random.
    ledgers: [Ledger.new(Tag(0))],
    trackers: Map(),
    next_reader_id: 0,
  }
}

// Makes an entity that has no components.
pub fn World.spawn(edit self) -> Entity fails Full {
  claim @follows(old self, :other)
  claim succeeds or @entities.slot_count() == 1 << 32
  claim if succeeds { @is_alive(result) and not (old self).has_spawned(result) }
  claim if succeeds {
    every other: Entity {
      @is_alive(other) == (other == result or (old self).is_alive(other))
    }
  }

  claim @has_same_components(old self)

  entity = @entities.spawn()
  @columns[alive_column].write(entity.slot)
  proof all_stay_valid(old self, @columns, @entities)
  entity
}

// Removes an entity from the world and from every table. Returns false if it was already gone.
pub fn World.despawn(edit self, entity: Entity) -> ignorable Bool {
  claim @follows(old self, :other)
  claim result == (old self).is_alive(entity)
  claim every other: Entity {
    @is_alive(other) == (other != entity and (old self).is_alive(other))
  }

  claim every id: TableId {
    every other: Entity {
      @has(id, other) == (other != entity and (old self).has(id, other))
    }
  }

  if not @entities.despawn(entity) { return false }
  for index, edit column in @columns {
    invariant @columns.size == old @columns.size and @ledgers.size == @columns.size
    invariant every at in 0..@columns.size {
      if at < index {
        @columns[at].lost((old @columns)[at], entity.slot)
      } else {
        identical(@columns[at], (old @columns)[at])
      }
    }

    invariant every at, ledger in @ledgers {
      every slot in ledger.unfreed { at != alive_column and not @columns[at].has(slot) }
    }

    if column.remove(entity.slot) and index != alive_column {
      @ledgers[index].unfreed.push(entity.slot)
    }
  }

  note_despawn(edit @trackers, entity)
  proof all_survive_despawn(old self, @trackers, @columns, @entities, entity)
  true
}

pub fn World.is_alive(self, entity: Entity) -> Bool { @entities.is_alive(entity) }

// Returns every entity that matches a query, in the order of their slots.
pub fn World.matching(self, conditions: [Condition]) -> List<Entity> {
  claim every entity: Entity { result.has(entity) == @matches(conditions, entity) }
  claim is_in_slot_order(result)

  query = @query_of(conditions)
  proof matches_as_asked(self, query, conditions)
  query.matching(@columns, @entities)
}

// Registers a routine. On its first run, every entity that matches is reported as added.
pub fn World.register(edit self, conditions: [Condition]) -> Reader uses Random {
  claim @follows(old self, :other) and @has_same_contents(old self)
  claim not (old @trackers).has(result)
  claim @trackers.get(result) is some(added)
    and added.is_new()
    and asks_for(added.query, conditions)

  tracker = Tracker.new(@next_reader_id, @query_of(conditions))
  reader = Reader { id: @next_reader_id, tag: new_tag() }
  @next_reader_id += 1
  @trackers[reader] = tracker
  reader
}

// Frees what was kept for a reader. Returns false if it had already been unregistered.
pub fn World.unregister(edit self, reader: Reader) -> ignorable Bool {
  claim @follows(old self, :unregister(reader)) and @has_same_contents(old self)
  claim result == (old @trackers).has(reader) and not @trackers.has(reader)

  @trackers.swap_remove(reader) is not none
}

// Starts a reader's run, and returns what has happened since its last one, along with all that it's
// still owed. The routine is free to change the world as it goes through the report, and hears of
// those changes on its next run, apart from edits that name it as author.
pub fn World.read(edit self, reader: Reader) -> Report fails Unregistered {
  claim @follows(old self, :read(reader)) and @has_same_contents(old self)
  claim fails == not (old @trackers).has(reader)
  claim if succeeds {
    @gave(result, reader, no_limit, old self) and @total_owed(reader) == 0
  }

  // A run doesn't bring a rescan any closer for the readers of other tables.
  claim if (old @trackers).get(reader) is some(runner) {
    runner.query.ticked_no_others(old @columns, @columns)
  }

  limited = @read_at_most(reader, no_limit)
  take limited.report
}

// As `read`, but gives at most `limit` entries in `removed`, `added` and `changed` together, and
// owes the rest to later runs. Removals go first, and then what has waited longest. A rescan
// ignores the limit, and leaves nothing owed. One busy frame can bring that about: see
// `max_sleep_ticks`.
pub fn World.read_at_most(edit self, reader: Reader, limit: Limit) -> LimitedReport
    fails Unregistered {
  claim @follows(old self, :read(reader)) and @has_same_contents(old self)
  claim fails == not (old @trackers).has(reader)
  claim if succeeds {
    @gave(result.report, reader, limit, old self) and result.owed == @total_owed(reader)
  }

  claim if (old @trackers).get(reader) is some(runner) {
    runner.query.ticked_no_others(old @columns, @columns)
  }

  edit tracker = @trackers.get(reader) else fail Unregistered {}
  limited = tracker.read(edit @columns, @entities, limit)
  proof all_stay_valid(old self, @columns, @entities)
  limited
}

// Makes a reader's next report a rescan, for a routine that has lost track, or to test how a
// routine handles one. A removal is only ever reported once, so a routine that didn't finish its
// last report has to drop whatever isn't in the rescan's `matching`, and can't go by its `removed`.
pub fn World.request_rescan(edit self, reader: Reader) fails Unregistered {
  claim @follows(old self, :request_rescan(reader)) and @has_same_contents(old self)
  claim fails == not (old @trackers).has(reader)
  claim if succeeds {
    @trackers.get(reader) is some(now) and now.noted_request((old @trackers)[reader])
  }

  edit tracker = @trackers.get(reader) else fail Unregistered {}
  tracker.request_rescan()
}

// Helpers for the calls above

fn note_despawn(edit trackers: Map<Reader, Tracker>, entity: Entity) {
  claim every reader: Reader { trackers.has(reader) == (old trackers).has(reader) }
  claim every reader, tracker in trackers {
    (old trackers).get(reader) is some(before) and tracker.noted_despawn(before, entity)
  }

  for _, edit tracker in trackers { tracker.note_despawn(entity) }
}

fn World.query_of(self, conditions: [Condition]) -> Query {
  claim result.fits(@columns) and asks_for(result, conditions)

  var present = List<Size>(), absent = List<Size>(), watched = List<List<Size>>()
  for at, condition in conditions {
    invariant lists_columns(present, absent, conditions[..at])
      and lists_groups(watched, conditions[..at])

    match condition {
      :present(id) => present.push_unique(@column_of(id))
      :absent(id) => absent.push_unique(@column_of(id))
      :changed(id) => {
        present.push_unique(@column_of(id))
        watched.push([@column_of(id)])
      }
      :any_changed(ids) => watched.push(ids.map(id => @column_of(id)))
    }
  }

  if present.is_empty() { present.push(alive_column) }
  Query { present, absent, watched }
}

fn World.column_of(self, id: TableId) -> Size {
  claim result == id.column and result < @columns.size

  if @ledgers.get(id.column)?.tag != id.tag { panic("the table is from another world") }
  id.column
}

// Helpers for a table's calls

fn World.check_registered(self, reader: Reader) fails Unregistered {
  if not @trackers.has(reader) { fail Unregistered {} }
}

fn World.has_component(self, id: TableId, entity: Entity) -> Bool {
  proved require id.column < @columns.size

  @is_alive(entity) and @columns[id.column].present.has(entity.slot)
}

inline fn World.write(edit self, id: TableId, entity: Entity, author: Reader?) {
  proved require @is_alive(entity)
  proved require if author is some(reader) { @trackers.has(reader) }
  proved require id.column < @ledgers.size and not @ledgers[id.column].unfreed.has(entity.slot)
  claim @wrote(old self, id, entity, author) and @has(id, entity)

  if author is some(reader) and @trackers[reader].may_own(@columns, id.column, entity.slot) {
    @columns[id.column].write_own(entity.slot, reader.id)
  } else {
    @columns[id.column].write(entity.slot)
  }

  proof all_stay_valid(old self, @columns, @entities)
}

// Returns false if the entity has no such component.
fn World.remove(edit self, id: TableId, entity: Entity) -> Bool {
  proved require @is_alive(entity) and id.column < @columns.size
  claim result == (old self).has(id, entity) and not @has(id, entity)
  claim if result { @wrote(old self, id, entity, author: none) } else { @is_unchanged(old self) }

  was_there = @columns[id.column].remove(entity.slot)
  proof all_stay_valid(old self, @columns, @entities)
  was_there
}
