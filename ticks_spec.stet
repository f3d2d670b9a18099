// The words that a world's claims are written in, and their lemmas. None of this is compiled.
part of ticks

// What a query means, as README.md's table has it

internal spec fn World.has(self, id: TableId, entity: Entity) -> Bool {
  @is_alive(entity) and id.column < @columns.size and @columns[id.column].has(entity.slot)
}

internal spec fn World.matches(self, conditions: [Condition], entity: Entity) -> Bool {
  @is_alive(entity) and every condition in conditions {
    match condition {
      :present(id) | :changed(id) => @has(id, entity)
      :absent(id) => not @has(id, entity)
      :any_changed(_) => true
    }
  }
}

// Whether an entity counts as changed, if its components in these columns were written.
internal spec fn counts_as_changed(conditions: [Condition], written: SpecSet<Size>) -> Bool {
  (any condition in conditions { condition is :changed(_) | :any_changed(_) })
    and every condition in conditions {
      match condition {
        :changed(id) => written.has(id.column)
        :any_changed(ids) => any id in ids { written.has(id.column) }
        :present(_) | :absent(_) => true
      }
    }
}

// What a call does to a world

// What a call was, as far as readers can tell.
internal spec type Call =
  | write(TableId, Entity, Reader?)  // The reader is its author.
  | read(Reader)
  | request_rescan(Reader)
  | unregister(Reader)
  | other

internal spec fn Call.names(self, reader: Reader) -> Bool {
  self is :read(named) | :request_rescan(named) | :unregister(named) and named == reader
}

spec fn Call.is_by(self, reader: Reader) -> Bool {
  self is :write(_, _, author) and author == reader
}

// This is `before` after one call. The stamps show exactly what it did, no entity has come back,
// and every reader that the call didn't name is where it was.
internal spec fn World.follows(self, before: World, call: Call) -> Bool {
  stamped_membership(before.columns, @columns)
    and ticked_at_most(Int(call is :read(_)), before.columns, @columns)
    and @stamped_writes(before, call)
    and @entities.revived_none(before.entities)
    and every reader, earlier in before.trackers {
      call.names(reader)
        or (@trackers.get(reader) is some(tracker)
          and tracker.has_slept(earlier, before.entities, @entities))
    }
}

spec fn World.stamped_writes(self, before: World, call: Call) -> Bool {
  every at in 0..before.columns.size {
    every entity: Entity {
      if at < @columns.size and before.is_alive(entity) and @is_alive(entity) {
        is_written = call is :write(id, written, _) and id.column == at and written == entity
        is_stamped_if(is_written, before.columns[at].writes, @columns[at].writes, entity.slot)
          and every reader, tracker in before.trackers {
            @columns[at].own_edits.has(entity.slot, reader.id)
              == if is_written {
                call.is_by(reader) and tracker.should_own(before.columns, at, entity.slot)
              } else {
                before.columns[at].own_edits.has(entity.slot, reader.id)
              }
          }
      }
    }
  }
}

// A call set, edited or removed this component, and no other.
internal spec fn World.wrote(
  self,
  before: World,
  id: TableId,
  entity: Entity,
  author: Reader?,
) -> Bool {
  @follows(before, :write(id, entity, author))
    and @ticked_for_write(before, id, entity)
    and identical(@entities, before.entities)
    and every other_id: TableId {
      every other: Entity {
        (other_id.column == id.column and other == entity)
          or @has(other_id, other) == before.has(other_id, other)
      }
    }
}

// Which stamps a write makes tick, whoever its author is.
spec fn World.ticked_for_write(self, before: World, id: TableId, entity: Entity) -> Bool {
  came_or_went = @has(id, entity) != before.has(id, entity)
  every at, column in before.columns {
    at < @columns.size
      and is_ticked_if(at == id.column, column.writes, @columns[at].writes)
      and is_ticked_if(at == id.column and came_or_went, column.membership, @columns[at].membership)
  }
}

internal spec fn World.is_unchanged(self, before: World) -> Bool {
  @follows(before, :other) and @has_same_contents(before)
}

spec fn World.has_same_contents(self, before: World) -> Bool {
  identical(@entities, before.entities) and @has_same_components(before)
}

spec fn World.has_same_components(self, before: World) -> Bool {
  every id: TableId {
    every entity: Entity { @has(id, entity) == before.has(id, entity) }
  }
}

internal spec fn World.is_registered(self, reader: Reader) -> Bool { @trackers.has(reader) }

spec fn World.has_spawned(self, entity: Entity) -> Bool { @entities.has_reached(entity) }

// A reader was given the report that it was due, and is owed the rest.
internal spec fn World.gave(
  self,
  report: Report,
  reader: Reader,
  limit: Int,
  before: World,
) -> Bool {
  before.trackers.get(reader) is some(earlier)
    and @trackers.get(reader) is some(tracker)
    and tracker.gave(report, limit, earlier, before.columns, before.entities)
    and tracker.query == earlier.query
    and tracker.has_just_run(@columns, @entities)
}

internal spec fn World.owes(self, reader: Reader, entity: Entity) -> Listing {
  if @trackers.get(reader) is some(tracker) { tracker.backlog.owes(entity) } else { Listing {} }
}

internal spec fn World.total_owed(self, reader: Reader) -> Int {
  if @trackers.get(reader) is some(tracker) { tracker.backlog.size() } else { 0 }
}

// What a table has in an entity's slot, which is what `get` returns if the entity has a component.
internal spec fn Table.value_of(self, entity: Entity) -> T? { @components.value_at(entity.slot) }

// Every entity that has a component, apart from one, has the same as it had before.
spec fn Table.keeps_values(self, before: Table<T>, world: World, but: Entity?) -> Bool {
  every entity: Entity {
    if entity != but and world.has(@id, entity) {
      identical(@value_of(entity), before.value_of(entity))
    }
  }
}

// How conditions become a Query

spec fn asks_for(query: Query, conditions: [Condition]) -> Bool {
  lists_groups(query.watched, conditions)
    and lists_columns(
      if query.present == [alive_column] { [] } else { query.present },
      query.absent,
      conditions,
    )
}

spec fn lists_columns(present: [Size], absent: [Size], conditions: [Condition]) -> Bool {
  every column: Size {
    present.has(column) == (any condition in conditions {
      condition is :present(id) | :changed(id) and id.column == column
    })
      and absent.has(column)
        == (any condition in conditions { condition is :absent(id) and id.column == column })
  }
}

spec fn lists_groups(watched: [List<Size>], conditions: [Condition]) -> Bool {
  (every group in watched {
    any condition in conditions { is_group_of(group, condition) }
  })
    and every condition in conditions {
      condition is :present(_) | :absent(_)
        or any group in watched { is_group_of(group, condition) }
    }
}

spec fn is_group_of(group: [Size], condition: Condition) -> Bool {
  match condition {
    :changed(id) => group == [id.column]
    :any_changed(ids) => group.size == ids.size and every at, id in ids { group[at] == id.column }
    :present(_) | :absent(_) => false
  }
}

proof fn matches_as_asked(world: World, query: Query, conditions: [Condition]) {
  require asks_for(query, conditions)
  claim every entity: Entity {
    world.matches(conditions, entity)
      == (world.is_alive(entity) and query.matches(world.columns, entity.slot))
  }
}

proof fn changes_as_asked(query: Query, conditions: [Condition], written: SpecSet<Size>) {
  require asks_for(query, conditions)
  claim counts_as_changed(conditions, written) == query.is_met_by(written)
}

// Keeping the trackers valid

proof fn all_stay_valid(before: World, columns: [Column], entities: Entities) {
  require stamped_membership(before.columns, columns) and entities.only_spawned(before.entities)
  require are_empty_where_vacant(columns, entities)
  claim every _, tracker in before.trackers { tracker.is_valid(columns, entities) } by {
    stays_valid(tracker, before.columns, before.entities, columns, entities)
  }
}

proof fn all_survive_despawn(
  before: World,
  trackers: Map<Reader, Tracker>,
  columns: [Column],
  entities: Entities,
  gone: Entity,
) {
  require entities.only_despawned(before.entities, gone) and columns.size == before.columns.size
  require every at in 0..columns.size { columns[at].lost(before.columns[at], gone.slot) }
  require every reader, tracker in trackers {
    before.trackers.get(reader) is some(earlier) and tracker.noted_despawn(earlier, gone)
  }

  claim every reader, tracker in trackers { tracker.is_valid(columns, entities) } by {
    survives_despawn(
      before.trackers[reader],
      before.columns,
      before.entities,
      tracker,
      columns,
      entities,
      gone,
    )
  }
}
