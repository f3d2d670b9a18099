// The words that a world's claims are written in, and their lemmas. None of this is compiled.
part of ticks

// What a query means, as README.md's table has it

internal spec fn World.has(self, id: TableId, entity: Entity) -> Bool {
  @is_alive(entity) and id.column < @columns.size and @columns[id.column].has(entity.slot)
}

internal spec fn World.matches(self, conditions: [Condition], entity: Entity) -> Bool {
  @is_alive(entity) and every condition in conditions {
    match condition {
      :present(id) | :changed(id) => @has(id, entity)
      :absent(id) => not @has(id, entity)
      :any_changed(_) => true
    }
  }
}

// How conditions become a Query

spec fn asks_for(query: Query, conditions: [Condition]) -> Bool {
  lists_groups(query.watched, conditions)
    and lists_columns(
      if query.present == [alive_column] { [] } else { query.present },
      query.absent,
      conditions,
    )
}

spec fn lists_columns(present: [Size], absent: [Size], conditions: [Condition]) -> Bool {
  every column: Size {
    present.has(column) == (any condition in conditions {
      condition is :present(id) | :changed(id) and id.column == column
    })
      and absent.has(column)
        == (any condition in conditions { condition is :absent(id) and id.column == column })
  }
}

spec fn lists_groups(watched: [List<Size>], conditions: [Condition]) -> Bool {
  (every group in watched {
    any condition in conditions { is_group_of(group, condition) }
  })
    and every condition in conditions {
      condition is :present(_) | :absent(_)
        or any group in watched { is_group_of(group, condition) }
    }
}

spec fn is_group_of(group: [Size], condition: Condition) -> Bool {
  match condition {
    :changed(id) => group == [id.column]
    :any_changed(ids) => group.size == ids.size and every at, id in ids { group[at] == id.column }
    :present(_) | :absent(_) => false
  }
}

proof fn matches_as_asked(world: World, query: Query, conditions: [Condition]) {
  require asks_for(query, conditions)
  claim every entity: Entity {
    world.matches(conditions, entity)
      == (world.is_alive(entity) and query.matches(world.columns, entity.slot))
  }
}

// Keeping the trackers valid

proof fn all_stay_valid(before: World, columns: [Column], entities: Entities) {
  require stamped_membership(before.columns, columns) and entities.only_spawned(before.entities)
  require are_empty_where_vacant(columns, entities)
  claim every _, tracker in before.trackers { tracker.is_valid(columns, entities) } by {
    stays_valid(tracker, before.columns, before.entities, columns, entities)
  }
}

proof fn all_survive_despawn(
  before: World,
  trackers: Map<Reader, Tracker>,
  columns: [Column],
  entities: Entities,
  gone: Entity,
) {
  require entities.only_despawned(before.entities, gone) and columns.size == before.columns.size
  require every at in 0..columns.size { columns[at].lost(before.columns[at], gone.slot) }
  require every reader, tracker in trackers {
    before.trackers.get(reader) is some(earlier) and tracker.noted_despawn(earlier, gone)
  }

  claim every reader, tracker in trackers { tracker.is_valid(columns, entities) } by {
    survives_despawn(
      before.trackers[reader],
      before.columns,
      before.entities,
      tracker,
      columns,
      entities,
      gone,
    )
  }
}
