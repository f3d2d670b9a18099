// The words that a world's claims are written in, and their lemmas. None of this is compiled.
part of ticks

proof fn all_stay_valid(before: World, columns: [Column], entities: Entities) {
  require stamped_membership(before.columns, columns) and entities.only_spawned(before.entities)
  require are_empty_where_vacant(columns, entities)
  claim every _, tracker in before.trackers { tracker.is_valid(columns, entities) } by {
    stays_valid(tracker, before.columns, before.entities, columns, entities)
  }
}

proof fn all_survive_despawn(
  before: World,
  trackers: Map<Reader, Tracker>,
  columns: [Column],
  entities: Entities,
  gone: Entity,
) {
  require entities.only_despawned(before.entities, gone) and columns.size == before.columns.size
  require every at in 0..columns.size { columns[at].lost(before.columns[at], gone.slot) }
  require every reader, tracker in trackers {
    before.trackers.get(reader) is some(earlier) and tracker.noted_despawn(earlier, gone)
  }

  claim every reader, tracker in trackers { tracker.is_valid(columns, entities) } by {
    survives_despawn(
      before.trackers[reader],
      before.columns,
      before.entities,
      tracker,
      columns,
      entities,
      gone,
    )
  }
}
