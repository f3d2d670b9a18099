// The words that a tracker's claims are written in. None of this is compiled.
part of tracker

// What a tracker knows

// Whether an entity has the right components now.
pub spec fn Tracker.wants(self, columns: [Column], entities: Entities, entity: Entity) -> Bool {
  entities.is_alive(entity) and @query.matches(columns, entity.slot)
}

// Whether it had them at the last run.
pub spec fn Tracker.matched_last(self, entities: Entities, entity: Entity) -> Bool {
  @despawned.has(entity) or (entities.is_alive(entity) and @known.contains(entity.slot))
}

// Whether the reader was given it, and hasn't since been told that it's removed.
pub spec fn Tracker.holds(self, entities: Entities, entity: Entity) -> Bool {
  @backlog.owes(entity).is_held(@matched_last(entities, entity))
}

// Whether it has had the right components ever since the last run.
pub spec fn Tracker.has_kept(self, columns: [Column], entities: Entities, entity: Entity) -> Bool {
  entities.is_alive(entity)
    and @known.contains(entity.slot)
    and not @came_or_went_at(columns, entity.slot)
}

spec fn Tracker.came_or_went_at(self, columns: [Column], slot: u32) -> Bool {
  any cursor in @membership {
    cursor.column < columns.size
      and columns[cursor.column].membership.last_touch(slot) > cursor.since
  }
}

pub spec fn Tracker.is_written_at(self, columns: [Column], slot: u32) -> Bool {
  not @watched.is_empty() and every group in @watched {
    any cursor in group { cursor.has_missed_write(columns, slot, @id) }
  }
}

spec fn Cursor.has_missed_write(self, columns: [Column], slot: u32, reader: ReaderId) -> Bool {
  @column < columns.size and columns[@column].is_news(slot, @since, reader)
}

// It watches the column, and the stamps show that it has missed no write to the slot there.
pub spec fn Tracker.should_own(self, columns: [Column], column: Int, slot: u32) -> Bool {
  (any group in @watched {
    any cursor in group { cursor.column == column }
  })
    and every group in @watched {
      every cursor in group {
        cursor.column != column
          or (cursor.can_see_writes(columns) and not cursor.has_missed_write(columns, slot, @id))
      }
    }
}

spec fn Cursor.can_see_writes(self, columns: [Column]) -> Bool {
  @column < columns.size and columns[@column].writes.latest - @since <= 60_000
}

// Of the columns that it watches, these are the ones in which a slot was written since the last
// run, other than by an edit that named it. It no longer matters once the reader has overslept.
pub spec fn Tracker.has_missed_just(
  self,
  written: SpecSet<Size>,
  columns: [Column],
  slot: u32,
) -> Bool {
  @is_too_old(columns) or every group in @watched {
    every cursor in group {
      cursor.has_missed_write(columns, slot, @id) == written.has(cursor.column)
    }
  }
}

// Stamps only move on to another tick when a reader runs.
pub spec fn Tracker.has_slept_at_most(self, runs: Int, columns: [Column]) -> Bool {
  (every cursor in @membership {
    cursor.column < columns.size
      and columns[cursor.column].membership.next_tick() <= cursor.since + 1 + runs
  })
    and every group in @watched {
      every cursor in group {
        cursor.column < columns.size
          and columns[cursor.column].writes.next_tick() <= cursor.since + 1 + runs
      }
    }
}

// Whether stamps that it follows have ticked more than 60,000 times since the last run.
pub spec fn Tracker.is_too_old(self, columns: [Column]) -> Bool {
  (any cursor in @membership {
    cursor.column < columns.size
      and columns[cursor.column].membership.latest - cursor.since > 60_000
  })
    or any group in @watched {
      any cursor in group {
        cursor.column < columns.size
          and columns[cursor.column].writes.latest - cursor.since > 60_000
      }
    }
}

pub spec fn Tracker.has_just_run(self, columns: [Column], entities: Entities) -> Bool {
  @progress is :following and @is_up_to_date(columns) and every entity: Entity {
    @matched_last(entities, entity) == @wants(columns, entities, entity)
  }
}

// This is `before`, with the same cursors and the same entities from its last run.
pub spec fn Tracker.has_slept(
  self,
  before: Tracker,
  entities: Entities,
  later_entities: Entities,
) -> Bool {
  @only_learned(before) and every entity: Entity {
    @matched_last(later_entities, entity) == before.matched_last(entities, entity)
  }
}

// Each cursor is at its stamps' latest tick, and that's over.
spec fn Tracker.is_up_to_date(self, columns: [Column]) -> Bool {
  (every cursor in @membership { cursor.is_at_end_of_membership(columns) })
    and every group in @watched {
      every cursor in group { cursor.is_at_end_of_writes(columns) }
    }
}

spec fn Cursor.is_at_end_of_membership(self, columns: [Column]) -> Bool {
  @column < columns.size
    and columns[@column].membership.is_sealed
    and @since == columns[@column].membership.latest
}

spec fn Cursor.is_at_end_of_writes(self, columns: [Column]) -> Bool {
  @column < columns.size
    and columns[@column].writes.is_sealed
    and @since == columns[@column].writes.latest
}

// The report that a reader is due

// This is `before`, after a run that gave what it should, and left the rest owed.
pub spec fn Tracker.gave(
  self,
  report: Report,
  limit: Int,
  before: Tracker,
  columns: [Column],
  entities: Entities,
) -> Bool {
  match report {
    :changes(changes) => not before.needs_rescan(columns)
      and changes.is_in_order()
      and changes.fills(limit, @backlog.size())
      and (any stopped: List<Entity> {
        @backlog.served_in_order(changes, before.backlog, stopped) and every entity: Entity {
          stopped.has(entity) == before.news_of(entity, columns, entities).removed
        }
      })
      and every entity: Entity {
        due = before.backlog.owes(entity).joined(before.news_of(entity, columns, entities))
        due.is_split(Listing.of(changes, entity), @backlog.owes(entity))
      }
    :rescan(rescan) => before.needs_rescan(columns)
      and @backlog.size() == 0
      and has_no_repeats(rescan.removed)
      and is_in_slot_order(rescan.matching)
      and every entity: Entity {
        wants = before.wants(columns, entities, entity)
        rescan.removed.has(entity) == (before.holds(entities, entity) and not wants)
          and rescan.matching.has(entity) == wants
      }
  }
}

spec fn Tracker.needs_rescan(self, columns: [Column]) -> Bool {
  @progress is :rescan_requested or (@progress is :following and @is_too_old(columns))
}

// What a run should find

spec fn Tracker.should_find(self, report: Report, columns: [Column], entities: Entities) -> Bool {
  match report {
    :changes(changes) => not @needs_rescan(columns)
      and changes.is_in_order()
      and every entity: Entity { @is_right_about(changes, entity, columns, entities) }
    :rescan(rescan) => @needs_rescan(columns)
      and has_no_repeats(rescan.removed)
      and is_in_slot_order(rescan.matching)
      and every entity: Entity { @is_right_to_rescan(rescan, entity, columns, entities) }
  }
}

spec fn Tracker.is_right_about(
  self,
  changes: Changes,
  entity: Entity,
  columns: [Column],
  entities: Entities,
) -> Bool {
  Listing.of(changes, entity) == @news_of(entity, columns, entities)
}

spec fn Tracker.news_of(self, entity: Entity, columns: [Column], entities: Entities) -> Listing {
  has_kept = @has_kept(columns, entities, entity)
  Listing {
    removed: @matched_last(entities, entity) and not has_kept,
    added: @wants(columns, entities, entity) and not has_kept,
    changed: has_kept and @is_written_at(columns, entity.slot),
  }
}

spec fn Tracker.is_right_to_rescan(
  self,
  rescan: Rescan,
  entity: Entity,
  columns: [Column],
  entities: Entities,
) -> Bool {
  wants = @wants(columns, entities, entity)
  rescan.removed.has(entity) == (@matched_last(entities, entity) and not wants)
    and rescan.matching.has(entity) == wants
}

// The blocks that a run may look inside

spec fn Tracker.may_look_in(self, block: Int, columns: [Column]) -> Bool {
  @progress is not :following or @is_too_old(columns) or @is_touched(block, columns)
}

// Whether stamps that it follows were touched anywhere in a block since the last run.
spec fn Tracker.is_touched(self, block: Int, columns: [Column]) -> Bool {
  (any cursor in @membership {
    cursor.column < columns.size
      and columns[cursor.column].membership.tick_of_block(block) > cursor.since
  })
    or any group in @watched {
      any cursor in group {
        cursor.column < columns.size
          and columns[cursor.column].writes.tick_of_block(block) > cursor.since
      }
    }
}

// What holds between any two calls on a world

pub spec fn Tracker.is_valid(self, columns: [Column], entities: Entities) -> Bool {
  @has_cursors_in(columns)
    and has_no_repeats(@despawned)
    and (every entity in @despawned {
      entities.has_reached(entity) and not entities.is_alive(entity)
    })
    and (@progress is not :never_ran or @despawned.is_empty())
    and every slot: u32 { @is_valid_at(columns, entities, slot) }
}

// What's owed as added or changed matched at the last run, and what's only owed as removed didn't.
// The reader holds at most one entity for each slot.
pub spec fn Tracker.owes_consistently(self, entities: Entities) -> Bool {
  (every entity: Entity {
    owed = @backlog.owes(entity)
    if @matched_last(entities, entity) {
      owed.added or not owed.removed
    } else {
      not owed.added and not owed.changed
    }
  })
    and every one: Entity {
      every other: Entity {
        if @holds(entities, one) and @holds(entities, other) {
          one == other or one.slot != other.slot
        }
      }
    }
}

// Wherever the stamps show no coming or going, what matched at the last run still does.
spec fn Tracker.is_valid_at(self, columns: [Column], entities: Entities, slot: u32) -> Bool {
  is_known = @known.contains(slot)
  matches = @query.matches(columns, slot)
  (entities.is_in_use(slot) or not (is_known or matches)) and match @progress {
    :never_ran => not is_known
    :following => @came_or_went_at(columns, slot) or is_known == matches
    :rescan_requested => true
  }
}

// Each cursor is at a tick that's over, so any later touch shows.
spec fn Tracker.has_cursors_in(self, columns: [Column]) -> Bool {
  (every cursor in @membership {
    cursor.column < columns.size and cursor.since < columns[cursor.column].membership.next_tick()
  })
    and every group in @watched {
      every cursor in group {
        cursor.column < columns.size and cursor.since < columns[cursor.column].writes.next_tick()
      }
    }
}

// What a world's calls do to a tracker

pub spec fn Tracker.is_new(self) -> Bool {
  @progress is :never_ran
    and @backlog.size() == 0
    and @despawned.is_empty()
    and (every slot: u32 { not @known.contains(slot) })
    and (every cursor in @membership { cursor.since == 0 })
    and every group in @watched {
      every cursor in group { cursor.since == 0 }
    }
}

pub spec fn Tracker.noted_despawn(self, before: Tracker, entity: Entity) -> Bool {
  @only_learned(before)
    and @despawned
      == (if before.known.contains(entity.slot) {
        before.despawned + [entity]
      } else {
        before.despawned
      })
    and every slot: u32 {
      @known.contains(slot) == (slot != entity.slot and before.known.contains(slot))
    }
}

pub spec fn Tracker.noted_request(self, before: Tracker) -> Bool {
  identical(self, Tracker { ..before, progress: :rescan_requested })
}

// Lemmas for the world's proofs

// A slot's match can only change if a component comes or goes, and a tracker is shown that.
proof fn sees_membership(tracker: Tracker, before: [Column], after: [Column], slot: u32) {
  require tracker.has_cursors_in(before) and stamped_membership(before, after)
  claim tracker.came_or_went_at(after, slot)
    == (tracker.came_or_went_at(before, slot) or any cursor in tracker.membership {
      after[cursor.column].has(slot) != before[cursor.column].has(slot)
    })

  claim tracker.came_or_went_at(after, slot)
    or tracker.query.matches(after, slot) == tracker.query.matches(before, slot)
}

pub proof fn stays_valid(
  tracker: Tracker,
  columns: [Column],
  entities: Entities,
  later_columns: [Column],
  later_entities: Entities,
) {
  require tracker.is_valid(columns, entities) and stamped_membership(columns, later_columns)
  require are_empty_where_vacant(later_columns, later_entities)
    and later_entities.only_spawned(entities)
  claim tracker.is_valid(later_columns, later_entities)

  prove every slot: u32 { tracker.is_valid_at(later_columns, later_entities, slot) } by {
    sees_membership(tracker, columns, later_columns, slot)
  }
}

pub proof fn survives_despawn(
  tracker: Tracker,
  columns: [Column],
  entities: Entities,
  later: Tracker,
  later_columns: [Column],
  later_entities: Entities,
  gone: Entity,
) {
  require tracker.is_valid(columns, entities) and stamped_membership(columns, later_columns)
  require are_empty_where_vacant(later_columns, later_entities)
    and later_entities.only_despawned(entities, gone)
  require later.noted_despawn(tracker, gone)
  claim later.is_valid(later_columns, later_entities)

  prove every slot: u32 { later.is_valid_at(later_columns, later_entities, slot) } by {
    sees_membership(tracker, columns, later_columns, slot)
  }
}

pub proof fn keeps_what_matches(
  tracker: Tracker,
  columns: [Column],
  entities: Entities,
  later: Tracker,
  later_columns: [Column],
  later_entities: Entities,
  entity: Entity,
) {
  require tracker.is_valid(columns, entities) and later.is_valid(later_columns, later_entities)
  require tracker.progress is :following and later.has_slept(tracker, entities, later_entities)
  require stamped_membership(columns, later_columns) and later_entities.revived_none(entities)
  claim later.has_kept(later_columns, later_entities, entity)
    == (tracker.has_kept(columns, entities, entity)
      and later.wants(later_columns, later_entities, entity))
}

pub proof fn starts_afresh(
  tracker: Tracker,
  columns: [Column],
  entities: Entities,
  entity: Entity,
) {
  require tracker.is_valid(columns, entities) and tracker.has_just_run(columns, entities)
  claim tracker.has_kept(columns, entities, entity) == tracker.wants(columns, entities, entity)
  claim tracker.has_missed_just(SpecSet<Size>(), columns, entity.slot)
  claim tracker.has_slept_at_most(0, columns)
}

// A slot was written in one column, or in none.
pub proof fn misses_all_but_its_own(
  tracker: Tracker,
  written: SpecSet<Size>,
  before: [Column],
  after: [Column],
  slot: u32,
  column: Size?,
  is_author: Bool,
) {
  require tracker.has_cursors_in(before) and tracker.has_missed_just(written, before, slot)
  require after.size >= before.size and every at in 0..before.size {
    after[at].is_no_earlier_than(before[at])
      and is_stamped_if(column == at, before[at].writes, after[at].writes, slot)
      and after[at].own_edits.has(slot, tracker.id)
        == if column == at {
          is_author and tracker.should_own(before, at, slot)
        } else {
          before[at].own_edits.has(slot, tracker.id)
        }
  }

  claim if column is some(at) and not is_author {
    tracker.has_missed_just(written.with_key(at), after, slot)
  } else {
    tracker.has_missed_just(written, after, slot)
  }
}

pub proof fn sees_what_is_written(
  tracker: Tracker,
  written: SpecSet<Size>,
  columns: [Column],
  slot: u32,
) {
  require tracker.has_missed_just(written, columns, slot)
  require not tracker.is_too_old(columns)
  claim tracker.is_written_at(columns, slot) == tracker.query.is_met_by(written)
}

// Partway through a run

proof fn finds_what_fits(tracker: Tracker, found: Report, columns: [Column], entities: Entities) {
  require tracker.owes_consistently(entities) and tracker.should_find(found, columns, entities)
  claim tracker.backlog.can_take(found)

  if found is :changes(changes) { living_updates_fit(tracker.backlog, changes, entities) }
}

// Only what it knows of the entities has changed, and not its query or its cursors.
spec fn Tracker.only_learned(self, before: Tracker) -> Bool {
  identical(self, Tracker { ..before, known: @known, despawned: @despawned })
}

// A run has dealt with the blocks before this one, and with no others.
spec fn Tracker.has_followed(
  self,
  start: Tracker,
  changes: Changes,
  columns: [Column],
  entities: Entities,
  block: Int,
) -> Bool {
  @only_learned(start)
    and @despawned.is_empty()
    and changes.is_in_order_below(block * 64)
    and has_no_repeats(changes.removed)
    and (every slot: u32 {
      @known.contains(slot)
        == if slot / 64 < block {
          start.query.matches(columns, slot)
        } else {
          start.known.contains(slot)
        }
    })
    and every entity: Entity {
      if entity.slot / 64 < block {
        start.is_right_about(changes, entity, columns, entities)
      } else {
        changes.removed.has(entity) == start.despawned.has(entity)
          and not changes.added.has(entity)
          and not changes.changed.has(entity)
      }
    }
}
