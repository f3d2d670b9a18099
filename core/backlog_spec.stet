// The words that a backlog's claims are written in. None of this is compiled.
part of backlog

// What's owed, and what's given

pub spec fn Backlog.owes(self, entity: Entity) -> Listing {
  listing_in_lines(@removals.entries, @updates.entries, entity)
}

spec fn listing_in_lines(removals: [Entry], updates: [Entry], entity: Entity) -> Listing {
  Listing {
    removed: removals.has(Entry { entity, kind: :removed }),
    added: updates.has(Entry { entity, kind: :added }),
    changed: updates.has(Entry { entity, kind: :changed }),
  }
}

// This is `before`, once it has taken what a run found and given that run its report.
pub spec fn Backlog.made_report(
  self,
  report: Report,
  limit: Int,
  before: Backlog,
  found: Report,
) -> Bool {
  match found {
    :changes(changes) =>
      report is :changes(given) and @joined_and_served(given, limit, before, changes)
    :rescan(rescan) => report is :rescan(given) and @emptied_into_rescan(given, before, rescan)
  }
}

spec fn Backlog.joined_and_served(
  self,
  given: Changes,
  limit: Int,
  before: Backlog,
  found: Changes,
) -> Bool {
  given.is_in_order()
    and given.fills(limit, @size())
    and @served_in_order(given, before, found.removed)
    and every entity: Entity {
      due = before.owes(entity).joined(Listing.of(found, entity))
      due.is_split(Listing.of(given, entity), @owes(entity))
    }
}

spec fn Backlog.emptied_into_rescan(self, given: Rescan, before: Backlog, found: Rescan) -> Bool {
  @size() == 0
    and has_no_repeats(given.removed)
    and given.matching == found.matching
    and every entity: Entity {
      is_held = before.owes(entity).is_held(found.removed.has(entity))
      given.removed.has(entity) == (is_held and not found.matching.has(entity))
    }
}

// Whose turn it is

// No entry was passed over for a later one, and those that are left wait in the right order.
pub spec fn Backlog.served_in_order(
  self,
  given: Changes,
  before: Backlog,
  stopped: [Entity],
) -> Bool {
  @put_removals_first(given)
    and took_turns(given.removed, @removals.entries, before.removals.entries, [])
    and took_turns(given.added, @updates.entries, before.updates.entries, stopped)
    and took_turns(given.changed, @updates.entries, before.updates.entries, stopped)
}

spec fn Backlog.put_removals_first(self, given: Changes) -> Bool {
  @removals.entries.is_empty() or (given.added.is_empty() and given.changed.is_empty())
}

// An entity keeps its place in line unless it has stopped matching. Any other goes behind, by slot.
spec fn turn_of(entity: Entity, line: [Entry], stopped: [Entity]) -> Int {
  if line.find_where(entry => entry.entity == entity) is some(place) and not stopped.has(entity) {
    place
  } else {
    line.size + entity.slot
  }
}

spec fn is_in_turn(entries: [Entry], line: [Entry], stopped: [Entity]) -> Bool {
  every j in 0..entries.size {
    every i in 0..j {
      turn_of(entries[i].entity, line, stopped) < turn_of(entries[j].entity, line, stopped)
    }
  }
}

spec fn took_turns(given: [Entity], left: [Entry], line: [Entry], stopped: [Entity]) -> Bool {
  opaque

  is_in_turn(left, line, stopped) and every entity in given {
    every entry in left {
      turn_of(entity, line, stopped) < turn_of(entry.entity, line, stopped)
    }
  }
}

spec fn Backlog.served_from_front(self, given: Changes, before: Backlog) -> Bool {
  @put_removals_first(given)
    and came_from_front(given.removed, @removals.entries, before.removals.entries)
    and came_from_front(given.added, @updates.entries, before.updates.entries)
    and came_from_front(given.changed, @updates.entries, before.updates.entries)
}

spec fn came_from_front(given: [Entity], left: [Entry], line: [Entry]) -> Bool {
  count = line.size - left.size
  count >= 0 and left == line[count..] and every entity in given {
    any entry in line[..count] { entry.entity == entity }
  }
}

// `kept` is a line without the entities that stopped matching, and `joined` has new ones behind
// those.
proof fn stays_in_turn(line: [Entry], stopped: [Entity], kept: [Entry], joined: [Entry]) {
  require is_in_turn(kept, line, []) and is_in_turn(joined, kept, [])
  require every entry: Entry {
    kept.has(entry) == (line.has(entry) and not stopped.has(entry.entity))
  }

  claim is_in_turn(joined, line, stopped)

  prove every entry in joined {
    place = turn_of(entry.entity, kept, [])
    turn = turn_of(entry.entity, line, stopped)
    if 0 <= place < kept.size {
      turn == turn_of(kept[place].entity, line, []) and turn < line.size
    } else {
      place == kept.size + entry.entity.slot and turn == line.size + entry.entity.slot
    }
  }
}

proof fn front_goes_first(
  given: [Entity],
  left: [Entry],
  joined: [Entry],
  line: [Entry],
  stopped: [Entity],
) {
  require is_in_turn(joined, line, stopped) and came_from_front(given, left, joined)
  claim took_turns(given, left, line, stopped)
}

proof fn serves_in_order(
  before: Backlog,
  stopped: [Entity],
  joined: Backlog,
  given: Changes,
  after: Backlog,
) {
  require is_in_turn(joined.removals.entries, before.removals.entries, [])
  require is_in_turn(joined.updates.entries, before.updates.entries, stopped)
  require after.served_from_front(given, joined)
  claim after.served_in_order(given, before, stopped)

  // Each list of the report came from the front of a line that was in turn.
  prove after.served_in_order(given, before, stopped) by {
    (removals, updates) = (joined.removals.entries, joined.updates.entries)
    front_goes_first(given.removed, after.removals.entries, removals, before.removals.entries, [])
    front_goes_first(given.added, after.updates.entries, updates, before.updates.entries, stopped)
    front_goes_first(given.changed, after.updates.entries, updates, before.updates.entries, stopped)
  }
}

// What keeps two entries for one slot out of a line

pub spec fn Backlog.can_take(self, found: Report) -> Bool {
  match found {
    :changes(changes) =>
      changes.is_in_order() and @can_remove(changes.removed) and @can_update(changes)
    :rescan(rescan) => @can_remove(rescan.removed)
      and every entity in rescan.removed { not rescan.matching.has(entity) }
  }
}

spec fn Backlog.can_remove(self, stopped: [Entity]) -> Bool {
  has_no_repeats(stopped)
    and (every entity in stopped { @owes(entity).added or not @owes(entity).removed })
    and every one: Entity {
      every other: Entity {
        if @owes(one).is_held(stopped.has(one)) and @owes(other).is_held(stopped.has(other)) {
          one == other or one.slot != other.slot
        }
      }
    }
}

spec fn Backlog.can_update(self, found: Changes) -> Bool {
  fit_behind(@updates.entries, found.removed, found.added, found.changed)
}

spec fn fit_behind(line: [Entry], stopped: [Entity], added: [Entity], changed: [Entity]) -> Bool {
  (every one in added {
    every other in changed { one.slot != other.slot }
  })
    and every entry in line {
      stopped.has(entry.entity)
        or ((every entity in added { entity.slot != entry.entity.slot })
          and every entity in changed {
            entity == entry.entity or entity.slot != entry.entity.slot
          })
    }
}

// Two entities that are both alive can't share a slot.
pub proof fn living_updates_fit(backlog: Backlog, found: Changes, entities: Entities) {
  require every entity: Entity {
    (owed, news) = (backlog.owes(entity), Listing.of(found, entity))
    stays = (owed.added or owed.changed) and not news.removed
    (entities.is_alive(entity) or not (stays or news.added or news.changed))
      and not (news.added and (stays or news.changed))
  }

  claim backlog.can_update(found)

  prove every entity in found.added { entities.is_alive(entity) }
  prove every entity in found.changed { entities.is_alive(entity) and not found.added.has(entity) }
}

spec fn has_rising_slots(entries: [Entry]) -> Bool {
  every j in 0..entries.size {
    every i in 0..j { entries[i].entity.slot < entries[j].entity.slot }
  }
}
