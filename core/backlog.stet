// What a reader's runs have found, and their limits haven't yet let it be given. It holds no ticks,
// so nothing in it expires, and it allocates nothing until a run leaves something owed.

part backlog_spec

import ./entities { Entities, Entity }
import ./line { Entry, Kind, Line, has_distinct_slots }
import ./query { Query }
import ./report { Changes, Limit, Listing, Report, Rescan, has_no_repeats, is_in_slot_order }
import ./stamps { Stamps }

// A reader is given no entity while a removal is owed, so it never holds two that share a slot.
// That's why the removals, like the updates, need only one entry for each slot.
pub type Backlog {
  removals: Line,
  updates: Line,  // Added and changed.
}
  claim every entry in @removals.entries { entry.kind == :removed }
  claim every entry in @updates.entries { entry.kind != :removed }

pub fn Backlog.new() -> Backlog {
  claim result.size() == 0

  Backlog { removals: Line.new(), updates: Line.new() }
}

pub fn Backlog.size(self) -> Int { @removals.size + @updates.size }

// Turns what a run found into the report that it's given, and keeps the rest as owed.
pub fn Backlog.make_report(edit self, take found: Report, limit: Limit) -> Report {
  proved require @can_take(found)
  claim @made_report(result, limit, old self, found)

  // It looks inside no block, so an owed entry doesn't make a run visit one.
  claim Query.slots_matching never called
  claim Stamps.slots_touched never called

  match take found {
    :changes(changes) => :changes(@join_and_serve(changes, limit))
    :rescan(rescan) => :rescan(@empty_into_rescan(rescan))
  }
}

// Adds what a run found to what's owed, and takes out as much as the limit allows.
fn Backlog.join_and_serve(edit self, take found: Changes, limit: Limit) -> Changes {
  proved require @can_take(:changes(found))
  claim @joined_and_served(result, limit, old self, found)

  if @size() == 0 and found.removed.size + found.added.size + found.changed.size <= limit {
    return found
  }

  @join_removals(found.removed)
  spec kept = @updates.entries
  @join_updates(found.added, found.changed)
  proof stays_in_turn((old @updates).entries, found.removed, kept, @updates.entries)
  spec joined = self
  given = @serve_from_front(limit)
  proof serves_in_order(old self, found.removed, joined, given, self)
  given
}

// Drops all that's owed, for a rescan, which has to remove what the reader holds and doesn't match.
fn Backlog.empty_into_rescan(edit self, take found: Rescan) -> Rescan {
  proved require @can_take(:rescan(found))
  claim @emptied_into_rescan(result, old self, found)

  if @size() == 0 { return found }

  @join_removals(found.removed)
  cancel_all(edit @removals, found.matching)
  removed = entities_of(@removals.pop_front(@removals.size), :removed)
  self = Backlog.new()
  Rescan { ..found, removed }
}

fn Backlog.join_removals(edit self, stopped: [Entity]) {
  proved require @can_remove(stopped)
  claim every entity: Entity {
    @owes(entity) == (old self).owes(entity).joined(Listing { removed: stopped.has(entity) })
  }

  claim every entry: Entry {
    @updates.entries.has(entry)
      == ((old @updates).entries.has(entry) and not stopped.has(entry.entity))
  }

  claim is_in_turn(@removals.entries, (old @removals).entries, [])
  claim is_in_turn(@updates.entries, (old @updates).entries, [])

  // The reader has yet to be given an entity that's owed as added, so it has nothing to remove.
  held = stopped.filter(entity => @updates.kind_of(entity) != :added)
  push_by_slot(edit @removals, entries_of(held, :removed))
  cancel_all(edit @updates, stopped)
}

fn Backlog.join_updates(edit self, added: [Entity], changed: [Entity]) {
  proved require is_in_slot_order(added) and is_in_slot_order(changed)
  proved require fit_behind(@updates.entries, [], added, changed)
  claim identical(@removals, old @removals)
  claim is_in_turn(@updates.entries, (old @updates).entries, [])
  claim every entity: Entity {
    @owes(entity) == (old self).owes(entity)
      .joined(Listing { added: added.has(entity), changed: changed.has(entity) })
  }

  newly_changed = changed.filter(entity => @updates.kind_of(entity) is none)
  push_by_slot(edit @updates, entries_of(added, :added) + entries_of(newly_changed, :changed))
}

// Takes as many entries out of the lines as the limit allows, removals first.
fn Backlog.serve_from_front(edit self, limit: Limit) -> Changes {
  claim result.is_in_order() and result.fills(limit, @size())
  claim every entity: Entity {
    (old self).owes(entity).is_split(Listing.of(result, entity), @owes(entity))
  }

  claim @served_from_front(result, old self)

  removals = @removals.pop_front(min(limit, @removals.size))
  updates = @updates.pop_front(min(limit - removals.size, @updates.size))
  changes_of(removals, updates)
}

fn changes_of(removals: [Entry], take updates: List<Entry>) -> Changes {
  proved require has_distinct_slots(removals) and every entry in removals { entry.kind == :removed }
  proved require has_distinct_slots(updates) and every entry in updates { entry.kind != :removed }
  claim result.is_in_order() and result.removed.size == removals.size
  claim result.added.size + result.changed.size == old updates.size
  claim every entity: Entity {
    Listing.of(result, entity) == listing_in_lines(removals, old updates, entity)
  }

  updates.sort_by_int(entry => entry.entity.slot)
  Changes {
    removed: entities_of(removals, :removed),
    added: entities_of(updates, :added),
    changed: entities_of(updates, :changed),
  }
}

fn cancel_all(edit line: Line, entities: [Entity]) {
  claim is_in_turn(line.entries, (old line).entries, [])
  claim every entry: Entry {
    line.entries.has(entry) == ((old line).entries.has(entry) and not entities.has(entry.entity))
  }

  for entity in entities { line.cancel(entity) }
}

fn push_by_slot(edit line: Line, take entries: List<Entry>) {
  proved require has_distinct_slots(entries)
  proved require every entry in entries {
    every other in line.entries { other.entity.slot != entry.entity.slot }
  }

  claim every entry: Entry {
    line.entries.has(entry) == ((old line).entries.has(entry) or (old entries).has(entry))
  }

  claim is_in_turn(line.entries, (old line).entries, [])

  entries.sort_by_int(entry => entry.entity.slot)
  for at, entry in entries {
    invariant line.entries == (old line).entries + entries[..at]

    line.push(entry)
  }
}

fn entries_of(entities: [Entity], kind: Kind) -> List<Entry> {
  claim every entry: Entry {
    result.has(entry) == (entry.kind == kind and entities.has(entry.entity))
  }

  entities.map(entity => Entry { entity, kind })
}

fn entities_of(entries: [Entry], kind: Kind) -> List<Entity> {
  claim every entity: Entity { result.has(entity) == entries.has(Entry { entity, kind }) }
  claim result.size == entries.count(entry => entry.kind == kind)
  claim if has_distinct_slots(entries) { has_no_repeats(result) }
  claim if has_rising_slots(entries) { is_in_slot_order(result) }

  entries.filter(entry => entry.kind == kind).map(entry => entry.entity)
}
