// What a reader's runs have found, and their limits haven't yet let it be given. It holds no ticks,
// so nothing in it expires, and it allocates nothing until a run leaves something owed.
import ./entities { Entity }
import ./line { Entry, Kind, Line }
import ./tracker { Changes }

// The most entries that a report may have.
pub type Limit = Int where it >= 0

// No report could have this many.
pub const no_limit = Int.max_value()

// A reader is given no entity while a removal is owed, so it never holds two that share a slot.
// That's why the removals, like the updates, need only one entry for each slot.
pub type Backlog {
  removals: Line,
  updates: Line,  // Added and changed.
}

pub fn Backlog.new() -> Backlog { Backlog { removals: Line.new(), updates: Line.new() } }

pub fn Backlog.size(self) -> Int { @removals.size + @updates.size }

// Adds what a run found to what's owed, and takes out as much as the limit allows.
pub fn Backlog.pass(edit self, take found: Changes, limit: Limit) -> Changes {
  if @size() == 0 and found.removed.size + found.added.size + found.changed.size <= limit {
    return found
  }

  @join_removals(found.removed)
  @join_updates(found.added, found.changed)
  @give(limit)
}

// Drops all that's owed, for a rescan. `stopped` matched at the last run and don't now. Returns the
// entities that the reader still holds, and that don't match now.
pub fn Backlog.settle(
  edit self,
  take stopped: List<Entity>,
  is_matching: fn(Entity) -> Bool,
) -> List<Entity> {
  if @size() == 0 { return stopped }

  @join_removals(stopped)
  removed = @give(@removals.size).removed
  self = Backlog.new()
  removed.filter(entity => not is_matching(entity))
}

fn Backlog.join_removals(edit self, stopped: [Entity]) {
  // The reader has yet to be given an entity that's owed as added, so it has nothing to remove.
  held = stopped.filter(entity => @updates.kind_of(entity) != :added)
  push_by_slot(edit @removals, entries_of(held, :removed))
  for entity in stopped { @updates.cancel(entity) }
}

fn Backlog.join_updates(edit self, added: [Entity], changed: [Entity]) {
  newly_changed = changed.filter(entity => @updates.kind_of(entity) is none)
  push_by_slot(edit @updates, entries_of(added, :added) + entries_of(newly_changed, :changed))
}

fn Backlog.give(edit self, limit: Limit) -> Changes {
  removals = @removals.pop_front(min(limit, @removals.size))
  var updates = @updates.pop_front(min(limit - removals.size, @updates.size))
  updates.sort_by_int(entry => entry.entity.slot)
  Changes {
    removed: entities_of(removals, :removed),
    added: entities_of(updates, :added),
    changed: entities_of(updates, :changed),
  }
}

fn push_by_slot(edit line: Line, take entries: List<Entry>) {
  entries.sort_by_int(entry => entry.entity.slot)
  for entry in entries { line.push(entry) }
}

fn entries_of(entities: [Entity], kind: Kind) -> List<Entry> {
  entities.map(entity => Entry { entity, kind })
}

fn entities_of(entries: [Entry], kind: Kind) -> List<Entity> {
  entries.filter(entry => entry.kind == kind).map(entry => entry.entity)
}
