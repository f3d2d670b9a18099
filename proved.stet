// The laws that README.md cites, most of them about whole histories of calls. proofs/game.stet
// plays those calls, and proofs/witness.stet keeps their history. This file is only here for its
// proofs, and the package's users can't import it.
import ./core/entities { Entities, Entity }
import ./core/report { Limit, Listing }
import ./core/stamps { Stamps }
import ./proofs/game { Game, GameEvent }
import ./proofs/witness { Witness }
import ./ticks { Condition, History, LimitedReport, Reader, Table, TableId, Unregistered, World }

// What a reader is told, after any calls on a world

// A reader is registered with any query in any world, any calls follow, and then it runs. Those
// calls may include its own earlier runs, so this covers every report that it's ever given.
pub fn register_then_read(
  edit game: Game,
  conditions: [Condition],
  events: [GameEvent],
  limit: Limit?,
  entity: Entity,
) -> ProofOnly<Bool> {
  // The report and what's left owed say just what the calls did to the entity, as history.stet
  // spells out. If the run says that nothing is owed, as one with no limit does, nothing is.
  claim succeeds and result

  var witness = Witness.register(edit game, conditions, entity)
  for event in events {
    // After every call, the reader's tracker and the stamps still hold its history.
    invariant witness.is_recalled_by(game.world)

    if event != :unregister(witness.reader) { witness.play(edit game, event) }
  }

  spec history = witness.history
  spec matches = game.world.matches(conditions, entity)
  _given = witness.run(edit game, limit)
  spec left = game.world.owes(witness.reader, entity)
  proof_only(
    history.is_told_by(_given.report, conditions, entity, matches, left)
      and (_given.owed > 0 or left == Listing {})
  )
}

// A reader is registered with any query, and any calls follow, except that every edit of one entity
// names it as author. Returns whether any of its runs gave it that entity as changed.
pub fn hears_own_edits(
  edit game: Game,
  conditions: [Condition],
  events: [GameEvent],
  entity: Entity,
) -> Bool {
  claim succeeds and not result

  var witness = Witness.register(edit game, conditions, entity)
  reader = witness.reader
  for event in events {
    // The world holds the reader's history, and that never has a write or owes a change.
    invariant witness.is_recalled_by(game.world) and not witness.history.owed.changed
    invariant every column: Size { not witness.history.written.has(column) }

    if event == :unregister(reader) or is_edit_by_another(event, entity, reader) { continue }
    if event is :read(runner, limit) and runner == reader {
      report = witness.run(edit game, limit).report
      if report is :changes(changes) and changes.changed.has(entity) { return true }
    } else {
      witness.play(edit game, event)
    }
  }

  false
}

fn is_edit_by_another(event: GameEvent, entity: Entity, reader: Reader) -> Bool {
  match event {
    :set(_, edited, _) | :change(_, edited, _) | :remove(_, edited) => edited == entity
    :set_as(author, _, edited, _) | :change_as(author, _, edited, _) =>
      edited == entity and author != reader
    else => false
  }
}

// A renderer draws one table's components, and redraws only what it's told to, and what it has on
// screen and edits as author. Its query may also ask that any others be present or absent. Returns
// what's on its screen for one entity, after any calls and then a last run, and how many entries
// it's still owed.
pub fn draw_from_reports(
  edit game: Game,
  at: Size,
  conditions: [Condition],
  events: [GameEvent],
  last_limit: Limit?,
  entity: Entity,
) -> (Int?, Int) {
  proved require at < game.tables.size and watches_only(conditions, game.tables[at].id)

  // Whenever nothing is owed, the screen is up to date, and has no ghosts.
  claim succeeds and at < game.tables.size
  claim if succeeds and (last_limit is none or result.1 == 0) {
    at < game.tables.size
      and result.0
        == if game.world.matches(conditions, entity) {
          game.tables[at].value_of(entity)
        } else {
          none
        }
  }

  var witness = Witness.register(edit game, conditions, entity), drawn: Int? = none
  reader = witness.reader
  for event in events {
    // The world holds the reader's history, and the screen is only behind where that says so.
    invariant witness.is_recalled_by(game.world)
    invariant is_drawn(drawn, witness.history, game.tables[at], entity)

    if event == :unregister(reader) { continue }
    if event is :read(runner, limit) and runner == reader {
      _ = redraw(edit drawn, edit witness, edit game, at, limit)
      continue
    }

    witness.play(edit game, event)
    if event is :set_as(author, edited_at, edited, _) | :change_as(author, edited_at, edited, _)
        and author == reader
        and edited == entity
        and game.tables[edited_at].id == game.tables[at].id
        and drawn is not none
        and game.tables[at].has(game.world, entity) {
      drawn = game.tables[at].get(game.world, entity)
    }
  }

  owed = redraw(edit drawn, edit witness, edit game, at, last_limit)
  (drawn, owed)
}

// Runs the renderer once, and returns how many entries it's still owed.
fn redraw(
  edit drawn: Int?,
  edit witness: Witness,
  edit game: Game,
  at: Size,
  limit: Limit?,
) -> Int {
  proved require witness.is_recalled_by(game.world)

  entity = witness.entity
  LimitedReport { report, owed } = witness.run(edit game, limit)
  (erases, draws) = match report {
    :changes(changes) =>
      (changes.removed.has(entity), changes.added.has(entity) or changes.changed.has(entity))
    :rescan(rescan) => (rescan.removed.has(entity), rescan.matching.has(entity))
  }

  if erases { drawn = none }
  if draws { drawn = game.tables[at].get(game.world, entity) }
  owed
}

spec fn watches_only(conditions: [Condition], id: TableId) -> Bool {
  conditions.has(:changed(id)) and every condition in conditions {
    condition is :present(_) | :absent(_) or condition == :changed(id)
  }
}

spec fn is_drawn(drawn: Int?, history: History, table: Table<Int>, entity: Entity) -> Bool {
  history.is_held() == (drawn is not none)
    and (history.matched_then or not history.matched_throughout)
    and (not history.matched_throughout
      or history.owed.added
      or history.owed.changed
      or history.has_written(table.id)
      or drawn == table.value_of(entity))
}

// What an edit in place does with its closure

// Swaps a component for another by `change`, and returns what the closure was given.
pub fn swap_by_change(
  edit world: World,
  edit table: Table<Int>,
  entity: Entity,
  next: Int,
) -> Int? {
  // The closure is given that entity's own component, and what it leaves there is kept.
  claim if (old world).has(table.id, entity) {
    result is not none and result == (old table).value_of(entity) and table.value_of(entity) == next
  } else {
    result is none
  }

  var given: Int? = none
  table.change(edit world, entity, (edit component) => given = replace(edit component, next))
  given
}

// The same by `change_as`, which only fails for an author that isn't registered.
pub fn swap_by_change_as(
  edit world: World,
  edit table: Table<Int>,
  author: Reader,
  entity: Entity,
  next: Int,
) -> Int? {
  claim if (old world).is_registered(author) { succeeds } else { fails Unregistered }
  claim if succeeds {
    if (old world).has(table.id, entity) {
      result is not none
        and result == (old table).value_of(entity)
        and table.value_of(entity) == next
    } else {
      result is none
    }
  }

  var given: Int? = none
  table.change_as(
    edit world,
    author,
    entity,
    (edit component) => given = replace(edit component, next),
  )
  given
}

// What two inner parts add to those laws

// All that can happen to a table's stamps: a write, or the run of some reader.
pub type StampEvent = touch(u32) | seal

// A reader runs, and sleeps through any events. Returns whether the stamps then send it to a slot's
// block. The laws above don't say where a run looks, and `Tracker.read` only claims that it goes by
// the blocks' ticks. This adds that those ticks go by the writes, however long the sleep.
pub fn sleep_then_look(edit stamps: Stamps, events: [StampEvent], slot: u32) -> Bool {
  // It visits the slot's block exactly if something in there was touched.
  claim result == events.any(event => event is :touch(other) and other / 64 == slot / 64)

  since = stamps.seal()
  for at, event in events {
    invariant since <= stamps.latest and (stamps.is_sealed or since < stamps.latest)
    invariant (stamps.tick_of_block(slot / 64) > since)
      == events[..at].any(earlier => earlier is :touch(other) and other / 64 == slot / 64)

    match event {
      :touch(other) => stamps.touch(other)
      :seal => _ = stamps.seal()
    }
  }

  (stamps.blocks_touched(slot / 4096, since) >> (slot / 64 % 64)) & 1 == 1
}

pub type LifeEvent = spawn | despawn(Entity)

// An entity is despawned, any events follow, and then another is spawned, perhaps in its slot.
// `World.spawn` and `World.despawn` each speak of one call, and the laws above would allow an
// entity that came back and was reported as added. This adds that one never does, however long it's
// gone.
pub fn despawn_then_spawn(edit entities: Entities, gone: Entity, events: [LifeEvent]) -> Entity {
  require entities.is_alive(gone)
  claim not entities.is_alive(gone)
  claim if succeeds { result != gone }

  _ = entities.despawn(gone)
  for event in events {
    invariant entities.has_reached(gone) and not entities.is_alive(gone)

    match event {
      :spawn => _ = entities.spawn()
      :despawn(other) => _ = entities.despawn(other)
    }
  }

  entities.spawn()
}
