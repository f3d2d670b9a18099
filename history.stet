// What a reader should be told of one entity, going by the calls that were made and not by any
// stamps. proved.stet shows that it's told just that. None of this is compiled.
part of ticks

// What has happened since the reader's last run, and what that left owed.
internal spec data History {
  has_run: Bool = false,
  asked_for_rescan: Bool = false,
  other_runs: Int = 0,
  matched_then: Bool = false,
  matched_throughout: Bool = false,
  // The columns in which the entity was written, by a call that didn't name the reader as author.
  written: SpecSet<Size> = SpecSet<Size>(),
  owed: Listing = Listing {},
}

// `matches` says whether the entity matches the reader's query once the call is done. `left` is
// what the reader's own run left owed, which `is_told_by` pins down. No other call changes that.
internal spec fn History.after(
  self,
  call: Call,
  reader: Reader,
  entity: Entity,
  matches: Bool,
  left: Listing,
) -> History {
  next = History { ..self, matched_throughout: @matched_throughout and matches }
  match call {
    :read(runner) if runner == reader => History {
      has_run: true,
      matched_then: matches,
      matched_throughout: matches,
      owed: left,
    }
    :read(_) => History { ..next, other_runs: @other_runs + 1 }
    :request_rescan(asker) if asker == reader => History { ..next, asked_for_rescan: true }
    :write(id, written, author) if written == entity and author != reader => History {
      ..next,
      written: @written.with_key(id.column),
    }
    else => next
  }
}

internal spec fn History.has_written(self, id: TableId) -> Bool { @written.has(id.column) }

// Whether the reader was given the entity, and hasn't since been told that it's removed.
internal spec fn History.is_held(self) -> Bool { @owed.is_held(@matched_then) }

spec fn History.news(self, conditions: [Condition], matches: Bool) -> Listing {
  Listing {
    removed: @matched_then and not @matched_throughout,
    added: matches and not @matched_throughout,
    changed: @matched_throughout and counts_as_changed(conditions, @written),
  }
}

internal spec fn History.is_told_by(
  self,
  report: Report,
  conditions: [Condition],
  entity: Entity,
  matches: Bool,
  left: Listing,
) -> Bool {
  match report {
    :changes(changes) => not @asked_for_rescan
      and @owed.joined(@news(conditions, matches)).is_split(Listing.of(changes, entity), left)
      and makes_sense(Listing.of(changes, entity), matches, @is_held(), left.is_held(matches))
    :rescan(rescan) => (@asked_for_rescan or (@has_run and @other_runs >= 60_000))
      and rescan.removed.has(entity) == (@is_held() and not matches)
      and rescan.matching.has(entity) == matches
      and left == Listing {}
  }
}

// A routine is never told to add what it holds, to remove or change what it doesn't, or to look at
// an entity that doesn't match now. And it only comes to hold or drop one by being told to.
spec fn makes_sense(told: Listing, matches: Bool, held_before: Bool, held_after: Bool) -> Bool {
  is_kept = held_before and not told.removed
  (not told.removed or held_before)
    and (not told.added or (matches and not is_kept))
    and (not told.changed or (matches and is_kept))
    and held_after == (is_kept or told.added)
}

// The rest is how that's proved. A reader's tracker and the stamps hold its history between them.
internal spec fn World.recalls(
  self,
  history: History,
  reader: Reader,
  conditions: [Condition],
  entity: Entity,
) -> Bool {
  opaque

  @trackers.get(reader) is some(tracker)
    and asks_for(tracker.query, conditions)
    and (tracker.progress is :rescan_requested) == history.asked_for_rescan
    and (history.asked_for_rescan or (tracker.progress is :following) == history.has_run)
    and tracker.matched_last(@entities, entity) == history.matched_then
    and tracker.backlog.owes(entity) == history.owed
    and (history.asked_for_rescan
      or tracker.has_kept(@columns, @entities, entity) == history.matched_throughout)
    and if tracker.progress is :following {
      tracker.has_slept_at_most(history.other_runs, @columns)
        and (not history.matched_throughout
          or tracker.has_missed_just(history.written, @columns, entity.slot))
    } else {
      true
    }
}

// As `follows`, and also says what became of a reader that ran or asked for a rescan.
internal spec fn World.results_from(self, before: World, call: Call) -> Bool {
  @follows(before, call) and match call {
    :read(reader) if before.trackers.get(reader) is some(earlier) => {
      @trackers.get(reader) is some(tracker)
        and tracker.query == earlier.query
        and tracker.has_just_run(@columns, @entities)
    }
    :request_rescan(reader) if before.trackers.get(reader) is some(earlier) => {
      identical(@entities, before.entities)
        and @trackers.get(reader) is some(tracker)
        and tracker.noted_request(earlier)
    }
    else => true
  }
}

internal proof fn history_is_kept(
  before: World,
  after: World,
  call: Call,
  history: History,
  reader: Reader,
  conditions: [Condition],
  entity: Entity,
) {
  require before.recalls(history, reader, conditions, entity) and after.results_from(before, call)
  require not (call is :unregister(gone) and gone == reader)
  claim after.recalls(
    history.after(
      call,
      reader,
      entity,
      after.matches(conditions, entity),
      after.owes(reader, entity),
    ),
    reader,
    conditions,
    entity,
  )

  (earlier, tracker) = (before.trackers[reader], after.trackers[reader])
  matches_as_asked(after, tracker.query, conditions)
  if call is :read(runner) and runner == reader {
    starts_afresh(tracker, after.columns, after.entities, entity)
  }

  if not call.names(reader) and earlier.progress is :following {
    keeps_what_matches(
      earlier, before.columns, before.entities, tracker, after.columns, after.entities, entity,
    )
    if history.matched_throughout and after.matches(conditions, entity) {
      writes_are_kept(before, after, call, history.written, reader, entity)
    }
  }
}

proof fn writes_are_kept(
  before: World,
  after: World,
  call: Call,
  written: SpecSet<Size>,
  reader: Reader,
  entity: Entity,
) {
  require before.trackers.get(reader) is some(tracker)
    and tracker.has_missed_just(written, before.columns, entity.slot)
  require after.stamped_writes(before, call) and stamped_membership(before.columns, after.columns)
  require before.is_alive(entity) and after.is_alive(entity)
  claim before.trackers[reader].has_missed_just(
    if call is :write(id, edited, author) and edited == entity and author != reader {
      written.with_key(id.column)
    } else {
      written
    },
    after.columns,
    entity.slot,
  )

  column = if call is :write(id, edited, _) and edited == entity { some(id.column) } else { none }
  misses_all_but_its_own(
    before.trackers[reader],
    written,
    before.columns,
    after.columns,
    entity.slot,
    column,
    call.is_by(reader),
  )
}

internal proof fn history_is_told(
  world: World,
  after: World,
  report: Report,
  limit: Int,
  history: History,
  reader: Reader,
  conditions: [Condition],
  entity: Entity,
) {
  require world.recalls(history, reader, conditions, entity)
    and after.gave(report, reader, limit, world)
  claim history.is_told_by(
    report,
    conditions,
    entity,
    world.matches(conditions, entity),
    after.owes(reader, entity),
  )

  unfold world.recalls(history, reader, conditions, entity)
  tracker = world.trackers[reader]
  matches_as_asked(world, tracker.query, conditions)
  changes_as_asked(tracker.query, conditions, history.written)
  if tracker.progress is :following and history.matched_throughout and report is :changes(_) {
    sees_what_is_written(tracker, history.written, world.columns, entity.slot)
  }
}
