// All that's kept for one reader: how far it has read, what it has found, and what it's still
// owed. A run changes nothing that another reader's report depends on.

part tracker_spec

import masks
import ./backlog { Backlog, living_updates_fit }
import ./blocks { bit_of, block_of, slots_per_block }
import ./column { Column, are_empty_where_vacant, is_stamped_if, only_sealed, stamped_membership }
import ./entities { Entities, Entity }
import ./own_edits { ReaderId }
import ./query { Query, collect, has_none_in_block }
import ./report {
  Changes, Limit, LimitedReport, Listing, Report, Rescan, has_no_repeats, is_in_slot_order,
}
import ./slot_set { SlotSet }
import ./stamps { Stamps, Tick, blocks_per_region, slots_per_region }

// The last tick of a column that the reader has seen.
type Cursor { column: Size, since: Tick = 0 }

pub type Progress = never_ran | following | rescan_requested

pub type Tracker {
  pub readonly id: ReaderId,
  pub readonly query: Query,
  pub readonly progress: Progress,
  // A cursor in the membership stamps of each column that has to be present or absent.
  membership: List<Cursor>,
  // A cursor in the write stamps of each watched column, grouped as in the query.
  watched: List<List<Cursor>>,
  // The entities that matched at the last run. Each is in `known` while it lives, and is then moved
  // to `despawned`, since its slot may be reused. So a reader's sleep costs no more than that.
  known: SlotSet,
  despawned: List<Entity>,
  pub readonly backlog: Backlog,
}
  claim @membership.map(cursor => cursor.column) == @query.present + @query.absent
  claim @watched.size == @query.watched.size
  claim every at, group in @watched {
    at < @query.watched.size and group.map(cursor => cursor.column) == @query.watched[at]
  }

pub fn Tracker.new(id: ReaderId, take query: Query) -> Tracker {
  claim result.id == id and result.query == query and result.is_new()

  Tracker {
    id,
    progress: :never_ran,
    membership: (query.present + query.absent).map(column => Cursor { column }),
    watched: query.watched.map(group => group.map(column => Cursor { column })),
    known: SlotSet.new(),
    despawned: [],
    backlog: Backlog.new(),
    query,
  }
}

pub fn Tracker.note_despawn(edit self, entity: Entity) {
  claim @noted_despawn(old self, entity)

  if @known.remove(entity.slot) { @despawned.push(entity) }
}

pub fn Tracker.request_rescan(edit self) {
  claim @noted_request(old self)

  @progress = :rescan_requested
}

// Whether the reader should own a slot that it's about to edit as author. A slot has only one
// stamp, so if a write is already waiting to be found there, owning the slot would hide that too.
pub fn Tracker.may_own(self, columns: [Column], column: Size, slot: u32) -> Bool {
  proved require column < columns.size
  claim result == @should_own(columns, column, slot)

  @watched.any(group => group.any(cursor => cursor.column == column)) and @watched.all(group => {
    group.all(cursor => cursor.column != column or @has_seen(columns[column], cursor.since, slot))
  })
}

// The stamps can't tell for a reader that has overslept, but its next run won't go by them.
fn Tracker.has_seen(self, column: Column, since: Tick, slot: u32) -> Bool {
  claim result == (column.writes.remembers(since) and not column.is_news(slot, since, @id))

  column.writes.remembers(since)
    and column.slots_written(block_of(slot), since, @id) & bit_of(slot) == 0
}

pub fn Tracker.read(
  edit self,
  edit columns: [Column],
  entities: Entities,
  limit: Limit,
) -> LimitedReport {
  proved require @is_valid(columns, entities) and @owes_consistently(entities)
  claim @gave(result.report, limit, old self, old columns, entities)
    and result.owed == @backlog.size()
  claim @is_valid(columns, entities) and @owes_consistently(entities)
  claim @has_just_run(columns, entities)
  claim @id == old @id and @query == old @query and only_sealed(old columns, columns)
  claim @query.ticked_no_others(old columns, columns)

  // Apart from a first run or a rescan, it looks only inside blocks that were touched.
  claim before Query.slots_matching(_, _, block) { (old self).may_look_in(block, old columns) }
  claim before Stamps.slots_touched(_, block, _) { (old self).may_look_in(block, old columns) }

  found = @find(edit columns, entities)
  proof finds_what_fits(old self, found, old columns, entities)
  report = @backlog.make_report(found, limit)
  LimitedReport { report, owed: @backlog.size() }
}

// Returns all that has happened since the last run, whatever is still owed from before that.
fn Tracker.find(edit self, edit columns: [Column], entities: Entities) -> Report {
  proved require @is_valid(columns, entities)
  claim (old self).should_find(result, old columns, entities) and identical(@backlog, old @backlog)
  claim @is_valid(columns, entities) and @has_just_run(columns, entities)
  claim @id == old @id and @query == old @query and only_sealed(old columns, columns)
  claim @query.ticked_no_others(old columns, columns)

  claim before Query.slots_matching(_, _, block) { (old self).may_look_in(block, old columns) }
  claim before Stamps.slots_touched(_, block, _) { (old self).may_look_in(block, old columns) }

  report: Report = match @progress {
    :never_ran => :changes(Changes { added: @rescan(columns, entities).matching })
    :following if not @has_overslept(columns) => :changes(@follow(columns, entities))
    :following | :rescan_requested => :rescan(@rescan(columns, entities))
  }

  @catch_up(edit columns)
  report
}

fn Tracker.has_overslept(self, columns: [Column]) -> Bool {
  proved require @has_cursors_in(columns)
  claim result == @is_too_old(columns)

  @membership.any(cursor => not columns[cursor.column].membership.remembers(cursor.since))
    or @watched.any(group => {
      group.any(cursor => not columns[cursor.column].writes.remembers(cursor.since))
    })
}

fn Tracker.catch_up(edit self, edit columns: [Column]) {
  proved require @has_cursors_in(columns)
  claim @is_up_to_date(columns) and only_sealed(old columns, columns)
  claim @query.ticked_no_others(old columns, columns)
  claim identical(self, Tracker {
    ..old self,
    progress: :following,
    membership: @membership,
    watched: @watched,
  })

  @progress = :following
  for at, edit cursor in @membership {
    // Sealing another column leaves the cursors that are done at their ends, here and below.
    invariant every earlier in @membership[..at] { earlier.is_at_end_of_membership(columns) }
    invariant @query.ticked_no_others(old columns, columns)

    cursor.since = columns[cursor.column].seal_membership()
  }

  for at, edit group in @watched {
    for done, edit cursor in group {
      invariant every earlier in @watched[..at] {
        every other in earlier { other.is_at_end_of_writes(columns) }
      }

      invariant every earlier in group[..done] { earlier.is_at_end_of_writes(columns) }
      invariant @query.ticked_no_others(old columns, columns)

      cursor.since = columns[cursor.column].seal_writes()
    }
  }
}

// Works out the changes from the stamps, and looks only inside the blocks that were touched.
fn Tracker.follow(edit self, columns: [Column], entities: Entities) -> Changes {
  proved require @is_valid(columns, entities) and @progress is :following
  proved require not @is_too_old(columns)
  claim every entity: Entity { (old self).is_right_about(result, entity, columns, entities) }
  claim is_in_slot_order(result.added) and is_in_slot_order(result.changed)
  claim has_no_repeats(result.removed)
  claim @only_learned(old self) and @despawned.is_empty()
  claim every slot: u32 { @known.contains(slot) == @query.matches(columns, slot) }

  claim before Query.slots_matching(_, _, block) { (old self).is_touched(block, columns) }
  claim before Stamps.slots_touched(_, block, _) { (old self).is_touched(block, columns) }

  spec start = self
  var changes = Changes { removed: replace(edit @despawned, []) }
  for region in 0..entities.slot_count().ceil_div(slots_per_region) {
    invariant @has_followed(start, changes, columns, entities, region * 64)

    var blocks = @blocks_to_visit(columns, region)
    spec to_visit = blocks
    spec var done = 0
    while blocks != 0 {
      invariant 0 <= done <= 64
      invariant every k in 0..64 { has_bit(blocks, k) == (k >= done and has_bit(to_visit, k)) }
      invariant @has_followed(start, changes, columns, entities, region * 64 + done)
      decreases blocks

      block = region * blocks_per_region + masks.first_set_bit(blocks)
      prove @has_followed(start, changes, columns, entities, block)

      // What's been removed so far was either despawned, or in an earlier block.
      prove has_none_in_block(changes.removed, entities, block)
      @follow_block(columns, entities, block, edit changes)
      spec done = masks.first_set_bit(blocks) + 1
      blocks = masks.clear_first_set_bit(blocks)
    }
  }

  changes
}

fn Tracker.blocks_to_visit(self, columns: [Column], region: Size) -> u64 {
  proved require @has_cursors_in(columns)
  claim every slot: u32 {
    if slot / 4096 == region
        and (@came_or_went_at(columns, slot) or @is_written_at(columns, slot)) {
      has_bit(result, slot / 64 % 64)
    }
  }

  claim every k in 0..64 {
    if has_bit(result, k) { @is_touched(region * 64 + k, columns) }
  }

  @came_or_went(columns, (stamps, since) => stamps.blocks_touched(region, since))
    | @written(columns, (column, since) => column.writes.blocks_touched(region, since))
}

fn Tracker.follow_block(
  edit self,
  columns: [Column],
  entities: Entities,
  block: Size,
  edit changes: Changes,
) {
  proved require @has_cursors_in(columns)
  proved require not @is_too_old(columns)
  proved require block < 1 << 26 and every slot: u32 {
    if slot / 64 == block and (@known.contains(slot) or @query.matches(columns, slot)) {
      entities.is_in_use(slot)
    }
  }

  claim @only_learned(old self) and @despawned == old @despawned
  claim every slot: u32 {
    @known.contains(slot)
      == if slot / 64 == block {
        @query.matches(columns, slot)
      } else {
        (old @known).contains(slot)
      }
  }

  claim every entity: Entity {
    is_here = entity.slot / 64 == block and entities.is_alive(entity)
    came_or_went = (old self).came_or_went_at(columns, entity.slot)
    matches = @query.matches(columns, entity.slot)
    changes.removed.has(entity)
        == ((old changes).removed.has(entity)
          or (is_here and (old @known).contains(entity.slot) and came_or_went))
      and changes.added.has(entity)
        == ((old changes).added.has(entity) or (is_here and matches and came_or_went))
      and changes.changed.has(entity)
        == ((old changes).changed.has(entity)
          or (is_here
            and matches
            and not came_or_went
            and (old self).is_written_at(columns, entity.slot)))
  }

  claim if (old changes).is_in_order_below(block * 64) {
    changes.is_in_order_below(block * 64 + 64)
  }

  claim if has_no_repeats(old changes.removed)
      and has_none_in_block(old changes.removed, entities, block) {
    has_no_repeats(changes.removed)
  }

  before = @known.block(block)
  now = @query.slots_matching(columns, block)
  if before | now == 0 { return }

  came_or_went = @came_or_went(columns, (stamps, since) => stamps.slots_touched(block, since))
  written = @written(columns, (column, since) => column.slots_written(block, since, @id))

  collect(edit changes.removed, entities, block, before & came_or_went)
  collect(edit changes.added, entities, block, now & came_or_went)
  collect(edit changes.changed, entities, block, now & ~came_or_went & written)
  @known.set_block(block, now)
}

// This and `written` combine masks of either blocks or slots, whichever `touched` returns.
// Here a bit is set where a component that has to be present or absent was added or removed.
fn Tracker.came_or_went(self, columns: [Column], touched: fn(Stamps, Tick) -> u64) -> u64 {
  proved require @has_cursors_in(columns)
  claim every k in 0..64 {
    has_bit(result, k) == any cursor in @membership {
      has_bit(touched(columns[cursor.column].membership, cursor.since), k)
    }
  }

  var mask: u64 = 0
  for cursor in @membership {
    mask |= touched(columns[cursor.column].membership, cursor.since)
  }

  mask
}

// A bit is set where every watched group had a write. A query that watches nothing sees no writes.
fn Tracker.written(self, columns: [Column], touched: fn(Column, Tick) -> u64) -> u64 {
  proved require @has_cursors_in(columns)
  claim every k in 0..64 {
    has_bit(result, k)
      == (not @watched.is_empty() and every group in @watched {
        any cursor in group { has_bit(touched(columns[cursor.column], cursor.since), k) }
      })
  }

  if @watched.is_empty() { return 0 }

  var in_all = u64.max_value()
  for at, group in @watched {
    invariant every k in 0..64 {
      has_bit(in_all, k) == every earlier in @watched[..at] {
        any cursor in earlier { has_bit(touched(columns[cursor.column], cursor.since), k) }
      }
    }

    in_all &= written_in_any(group, columns, touched)
  }

  in_all
}

fn written_in_any(group: [Cursor], columns: [Column], touched: fn(Column, Tick) -> u64) -> u64 {
  proved require every cursor in group { cursor.column < columns.size }
  claim every k in 0..64 {
    has_bit(result, k)
      == any cursor in group { has_bit(touched(columns[cursor.column], cursor.since), k) }
  }

  var mask: u64 = 0
  for cursor in group { mask |= touched(columns[cursor.column], cursor.since) }
  mask
}

// Looks at every block, and at no stamps.
fn Tracker.rescan(edit self, columns: [Column], entities: Entities) -> Rescan {
  proved require @is_valid(columns, entities)
  claim every entity: Entity {
    (old self).is_right_to_rescan(result, entity, columns, entities)
  }

  claim is_in_slot_order(result.matching) and has_no_repeats(result.removed)
  claim @only_learned(old self) and @despawned.is_empty()
  claim every slot: u32 { @known.contains(slot) == @query.matches(columns, slot) }

  var rescan = Rescan { removed: replace(edit @despawned, []), matching: [] }
  for block in 0..entities.slot_count().ceil_div(slots_per_block) {
    invariant every slot: u32 {
      @known.contains(slot)
        == if slot / 64 < block {
          @query.matches(columns, slot)
        } else {
          (old @known).contains(slot)
        }
    }

    invariant every entity: Entity {
      if entity.slot / 64 < block {
        (old self).is_right_to_rescan(rescan, entity, columns, entities)
      } else {
        rescan.removed.has(entity) == (old @despawned).has(entity)
          and not rescan.matching.has(entity)
      }
    }

    invariant has_no_repeats(rescan.removed)

    now = @query.slots_matching(columns, block)
    collect(edit rescan.removed, entities, block, @known.block(block) & ~now)
    collect(edit rescan.matching, entities, block, now)
    @known.set_block(block, now)
  }

  rescan
}
