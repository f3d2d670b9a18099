// All that's kept for one reader: how far it has read, and which entities it was given. A run
// changes nothing that another reader's report depends on.
import masks
import ./column { Column }
import ./entities { Entities, Entity }
import ./query { Query, collect }
import ./slot_set { SlotSet }
import ./stamps { Stamps, Tick, blocks_per_region, slots_per_block, slots_per_region }

// What a reader is told at the start of a run.
pub type Report = changes(Changes) | rescan(Rescan)

// The difference since the reader's last run. Handle `removed` first, since an entity that stopped
// matching and then matched again is both removed and added.
pub data Changes {
  removed: List<Entity> = [],  // These matched at the last run, and have stopped since.
  added: List<Entity> = [],    // These match now, and have started to since the last run.
  changed: List<Entity> = [],  // These matched throughout, and met the conditions on change.
}

// The stamps can't say what changed, so take it that everything did.
pub data Rescan {
  removed: List<Entity>,   // These matched at the last run, and don't now.
  matching: List<Entity>,  // These are all that match now.
}

// The last tick of a column that the reader has seen.
type Cursor { column: Size, since: Tick = 0 }

type Progress = never_ran | following | rescan_requested

pub type Tracker {
  query: Query,
  progress: Progress,
  // A cursor in the membership stamps of each column that has to be present or absent.
  membership: List<Cursor>,
  // A cursor in the write stamps of each watched column, grouped as in the query.
  watched: List<List<Cursor>>,
  // The entities that matched at the last run. Each is in `known` while it lives, and is then moved
  // to `despawned`, since its slot may be reused. So a reader's sleep costs no more than that.
  known: SlotSet,
  despawned: List<Entity>,
}

pub fn Tracker.new(take query: Query) -> Tracker {
  Tracker {
    progress: :never_ran,
    membership: (query.present + query.absent).map(column => Cursor { column }),
    watched: query.watched.map(group => group.map(column => Cursor { column })),
    known: SlotSet.new(),
    despawned: [],
    query,
  }
}

pub fn Tracker.note_despawn(edit self, entity: Entity) {
  if @known.remove(entity.slot) { @despawned.push(entity) }
}

pub fn Tracker.request_rescan(edit self) { @progress = :rescan_requested }

pub fn Tracker.read(edit self, edit columns: [Column], entities: Entities) -> Report {
  report: Report = match @progress {
    :never_ran => :changes(Changes { added: @rescan(columns, entities).matching })
    :following if not @has_overslept(columns) => :changes(@follow(columns, entities))
    :following | :rescan_requested => :rescan(@rescan(columns, entities))
  }

  @catch_up(edit columns)
  report
}

fn Tracker.has_overslept(self, columns: [Column]) -> Bool {
  @membership.any(cursor => not columns[cursor.column].membership.remembers(cursor.since))
    or @watched.any(group => {
      group.any(cursor => not columns[cursor.column].writes.remembers(cursor.since))
    })
}

fn Tracker.catch_up(edit self, edit columns: [Column]) {
  @progress = :following
  for edit cursor in @membership { cursor.since = columns[cursor.column].seal_membership() }
  for edit group in @watched {
    for edit cursor in group { cursor.since = columns[cursor.column].seal_writes() }
  }
}

// Works out the changes from the stamps, and looks only inside the blocks that were touched.
fn Tracker.follow(edit self, columns: [Column], entities: Entities) -> Changes {
  var changes = Changes { removed: replace(edit @despawned, []) }
  for region in 0..entities.slot_count().ceil_div(slots_per_region) {
    var blocks = @blocks_to_visit(columns, region)
    while blocks != 0 {
      decreases blocks

      block = region * blocks_per_region + masks.first_set_bit(blocks)
      @follow_block(columns, entities, block, edit changes)
      blocks = masks.clear_first_set_bit(blocks)
    }
  }

  changes
}

fn Tracker.blocks_to_visit(self, columns: [Column], region: Size) -> u64 {
  @came_or_went(columns, (stamps, since) => stamps.blocks_touched(region, since))
    | @written(columns, (stamps, since) => stamps.blocks_touched(region, since))
}

fn Tracker.follow_block(
  edit self,
  columns: [Column],
  entities: Entities,
  block: Size,
  edit changes: Changes,
) {
  before = @known.block(block)
  now = @query.slots_matching(columns, block)
  if before | now == 0 { return }

  came_or_went = @came_or_went(columns, (stamps, since) => stamps.slots_touched(block, since))
  written = @written(columns, (stamps, since) => stamps.slots_touched(block, since))
  collect(edit changes.removed, entities, block, before & came_or_went)
  collect(edit changes.added, entities, block, now & came_or_went)
  collect(edit changes.changed, entities, block, now & ~came_or_went & written)
  @known.set_block(block, now)
}

// This and `written` combine masks of either blocks or slots, whichever `touched` returns.
// Here a bit is set where a component that has to be present or absent was added or removed.
fn Tracker.came_or_went(self, columns: [Column], touched: fn(Stamps, Tick) -> u64) -> u64 {
  var mask: u64 = 0
  for cursor in @membership {
    mask |= touched(columns[cursor.column].membership, cursor.since)
  }

  mask
}

// A bit is set where every watched group had a write. A query that watches nothing sees no writes.
fn Tracker.written(self, columns: [Column], touched: fn(Stamps, Tick) -> u64) -> u64 {
  if @watched.is_empty() { return 0 }

  var in_all = u64.max_value()
  for group in @watched {
    var in_any: u64 = 0
    for cursor in group {
      in_any |= touched(columns[cursor.column].writes, cursor.since)
    }

    in_all &= in_any
  }

  in_all
}

// Looks at every block, and at no stamps.
fn Tracker.rescan(edit self, columns: [Column], entities: Entities) -> Rescan {
  var rescan = Rescan { removed: replace(edit @despawned, []), matching: [] }
  for block in 0..entities.slot_count().ceil_div(slots_per_block) {
    now = @query.slots_matching(columns, block)
    collect(edit rescan.removed, entities, block, @known.block(block) & ~now)
    collect(edit rescan.matching, entities, block, now)
    @known.set_block(block, now)
  }

  rescan
}
