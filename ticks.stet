// Change tracking for the entity tables of a game or a simulation. This file has the types that the
// calls take and return. The calls themselves are in world.stet and table.stet.

pub module

part world, table, history, ticks_spec

import ./core/column {
  Column, are_empty_where_vacant, is_stamped_if, is_ticked_if, stamped_membership, ticked_at_most,
}
import ./core/entities { Entities }
import ./core/ledger { Edit, Fingerprint, Ledger, Tag, new_tag }
import ./core/pages { Pages }
import ./core/query { Query }
import ./core/report { Listing, is_in_slot_order, no_limit }
import ./core/stamps
import ./core/tracker {
  Tracker, keeps_what_matches, misses_all_but_its_own, sees_what_is_written, starts_afresh,
  stays_valid, survives_despawn,
}

// A reader is told to rescan once a table that it follows has ticked more often than this since its
// last run. A table ticks when it's written to for the first time since a reader of it ran. So
// one frame can use up all of these, if another reader runs after each of its writes.
pub const max_sleep_ticks = stamps.max_lookback

// Names one entity for good. One that reuses its `slot` has a later `generation`.
pub type Entity = entities.Entity

// All 2^32 slots are in use.
pub type Full = entities.Full

// What a reader is told at the start of a run: `:changes(Changes)` or `:rescan(Rescan)`.
pub type Report = report.Report

// The entities that were `removed`, `added` and `changed`. Handle them in that order.
pub type Changes = report.Changes

// The entities that were `removed` since the last report, and all that are `matching` now, which
// may have changed.
pub type Rescan = report.Rescan

// The most entries that a run may be given, which is any Int from 0 up.
pub type Limit = report.Limit

// A limited run's `report`, and how many entries are still `owed`.
pub type LimitedReport = report.LimitedReport

// Names a routine that was registered with a world.
pub type Reader { id: Int, tag: Tag }

// The reader has been unregistered, or is from another world.
pub data Unregistered {}

Unregistered is Shown {
  fn text(self) -> Text { "the reader isn't registered with this world" }
}

// A component can't be given to an entity that has been despawned.
pub data Despawned { entity: Entity }

Despawned is Shown {
  fn text(self) -> Text { "entity {@entity} has been despawned" }
}

// Names a table in a condition, whatever its type.
pub type TableId { column: Size, tag: Tag }
  claim @column != alive_column

// A query is a list of conditions, all of which have to hold. An entity *matches* it if it has the
// right components, whether or not they have changed.
pub type Condition =
  | present(TableId)            // The entity has this component.
  | absent(TableId)             // It doesn't.
  | changed(TableId)            // It has this component, which was set or edited.
  | any_changed(List<TableId>)  // One of these was set, edited or removed. It needn't have any.
