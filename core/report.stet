// What a run gives a reader. A tracker finds it, and a backlog holds back what's over the limit.

part report_spec

import ./entities { Entity }

// What a reader is told at the start of a run.
pub type Report = changes(Changes) | rescan(Rescan)

// What a limited run is told.
pub data LimitedReport {
  report: Report,
  owed: Int,  // How many entries are left for later runs.
}

// The difference since the reader's last run. A limit can put an entry off to a later run's report.
// Handle `removed` first, since an entity that stopped matching and then matched again is both
// removed and added.
pub data Changes {
  removed: List<Entity> = [],  // These were given to the reader, and have stopped matching since.
  added: List<Entity> = [],    // These match now, and are new to the reader, or were removed first.
  changed: List<Entity> = [],  // These matched throughout, and met the conditions on change.
}

// The stamps can't say what changed, so take it that everything did.
pub data Rescan {
  removed: List<Entity>,   // The reader still holds these, and they don't match now.
  matching: List<Entity>,  // These are all that match now.
}

// The most entries that a report may have.
pub type Limit = Int where it >= 0

// No report could have this many.
pub const no_limit = Int.max_value()
