// What a world keeps about a table besides its column. A table and its world are separate values,
// which gives a ledger two jobs.
//
// It knows its table from any other. Nothing stops a caller from pairing a world with a stranger,
// or with an older or a newer copy of its table, and readers would then miss changes.
//
// It also lists the despawned components that have yet to be freed. A despawn can't reach the table
// to free them, so they wait for its next `set` or `drop_despawned`.
import splitmix
import ./entities { Entity }

// Tells a table or a reader from one that has the same number in another world. A package has no
// global counter, so it's drawn at random. No report depends on it.
pub type Tag = distinct u64

pub fn new_tag() -> Tag { Tag(u64(Random.below(Int.max_value()))) }

// A hash of a table's tag, and of its edits in order. The table and its ledger each have one, and
// they differ once either has been through an edit without the other.
pub type Fingerprint = distinct u64

// All that's known of an edit, since a component of any type can't be hashed.
pub type Edit = wrote(Entity) | emptied(u32)

pub type Ledger {
  pub readonly tag: Tag,
  pub readonly fingerprint: Fingerprint,
  // The slots whose entity is gone but whose component is still in the table.
  pub unfreed: List<u32>,
}

pub fn Ledger.new(tag: Tag) -> Ledger {
  Ledger { tag, fingerprint: Fingerprint(u64(tag)), unfreed: [] }
}

// Records an edit of the table, and returns the fingerprint for the table to keep.
pub fn Ledger.note_edit(edit self, made: Edit) -> Fingerprint {
  // No entity has an odd generation, so each edit has a number of its own.
  (slot, generation): (u32, u32) = match made {
    :wrote(entity) => (entity.slot, entity.generation)
    :emptied(slot) => (slot, 1)
  }

  var state = u64(@fingerprint) ^ ((u64(generation) << 32) | u64(slot))
  @fingerprint = Fingerprint(splitmix.next(edit state))
  @fingerprint
}
