// What a world keeps about a table besides its column, to know that table from any other.
//
// A table and its world are separate values, so nothing stops a caller from pairing one with a
// stranger, or with an older or a newer copy of its partner. Readers would then miss its changes.

// Tells a table or a reader from one that has the same number in another world. A package has no
// global counter, so it's drawn at random. No report depends on it.
pub type Tag = distinct u64

pub fn new_tag() -> Tag { Tag(u64(Random.below(Int.max_value()))) }

// A hash of a table's tag, and of the slots that it has edited, in order. The table and its ledger
// each have one, and they differ once either has been through an edit without the other.
pub type Fingerprint = distinct u64

pub type Ledger {
  pub readonly tag: Tag,
  pub readonly fingerprint: Fingerprint,
  // The slots whose entity is gone but whose component is still in the table.
  pub orphans: List<u32>,
}

pub fn Ledger.new(tag: Tag) -> Ledger {
  Ledger { tag, fingerprint: Fingerprint(u64(tag)), orphans: [] }
}

// Records that the table edited a slot, and returns the fingerprint for the table to keep.
pub fn Ledger.note_edit(edit self, slot: u32) -> Fingerprint {
  @fingerprint = Fingerprint((u64(@fingerprint) +% u64(slot) +% 1) *% 0x9e37_79b9_7f4a_7c15)
  @fingerprint
}
