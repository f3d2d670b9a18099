// All that a world knows about a table: which slots have a component, and when that last changed.
// The components themselves are elsewhere, so a world can keep its columns in one list.
import ./slot_set { SlotSet }
import ./stamps { Stamps, Tick }

// The two sets of stamps count their ticks separately, so a reader that only cares whether a
// component is present is never disturbed by edits.
pub type Column {
  pub readonly present: SlotSet,
  pub readonly writes: Stamps,      // Additions, edits and removals.
  pub readonly membership: Stamps,  // Additions and removals.
}

pub fn Column.new() -> Column {
  Column { present: SlotSet.new(), writes: Stamps.new(), membership: Stamps.new() }
}

// Records an addition, or an edit if the slot already has a component.
pub fn Column.write(edit self, slot: u32) {
  @writes.touch(slot)
  if @present.add(slot) { @membership.touch(slot) }
}

// Records a removal. Returns false, and records nothing, if the slot has no component.
pub fn Column.remove(edit self, slot: u32) -> Bool {
  if not @present.remove(slot) { return false }
  @writes.touch(slot)
  @membership.touch(slot)
  true
}

pub fn Column.seal_writes(edit self) -> Tick { @writes.seal() }

pub fn Column.seal_membership(edit self) -> Tick { @membership.seal() }
