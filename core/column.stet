// All that a world knows about a table: which slots have a component, and when that last changed.
// The components themselves are elsewhere, so a world can keep its columns in one list.
import ./entities { Entities }
import ./own_edits { OwnEdits, ReaderId }
import ./slot_set { SlotSet }
import ./stamps { Stamps, Tick }

// The two sets of stamps count their ticks separately, so a reader that only cares whether a
// component is present is never disturbed by edits.
pub type Column {
  pub readonly present: SlotSet,
  pub readonly writes: Stamps,      // Additions, edits and removals.
  pub readonly membership: Stamps,  // Additions and removals.
  pub readonly own_edits: OwnEdits,
}

pub fn Column.new() -> Column {
  claim every slot: u32 { not result.has(slot) }

  Column {
    present: SlotSet.new(),
    writes: Stamps.new(),
    membership: Stamps.new(),
    own_edits: OwnEdits.new(),
  }
}

// Records an addition, or an edit if the slot already has a component. Without `inline`, a plain
// `change` takes over a third longer.
pub inline fn Column.write(edit self, slot: u32) {
  claim @has(slot) and @follows(old self, written: slot, owner: none)

  @writes.touch(slot)
  if @present.add(slot) { @membership.touch(slot) }
  @own_edits.remove(slot)
}

// As `write`, but it isn't news to its owner. It's stamped all the same, so an owner makes no
// difference to when the stamps tick.
pub fn Column.write_own(edit self, slot: u32, owner: ReaderId) {
  claim @has(slot) and @follows(old self, written: slot, owner: owner)

  @write(slot)
  @own_edits.add(slot, owner)
}

// Records a removal. Returns false, and records nothing, if the slot has no component.
pub fn Column.remove(edit self, slot: u32) -> Bool {
  claim result == (old self).has(slot) and @lost(old self, slot)

  if not @present.remove(slot) { return false }
  @writes.touch(slot)
  @membership.touch(slot)
  @own_edits.remove(slot)
  true
}

// Returns the slots of a block that were written after a tick, apart from a reader's own.
pub fn Column.slots_written(self, block: Size, since: Tick, reader: ReaderId) -> u64 {
  require @writes.remembers(since)
  claim every slot: u32 {
    if slot / 64 == block { has_bit(result, slot % 64) == @is_news(slot, since, reader) }
  }

  @writes.slots_touched(block, since) & ~@own_edits.block(block, reader)
}

pub fn Column.seal_writes(edit self) -> Tick {
  claim result == @writes.latest and @writes.is_sealed and @only_sealed(old self)
  claim identical(@membership, old @membership)

  @writes.seal()
}

pub fn Column.seal_membership(edit self) -> Tick {
  claim result == @membership.latest and @membership.is_sealed and @only_sealed(old self)
  claim identical(@writes, old @writes)

  @membership.seal()
}

// The claims above are written in terms of these definitions, which are never compiled.

pub spec fn Column.has(self, slot: u32) -> Bool { @present.contains(slot) }

pub spec fn Column.is_news(self, slot: u32, since: Int, reader: ReaderId) -> Bool {
  @writes.last_touch(slot) > since and not @own_edits.has(slot, reader)
}

// This is `before` after a write to just one slot, or to none. Only that slot can have gained or
// lost its component, and the stamps say exactly what happened.
pub spec fn Column.follows(self, before: Column, written: u32?, owner: ReaderId?) -> Bool {
  @writes.next_tick() == before.writes.next_tick()
    and @membership.next_tick() == before.membership.next_tick()
    and is_ticked_if(written is not none, before.writes, @writes)
    and is_ticked_if(
      written is some(at) and @has(at) != before.has(at),
      before.membership,
      @membership,
    )
    and every slot: u32 {
      is_written = written == slot
      came_or_went = @has(slot) != before.has(slot)
      (is_written or not came_or_went)
        and is_stamped_if(is_written, before.writes, @writes, slot)
        and is_stamped_if(came_or_went, before.membership, @membership, slot)
        and every reader: ReaderId {
          @own_edits.has(slot, reader)
            == if is_written { owner == reader } else { before.own_edits.has(slot, reader) }
        }
    }
}

// This is `before` without a slot's component, if it had one.
pub spec fn Column.lost(self, before: Column, slot: u32) -> Bool {
  not @has(slot)
    and @follows(before, written: if before.has(slot) { some(slot) } else { none }, owner: none)
}

// This is all that a reader's run does to a column.
pub spec fn Column.only_sealed(self, before: Column) -> Bool {
  identical(@present, before.present)
    and @writes.only_sealed(before.writes)
    and @membership.only_sealed(before.membership)
}

pub spec fn Column.is_no_earlier_than(self, before: Column) -> Bool {
  @writes.latest >= before.writes.latest and @membership.latest >= before.membership.latest
}

// Whatever else happened between these two, each addition or removal was stamped.
pub spec fn stamped_membership(before: [Column], after: [Column]) -> Bool {
  after.size >= before.size and every at in 0..before.size {
    after[at].writes.next_tick() >= before[at].writes.next_tick()
      and after[at].is_no_earlier_than(before[at])
      and after[at].membership.next_tick() >= before[at].membership.next_tick()
      and every slot: u32 {
        is_stamped_if(
          after[at].has(slot) != before[at].has(slot),
          before[at].membership,
          after[at].membership,
          slot,
        )
      }
  }
}

pub spec fn ticked_at_most(ticks: Int, before: [Column], after: [Column]) -> Bool {
  after.size >= before.size and every at in 0..before.size {
    after[at].writes.next_tick() <= before[at].writes.next_tick() + ticks
      and after[at].membership.next_tick() <= before[at].membership.next_tick() + ticks
  }
}

pub spec fn are_empty_where_vacant(columns: [Column], entities: Entities) -> Bool {
  every column in columns {
    every slot: u32 {
      if column.has(slot) { entities.is_in_use(slot) }
    }
  }
}

pub spec fn only_sealed(before: [Column], after: [Column]) -> Bool {
  after.size == before.size and every at in 0..after.size { after[at].only_sealed(before[at]) }
}

pub spec fn is_ticked_if(is_touched: Bool, before: Stamps, after: Stamps) -> Bool {
  after.latest == if is_touched { before.next_tick() } else { before.latest }
}

pub spec fn is_stamped_if(is_touched: Bool, before: Stamps, after: Stamps, slot: u32) -> Bool {
  after.last_touch(slot) == if is_touched { before.next_tick() } else { before.last_touch(slot) }
}
