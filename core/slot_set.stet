// A set of slots that can be read a block at a time, which a BitSet doesn't offer.
import ./blocks { bit_of, block_of }

pub type SlotSet { blocks: List<u64> }

pub fn SlotSet.new() -> SlotSet {
  claim every slot: u32 { not result.contains(slot) }

  SlotSet { blocks: [] }
}

// Returns a mask of the block's slots that are in the set. The blocks past the end are empty.
pub fn SlotSet.block(self, index: Size) -> u64 {
  claim every slot: u32 {
    if slot / 64 == index { has_bit(result, slot % 64) == @contains(slot) }
  }

  if index < @blocks.size { @blocks[index] } else { 0 }
}

pub fn SlotSet.set_block(edit self, index: Size, slots: u64) {
  claim every slot: u32 {
    @contains(slot)
      == if slot / 64 == index { has_bit(slots, slot % 64) } else { (old self).contains(slot) }
  }

  if index >= @blocks.size { @blocks.grow_to(index + 1, 0) }
  @blocks[index] = slots
}

pub fn SlotSet.has(self, slot: u32) -> Bool {
  claim result == @contains(slot)

  @block(block_of(slot)) & bit_of(slot) != 0
}

// Returns false if the slot was already in the set.
pub fn SlotSet.add(edit self, slot: u32) -> Bool {
  claim result == not (old self).contains(slot)
  claim every other: u32 {
    @contains(other) == (other == slot or (old self).contains(other))
  }

  if @has(slot) { return false }
  @set_block(block_of(slot), @block(block_of(slot)) | bit_of(slot))
  true
}

// Returns false if the slot wasn't in the set.
pub fn SlotSet.remove(edit self, slot: u32) -> Bool {
  claim result == (old self).contains(slot)
  claim every other: u32 {
    @contains(other) == (other != slot and (old self).contains(other))
  }

  if not @has(slot) { return false }
  @blocks[block_of(slot)] &= ~bit_of(slot)
  true
}

pub spec fn SlotSet.contains(self, slot: u32) -> Bool {
  opaque

  slot / 64 < @blocks.size and has_bit(@blocks[slot / 64], slot % 64)
}
