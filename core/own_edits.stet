// The slots of a column whose stamp one reader should ignore, since it only stands for that
// reader's own edits. For any other reader the last write is news, so a slot has at most one owner.
//
// It holds no ticks, and allocates nothing until a slot has an owner.
import ./blocks { bit_of, block_of }

// No two readers of a world ever have the same one.
pub type ReaderId = Int

// The slots of one block that a reader owns.
type Share { owner: ReaderId, slots: u64 }

pub type OwnEdits { blocks: List<List<Share>> }

pub fn OwnEdits.new() -> OwnEdits { OwnEdits { blocks: [] } }

// Returns a mask of the block's slots that a reader owns.
pub fn OwnEdits.block(self, index: Size, owner: ReaderId) -> u64 {
  claim every slot: u32 {
    if slot / 64 == index { has_bit(result, slot % 64) == @has(slot, owner) }
  }

  shares = @blocks.get(index) else return 0
  var slots: u64 = 0
  for at, share in shares {
    invariant every lane in 0..64 { has_bit(slots, lane) == owns(owner, shares[..at], lane) }

    if share.owner == owner { slots |= share.slots }
  }

  slots
}

pub fn OwnEdits.add(edit self, slot: u32, owner: ReaderId) {
  claim every other: u32 {
    every reader: ReaderId {
      @has(other, reader) == ((other == slot and reader == owner) or (old self).has(other, reader))
    }
  }

  if block_of(slot) >= @blocks.size { @blocks.grow_to(block_of(slot) + 1, []) }
  edit shares = @blocks[block_of(slot)]
  if shares.find_where(share => share.owner == owner) is some(at) {
    shares[at].slots |= bit_of(slot)
  } else {
    shares.push(Share { owner, slots: bit_of(slot) })
  }
}

// Leaves a slot with no owner.
pub fn OwnEdits.remove(edit self, slot: u32) {
  claim every other: u32 {
    every reader: ReaderId {
      @has(other, reader) == (other != slot and (old self).has(other, reader))
    }
  }

  if block_of(slot) < @blocks.size { remove_from(edit @blocks[block_of(slot)], slot) }
}

fn remove_from(edit shares: List<Share>, slot: u32) {
  claim every lane in 0..64 {
    every reader: ReaderId {
      owns(reader, shares, lane) == (lane != slot % 64 and owns(reader, old shares, lane))
    }
  }

  for edit share in shares { share.slots &= ~bit_of(slot) }

  // This keeps a block to 64 shares, however many readers come and go.
  shares.retain(share => share.slots != 0)
}

// The claims above are written in terms of these definitions, which are never compiled.

pub spec fn OwnEdits.has(self, slot: u32, owner: ReaderId) -> Bool {
  opaque

  slot / 64 < @blocks.size and owns(owner, @blocks[slot / 64], slot % 64)
}

spec fn owns(reader: ReaderId, shares: [Share], lane: Int) -> Bool {
  any share in shares { share.owner == reader and has_bit(share.slots, lane) }
}
