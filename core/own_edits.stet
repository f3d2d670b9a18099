// The slots of a column whose stamp one reader should ignore, since it only stands for that
// reader's own edits. For any other reader the last write is news, so a slot has at most one owner.
//
// It holds no ticks, and allocates nothing until a slot has an owner.
import hint
import ./slot_set { bit_of, block_of }

// No two readers of a world ever have the same one.
pub type ReaderId = Int

// The slots of one block that a reader owns.
type Share { owner: ReaderId, slots: u64 }

pub type OwnEdits { blocks: List<List<Share>> }

pub fn OwnEdits.new() -> OwnEdits { OwnEdits { blocks: [] } }

// Returns a mask of the block's slots that a reader owns.
pub fn OwnEdits.block(self, index: Size, owner: ReaderId) -> u64 {
  shares = @blocks.get(index) else return 0
  var slots: u64 = 0
  for share in shares {
    if share.owner == owner { slots |= share.slots }
  }

  slots
}

pub fn OwnEdits.add(edit self, slot: u32, owner: ReaderId) {
  if block_of(slot) >= @blocks.size { @blocks.grow_to(block_of(slot) + 1, []) }
  edit shares = @blocks[block_of(slot)]
  if shares.find_where(share => share.owner == owner) is some(at) {
    shares[at].slots |= bit_of(slot)
  } else {
    shares.push(Share { owner, slots: bit_of(slot) })
  }
}

// Leaves a slot with no owner.
pub fn OwnEdits.remove(edit self, slot: u32) {
  if block_of(slot) < @blocks.size { remove_from(edit @blocks[block_of(slot)], slot) }
}

fn remove_from(edit shares: List<Share>, slot: u32) {
  hint.no_inline()  // Inlined, this slows every write, even in a program that names no author.

  for edit share in shares { share.slots &= ~bit_of(slot) }

  // This keeps a block to 64 shares, however many readers come and go.
  shares.retain(share => share.slots != 0)
}
