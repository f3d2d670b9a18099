// Slots are grouped in blocks, so that a u64 can have a bit for each slot of one. The stamps, the
// sets of slots and a table's room all go by these same blocks.

pub const slots_per_block = 64

pub fn block_of(slot: u32) -> Size { Int(slot) / slots_per_block }

// A slot's position in its block.
pub fn lane_of(slot: u32) -> Size { Int(slot) % slots_per_block }

// A mask of its block that has just this slot.
pub fn bit_of(slot: u32) -> u64 { u64(1) << lane_of(slot) }
