// Says which entities a routine cares about, and works that out for 64 slots at a time.
import masks
import ./column { Column }
import ./entities { Entities, Entity }
import ./stamps { slots_per_block }

// Each number is the position of a column. A vacant slot has no component, so with one column in
// `present`, it never matches.
pub data Query {
  present: List<Size>,
  absent: List<Size>,
  // An entity has changed if at least one column of every group was written.
  watched: List<List<Size>>,
} where present.size > 0

// Returns the slots of a block that have all the components that they should, and none that they
// shouldn't.
pub fn Query.slots_matching(self, columns: [Column], block: Size) -> u64 {
  var slots = u64.max_value()
  for column in @present { slots &= columns[column].present.block(block) }
  for column in @absent { slots &= ~columns[column].present.block(block) }
  slots
}

pub fn Query.matching(self, columns: [Column], entities: Entities) -> List<Entity> {
  var found = List<Entity>()
  for block in 0..entities.slot_count().ceil_div(slots_per_block) {
    collect(edit found, entities, block, @slots_matching(columns, block))
  }

  found
}

// Appends the entities that are in these slots of a block.
pub fn collect(edit found: List<Entity>, entities: Entities, block: Size, slots: u64) {
  var left = slots
  while left != 0 {
    decreases left

    found.push(entities.in_slot(u32(block * slots_per_block + masks.first_set_bit(left))))
    left = masks.clear_first_set_bit(left)
  }
}
