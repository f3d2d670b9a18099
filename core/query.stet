// Says which entities a routine cares about, and works that out for 64 slots at a time.
import masks
import ./blocks { slots_per_block }
import ./column { Column, are_empty_where_vacant }
import ./entities { Entities, Entity }
import ./report { has_no_repeats, is_in_order_below, is_in_slot_order }

// Each number is the position of a column. A vacant slot has no component, so with one column in
// `present`, it never matches.
pub data Query {
  present: List<Size>,
  absent: List<Size>,
  // An entity has changed if at least one column of every group was written.
  watched: List<List<Size>>,
} where present.size > 0

// Returns the slots of a block that have all the components that they should, and none that they
// shouldn't.
pub fn Query.slots_matching(self, columns: [Column], block: Size) -> u64 {
  proved require @fits(columns)
  claim every slot: u32 {
    if slot / 64 == block { has_bit(result, slot % 64) == @matches(columns, slot) }
  }

  var slots = u64.max_value()
  for column in @present { slots &= columns[column].present.block(block) }

  for at, column in @absent {
    invariant every slot: u32 {
      if slot / 64 == block {
        has_bit(slots, slot % 64)
          == (has_all(columns, @present, slot) and has_none(columns, @absent[..at], slot))
      }
    }

    slots &= ~columns[column].present.block(block)
  }

  slots
}

pub fn Query.matching(self, columns: [Column], entities: Entities) -> List<Entity> {
  proved require @fits(columns) and are_empty_where_vacant(columns, entities)
  claim every entity: Entity {
    result.has(entity) == (entities.is_alive(entity) and @matches(columns, entity.slot))
  }

  claim is_in_slot_order(result)

  var found = List<Entity>()
  for block in 0..entities.slot_count().ceil_div(slots_per_block) {
    invariant every entity: Entity {
      found.has(entity)
        == (entity.slot / 64 < block
          and entities.is_alive(entity)
          and @matches(columns, entity.slot))
    }

    collect(edit found, entities, block, @slots_matching(columns, block))
  }

  found
}

// Appends the entities that are in these slots of a block.
pub fn collect(edit found: List<Entity>, entities: Entities, block: Size, slots: u64) {
  proved require block < 1 << 26 and every slot: u32 {
    if slot / 64 == block and has_bit(slots, slot % 64) { entities.is_in_use(slot) }
  }

  claim every entity: Entity {
    found.has(entity) == ((old found).has(entity) or is_among(entity, entities, block, slots))
  }

  claim if is_in_order_below(old found, block * 64) { is_in_order_below(found, block * 64 + 64) }
  claim if has_no_repeats(old found) and has_none_in_block(old found, entities, block) {
    has_no_repeats(found)
  }

  var left = slots
  spec var done = 0
  while left != 0 {
    invariant every lane in 0..64 {
      has_bit(left, lane) == (lane >= done and has_bit(slots, lane))
    }

    invariant every entity: Entity {
      found.has(entity)
        == ((old found).has(entity)
          or (entity.slot % 64 < done and is_among(entity, entities, block, slots)))
    }

    invariant if is_in_order_below(old found, block * 64) {
      is_in_order_below(found, block * 64 + done)
    }

    invariant if has_no_repeats(old found) and has_none_in_block(old found, entities, block) {
      has_no_repeats(found)
    }

    decreases left

    found.push(entities.in_slot(u32(block * slots_per_block + masks.first_set_bit(left))))
    spec done = masks.first_set_bit(left) + 1
    left = masks.clear_first_set_bit(left)
  }
}

// The claims above are written in terms of these definitions, which are never compiled.

pub spec fn Query.matches(self, columns: [Column], slot: u32) -> Bool {
  has_all(columns, @present, slot) and has_none(columns, @absent, slot)
}

pub spec fn Query.is_met_by(self, written: SpecSet<Size>) -> Bool {
  not @watched.is_empty() and every group in @watched {
    any column in group { written.has(column) }
  }
}

// Of all the stamps, only those that it follows have moved on to another tick.
pub spec fn Query.ticked_no_others(self, before: [Column], after: [Column]) -> Bool {
  after.size == before.size and every at in 0..before.size {
    ((@present + @absent).has(at)
        or after[at].membership.next_tick() == before[at].membership.next_tick())
      and ((any group in @watched { group.has(at) })
        or after[at].writes.next_tick() == before[at].writes.next_tick())
  }
}

// Whether all the columns that it names are there.
pub spec fn Query.fits(self, columns: [Column]) -> Bool {
  (every column in @present + @absent { column < columns.size }) and every group in @watched {
    every column in group { column < columns.size }
  }
}

spec fn has_all(columns: [Column], picked: [Size], slot: u32) -> Bool {
  every column in picked { column < columns.size and columns[column].has(slot) }
}

spec fn has_none(columns: [Column], picked: [Size], slot: u32) -> Bool {
  every column in picked { not (column < columns.size and columns[column].has(slot)) }
}

spec fn is_among(entity: Entity, entities: Entities, block: Int, slots: u64) -> Bool {
  entities.is_alive(entity) and entity.slot / 64 == block and has_bit(slots, entity.slot % 64)
}

pub spec fn has_none_in_block(list: [Entity], entities: Entities, block: Int) -> Bool {
  every entity in list { entity.slot / 64 != block or not entities.is_alive(entity) }
}
