// The words that describe a report. None of this is compiled.
part of report

// The order and the size of its lists

pub spec fn has_no_repeats(list: [Entity]) -> Bool {
  every j in 0..list.size {
    every i in 0..j { list[i] != list[j] }
  }
}

// So no entity is in the list twice.
pub spec fn is_in_slot_order(list: [Entity]) -> Bool {
  every j in 0..list.size {
    every i in 0..j { list[i].slot < list[j].slot }
  }
}

pub spec fn is_in_order_below(list: [Entity], limit: Int) -> Bool {
  is_in_slot_order(list) and every entity in list { entity.slot < limit }
}

internal spec fn Changes.is_in_order(self) -> Bool {
  has_no_repeats(@removed) and is_in_slot_order(@added) and is_in_slot_order(@changed)
}

internal spec fn Changes.is_in_order_below(self, limit: Int) -> Bool {
  is_in_order_below(@added, limit) and is_in_order_below(@changed, limit)
}

// It has as many entries as the limit allows, or fewer if that's all there were.
internal spec fn Changes.fills(self, limit: Int, still_owed: Int) -> Bool {
  size = @removed.size + @added.size + @changed.size
  size == limit or (size < limit and still_owed == 0)
}

// What it says of one entity

// The lists that one entity is in, whether they're what a run found, gave or left owed.
pub spec data Listing { removed: Bool = false, added: Bool = false, changed: Bool = false }

pub spec fn Listing.of(changes: Changes, entity: Entity) -> Listing {
  Listing {
    removed: changes.removed.has(entity),
    added: changes.added.has(entity),
    changed: changes.changed.has(entity),
  }
}

// What's owed once a run's findings have joined it.
pub spec fn Listing.joined(self, found: Listing) -> Listing {
  left = if found.removed { Listing { removed: @removed or not @added } } else { self }
  Listing {
    removed: left.removed,
    added: left.added or found.added,
    changed: left.changed or (found.changed and not left.added),
  }
}

// Each of these entries was either given or left, and not both, and there are no others.
pub spec fn Listing.is_split(self, given: Listing, left: Listing) -> Bool {
  Int(@removed) == Int(given.removed) + Int(left.removed)
    and Int(@added) == Int(given.added) + Int(left.added)
    and Int(@changed) == Int(given.changed) + Int(left.changed)
}

// Whether a reader that's owed this was given the entity, and hasn't since been told that it's
// removed.
pub spec fn Listing.is_held(self, matched_at_last_run: Bool) -> Bool {
  @removed or (matched_at_last_run and not @added)
}
