// Holds a table's components by slot. A page is only allocated once something is put in it, so a
// large component that few entities have takes little room.

const page_size = 64

pub type Pages<T: Owned> { pages: List<List<T?>> }
  claim every page in @pages { page.is_empty() or page.size == page_size }

  // Only a block that holds something has a page.
  claim every page in @pages { page.is_empty() or page.any(cell => cell is not none) }

pub fn Pages.new() -> Pages<T> { Pages { pages: [] } }

pub fn Pages.get(self, slot: u32) -> edit T? {
  edit page = try @pages.get(Int(slot) / page_size)
  edit cell = try page.get(Int(slot) % page_size)  // A page that isn't allocated is empty.
  try cell
}

pub fn Pages.put(edit self, slot: u32, take value: T) {
  claim identical(@value_at(slot), some(value)) and @differs_only_at(slot, old self)

  while @pages.size <= Int(slot) / page_size { @pages.push([]) }
  edit page = @pages[Int(slot) / page_size]
  if page.is_empty() { page = List<T?>.filled_by(page_size, _ => none) }
  page[Int(slot) % page_size] = some(value)
}

pub fn Pages.remove(edit self, slot: u32) -> T? {
  claim identical(result, (old self).value_at(slot))
  claim @value_at(slot) is none and @differs_only_at(slot, old self)

  edit page = try @pages.get(Int(slot) / page_size)
  if page.is_empty() { none } else { page[Int(slot) % page_size].take() }
}

// The claims above are written in terms of these definitions, which are never compiled.

pub spec fn Pages.value_at(self, slot: u32) -> T? {
  page = try @pages.get(slot / 64)
  if slot % 64 < page.size { page[slot % 64] } else { none }
}

pub spec fn Pages.differs_only_at(self, slot: u32, before: Pages<T>) -> Bool {
  every other: u32 {
    other == slot or identical(@value_at(other), before.value_at(other))
  }
}
