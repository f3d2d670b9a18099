// Holds a table's components by slot. A page is only allocated once something is put in it, so a
// large component that few entities have takes little room.

const page_size = 64

// Each page is either empty or of full size.
pub type Pages<T: Owned> { pages: List<List<T?>> }

pub fn Pages.new() -> Pages<T> { Pages { pages: [] } }

pub fn Pages.get(self, slot: u32) -> edit T? {
  edit page = try @pages.get(Int(slot) / page_size)
  if page.is_empty() { none } else { try page[Int(slot) % page_size] }
}

pub fn Pages.put(edit self, slot: u32, take value: T) {
  while @pages.size <= Int(slot) / page_size { @pages.push([]) }
  edit page = @pages[Int(slot) / page_size]
  if page.is_empty() { page = List<T?>.filled_by(page_size, _ => none) }
  page[Int(slot) % page_size] = some(value)
}

pub fn Pages.remove(edit self, slot: u32) -> T? {
  edit page = try @pages.get(Int(slot) / page_size)
  if page.is_empty() { none } else { page[Int(slot) % page_size].take() }
}
