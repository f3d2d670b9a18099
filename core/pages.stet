// Holds values by slot, with a page for each block of 64 slots. A page only has cells while it
// holds something, so a large component that few entities have takes little room, however many
// once had it.
import ./blocks { block_of, lane_of, slots_per_block }

// `held` counts the cells that have a value.
type Page<T: Owned> { cells: List<T?> = [], held: Int = 0 }

pub type Pages<T: Owned> {
  pages: List<Page<T>>,
  // The cells of emptied pages, so that a value that comes and goes needn't allocate each time.
  spares: List<List<T?>>,
  pub readonly max_spares: Size,
}
  claim every page in @pages { page.cells.is_empty() or page.cells.size == slots_per_block }
  claim every page in @pages { page.held == page.cells.count(cell => cell is not none) }

  // Only a page that holds something has cells, and the only other room is in the spares.
  claim every page in @pages {
    page.cells.is_empty() or page.cells.any(cell => cell is not none)
  }
  claim @spares.size <= @max_spares

  // A spare never brings a value with it to another block.
  claim every cells in @spares {
    cells.size == slots_per_block and cells.all(cell => cell is none)
  }

// The cells of up to `max_spares` emptied pages are kept for reuse, and any others are freed.
pub fn Pages.new(max_spares: Size) -> Pages<T> { Pages { pages: [], spares: [], max_spares } }

pub fn Pages.get(self, slot: u32) -> edit T? {
  edit page = try @pages.get(block_of(slot))
  edit cell = try page.cells.get(lane_of(slot))
  try cell
}

pub fn Pages.put(edit self, slot: u32, take value: T) {
  claim identical(@value_at(slot), some(value)) and @differs_only_at(slot, old self)

  while @pages.size <= block_of(slot) { @pages.push(Page {}) }
  edit page = @pages[block_of(slot)]
  if page.cells.is_empty() {
    page.cells = @spares.pop() else List<T?>.filled_by(slots_per_block, _ => none)
  }

  edit cell = page.cells[lane_of(slot)]
  if cell is none { page.held += 1 }
  cell = some(value)
}

pub fn Pages.remove(edit self, slot: u32) -> T? {
  claim identical(result, (old self).value_at(slot))
  claim @value_at(slot) is none and @differs_only_at(slot, old self)

  edit page = try @pages.get(block_of(slot))
  edit cell = try page.cells.get(lane_of(slot))
  if cell is none { return none }
  value = cell.take()
  page.held -= 1
  if page.held == 0 {
    emptied = replace(edit page.cells, [])
    if @spares.size < @max_spares { @spares.push(emptied) }
  }

  value
}

// The claims above are written in terms of these definitions, which are never compiled.

pub spec fn Pages.value_at(self, slot: u32) -> T? {
  page = try @pages.get(slot / 64)
  if slot % 64 < page.cells.size { page.cells[slot % 64] } else { none }
}

pub spec fn Pages.differs_only_at(self, slot: u32, before: Pages<T>) -> Bool {
  every other: u32 {
    other == slot or identical(@value_at(other), before.value_at(other))
  }
}
