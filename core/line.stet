// Entries that wait their turn, at most one for each slot. They're linked both ways, so that one
// can leave from the middle at once, and leaves no gap for a later run to step over.
import ./entities { Entity }
import ./pages { Pages }

// The list of a report that an entry goes in.
pub type Kind = removed | added | changed

pub data Entry { entity: Entity, kind: Kind }

// An entry, and the slots of its neighbors in line.
type Link { entry: Entry, ahead: u32?, behind: u32? }

pub type Line { pub readonly size: Size, links: Pages<Link>, front: u32?, back: u32? }

pub fn Line.new() -> Line {
  Line { size: 0, links: Pages<Link>.new(), front: none, back: none }
}

// Returns none if the entity isn't in line.
pub fn Line.kind_of(self, entity: Entity) -> Kind? {
  link = try @links.get(entity.slot)
  if link.entry.entity == entity { link.entry.kind } else { none }
}

// Puts an entry at the back. Its slot mustn't have one already.
pub fn Line.push(edit self, entry: Entry) {
  slot = entry.entity.slot
  if @back is some(back) { link_at(edit @links, back).behind = slot } else { @front = slot }
  @links.put(slot, Link { entry, ahead: @back, behind: none })
  @back = slot
  @size += 1
}

// Takes an entity's entry out of the line, if it has one.
pub fn Line.cancel(edit self, entity: Entity) {
  if @kind_of(entity) is not none { _ = @unlink(entity.slot) }
}

// Takes this many entries from the front.
pub fn Line.pop_front(edit self, count: Size) -> List<Entry> {
  proved require count <= @size

  var popped = List<Entry>()
  while popped.size < count and @front is some(slot) { popped.push(@unlink(slot)) }
  popped
}

fn Line.unlink(edit self, slot: u32) -> Entry {
  Link { entry, ahead, behind } = @links.remove(slot) else never
  if ahead is some(other) { link_at(edit @links, other).behind = behind } else { @front = behind }
  if behind is some(other) { link_at(edit @links, other).ahead = ahead } else { @back = ahead }
  @size -= 1
  entry
}

fn link_at(edit links: Pages<Link>, slot: u32) -> edit Link { links.get(slot) else never }
