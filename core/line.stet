// Entries that wait their turn, at most one for each slot. They're linked both ways, so that one
// can leave from the middle at once, and leaves no gap for a later run to step over.
import ./entities { Entity }
import ./pages { Pages }

// The list of a report that an entry goes in.
pub type Kind = removed | added | changed

pub data Entry { entity: Entity, kind: Kind }

// An entry, and the slots of its neighbors in line.
type Link { entry: Entry, ahead: u32?, behind: u32? }

pub type Line {
  pub readonly size: Size,
  links: Pages<Link>,
  front: u32?,
  back: u32?,
  // What the links stand for, from front to back.
  pub readonly entries: ProofOnly<List<Entry>>,
}
  claim @size == @entries.size and has_distinct_slots(@entries)
  claim @front == slot_at(@entries, 0) and @back == slot_at(@entries, @size - 1)
  claim every at in 0..@entries.size { is_linked_at(@links, @entries, at) }
  claim every slot: u32 {
    if @links.value_at(slot) is some(link) {
      link.entry.entity.slot == slot and @entries.has(link.entry)
    }
  }

pub fn Line.new() -> Line {
  claim result.entries.is_empty()

  // A line may fill and empty many blocks in every frame, so it keeps all its room for reuse.
  links = Pages<Link>.new(max_spares: Size.largest())
  Line { size: 0, links, front: none, back: none, entries: proof_only([]) }
}

// Returns none if the entity isn't in line.
pub fn Line.kind_of(self, entity: Entity) -> Kind? {
  claim if result is some(kind) { @entries.has(Entry { entity, kind }) }
  claim every entry in @entries { entry.entity != entity or result == entry.kind }

  link = try @links.get(entity.slot)
  if link.entry.entity == entity { link.entry.kind } else { none }
}

// Puts an entry at the back.
pub fn Line.push(edit self, entry: Entry) {
  proved require every other in @entries { other.entity.slot != entry.entity.slot }
  claim @entries == old @entries + [entry]

  slot = entry.entity.slot
  if @back is some(back) { set_behind(edit @links, back, slot) } else { @front = slot }
  @links.put(slot, Link { entry, ahead: @back, behind: none })
  @back = slot
  @size += 1
  @entries = proof_only(@entries + [entry])
}

// Takes an entity's entry out of the line, if it has one.
pub fn Line.cancel(edit self, entity: Entity) {
  claim @entries == (old @entries).filter(entry => entry.entity != entity)

  if @kind_of(entity) is none { return }
  spec at = @entries.find_where(entry => entry.entity == entity) else 0
  proof filter_drops_one(@entries, at, entity)
  _ = @unlink(entity.slot, proof_only(at))
}

// Takes this many entries from the front.
pub fn Line.pop_front(edit self, count: Size) -> List<Entry> {
  proved require count <= @size
  claim result == (old @entries)[..count] and @entries == (old @entries)[count..]
  claim has_distinct_slots(result) and every entry: Entry {
    Int((old @entries).has(entry)) == Int(result.has(entry)) + Int(@entries.has(entry))
  }

  var popped = List<Entry>()
  while popped.size < count and @front is some(slot) {
    invariant popped == (old @entries)[..popped.size] and @entries == (old @entries)[popped.size..]

    popped.push(@unlink(slot, proof_only(0)))
  }

  popped
}

fn Line.unlink(edit self, slot: u32, at: ProofOnly<Int>) -> Entry {
  proved require slot_at(@entries, at) == slot
  claim result == (old @entries)[at] and @entries == (old @entries).without(at)

  prove is_linked_at(@links, @entries, at)
  Link { entry, ahead, behind } = @links.remove(slot) else never
  prove every i, other in @entries {
    (slot == other.entity.slot) == (i == at)
      and (ahead == other.entity.slot) == (i == at - 1)
      and (behind == other.entity.slot) == (i == at + 1)
  }

  if ahead is some(other) { set_behind(edit @links, other, behind) } else { @front = behind }
  if behind is some(other) { set_ahead(edit @links, other, ahead) } else { @back = ahead }
  proof stays_linked(old self, @links, at)
  @size -= 1
  @entries = proof_only(@entries.without(at))
  entry
}

fn set_ahead(edit links: Pages<Link>, slot: u32, ahead: u32?) {
  proved require links.value_at(slot) is not none
  claim (old links).value_at(slot) is some(before)
    and links.value_at(slot) == (Link { ..before, ahead })
  claim links.differs_only_at(slot, old links)

  edit link = links.get(slot) else never
  link.ahead = ahead
}

fn set_behind(edit links: Pages<Link>, slot: u32, behind: u32?) {
  proved require links.value_at(slot) is not none
  claim (old links).value_at(slot) is some(before)
    and links.value_at(slot) == (Link { ..before, behind })
  claim links.differs_only_at(slot, old links)

  edit link = links.get(slot) else never
  link.behind = behind
}

// The claims above are written in terms of these definitions, which are never compiled.

pub spec fn has_distinct_slots(entries: [Entry]) -> Bool {
  every j in 0..entries.size {
    every i in 0..j { entries[i].entity.slot != entries[j].entity.slot }
  }
}

spec fn slot_at(entries: [Entry], at: Int) -> u32? {
  if 0 <= at < entries.size { entries[at].entity.slot } else { none }
}

spec fn is_linked_at(links: Pages<Link>, entries: [Entry], at: Int) -> Bool {
  0 <= at < entries.size
    and links.value_at(entries[at].entity.slot) is some(link)
    and link.entry == entries[at]
    and link.ahead == slot_at(entries, at - 1)
    and link.behind == slot_at(entries, at + 1)
}

proof fn filter_drops_one(entries: [Entry], at: Int, entity: Entity) {
  require 0 <= at < entries.size
  require every i, entry in entries { (entry.entity == entity) == (i == at) }
  claim entries.filter(entry => entry.entity != entity) == entries.without(at)
}

// Only the neighbors of the entry that left have been changed, and they now point past it.
proof fn stays_linked(line: Line, links: Pages<Link>, gone: Int) {
  require 0 <= gone < line.entries.size
  require every at, entry in line.entries {
    at == gone
      or (links.value_at(entry.entity.slot) is some(link)
        and link.entry == entry
        and link.ahead == slot_at(line.entries, if at == gone + 1 { at - 2 } else { at - 1 })
        and link.behind == slot_at(line.entries, if at == gone - 1 { at + 2 } else { at + 1 }))
  }

  claim every at in 0..line.entries.size - 1 { is_linked_at(links, line.entries.without(gone), at) }
}
