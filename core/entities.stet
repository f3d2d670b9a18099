// Hands out entities, and reuses the slots of those that are gone.

// A slot that reaches this generation is never used again, since starting over at 0 would make a
// new entity equal to an old one.
const retired: u32 = 0xffff_ffff

// Names one entity for good. One that reuses its slot has a later generation.
pub type Entity { pub readonly slot: u32, pub readonly generation: u32 }

Entity is Equal

Entity is Shown {
  fn text(self) -> Text { "{@slot}v{@generation}" }
}

// All 2^32 slots are in use.
pub data Full {}

Full is Shown {
  fn text(self) -> Text { "the world has no slots left" }
}

// A vacant slot already has the generation of its next entity, which nobody has been given yet.
pub type Entities { generations: List<u32> = [], vacant: List<u32> = [] }

pub fn Entities.new() -> Entities { Entities {} }

pub fn Entities.spawn(edit self) -> Entity fails Full {
  if @vacant.pop() is some(slot) { return @in_slot(slot) }
  slot = u32.of(@generations.size) else fail Full {}
  @generations.push(0)
  @in_slot(slot)
}

// Returns false if the entity was already gone.
pub fn Entities.despawn(edit self, entity: Entity) -> Bool {
  if not @is_alive(entity) { return false }
  @generations[entity.slot] += 1
  if @generations[entity.slot] != retired { @vacant.push(entity.slot) }
  true
}

pub fn Entities.is_alive(self, entity: Entity) -> Bool {
  @generations.get(entity.slot) == entity.generation
}

pub fn Entities.slot_count(self) -> Size { @generations.size }

// Returns the entity in a slot, which the caller knows to be in use.
pub fn Entities.in_slot(self, slot: u32) -> Entity {
  Entity { slot, generation: @generations[slot] }
}
