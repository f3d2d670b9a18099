// Hands out entities, and reuses the slots of those that are gone.

// A slot that reaches this generation is never used again, since starting over at 0 would make a
// new entity equal to an old one.
const retired: u32 = 0xffff_ffff

// Names one entity for good. One that reuses its slot has a later generation.
pub type Entity { pub readonly slot: u32, pub readonly generation: u32 } where generation % 2 == 0

Entity is Equal

Entity is Shown {
  fn text(self) -> Text { "{@slot}v{@generation}" }
}

// All 2^32 slots are in use.
pub data Full {}

Full is Shown {
  fn text(self) -> Text { "the world has no slots left" }
}

// A slot's generation is even while it's in use, and odd while it's vacant. So even an entity from
// a copy of the world can't pass for alive in a vacant slot.
pub type Entities { generations: List<u32> = [], vacant: List<u32> = [] }
  claim @generations.size <= 1 << 32
  claim every slot in @vacant {
    slot < @generations.size and @generations[slot] % 2 == 1 and @generations[slot] != retired
  }

  claim every i in 0..@vacant.size {
    every j in 0..i { @vacant[i] != @vacant[j] }
  }

pub fn Entities.new() -> Entities { Entities {} }

pub fn Entities.spawn(edit self) -> Entity fails Full {
  claim fails == (old @vacant.size == 0 and old @generations.size >= 1 << 32)
  claim if succeeds { @is_alive(result) and not (old self).has_reached(result) }
  claim if succeeds {
    every other: Entity {
      other == result or @is_alive(other) == (old self).is_alive(other)
    }
  }

  claim every other: Entity {
    if (old self).has_reached(other) { @has_reached(other) }
  }

  claim if succeeds {
    every slot: u32 {
      @is_in_use(slot) == (slot == result.slot or (old self).is_in_use(slot))
    }
  }

  claim if succeeds { not (old self).is_in_use(result.slot) } else { identical(self, old self) }

  if @vacant.pop() is some(slot) {
    @generations[slot] += 1
    return @in_slot(slot)
  }

  slot = u32.of(@generations.size) else fail Full {}
  @generations.push(0)
  @in_slot(slot)
}

// Returns false if the entity was already gone.
pub fn Entities.despawn(edit self, entity: Entity) -> Bool {
  claim result == (old self).is_alive(entity)
  claim every other: Entity {
    @is_alive(other) == (other != entity and (old self).is_alive(other))
  }

  claim every other: Entity {
    if (old self).has_reached(other) { @has_reached(other) }
  }

  claim every slot: u32 {
    @is_in_use(slot) == ((old self).is_in_use(slot) and not (result and slot == entity.slot))
  }

  claim result or identical(self, old self)

  if not @is_alive(entity) { return false }
  @generations[entity.slot] += 1
  if @generations[entity.slot] != retired { @vacant.push(entity.slot) }
  true
}

pub fn Entities.is_alive(self, entity: Entity) -> Bool {
  @generations.get(entity.slot) == entity.generation
}

pub fn Entities.slot_count(self) -> Size { @generations.size }

// Returns the entity in a slot, which the caller knows to be in use.
pub fn Entities.in_slot(self, slot: u32) -> Entity {
  proved require @is_in_use(slot)

  Entity { slot, generation: @generations[slot] }
}

pub spec fn Entities.is_in_use(self, slot: u32) -> Bool {
  slot < @generations.size and @generations[slot] % 2 == 0
}

// Whether an entity's slot has got as far as its generation, as it has for any that was handed out.
pub spec fn Entities.has_reached(self, entity: Entity) -> Bool {
  entity.slot < @generations.size and entity.generation <= @generations[entity.slot]
}

// Any entity that's alive now either was before, or is a new one.
pub spec fn Entities.only_spawned(self, before: Entities) -> Bool {
  (every slot: u32 {
    if before.is_in_use(slot) { @is_in_use(slot) }
  })
    and every entity: Entity {
      if before.has_reached(entity) {
        @has_reached(entity) and @is_alive(entity) == before.is_alive(entity)
      }
    }
}

pub spec fn Entities.only_despawned(self, before: Entities, gone: Entity) -> Bool {
  before.is_alive(gone)
    and (every slot: u32 {
      @is_in_use(slot) == (slot != gone.slot and before.is_in_use(slot))
    })
    and every entity: Entity {
      @is_alive(entity) == (entity != gone and before.is_alive(entity))
        and (@has_reached(entity) or not before.has_reached(entity))
    }
}

pub spec fn Entities.revived_none(self, before: Entities) -> Bool {
  every entity: Entity {
    if before.has_reached(entity) {
      @has_reached(entity) and (before.is_alive(entity) or not @is_alive(entity))
    }
  }
}
