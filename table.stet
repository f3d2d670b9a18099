// A table, which holds one kind of component.
part of ticks

// How many emptied blocks a table keeps the room of, for the next ones that need it.
const max_spare_blocks = 4

// Holds one kind of component. Every call that can change one takes the world, and stamps it.
pub type Table<T: Owned> {
  pub readonly id: TableId,
  fingerprint: Fingerprint,
  components: Pages<T>,
}
  claim @components.max_spares <= 4

pub fn Table.new(edit world: World) -> Table<T> uses Random {
  claim world.is_unchanged(old world) and result.id.column == old world.columns.size
  claim every entity: Entity { not world.has(result.id, entity) }

  ledger = Ledger.new(new_tag())
  id = TableId { column: world.columns.size, tag: ledger.tag }
  world.columns.push(Column.new())
  world.ledgers.push(ledger)
  Table { id, fingerprint: ledger.fingerprint, components: Pages<T>.new(max_spare_blocks) }
}

pub fn Table.has(self, world: World, entity: Entity) -> Bool {
  claim result == world.has(@id, entity)

  @check_world(world)
  world.has_component(@id, entity)
}

// Lends a component to be read, which isn't a change.
pub fn Table.get(self, world: World, entity: Entity) -> read T? {
  from self
  claim (result is not none) == world.has(@id, entity)
  claim if result is some(component) { identical(@value_of(entity), some(component)) }

  if @has(world, entity) { @stored(entity) } else { none }
}

// Has `update` edit a component in place, or returns false if the entity has none. That counts as a
// change even if the component is left as it was, or if `update` fails.
//
// The component isn't returned, since a reader could then run between its stamp and its edit. This
// call holds the world until `update` is done, so the compiler rules that out.
pub inline fn Table.change<T: Owned, E>(
  edit self,
  edit world: World,
  entity: Entity,
  update: fn(edit T) fails E,
) -> ignorable Bool fails E {
  claim @id == old @id and world.has_same_contents(old world)
  claim if succeeds { result == world.has(@id, entity) }
  claim if world.has(@id, entity) {
    world.wrote(old world, @id, entity, author: none)
  } else {
    world.is_unchanged(old world)
  }

  claim @keeps_values(old self, world, but: entity)

  @check_world(world)
  @change_with(edit world, none, entity, update)
}

// As `change`, but the edit meets none of its author's conditions on change. For every other reader
// it's an ordinary edit, even if the value stays the same, so look with `get` first. If the author
// isn't registered, it fails and edits nothing.
pub inline fn Table.change_as<T: Owned, E>(
  edit self,
  edit world: World,
  author: Reader,
  entity: Entity,
  update: fn(edit T) fails E,
) -> ignorable Bool fails Unregistered | E {
  claim @id == old @id and world.has_same_contents(old world)
  claim if succeeds { result == world.has(@id, entity) }
  claim if (old world).is_registered(author) and world.has(@id, entity) {
    world.wrote(old world, @id, entity, author)
  } else {
    world.is_unchanged(old world)
  }

  claim (old world).is_registered(author)
    or (fails and identical(self, old self) and identical(world, old world))
  claim @keeps_values(old self, world, but: entity)

  @check_world(world)
  world.check_registered(author)
  @change_with(edit world, author, entity, update)
}

// Gives an entity a component, or replaces the one that it has.
pub fn Table.set(edit self, edit world: World, entity: Entity, take component: T) fails Despawned {
  claim @id == old @id and fails == not (old world).is_alive(entity)
  claim if succeeds {
    world.wrote(old world, @id, entity, author: none) and world.has(@id, entity)
  } else {
    world.is_unchanged(old world)
  }

  claim if succeeds { identical(@value_of(entity), some(component)) }
  claim @keeps_values(old self, world, but: entity)

  @check_world(world)
  @set_with(edit world, none, entity, component)
}

// As `set`, but the edit meets none of its author's conditions on change. The author is still told
// if the entity starts or stops matching, and for every other reader it's an ordinary edit. If the
// author isn't registered, it fails and edits nothing.
pub fn Table.set_as(edit self, edit world: World, author: Reader, entity: Entity, take component: T)
    fails Unregistered | Despawned {
  claim @id == old @id
    and succeeds == ((old world).is_registered(author) and (old world).is_alive(entity))
  claim if succeeds {
    world.wrote(old world, @id, entity, author) and world.has(@id, entity)
  } else {
    identical(self, old self) and identical(world, old world)
  }

  claim if not (old world).is_registered(author) { fails Unregistered }
  claim if succeeds { identical(@value_of(entity), some(component)) }
  claim @keeps_values(old self, world, but: entity)

  @check_world(world)
  world.check_registered(author)
  @set_with(edit world, author, entity, component)
}

// Takes a component away from an entity, and returns it.
pub fn Table.remove(edit self, edit world: World, entity: Entity) -> T? {
  claim @id == old @id and not world.has(@id, entity)
  claim (result is not none) == (old world).has(@id, entity)
  claim if result is not none {
    world.wrote(old world, @id, entity, author: none)
  } else {
    world.is_unchanged(old world)
  }

  claim result is none or identical(result, (old self).value_of(entity))
  claim @keeps_values(old self, world, but: entity)

  @check_world(world)
  if not world.is_alive(entity) or not world.remove(@id, entity) { return none }
  @note_edit(edit world, :emptied(entity.slot))
  some(@components.remove(entity.slot) else panic(out_of_step))
}

// Frees the components of despawned entities now, and gives back the room of the blocks that this
// empties. Otherwise the next `set` does. Nothing can read them in the meantime, so this only
// matters if they take a lot of memory, or hold a file.
pub fn Table.drop_despawned(edit self, edit world: World) {
  claim @id == old @id and identical(world, World { ..old world, ledgers: world.ledgers })
  claim @id.column < world.ledgers.size and world.ledgers[@id.column].unfreed.is_empty()
  claim @keeps_values(old self, world, but: none)

  @check_world(world)
  while world.ledgers[@id.column].unfreed.pop() is some(slot) {
    _ = @components.remove(slot)
    @note_edit(edit world, :emptied(slot))
  }
}

// Helpers for the calls above

// Every public call starts with this check, so a table that's out of step panics whatever else is
// wrong with the call, such as its author.
fn Table.check_world(self, world: World) {
  if world.ledgers.get(@id.column)?.fingerprint != @fingerprint { panic(out_of_step) }
}

// The work of `change` and `change_as`, once they've made their checks. An author is checked there
// and not here, so that `change` can't fail with `Unregistered`.
inline fn Table.change_with<T: Owned, E>(
  edit self,
  edit world: World,
  author: Reader?,
  entity: Entity,
  update: fn(edit T) fails E,
) -> Bool fails E {
  proved require @id.column < world.columns.size

  if not world.has_component(@id, entity) { return false }
  world.write(@id, entity, author)
  @note_edit(edit world, :wrote(entity))
  update(edit @stored(entity))
  true
}

// The same for `set` and `set_as`.
inline fn Table.set_with(
  edit self,
  edit world: World,
  author: Reader?,
  entity: Entity,
  take component: T,
) fails Despawned {
  proved require @id.column < world.columns.size
  proved require if author is some(reader) { world.is_registered(reader) }

  if not world.is_alive(entity) { fail Despawned { entity } }

  // The slot may still hold a despawned entity's component, and freeing that later would take the
  // new one. There's usually nothing to free, and looking here is cheaper than making the call.
  if not world.ledgers[@id.column].unfreed.is_empty() { @drop_despawned(edit world) }
  @components.put(entity.slot, component)
  world.write(@id, entity, author)
  @note_edit(edit world, :wrote(entity))
}

fn Table.note_edit(edit self, edit world: World, made: Edit) {
  proved require @id.column < world.ledgers.size

  @fingerprint = world.ledgers[@id.column].note_edit(made)
}

// Returns a component that the world says is there.
fn Table.stored(self, entity: Entity) -> edit T {
  @components.get(entity.slot) else panic(out_of_step)
}

const out_of_step = "the table is from another world, or the two were copied apart"
