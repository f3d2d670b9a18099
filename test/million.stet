// Checks the reports in a world of a million entities, and prints how long each kind of work takes.
import random
import ticks { Changes, Entity, Reader, Table, World }

const entity_count = 1_000_000

type Game { world: World, positions: Table<Int>, shapes: Table<u8>, entities: List<Entity> = [] }

fn Game.spawn(edit self) -> Entity {
  entity = @world.spawn()
  @positions.set(edit @world, entity, 0)
  @shapes.set(edit @world, entity, 1)
  entity
}

fn Game.changes(edit self, reader: Reader) -> Changes {
  :changes(changes) = @world.read(reader) else panic("the reader was told to rescan")
  changes
}

// Edits this many entities, which are spread evenly, and then runs the reader.
fn Game.time_edits(edit self, reader: Reader, count: Size, rounds: Int) {
  var rng = random.new(1), editing = 0s, reading = 0s
  for _ in 0..rounds {
    edited = List.filled_by(count, i => {
      gap = entity_count / count
      @entities[i * gap + rng.below(gap)]
    })

    start = Clock.monotonic()
    for entity in edited {
      @positions.change(edit @world, entity, (edit position) => position += 1)
    }

    middle = Clock.monotonic()
    changes = @changes(reader)
    reading += Clock.monotonic() - middle
    editing += middle - start
    if changes != (Changes { changed: edited }) { panic("wrong report of {count} edits") }
  }

  Console.print("{count} edits: {editing / rounds} to make, {reading / rounds} to read")
}

// Has a reader take these changes 100 at a time. Each run before the last is a full one.
fn Game.time_backlog(edit self, reader: Reader, title: Str, expected: Changes) {
  var left = expected.removed.size + expected.added.size + expected.changed.size, all = Changes {}
  start = Clock.monotonic()
  if @world.read_at_most(reader, 0).owed != left { panic("wrong count of {title}") }
  middle = Clock.monotonic()
  while left > 0 {
    given = @world.read_at_most(reader, 100)
    :changes(changes) = given.report else panic("the reader was told to rescan")
    all.removed.extend(changes.removed)
    all.added.extend(changes.added)
    all.changed.extend(changes.changed)
    left -= min(left, 100)
    if given.owed != left { panic("wrong count of {title}") }
  }

  Console.print("{title}: {middle - start} to find, {Clock.monotonic() - middle} at 100 a run")
  if all != expected { panic("wrong reports of {title}") }
}

// An author edits every entity twice, after one of them was moved by someone else.
fn Game.time_own_edits(edit self, other: Reader) {
  author = @world.register([:changed(@positions.id)])
  crowd = @changes(author).added
  @positions.set(edit @world, crowd[0], 1)

  start = Clock.monotonic()
  for entity in crowd { @positions.set_as(edit @world, author, entity, 2) }
  for entity in crowd {
    @positions.change_as(edit @world, author, entity, (edit x) => x += 1)
  }

  middle = Clock.monotonic()
  if @changes(author) != (Changes { changed: [crowd[0]] }) { panic("wrong report to the author") }
  Console.print(
    "two million own edits: {middle - start} to make, {Clock.monotonic() - middle} to skip"
  )
  if @changes(other) != (Changes { changed: crowd }) { panic("wrong report of an author's edits") }
  @world.unregister(author)
}

fn Game.time_limits(edit self) {
  reader = @world.register([:changed(@positions.id)])
  crowd = @world.matching([])
  @time_backlog(reader, "a million added", Changes { added: crowd })
  for entity in crowd { @positions.set(edit @world, entity, 1) }
  @time_backlog(reader, "a million changed", Changes { changed: crowd })

  var shuffled = copy crowd, rng = random.new(1)
  rng.shuffle(edit shuffled)
  for entity in shuffled { @world.despawn(entity) }
  newcomers = List.filled_by(entity_count, _ => @spawn()).sorted_by(entity => entity.slot)
  @time_backlog(reader, "a million replaced", Changes { removed: crowd, added: newcomers })

  late = @world.register([:changed(@positions.id)])
  _ = @world.read_at_most(late, 0)
  for entity in newcomers[..entity_count - 1] { @world.despawn(entity) }
  @time_backlog(late, "one left of a million", Changes { added: copy newcomers.last_items(1) })
}

fn main() {
  var world = World.new()
  positions = Table<Int>.new(edit world)
  shapes = Table<u8>.new(edit world)
  var game = Game { world, positions, shapes }
  reader = game.world.register([:changed(game.positions.id), :present(game.shapes.id)])
  sleeper = game.world.register([:changed(game.positions.id)])

  var start = Clock.monotonic()
  for _ in 0..entity_count { game.entities.push(game.spawn()) }
  Console.print("{entity_count} spawns: {Clock.monotonic() - start}")
  for each_reader in [reader, sleeper] {
    if game.changes(each_reader).added != game.entities { panic("wrong first report") }
  }

  game.time_edits(reader, 0, 1000)
  game.time_edits(reader, 1, 70_000)  // This wraps the counter.
  game.time_edits(reader, 1000, 100)
  game.time_edits(reader, entity_count, 3)

  start = Clock.monotonic()
  :rescan(rescan) = game.world.read(sleeper) else panic("the sleeper wasn't told to rescan")
  Console.print("a rescan: {Clock.monotonic() - start}")
  if rescan.matching != game.entities { panic("wrong rescan") }

  start = Clock.monotonic()
  for entity in game.entities { game.world.despawn(entity) }
  Console.print("{entity_count} despawns: {Clock.monotonic() - start}")
  newcomers = List.filled_by(entity_count, _ => game.spawn()).sorted_by(entity => entity.slot)
  if game.changes(reader) != (Changes { removed: game.entities, added: newcomers }) {
    panic("wrong report of reused slots")
  }

  game.time_own_edits(reader)
  game.time_limits()
}
