// Checks the reports in a world of a million entities, and prints how long each kind of work takes.
import random
import ticks { Changes, Entity, Reader, Table, World }

const entity_count = 1_000_000

type Game { world: World, positions: Table<Int>, shapes: Table<u8>, entities: List<Entity> = [] }

fn Game.spawn(edit self) -> Entity {
  entity = @world.spawn()
  @positions.set(edit @world, entity, 0)
  @shapes.set(edit @world, entity, 1)
  entity
}

fn Game.changes(edit self, reader: Reader) -> Changes {
  :changes(changes) = @world.read(reader) else panic("the reader was told to rescan")
  changes
}

// Edits this many entities, which are spread evenly, and then runs the reader.
fn Game.time_edits(edit self, reader: Reader, count: Size, rounds: Int) {
  var rng = random.new(1), editing = 0s, reading = 0s
  for _ in 0..rounds {
    edited = List.filled_by(count, i => {
      gap = entity_count / count
      @entities[i * gap + rng.below(gap)]
    })

    start = Clock.monotonic()
    for entity in edited {
      @positions.change(edit @world, entity, (edit position) => position += 1)
    }

    middle = Clock.monotonic()
    changes = @changes(reader)
    reading += Clock.monotonic() - middle
    editing += middle - start
    if changes != (Changes { changed: edited }) { panic("wrong report of {count} edits") }
  }

  Console.print("{count} edits: {editing / rounds} to make, {reading / rounds} to read")
}

fn main() {
  var world = World.new()
  positions = Table<Int>.new(edit world)
  shapes = Table<u8>.new(edit world)
  var game = Game { world, positions, shapes }
  reader = game.world.register([:changed(game.positions.id), :present(game.shapes.id)])
  sleeper = game.world.register([:changed(game.positions.id)])

  var start = Clock.monotonic()
  for _ in 0..entity_count { game.entities.push(game.spawn()) }
  Console.print("{entity_count} spawns: {Clock.monotonic() - start}")
  for each_reader in [reader, sleeper] {
    if game.changes(each_reader).added != game.entities { panic("wrong first report") }
  }

  game.time_edits(reader, 0, 1000)
  game.time_edits(reader, 1, 70_000)  // This wraps the counter.
  game.time_edits(reader, 1000, 100)
  game.time_edits(reader, entity_count, 3)

  start = Clock.monotonic()
  :rescan(rescan) = game.world.read(sleeper) else panic("the sleeper wasn't told to rescan")
  Console.print("a rescan: {Clock.monotonic() - start}")
  if rescan.matching != game.entities { panic("wrong rescan") }

  start = Clock.monotonic()
  for entity in game.entities { game.world.despawn(entity) }
  Console.print("{entity_count} despawns: {Clock.monotonic() - start}")
  newcomers = List.filled_by(entity_count, _ => game.spawn()).sorted_by(entity => entity.slot)
  if game.changes(reader) != (Changes { removed: game.entities, added: newcomers }) {
    panic("wrong report of reused slots")
  }
}
