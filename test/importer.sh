#!/bin/sh
# Releases and runs a program that imports the package. An importer's release proves some of the
# package again, for its own kinds of component, so it can fail although all passes here.
set -eu
package=$PWD
folder=$(mktemp -d)
trap 'rm -rf "$folder"' EXIT

stet new "$folder/game" tool empty
cd "$folder/game"
stet add "$package" game/ticks
echo '  may use Random' >> package.stet
cat > src/main.stet <<'END'
import game/ticks { Entity, Table, World }

data Game { world: World, speeds: Table<F64> }
data Locked {}
unique type Key { door: Int }

// A stored function can't use a port, so this shows that an edit doesn't.
data Routine { run: fn(edit Game, Entity) }

fn speed_up(edit game: Game, ship: Entity) {
  game.speeds.change(edit game.world, ship, (edit speed) => speed *= 2.0)
}

fn main() {
  var world = World.new()
  var keys = Table<Key>.new(edit world), targets = Table<Entity?>.new(edit world)
  var speeds = Table<F64>.new(edit world)
  reader = world.register([:changed(keys.id)])
  ship = world.spawn()
  speeds.set(edit world, ship, 1.5)
  targets.set(edit world, ship, none)
  keys.set(edit world, ship, Key { door: 1 })
  Console.print("{world.read_at_most(reader, 0).owed} {world.read_at_most(reader, 1).owed}")
  _ = keys.change(edit world, ship, (edit key) => { key.door = 2; fail Locked {} }) catch _ { true }

  :changes(changes) = world.read(reader) else panic("the reader was told to rescan")
  Console.print("{changes.changed} {keys.get(world, ship)?.door else 0}")
  Console.print("{targets.remove(edit world, ship) is some(_)} {targets.has(world, ship)}")

  keys.set_as(edit world, reader, ship, Key { door: 3 })
  _ = keys.change_as(edit world, reader, ship, (edit key) => {
    key.door += 1
    fail Locked {}
  }) catch Locked(_) { true }
  Console.print("{world.read_at_most(reader, 0).owed} {keys.get(world, ship)?.door else 0}")

  var game = Game { world, speeds }
  for routine in [Routine { run: speed_up }] { routine.run(edit game, ship) }
  Console.print("{game.speeds.get(game.world, ship) else 0.0}")
}
END

stet release
out/main > actual
printf '1 0\n[0v0] 2\ntrue false\n0 4\n3\n' | diff - actual
