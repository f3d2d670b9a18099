#!/bin/sh
# Tests the clamp in README.md, which users copy into their own routines. test/readme.sh checks
# what it prints.
set -eu
mkdir -p tmp
folder=$(mktemp -d tmp/clamp.XXXXXX)
trap 'rm -rf "$folder"' EXIT

section() { sed -n "/^## Skipping a routine's own edits/,/^## /p" README.md; }

# The routine is the rest of the example's frame from its `read` on, without the printing.
cat > "$folder/routine.stet" <<END
import ticks { Reader, Table, World }

pub fn run_clamp(edit world: World, edit positions: Table<Int>, clamp: Reader) {
$(section | sed -n '/world\.read(clamp)/,/^  }$/p' | sed '$d; /Console\.print/d; s/^  //')
}
END

cat > "$folder/routine.tests" <<'END'
import ticks { Changes, Report }

// Returns what a reader's run would give, without running it.
fn peek(world: World, reader: Reader) -> Report {
  var snapshot = copy world
  snapshot.read(reader)
}

test "two clamps are each given 1,000 still entities once" {
  var world = World.new()
  var positions = Table<Int>.new(edit world)
  crowd = List.filled_by(1000, _ => world.spawn())
  for entity in crowd { positions.set(edit world, entity, 250) }
  clamps = List.filled_by(2, _ => world.register([:changed(positions.id)]))
  for frame in 0..100 {
    expected = if frame == 0 { Changes { added: crowd } } else { Changes {} }
    for clamp in clamps {
      expect peek(world, clamp) == :changes(expected)
      run_clamp(edit world, edit positions, clamp)
    }
  }

  expect crowd.all(entity => positions.get(world, entity) == 100)
}

type Pick = Int where 0 <= it < 4
type Step = move(Pick, Int) | add_clamp | run(u8) | rescan(u8)

test "any number of clamps only report what they alter, and come to rest" (steps: List<Step>) {
  var world = World.new()
  var positions = Table<Int>.new(edit world)
  var clamps: List<Reader> = [world.register([:changed(positions.id)])]
  crowd = List.filled_by(4, _ => world.spawn())
  for entity in crowd { positions.set(edit world, entity, 50) }
  witness = world.register([:changed(positions.id)])
  var moved_to = [50; 4]
  for step in steps {
    match step {
      :move(pick, x) => {
        positions.set(edit world, crowd[pick], x)
        moved_to[pick] = x
      }
      :add_clamp => clamps.push(world.register([:changed(positions.id)]))
      :rescan(pick) => world.request_rescan(clamps[Int(pick) % clamps.size])
      :run(pick) => {
        _ = world.read(witness)
        strays = crowd.filter(entity => positions.get(world, entity) is not some(0..=100))
        run_clamp(edit world, edit positions, clamps[Int(pick) % clamps.size])
        expect world.read(witness) == :changes(Changes { changed: strays })
      }
    }
  }

  // The first to run mends every position, so one frame is enough.
  for clamp in clamps { run_clamp(edit world, edit positions, clamp) }
  for clamp in clamps { expect world.read(clamp) == :changes(Changes {}) }
  for at, entity in crowd { expect positions.get(world, entity) == moved_to[at].clamp(0, 100) }
}
END

stet test --thorough "$folder/routine.tests"
