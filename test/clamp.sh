#!/bin/sh
# Tests the clamp in README.md, which users copy into their own routines.
set -eu
mkdir -p tmp
folder=$(mktemp -d tmp/clamp.XXXXXX)
trap 'rm -rf "$folder"' EXIT

# Prints the block in this language from the clamp's section.
block() {
  sed -n "/^## Skipping a routine's own edits/,/^## /p" README.md \
    | sed -n "/^\`\`\`$1\$/,/^\`\`\`\$/p" | sed '/^```/d; s|game/ticks|ticks|'
}

block stet > "$folder/example.stet"
stet build "$folder/example.stet" --dev -o "$folder/example"
"$folder/example" > "$folder/printed"
block text | diff - "$folder/printed"

# The routine is the rest of the example's frame from its `read` on, without the printing.
cat > "$folder/routine.stet" <<END
import ticks { Reader, Table, World }

pub fn run_clamp(edit world: World, edit positions: Table<Int>, clamp: Reader) {
$(block stet | sed -n '/world\.read(clamp)/,/^  }$/p' | sed '$d; /Console\.print/d; s/^  //')
}
END

cat > "$folder/routine.tests" <<'END'
import ticks { Changes, Report }

// Returns what a reader's run would give, without running it.
fn peek(world: World, reader: Reader) -> Report {
  var snapshot = copy world
  snapshot.read(reader)
}

test "two clamps are each given 1,000 still entities once" {
  var world = World.new()
  var positions = Table<Int>.new(edit world)
  crowd = List.filled_by(1000, _ => world.spawn())
  for entity in crowd { positions.set(edit world, entity, 250) }
  clamps = List.filled_by(2, _ => world.register([:changed(positions.id)]))
  for frame in 0..100 {
    expected = if frame == 0 { Changes { added: crowd } } else { Changes {} }
    for clamp in clamps {
      expect peek(world, clamp) == :changes(expected)
      run_clamp(edit world, edit positions, clamp)
    }
  }

  expect crowd.all(entity => positions.get(world, entity) == 100)
}
END

stet test --thorough "$folder/routine.tests"
