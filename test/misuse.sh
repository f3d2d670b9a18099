#!/bin/sh
# Checks that the compiler refuses each way of editing a component that a reader wouldn't hear of.
set -eu
mkdir -p tmp
program=tmp/misuse.stet
trap 'rm -f "$program"' EXIT

# Checks a program that ends with these lines.
check() {
  cat > "$program" <<END
import ticks { Table, World }

fn main() {
  var world = World.new()
  var xs = Table<Int>.new(edit world)
  reader = world.register([:changed(xs.id)])
  ship = world.spawn()
  xs.set(edit world, ship, 1)
  $1
  Console.print("{world.read(reader)}")
}
END
  stet check "$program" 2>&1
}

# Expects an error with this code.
refuse() {
  if output=$(check "$2") || ! echo "$output" | grep -q "error: $1:"; then
    printf 'expected the error %s for: %s\n%s\n' "$1" "$2" "$output"
    exit 1
  fi
}

check 'xs.change(edit world, ship, (edit x) => x = 2)'
refuse edit-overlap 'xs.change(edit world, ship, (edit x) => { _ = world.read(reader); x = 2 })'
check 'xs.change_as(edit world, reader, ship, (edit x) => x = 2)'
refuse edit-overlap \
  'xs.change_as(edit world, reader, ship, (edit x) => { _ = world.read(reader); x = 2 })'
refuse arg-count 'edit x = xs.change(edit world, ship) else return; _ = world.read(reader); x = 2'
refuse not-a-place 'edit x = xs.get(world, ship) else return; x = 2'
