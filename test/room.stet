// Checks the whole program's peak memory, while far more components pass through its tables than
// they ever hold at once.
import ticks { Table, World }
import unix { Process }

const max_megabytes = 30

// Each entity in turn is given a large component, which is removed at once.
fn pass_one_around() {
  var world = World.new()
  var buffers = Table<[u8; 4096]>.new(edit world)
  for n in 0..100_000 {
    entity = world.spawn()
    buffers.set(edit world, entity, [u8.wrap(n); 4096])
    if buffers.remove(edit world, entity) != [u8.wrap(n); 4096] { panic("wrong component") }
  }
}

// Each level has a table of its own, which is still there after the level is unloaded.
fn play_levels() {
  var world = World.new()
  var levels = List.filled_by(20, _ => Table<[u8; 1024]>.new(edit world))
  for edit tiles in levels {
    crowd = List.filled_by(10_000, _ => world.spawn())
    for entity in crowd { tiles.set(edit world, entity, [1; 1024]) }
    for entity in crowd { world.despawn(entity) }
    tiles.drop_despawned(edit world)
  }
}

// Prints how long it takes to empty and refill a block over and over. tests/room.tests checks that
// this doesn't allocate.
fn time_only_component() {
  var world = World.new()
  var scores = Table<Int>.new(edit world)
  player = world.spawn()
  start = Clock.monotonic()
  for n in 0..10_000_000 {
    scores.set(edit world, player, n)
    if scores.remove(edit world, player) != n { panic("wrong component") }
  }

  Console.print("ten million sets and removals of one component: {Clock.monotonic() - start}")
}

fn check_peak(title: Str) {
  :ok(_, _, bytes) = Process.resource_usage() else panic("the peak memory isn't known")
  Console.print("{title}: a peak of {bytes / 1_000_000} MB so far")
  if bytes >= max_megabytes * 1_000_000 { panic("{title} took too much memory") }
}

fn main() {
  pass_one_around()
  check_peak("one component among 100,000 entities")
  play_levels()
  check_peak("twenty levels")
  time_only_component()
}
