// Takes the same steps in a world and in the model, and compares every answer.
import random
import ticks {
  Changes, Condition, Despawned, Entity, LimitedReport, Reader, Report, Rescan, Table, World,
}
import ./model { Kind, Model, Rule, sorted }

// The test's entities take these slots, which are at the edges of blocks and regions.
const slots = [0, 1, 63, 64, 4095, 4096]

type Actor = Int where 0 <= it < 6
type SmallLimit = Int where 0 <= it <= 4
type Rules = List<Rule> where it.size <= 3

type Step =
  | respawn(Actor)
  | despawn(Actor)
  | set(Actor, Kind)
  | change(Actor, Kind)
  | set_as(u8, Actor, Kind)
  | change_as(u8, Actor, Kind)
  | remove(Actor, Kind)
  | register(Rules)
  | read(u8)
  | read_at_most(u8, SmallLimit)
  | request_rescan(u8)

type Pair {
  world: World,
  tables: List<Table<Int>>,
  actors: List<Entity>,
  readers: List<Reader> = [],
  model: Model = Model.new(),
  next_value: Int = 0,
  rescans: Int = 0,
}

fn Pair.new() -> Pair {
  var world = World.new()
  tables = List.filled_by(3, _ => Table<Int>.new(edit world))
  crowd = List.filled_by(4097, _ => world.spawn())
  actors = slots.map(slot => crowd[slot])
  for entity in crowd.filter(entity => not actors.has(entity)) { world.despawn(entity) }

  var pair = Pair { world, tables, actors }
  for actor in actors { pair.model.spawn(actor) }
  pair
}

fn Pair.apply(edit self, step: Step) {
  @next_value += 1
  match step {
    :respawn(actor) => {
      @apply(:despawn(actor))
      @actors[actor] = @world.spawn()
      @model.spawn(@actors[actor])
    }
    :despawn(actor) => expect @world.despawn(@actors[actor]) == @model.despawn(@actors[actor])
    :set(actor, kind) => @set(@actors[actor], kind)
    :change(actor, kind) => @change(@actors[actor], kind)
    :set_as(pick, actor, kind) => @set(@actors[actor], kind, Int(pick) % @readers.size)
    :change_as(pick, actor, kind) => @change(@actors[actor], kind, Int(pick) % @readers.size)
    :remove(actor, kind) => {
      entity = @actors[actor]
      expect @tables[kind].remove(edit @world, entity) == @model.remove(entity, kind)
    }
    :register(rules) => {
      @readers.push(@world.register(rules.map(rule => @condition(rule))))
      @model.register(rules)
    }
    :read(pick) => @compare_reports(Int(pick) % @readers.size)
    :read_at_most(pick, limit) => @compare_reports(Int(pick) % @readers.size, limit)
    :request_rescan(pick) => {
      @world.request_rescan(@readers[Int(pick) % @readers.size])
      @model.request_rescan(Int(pick) % @readers.size)
    }
  }
}

fn Pair.set(edit self, entity: Entity, kind: Kind, author: Size? = none) {
  if @model.alive.has(entity) {
    @set_in_world(entity, kind, author)
    @model.set(entity, kind, @next_value, author)
  } else {
    expect @set_in_world(entity, kind, author) fails Despawned { .. }
  }
}

fn Pair.set_in_world(edit self, entity: Entity, kind: Kind, author: Size?) {
  if author is some(index) {
    @tables[kind].set_as(edit @world, @readers[index], entity, @next_value)
  } else {
    @tables[kind].set(edit @world, entity, @next_value)
  }
}

fn Pair.change(edit self, entity: Entity, kind: Kind, author: Size? = none) {
  expect @tables[kind].get(@world, entity) == @model.components.get((entity, kind))
  was_there = if author is some(index) {
    @tables[kind].change_as(edit @world, @readers[index], entity, (edit x) => x = @next_value)
  } else {
    @tables[kind].change(edit @world, entity, (edit x) => x = @next_value)
  }

  expect was_there == @model.components.has((entity, kind))
  if was_there { @model.set(entity, kind, @next_value, author) }
}

fn Pair.condition(self, rule: Rule) -> Condition {
  match rule {
    :present(kind) => :present(@tables[kind].id)
    :absent(kind) => :absent(@tables[kind].id)
    :changed(kind) => :changed(@tables[kind].id)
    :any_changed(kinds) => :any_changed(kinds.map(kind => @tables[kind].id))
  }
}

// Removals come in no particular order.
fn Pair.compare_reports(edit self, index: Size, limit: Int? = none) {
  given = if limit is some(most) {
    @world.read_at_most(@readers[index], most)
  } else {
    LimitedReport { report: @world.read(@readers[index]), owed: 0 }
  }

  report: Report = match given.report {
    :changes(changes) => :changes(Changes { ..changes, removed: sorted(changes.removed) })
    :rescan(rescan) => :rescan(Rescan { ..rescan, removed: sorted(rescan.removed) })
  }

  expect (LimitedReport { ..given, report }) == @model.read(index, limit)
  if report is :rescan(_) { @rescans += 1 }
}

fn Pair.compare_everything(edit self) {
  for index in 0..@readers.size { @compare_reports(index) }
  for entity in @actors {
    for kind in 0..3 {
      expect @tables[kind].get(@world, entity) == @model.components.get((entity, kind))
    }
  }
}

fn random_edit(edit rng: random.Rng) -> Step {
  (actor, kind) = (rng.below(6), rng.below(3))
  match rng.below(16) {
    0 => :despawn(actor)
    1 | 2 => :respawn(actor)
    3 | 4 => :remove(actor, kind)
    5..=10 => :set(actor, kind)
    else => :change(actor, kind)
  }
}

fn random_run(edit rng: random.Rng) -> Step {
  pick = u8(rng.below(4))
  match rng.below(20) {
    0 => :request_rescan(pick)
    1 => :read(pick)
    else => :read_at_most(pick, rng.below(3))
  }
}

test "any steps give the model's reports" (rules: Rules, steps: List<Step>) {
  var pair = Pair.new()
  pair.apply(:register(rules))
  pair.apply(:read(0))
  for step in steps { pair.apply(step) }
  pair.compare_everything()
}

test "readers that run at different rates get the model's reports" (
  queries: [Rules; 4],
  seed: u32,
) {
  var pair = Pair.new(), rng = random.new(seed)
  for rules in queries { pair.apply(:register(rules)) }
  for frame in 0..300 {
    pair.apply(random_edit(edit rng))
    for index, period in [1, 3, 10, 50] {
      if frame % period == 0 { pair.compare_reports(index) }
    }
  }

  pair.compare_everything()
}

test "readers that lag behind a busy world get the model's reports" (
  queries: [Rules; 3],
  seed: u32,
) {
  var pair = Pair.new(), rng = random.new(seed)
  pair.apply(:register([:changed(0)]))
  for rules in queries { pair.apply(:register(rules)) }
  for _ in 0..150 {
    for _ in 0..3 { pair.apply(random_edit(edit rng)) }
    pair.apply(random_run(edit rng))
  }

  pair.compare_everything()
}

// Has a step name an author, if it's one that can.
fn Step.authored(self, pick: u8) -> Step {
  match self {
    :set(actor, kind) => :set_as(pick, actor, kind)
    :change(actor, kind) => :change_as(pick, actor, kind)
    else => self
  }
}

test "authors that edit the same entities get the model's reports" (
  queries: [Rules; 2],
  seed: u32,
) {
  var pair = Pair.new(), rng = random.new(seed)
  pair.apply(:register([:changed(0)]))
  pair.apply(:register([:any_changed([0, 1])]))
  for rules in queries { pair.apply(:register(rules)) }
  for _ in 0..150 {
    for _ in 0..rng.below(6) {
      step = random_edit(edit rng)
      pair.apply(if rng.below(4) == 0 { step } else { step.authored(u8(rng.below(4))) })
    }

    pair.apply(random_run(edit rng))
  }

  pair.compare_everything()
}

// Runs a reader that keeps a copy of the first table, and returns how much it's still owed.
fn Pair.update_copy(edit self, reader: Reader, edit kept: Map<Entity, Int?>, limit: Int) -> Int {
  given = @world.read_at_most(reader, limit)
  :changes(changes) = given.report else panic("the reader was told to rescan")
  expect changes.removed.size + changes.added.size + changes.changed.size <= limit
  for entity in changes.removed { expect kept.swap_remove(entity) is not none }
  for entity in changes.added {
    expect kept.put(entity, @tables[0].get(@world, entity)) is none
  }

  for entity in changes.changed {
    // No value is written twice, so a change that was told twice would leave the copy as it was.
    value: Int? = @tables[0].get(@world, entity)
    expect kept.put(entity, value) is some(before) and before != value
  }

  expect not kept.values().has(none)
  given.owed
}

test "a copy that's kept with limits is up to date whenever nothing is owed" (seed: u32) {
  var pair = Pair.new(), rng = random.new(seed), kept = Map<Entity, Int?>()
  query: List<Condition> = [:changed(pair.tables[0].id), :absent(pair.tables[1].id)]
  reader = pair.world.register(query)
  for _ in 0..60 {
    for _ in 0..rng.below(16) { pair.apply(random_edit(edit rng)) }
    if pair.update_copy(reader, edit kept, rng.below(3)) > 0 { continue }
    expect sorted(kept.keys()) == pair.world.matching(query)
    expect kept.all((entity, value) => value == pair.tables[0].get(pair.world, entity))
  }
}

test "the reports are the model's as the counters wrap" {
  set_time_limit(120s)

  var pair = Pair.new(), rng = random.new(1)
  has_authors = each(false, true)
  pair.apply(:register([:changed(0)]))
  for _ in 0..3 { pair.apply(:register([:changed(0), :absent(1)])) }
  for frame in 0..=140_000 {
    // The first table ticks in every frame, and the other edits are rare, so that stamps grow old.
    if frame % 4000 == 0 { pair.apply(random_edit(edit rng)) }
    if not pair.model.alive.has(pair.actors[1]) { pair.apply(:respawn(1)) }
    pair.apply(:set(1, 0))
    if has_authors and frame % 1000 == 0 {
      for index in 0..4 { pair.apply(:set_as(u8(index), index + 2, 0)) }
    }

    for index, period in [1, 7000, 60_000, 65_536] {
      if frame % period == 0 { pair.compare_reports(index) }
    }
  }

  pair.compare_everything()
  expect pair.rescans == 2
}
