import ./report { no_limit }

// Three regions, in which every entity has a component in each of three columns.
fn full_world() -> (Entities, List<Column>) {
  var entities = Entities.new(), columns = List.filled(3, Column.new())
  for _ in 0..3 * slots_per_region {
    slot = entities.spawn().slot
    for edit column in columns { column.write(slot) }
  }

  (entities, columns)
}

test "a run visits only the blocks in which something that it asks about happened" {
  (entities, full_columns) = full_world()
  var columns = full_columns
  var tracker = Tracker.new(0, Query { present: [0, 1, 2], absent: [], watched: [[0], [1]] })
  _ = tracker.read(edit columns, entities, no_limit)
  expect [0, 1, 2].all(region => tracker.blocks_to_visit(columns, region) == 0)

  columns[0].write(3 * 64)  // Both watched columns are written in block 3.
  columns[1].write(3 * 64 + 1)
  columns[0].write(4 * 64)  // Only one is in block 4.
  columns[2].write(5 * 64)  // This column only has to be present.
  _ = columns[2].remove(2 * 4096 + 6 * 64)
  expect [0, 1, 2].map(region => tracker.blocks_to_visit(columns, region)) == [1 << 3, 0, 1 << 6]
}

test "a run doesn't look inside a block that nothing has touched" {
  (entities, full_columns) = full_world()
  var columns = full_columns
  var tracker = Tracker.new(0, Query { present: [0], absent: [], watched: [[0]] })
  _ = tracker.read(edit columns, entities, no_limit)

  // Looking inside a block brings what's known of it up to date, so forgetting it all shows where
  // the next run looks.
  tracker.known = SlotSet.new()
  for block in [3, 63, 130] { columns[0].write(u32(block * 64)) }
  _ = tracker.read(edit columns, entities, no_limit)
  for block in 0..3 * 64 {
    expect (tracker.known.block(block) != 0) == [3, 63, 130].has(block)
  }
}

test "a sleeping reader holds only the removals that it needs, and lets go once it has seen them" {
  var entities = Entities.new(), columns = List.filled(1, Column.new())
  var tracker = Tracker.new(0, Query { present: [0], absent: [], watched: [] })
  for round in 0..100 {
    entity = entities.spawn()
    columns[0].write(entity.slot)
    if round == 0 { _ = tracker.read(edit columns, entities, no_limit) }
    expect entities.despawn(entity) and columns[0].remove(entity.slot)
    tracker.note_despawn(entity)
  }

  expect tracker.despawned.size == 1
  _ = tracker.read(edit columns, entities, no_limit)
  expect tracker.despawned.is_empty()
}
