test "an entity that reuses a slot isn't the one before it" {
  var entities = Entities.new()
  first = entities.spawn()
  expect entities.despawn(first)
  second = entities.spawn()
  expect "{first} {second}" == "0v0 0v2"
  expect not entities.despawn(first)
  expect entities.is_alive(second) and not entities.is_alive(first)
}

test "a slot is retired before its generation can wrap" {
  var entities = Entities { generations: [retired - 2], vacant: [0] }
  last = entities.spawn()
  expect entities.despawn(last)
  expect entities.spawn().slot == 1 and not entities.is_alive(last)
}

test "an entity from a copy of the world can't free a vacant slot again" {
  var entities = Entities.new()
  expect entities.despawn(entities.spawn())
  var future = copy entities
  stranger = future.spawn()
  expect not entities.is_alive(stranger) and not entities.despawn(stranger)
  expect entities.spawn().slot == 0 and entities.spawn().slot == 1
}

type Step = spawn | despawn(u8)

test "no entity is handed out twice, and no slot is wasted" (steps: List<Step>) {
  var entities = Entities.new(), given = List<Entity>(), alive = Set<Entity>(), most_alive = 0
  for step in steps {
    match step {
      :spawn => {
        entity = entities.spawn()
        expect not given.has(entity)
        given.push(entity)
        alive.add(entity)
      }
      :despawn(pick) => if not given.is_empty() {
        entity = given[Int(pick) % given.size]
        expect entities.despawn(entity) == alive.swap_remove(entity)
      }
    }

    most_alive = max(most_alive, alive.size)
    expect entities.generations.size == most_alive
    expect given.all(entity => entities.is_alive(entity) == alive.has(entity))
  }
}
