import ./entities { Entities }

type Actor = Int where 0 <= it < 5
type Step = push(Actor, Kind) | cancel(Actor) | pop(Actor)

test "a line does what a plain list does" (steps: List<Step>) {
  var entities = Entities.new(), line = Line.new(), list = List<Entry>()
  crowd = List.filled_by(200, _ => entities.spawn())
  actors = [0, 1, 63, 64, 199].map(slot => crowd[slot])
  for step in steps {
    match step {
      :push(actor, kind) => if not list.any(entry => entry.entity == actors[actor]) {
        line.push(Entry { entity: actors[actor], kind })
        list.push(Entry { entity: actors[actor], kind })
      }
      :cancel(actor) => {
        line.cancel(actors[actor])
        list.retain(entry => entry.entity != actors[actor])
      }
      :pop(count) => if count <= list.size {
        expect line.pop_front(count) == list[..count]
        list.remove_range(0, count)
      }
    }

    expect line.size == list.size
    for entity in actors {
      expect line.kind_of(entity) == list.first_where(entry => entry.entity == entity)?.kind
    }
  }

  expect line.pop_front(line.size) == list
}

test "an entry isn't mistaken for that of another entity in its slot" {
  var entities = Entities.new(), line = Line.new()
  gull = entities.spawn()
  expect entities.despawn(gull)
  tern = entities.spawn()
  line.push(Entry { entity: tern, kind: :added })
  line.cancel(gull)
  expect line.kind_of(gull) is none and line.kind_of(tern) == :added
}
