// Has two copies of a world go their own ways, and then gives one the other's table.
import sim
import tasks
import ticks { Entity, Table, World }

type Actor = Int where 0 <= it < 2
type Step = set(Actor) | change(Actor) | remove(Actor) | respawn(Actor) | drop_despawned
type Steps = List<Step> where it.size <= 3

// Each component says which entity it was written for and when, so one from another history shows.
type Game { world: World, labels: Table<Text>, actors: List<Entity>, writes: Int = 0 }

fn Game.new() -> Game {
  var world = World.new()
  labels = Table<Text>.new(edit world)
  actors = List.filled_by(2, _ => world.spawn())
  var game = Game { world, labels, actors }
  game.apply(:set(0))
  game
}

fn Game.apply(edit self, step: Step) {
  match step {
    :set(actor) => {
      @labels.set(edit @world, @actors[actor], @next_label(actor))
      @writes += 1
    }
    :change(actor) => {
      label = @next_label(actor)
      if @labels.change(edit @world, @actors[actor], (edit text) => text = label) { @writes += 1 }
    }
    :remove(actor) => _ = @labels.remove(edit @world, @actors[actor])
    :respawn(actor) => {
      @world.despawn(@actors[actor])
      @actors[actor] = @world.spawn()
    }
    :drop_despawned => @labels.drop_despawned(edit @world)
  }
}

fn Game.next_label(self, actor: Actor) -> Text { "write {@writes}, for {@actors[actor]}" }

test "a world accepts another copy's table only if that has the same components as its own" (
  first: Steps,
  second: Steps,
) {
  // A game loop repeats itself, and a weak hash can lose a difference that's repeated.
  var own_steps: List<Step> = first, other_steps: List<Step> = second
  for _ in 0..each(0, 1, 11) {
    (own_steps, other_steps) = (own_steps + other_steps, other_steps + own_steps)
  }

  var game = Game.new()
  var other = copy game
  for step in own_steps { game.apply(step) }
  for step in other_steps { other.apply(step) }

  sim.allow_panics(1)
  is_accepted = tasks.isolated(() => {
    _ = other.labels.has(game.world, game.actors[0])
    true
  }) catch _ {
    false
  }

  if is_accepted {
    for actor in game.actors {
      expect other.labels.get(game.world, actor) == game.labels.get(game.world, actor)
    }
  }
}
