// Follows one reader and one entity through a game, and keeps their history as history.stet defines
// it. The laws in proved.stet make their calls through this, so they needn't cite any lemmas.
import ../core/entities { Entity }
import ../core/report { Limit, Listing, no_limit }
import ../ticks {
  Call, Condition, History, LimitedReport, Reader, World, history_is_kept, history_is_told,
}
import ./game { Game, GameEvent }

pub type Witness {
  pub readonly reader: Reader,
  pub readonly conditions: [Condition],
  pub readonly entity: Entity,
  pub readonly history: ProofOnly<History>,
}

// Registers a reader, whose history starts out empty.
pub fn Witness.register(edit game: Game, conditions: [Condition], entity: Entity) -> Witness {
  from conditions
  claim result.is_recalled_by(game.world)

  reader = game.world.register(conditions)
  Witness { reader, conditions, entity, history: proof_only(History {}) }
}

// Makes any call that leaves the reader registered.
pub fn Witness.play(edit self, edit game: Game, event: GameEvent) {
  proved require @is_recalled_by(game.world) and event != :unregister(@reader)

  call = game.play(event)
  @record(call, proof_only(old game.world), game.world)
}

// Runs the reader, whose report is just what its history calls for.
pub fn Witness.run(edit self, edit game: Game, limit: Limit?) -> LimitedReport {
  proved require @is_recalled_by(game.world)
  claim succeeds and @is_recalled_by(game.world) and identical(game.tables, old game.tables)
  claim @has_recorded(:read(@reader), old self, game.world)
  claim if succeeds {
    left = game.world.owes(@reader, @entity)
    matches = game.world.matches(@conditions, @entity)
    matches == (old game.world).matches(@conditions, @entity)
      and (old @history).is_told_by(result.report, @conditions, @entity, matches, left)
      and (left == Listing {} or (limit is not none and result.owed > 0))
  }

  given = game.run(@reader, limit)
  proof history_is_told(
    old game.world,
    game.world,
    given.report,
    limit else no_limit,
    @history,
    @reader,
    @conditions,
    @entity,
  )
  @record(proof_only(:read(@reader)), proof_only(old game.world), game.world)
  given
}

// Adds a call to the history, which the world then still recalls.
fn Witness.record(edit self, call: ProofOnly<Call>, before: ProofOnly<World>, world: World) {
  proved require @is_recalled_by(before) and world.results_from(before, call)
  proved require not (call is :unregister(gone) and gone == @reader)
  claim @is_recalled_by(world) and @has_recorded(call, old self, world)

  proof history_is_kept(before, world, call, @history, @reader, @conditions, @entity)
  @history = proof_only(@history_after(call, world))
}

// The reader's tracker and the stamps hold this history between them.
pub spec fn Witness.is_recalled_by(self, world: World) -> Bool {
  world.recalls(@history, @reader, @conditions, @entity)
}

// This is `before`, with one more call in its history.
spec fn Witness.has_recorded(self, call: Call, before: Witness, world: World) -> Bool {
  @reader == before.reader
    and @conditions == before.conditions
    and @entity == before.entity
    and identical(@history, before.history_after(call, world))
}

// `world` is as the call left it.
spec fn Witness.history_after(self, call: Call, world: World) -> History {
  matches = world.matches(@conditions, @entity)
  @history.after(call, @reader, @entity, matches, world.owes(@reader, @entity))
}
