// Plays any calls on a world and its tables, for the laws in proved.stet. It's only here for them.
import ../core/entities { Entity }
import ../core/report { Limit, no_limit }
import ../ticks { Call, Condition, LimitedReport, Reader, Table, World }

pub data Game { world: World, tables: List<Table<Int>> }

// Every call that can change a world or a table. A Size is the position of a table.
pub type GameEvent =
  | spawn
  | despawn(Entity)
  | add_table
  | set(Size, Entity, Int)
  | change(Size, Entity, Int)
  | set_as(Reader, Size, Entity, Int)
  | change_as(Reader, Size, Entity, Int)
  | remove(Size, Entity)
  | drop_despawned(Size)
  | register(List<Condition>)
  | unregister(Reader)
  | request_rescan(Reader)
  | read(Reader, Limit?)

// Runs a reader, with or without a limit.
pub fn Game.run(edit self, reader: Reader, limit: Limit?) -> LimitedReport {
  claim identical(@tables, old @tables) and @world.results_from(old @world, :read(reader))
  claim if succeeds {
    @world.gave(result.report, reader, limit else no_limit, old @world)
      and result.owed == @world.total_owed(reader)
  }

  if limit is some(most) { return @world.read_at_most(reader, most) }
  LimitedReport { report: @world.read(reader), owed: 0 }
}

// Makes a call, which may fail, and returns what it was.
pub fn Game.play(edit self, event: GameEvent) -> ProofOnly<Call> {
  claim @world.results_from(old @world, result)
  claim if result is :unregister(reader) { event == :unregister(reader) }
  claim if result is :read(reader) { event is :read(runner, _) and runner == reader }
  claim if result is :write(id, written, author) {
    match event {
      :set_as(reader, at, entity, _) | :change_as(reader, at, entity, _) =>
        author == reader and written == entity and at < @tables.size and id == @tables[at].id
      :set(_, _, _) | :change(_, _, _) | :remove(_, _) => author is none
      else => false
    }
  }

  claim every at, before in old @tables {
    at < @tables.size and @tables[at].id == before.id and every entity: Entity {
      is_written = result is :write(id, written, _) and id == before.id and written == entity
      is_written
        or not @world.has(before.id, entity)
        or @tables[at].value_of(entity) == before.value_of(entity)
    }
  }

  match event {
    :spawn => _ = @world.spawn() catch _ { return proof_only(:other) }
    :despawn(entity) => @world.despawn(entity)
    :add_table => @tables.push(Table<Int>.new(edit @world))
    :set(at, entity, value) => {
      @tables[at].set(edit @world, entity, value) catch _ { return proof_only(:other) }
      return proof_only(:write(@tables[at].id, entity, none))
    }
    :change(at, entity, value) => {
      was_there = @tables[at].change(edit @world, entity, (edit x) => x = value)
      if was_there { return proof_only(:write(@tables[at].id, entity, none)) }
    }
    :set_as(author, at, entity, value) => {
      @tables[at].set_as(edit @world, author, entity, value) catch _ { return proof_only(:other) }
      return proof_only(:write(@tables[at].id, entity, author))
    }
    :change_as(author, at, entity, value) => {
      was_made = @tables[at].change_as(edit @world, author, entity, (edit x) => x = value) catch _ {
        false
      }

      if was_made { return proof_only(:write(@tables[at].id, entity, author)) }
    }
    :remove(at, entity) => if @tables[at].remove(edit @world, entity) is not none {
      return proof_only(:write(@tables[at].id, entity, none))
    }
    :drop_despawned(at) => @tables[at].drop_despawned(edit @world)
    :register(conditions) => _ = @world.register(conditions)
    :unregister(reader) => {
      @world.unregister(reader)
      return proof_only(:unregister(reader))
    }
    :request_rescan(reader) => {
      @world.request_rescan(reader) catch _ {}
      return proof_only(:request_rescan(reader))
    }
    :read(reader, limit) => {
      _ = @run(reader, limit) catch _ {}
      return proof_only(:read(reader))
    }
  }

  proof_only(:other)
}
