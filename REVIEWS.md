# Reviews

## 2027-01-07, of 4178f5e
**No bug found.**

### What was tried
All of it was from a program that imports the package, apart from the demo and test/million.stet.
- A new model, written for this review, agreed with every list and every `owed` in 16 million runs.
  It had random queries, limits, authors, reused slots, requested rescans and readers that came and
  went, over several regions of blocks. Long histories wrapped the counter, and 32 readers overslept
  just when it said that they would.
- Components that the proofs leave out: optionals that hold none, an empty record, a 160 KB array, a
  NaN and a list that grew to two million items. Also closures that edit and then fail, with an
  author. A shared value that `get` lends can't be edited through a port.
- A million entities, with 200 authors in turn (0.1 s), worked off by an author at 100 a run (0.1 s)
  and at 1 a run (2 s). Also 200,000 authors that came and went, and 200,000 spawns and despawns
  while a million entries were owed (0.5 s).
- The README's three examples print what it says, and an importer's release passes under
  `must only panic explicitly`.

### For the owner to decide
Each of these was seen, and is what the tickets ask for or allow. The last three were settled
before, and are listed since they can still hurt a user without warning.
1. **Two routines that both edit all they're given keep each other busy for good.** Register two
   readers of "position changed", and have each run the README's clamp as its own author. An entity
   that stands still is given to both in every frame, since each one's edit is a change for the
   other even if the value stays the same. A routine can avoid that by using `get` first, and only
   editing what's out of range. The README's example doesn't, and doesn't warn of it.
2. **A table from another copy of the world can change a value with no reader hearing of it.** Copy
   a world and its table, set A to 10 in one and to 99 in the other, and run the first's reader.
   Then give the first world the other's table. A reads as 99, and the next run gives nothing.
3. **An entity from before a rollback can despawn another.** Take a snapshot, spawn A, restore the
   snapshot and spawn B. `despawn(A)` returns true, and B is gone.
4. **A rescan doesn't repeat a removal from a report that the routine dropped.** Despawn A, discard
   the next report and request a rescan. Its `removed` is empty, so a routine that goes by that list
   keeps A for good.

### What's called proved
README.md called it proved that `owed` counts the entries that are left, but the claims only compare
it with a helper that the code shares. In a scratch copy where `Backlog.size` returned the longer
line's size in place of the sum, `stet prove` still passed, and tests/limits.tests failed. The count
is right today, and README.md now calls it tested. Its list of panics also left out a negative
limit.

## 2027-01-07, a second review, of 8fc4fea
**No bug found.** It looked where the first didn't, and didn't check again what's called proved.

### What was tried
All of it was from programs that import the package.
- **Snapshots, on three targets.** 4.8 million random steps with limits, authors and wraps restored
  about 1,800 snapshots, with the routines' own state or by the README's recovery. Copies that were
  kept from the reports matched the table at 130,000 checks. Native, JavaScript and Wasm builds gave
  the same hash of all their reports.
- **A web page** that keeps a world in a var, draws from it, and loads one saved copy twice. What a
  page undoes after a panic wasn't seen, since a page test ends there.
- **Tasks and odd components.** A world that went through `tasks.isolated`, copies on several cores,
  a world as another's component, a 1 MB component, and one that's set from its own table's `get`.
  Components with a cleanup were each freed once, whether replaced, refused, moved or despawned.
- **A slot's whole life,** by 2^31 real spawns. It was retired, and a reader that slept through all
  of them and one that only ran with a limit of 0 were each told of just the right removal.
- **Eight more ways to edit unheard,** such as changing a table's `id`. None compiled.
- **Cost.** The sizes for tables, readers, despawns and lines are about what the README says. Memory
  stayed level through 24 million despawns with a lagging reader. A million entries at 100 a run
  took 0.3 s with 20 conditions, and 0.2 s in a shuffled line. A program with no limits or authors
  takes about the time and memory that it did before either ticket.

### For the owner to decide
Each of these was seen, and is what the tickets ask for or allow.
1. **A table never gives back the room for its components.** Give each of 100,000 entities in turn a
   4 KB array, and remove it at once. There's never more than one, yet the program ends up holding
   416 MB, and still does after despawning them all and calling `drop_despawned`. With the array in
   a `Box` it holds 3 MB. The README says that room is taken 64 slots at a time, but not that it's
   kept.
2. **A routine that runs in every frame can still oversleep, and so lose its limit.** Load 100,000
   entities in one frame, and run another reader of that table after each. The next run of a reader
   with a limit of 100 is a rescan of all 100,000, which is the stall that limits are meant to
   avoid. Running the other reader once, after the load, would make that one tick.
3. **Another world's entity can despawn one of this world's.** Spawn a player in one world and a
   button in another. The first world's `despawn(button)` returns true, and the player is gone. That
   was settled before, and is listed since it can still hurt a user without warning.
