# Notes

## Open questions about the spec
- **Should a reader hear of an entity that came and went between two of its runs?** It doesn't. A
  report is the difference between two runs and not a history, so several edits are one change, and
  a reader is only told of the removal of an entity that it was given.
- **Does "position changed and shape present" report an entity that gains a shape without moving?**
  It does, as added. Otherwise a move that was made before the shape arrived would be lost for good.
- **Does a routine see its own edits?** It does, on its next run, since a reader never misses a
  change and the package doesn't know who made one.
- **Has a reader "seen" a removal once `read` has returned it, even if the routine then fails?** It
  has, and a rescan doesn't repeat it, so such a routine rebuilds from `matching`. The alternative
  is a call that acknowledges each report, which every routine would have to make.
- **May the package ask its users for a grant?** It asks for `Random`. Two worlds that were built in
  the same way are otherwise equal values, and couldn't refuse each other's tables and readers.
- **Must a table be refused if it's from a copy of the world that made the same edits with other
  values?** It isn't, so a rollback that keeps the wrong copy of a table can change components with
  no reader hearing of it. Both ways to catch that would refuse correct programs. A random number
  for each edit makes edits about five times as slow, and a stored function couldn't make one. A
  `unique` table would need a call of its own for snapshots, and a web page couldn't keep one.
- **Must an entity from another world be refused?** It isn't, so `despawn` or `set` acts on
  whichever entity has the same slot and generation. A tag in each entity would catch that, but
  would double its size, and that of every report.

## Rules that must always hold
1. A reader never misses a change, even when the counter wraps. If it has slept too long for the
   stamps to tell, it's told to rescan.
2. A reader is given only what changed since its own last run, and isn't told to rescan unless it
   slept too long or asked to.
3. A removal is remembered until every reader that knew the entity has seen it.
4. An entity that reuses a slot is reported as new, and is never mistaken for the one before it.
5. Readers never consume each other's changes.
6. A run doesn't look inside a block that nothing has touched.
7. A component can only be edited during a call that stamps it, in the table's own world.

## Other rules
- `set` and `change` count as a change even if the value ends up the same, or the closure fails.
- `added`, `changed` and `matching` are in the order of their slots. `removed` is in no set order.
- An `:any_changed` with no tables is never met, so its reader hears only of additions and removals.
- A reader that has never run isn't told to rescan, however long ago it was registered.
- A query with no `:present` or `:changed` ranges over every living entity, and spawns and despawns
  then count toward its reader's sleep as a table's additions and removals do.
- Reading with an unregistered reader fails, and no later reader takes over its identity.
- A world has 2^32 slots, and a slot is retired after 2^31 entities. `spawn` fails when none is left.
