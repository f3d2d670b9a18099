# Notes

## Open questions about the spec
- Rules 14 and 16 pull apart for a program that empties and refills more than four of a table's
  blocks at a time, such as one that marks scattered entities and unmarks them all in every frame.
  Rule 14 wins, so each further block is allocated and freed, at the cost that README.md gives.
  Should such a program be able to ask for more spares?

## Rules that must always hold
1. A reader never misses a change, even when the counter wraps. If it has slept too long for the
   stamps to tell, it's told to rescan. An edit that names it as author isn't a change for it, and
   never hides another edit of that component, whether that came before or after.
2. A reader is given only what changed since its own last run or is still owed to it, and isn't told
   to rescan unless it slept too long or asked to.
3. A removal is remembered until every reader that knew the entity has seen it.
4. An entity that reuses a slot is reported as new, and is never mistaken for the one before it.
5. Readers never consume each other's changes, whatever their limits.
6. A run doesn't look inside a block that nothing has touched.
7. A component can only be edited during a call that stamps it, in the table's own world.
8. Whatever the limits, nothing is lost, made up or told twice, and what's owed never expires.
   Whenever nothing is owed, a copy kept from the reports is as up to date as one kept with no
   limits.
9. Apart from a rescan, no report exceeds its limit, and no entry is passed over for a later one in
   its line, however busy the world is.
10. A limited run's time goes by what it gives and what's newly touched, and not by how much is
    owed. Working off a million entities, 100 a run, takes under a second in all.
11. What's kept for a reader stays in proportion to the world's slots, however long it lags. A
    reader that never gives a limit doesn't pay for limits in time or memory.
12. No edit comes back to its author as a change. It meets none of the author's conditions on
    change, with or without a limit, but the author is told if it makes an entity start or stop
    matching.
13. Naming an author makes no difference to any other reader's reports, or to when any reader's
    rescan comes and what it lists. A program that names none doesn't pay for authors in time or
    memory.
14. A table's room for components goes by the blocks that hold one now, and not by those that once
    did, apart from a few spares. A despawned entity's component counts until it's freed.
15. Giving back room never loses or alters a component, or changes any report.
16. Programs keep their speed although room is given back, even one that adds and removes a block's
    only component over and over. That allocates nothing, for up to four blocks at a time.

## Other rules
- A report is the difference between two runs and not a history. Several edits are one change, and a
  reader doesn't hear of an entity that came and went between two of its runs.
- "Position changed and shape present" reports an entity that gains a shape without moving, as
  added.
- A routine's next run finds those of its own edits that don't name it as author.
- Any registered reader can be the author of a set or an edit in place, in any table. Spawns,
  despawns and removals of components take no author.
- An entry that's owed to a reader stays owed, in its place, if the reader edits that entity as
  author.
- An author that's unregistered or from another world fails the call with `Unregistered`, and
  nothing is edited. That comes before the answer for an entity that's gone or has no such
  component, and after the panic for a table that's out of step with its world.
- Reports need no acknowledgment. An entry counts as seen once a run has returned it, even if the
  routine then fails, and a rescan doesn't repeat a removal.
- The package asks its users to grant `Random`, so as to refuse another world's tables and readers.
- A table from a copy of the world that made the same edits with other values isn't refused.
- An entity from another world isn't refused. It names whichever has the same slot and generation.
- `set` and `change` count as a change even if the value ends up the same, or the closure fails. So do
  `set_as` and `change_as`, for every reader but the author.
- `added`, `changed` and `matching` are in the order of their slots. `removed` is in no set order.
- An `:any_changed` with no tables is never met, so its reader hears only of additions and removals.
- A reader that has never run isn't told to rescan, however long ago it was registered.
- A query with no `:present` or `:changed` ranges over every living entity, and spawns and despawns
  then count toward its reader's sleep as a table's additions and removals do.
- Reading with an unregistered reader fails, and no later reader takes over its identity.
- A negative limit is the caller's mistake, and panics.
- A world has 2^32 slots, and a slot is retired after 2^31 entities. `spawn` fails when none is
  left.
