# Notes

## Rules that must always hold
1. A reader never misses a change, even when the counter wraps. If it has slept too long for the
   stamps to tell, it's told to rescan. An edit that names it as author isn't a change for it, with
   or without a limit, and hides no other edit of that component, before or after. The author is
   still told if the edit makes an entity start or stop matching.
2. A reader is given only what changed since its own last run or is still owed to it, and isn't told
   to rescan unless it slept too long or asked to.
3. Whatever the limits, nothing is lost, made up or told twice. What's owed never expires, and a
   removal is remembered until every reader that knew the entity has seen it. So whenever nothing is
   owed, a copy kept from the reports is as up to date as one kept with no limits.
4. An entity that reuses a slot is reported as new, and is never mistaken for the one before it.
5. Readers never consume each other's changes, whatever their limits. Naming an author makes no
   difference to any other reader's reports, or to when any reader's rescan comes and what it lists.
6. A component can only be edited during a call that stamps it, in the table's own world.
7. Apart from a rescan, no report exceeds its limit, and no entry is passed over for a later one in
   its line, however busy the world is.
8. A run doesn't look inside a block that nothing has touched, and its time goes by what it gives
   and what's newly touched, not by how much is owed. Working off a million entities, 100 a run,
   takes under a second in all.
9. What's kept for a reader stays in proportion to the world's slots, however long it lags. Limits
   take no time or memory for a reader that gives none, nor authors for a program that names none.
10. A table has room only for the blocks that hold a component now, and for four spares. A despawned
    entity's component counts until it's freed. Emptying and refilling up to four blocks at a time
    allocates nothing, and giving back room never loses or alters a component or changes a report.

## Other rules
- A reader doesn't hear of an entity that came and went between two of its runs, and several edits
  between two runs are one change.
- `removed` is in no set order.
- A `change` or a `change_as` counts as an edit even if its closure fails.
- Spawns, despawns and removals of components take no author.
- An author is checked after the table and before the entity. So a table that's out of step with its
  world panics whoever the author is, and `Unregistered` comes before the answer for an entity that
  has no such component.
- An `:any_changed` with no tables is never met, so its reader hears only of additions and removals.
- A reader that has never run can't oversleep, however long ago it was registered.
- No later reader takes over the identity of one that was unregistered.
- A slot is retired after 2^31 entities, and `spawn` fails when none of the 2^32 is left.
