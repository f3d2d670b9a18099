# Notes

## Open questions about the spec
- **Should a reader hear of an entity that came and went between two of its runs?** It doesn't. A
  report is the difference between two runs and not a history, so several edits are one change, and
  a reader is only told of the removal of an entity that it was given.
- **Does "position changed and shape present" report an entity that gains a shape without moving?**
  It does, as added. Otherwise a move that was made before the shape arrived would be lost for good.
- **Does a routine see its own edits?** It does, on its next run, since a reader never misses a
  change and the package doesn't know who made one.

## Rules that must always hold
1. A reader never misses a change, even when the counter wraps. If it has slept too long for the
   stamps to tell, it's told to rescan.
2. A reader is given only what changed since its own last run, and isn't told to rescan sooner than
   it has to be.
3. A removal is remembered until every reader that knew the entity has seen it.
4. An entity that reuses a slot is reported as new, and is never mistaken for the one before it.
5. Readers never consume each other's changes.
6. A run doesn't look inside a block that nothing has touched.
