# Notes

## Open questions
SPEC.md is a brief, so these were decided here. The owner may want another answer.

- **What makes an index "most useful"?** The consultant says, with `PRIORITY n`. The order is
  strict: an urgent narrow index never waits for a less urgent wide one, even if that would save work.
- **What counts as temporary space?** The sorted runs that are spilled to disk. An index's own
  unfinished file doesn't count, since it becomes the index without being copied.
- **What if one index needs more temporary space than the limit?** It's still built, by reading its
  source several times.
- **Do tables change?** No. A table is loaded once, as a restore does, so no index can go stale.

## Rules that must always hold
1. Every index has exactly the entries that building it alone from its table would give, in order.
2. An index of only some rows feeds another only if it has every row that the other needs.
3. A kill, a power cut or a failed uniqueness check never costs me an index that had finished, and
   nobody ever sees half of one.
4. A unique index is never published with a key in it twice.
5. The temporary files never take more space than I allowed.
6. No index is published while a more useful one is still waiting to be built.
