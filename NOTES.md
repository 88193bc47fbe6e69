# Notes

## Open questions
- **How is a table that an earlier release loaded told from another?** It has no fingerprint. If its file
  has been copied, moved or changed in any way since a kill, the indexes that were kept for it are built
  afresh, as rule 1 outranks rule 8. For a published index only the columns and their codings can be
  compared, so `verify` misses a replacement that has the same. Loading the table again ends both doubts.

## Rules that must always hold
1. Every index has exactly the entries that building it alone from its table would give, in order.
2. An index of only some rows feeds another only if it has every row that the other needs.
3. A kill, a power cut or a failed uniqueness check never costs me an index that was reported
   as published, and nobody ever sees half of one.
4. A unique index is never published with a key in it twice.
5. The temporary files never take more space than I allowed.
6. No index is published while a more useful one is still waiting, whether it was kept or is built
   afresh.
7. `verify` never says `ok` of a file with a flipped bit, or one that's cut short.
8. A kill never costs me a finished index, which is one whose file is written to the end, and one that's
   kept is exactly what a direct build would give.

## Other rules
- The order of priority is strict: an urgent narrow index never waits for a less urgent wide one, even
  if that would save work.
- A kept index is checked in its turn, ahead of others of its priority, and feeds only those after it.
  No scan is shared between indexes that come before it and after it. `--direct` publishes it too.
- A build that stops on a fault keeps its finished indexes as a kill does, except one whose own sync or
  rename failed. A kept index that can't be read counts as damaged.
- Temporary space is the sorted runs alone, counted in bytes, which a disk rounds up to its blocks.
- A table is loaded once, and never changes.
- Text is ordered by its UTF-8 bytes. Nulls come last in an ascending key and first in a descending
  one, and entries with the same key are in order of row number.
- A null passes no comparison, and a key with a null in it never counts as a duplicate.
- Names are letters, digits and underscores, up to 240 of them so that they fit in a file's name. Case
  is ignored, and tables and indexes share one set of names.
- In CSV, a blank line is a row with one null, so it's refused in a table of several columns.
- A load fails if its file's size or time changes after it's opened, even while it waits its turn.
- A mistake in any statement refuses the whole batch before any work, and so does a name that already
  exists with another definition. A changed priority, or another order in an `IN` list, isn't another
  definition.
- An index that failed its uniqueness check is tried again by each run of its batch.
- A damaged file stops a build or a listing, which names it. Drop it, and build again. A listing reads
  only each file's ending, and a build only the blocks that it needs, so damage elsewhere goes unnoticed
  until it's read or verified.
- `verify` calls a file by the name that it has now. One that can't be read counts as damaged, and one
  that's dropped meanwhile is left out.
- If a table's file is replaced by another's, `build`, `plan`, `list` and reading one of its indexes are
  refused until those indexes are dropped. For a table that an earlier release loaded, only a change in
  its columns or their codings is noticed.
- An index that's up to twice too large for memory takes a second scan and no temporary space, even
  with no limit, since that's quicker than spilling.
- `load`, `build` and `drop` wait for each other.
- `plan` guesses the sizes of partial indexes and of groups. `build` goes by the real ones, or a sample
  of the table, so their scans can differ.
- One filter is seen to include another only one condition at a time, and not by arithmetic. So
  `a >= 5` isn't known to include `a > 4`, and that index is built from another source.
- At most 32 indexes share one scan, and fewer with little memory. Coded and plain indexes (see
  README.md) neither share a scan nor feed each other.
