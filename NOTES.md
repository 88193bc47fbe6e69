# Notes

## Rules that must always hold
1. Every index has exactly the entries that building it alone from its table would give, in order, with its nulls
   where its statement puts them. That holds for one that was kept after a kill, too.
2. An index of only some rows feeds another only if it has every row that the other needs.
3. A kill never costs me a finished index, which is one whose file is written to the end. Neither a power cut nor a
   failed uniqueness check costs me one that was reported as published. Nobody ever sees half of an index.
4. A unique index or a primary key is never published with a key in it twice, nor a primary key with a null.
5. The temporary files never take more space than I allowed.
6. No index is published while a more useful one is still waiting, whether it was kept or is built afresh. An
   urgent index never waits for work on less urgent ones.
7. `verify` never says `ok` of a file that has a flipped bit, is cut short or is a mix of two. No other command
   reports success on a mix: it goes wholly by one version of each file, or stops with exit code 3 and names the
   file. README.md has the limits for older formats.
8. Every index that a dump defines is built with all its clauses' meaning, or is reported as failed or skipped.
   Nothing else is built.

## Other rules

### Tables and values
- A table is loaded once, and never changes. A load fails if its file's size or time changes after it's opened,
  even while it waits its turn.
- In CSV, a blank line is a row with one null, so it's refused in a table of several columns.
- Text is ordered by its UTF-8 bytes, and entries with the same key by their row numbers.
- A null passes no comparison, and a key with a null in it never counts as a duplicate.
- Names are letters, digits and underscores, up to 240 of them so that they fit in a file's name. Case is ignored,
  even in double quotes, and tables and indexes share one set of names.

### Statements
- Without `--dump`, a mistake in any statement refuses the whole batch before any work. With it, an index that has
  a mistake is skipped, whatever its name.
- These don't make another definition: a changed priority, quotes, casts, needless parentheses, another spelling or
  order of a list, `NOT IN` of one value for `<>`, or a NULLS that only spells out the default. Another order of the
  conditions does, and so do nulls at the other end, even in a column that has none.
- Parentheses in WHERE nest up to 10,000 deep, which is more than PostgreSQL can parse.
- A table may have several primary keys. A constraint's key may have DESC, NULLS and `lower`, as an index's may.

### Dumps
- A dump is read as PostgreSQL reads it: comments nest, and `E'…'` has escapes.
- These are reported as skipped too: an EXCLUDE constraint, a key inside CREATE TABLE, each key of an ALTER TABLE
  that does several things, and an index with no name, which is called `(unnamed)`. So is an index on a table with no
  `public.` after `SET search_path` has put another schema first, and one with a backslash in a text while
  `standard_conforming_strings` is off.
- A skipped name is printed in lowercase and without its quotes, even if it isn't a valid name. A refused dump prints
  no `skipped` lines.
- Indexes that a statement only implies, as `LIKE … INCLUDING INDEXES` does, or that are inside CREATE SCHEMA, aren't
  noticed. pg_dump gives each of those a statement of its own.
- A dump's closing comment has to be a whole line, outside any `/* */`. Indexes that follow it are built too, and
  stray text there is ignored. But an unfinished index statement, COPY or `/* */` comment is refused there as it is
  anywhere else, since an index may have been lost.

### Builds
- `load`, `build` and `drop` wait for each other.
- Only indexes of the same priority share a scan, even where more sharing would save work (rule 6). At most 32 do,
  and fewer with little memory or very long texts. Coded and plain indexes neither share a scan nor feed each other.
- An index can feed one that has its nulls at the other end, but that part of the key is sorted again.
- One filter is seen to include another only one condition at a time, and not by arithmetic. So `a >= 5` isn't known
  to include `a > 4`, nor `a = 1 OR a = 2` to include `a IN (1, 2)`, and that index is built from another source.
- An index that's up to twice too large for memory takes a second scan and no temporary space, even with no limit,
  since that's quicker than spilling.
- `plan` guesses the sizes of partial indexes and of groups. `build` goes by the real ones, or a sample of the table,
  so their scans can differ.
- An index that failed on a duplicate or a null is tried again by each run of its batch.
- A build that stops on a fault keeps its finished indexes as a kill does, except one whose own sync or rename failed.
- A kept index is checked in its turn, ahead of others of its priority, and feeds only those after it. No scan is
  shared between indexes that come before it and after it. `--direct` publishes it too.

### Damaged and replaced files
- A damaged file stops a build or a listing, which names it. Drop it, and build again. A listing reads only each
  file's ending, and a build only the blocks that it needs, so damage elsewhere goes unnoticed until it's read or
  verified.
- A file that can't be read counts as damaged, for `verify` and if it's a kept index. `verify` calls a file by the
  name that it has now, and leaves out one that's dropped meanwhile.
- If a table's file is replaced by another's, `build`, `plan`, `list` and reading one of its indexes are refused
  until those indexes are dropped. A build that finds a file replaced under it stops with exit code 3.
- A table in one of the first two file formats has no fingerprint of its contents. So no command notices that it was
  replaced by another such table with the same columns and codings, not even `verify`. If its file has been copied,
  moved or changed since a kill, its kept indexes are built afresh, as rule 1 outranks rule 3. Loading it again ends
  both doubts.
