# Notes

## Open questions
- "Anything may follow" a dump's closing line, and stray text there is ignored. But what follows is still refused
  if it ends inside COPY data, a `/* */` comment or a statement such as CREATE INDEX, since an index may have
  been lost (rule 10). Should that be accepted too?

## Rules that must always hold
1. Every index has exactly the entries that building it alone from its table would give, in order. That
   includes one with OR or `lower`, and any that it feeds.
2. An index of only some rows feeds another only if it has every row that the other needs.
3. A kill, a power cut or a failed uniqueness check never costs me an index that was reported
   as published, and nobody ever sees half of one.
4. A unique index is never published with a key in it twice.
5. The temporary files never take more space than I allowed.
6. No index is published while a more useful one is still waiting, whether it was kept or is built
   afresh.
7. `verify` never says `ok` of a file with a flipped bit, or one that's cut short.
8. A kill never costs me a finished index, which is one whose file is written to the end, and one that's
   kept is exactly what a direct build would give.
9. A primary key is never published with a null or a duplicate in it.
10. Every index that a dump defines is built with all its clauses' meaning, or is reported as failed or
    skipped. Nothing else is built.
11. An index's nulls are where its statement puts them.
12. An urgent narrow index never waits for less urgent wide ones.
13. No command reports success on a mix of two files: it goes wholly by one version of each, or stops with exit
    code 3 and names the file. `verify` calls a mixed file damaged. README.md has the limits for older files.

## Other rules
- Only indexes of the same priority share a scan, even where more sharing would save work (rule 12).
- A kept index is checked in its turn, ahead of others of its priority, and feeds only those after it.
  No scan is shared between indexes that come before it and after it. `--direct` publishes it too.
- A table that an earlier release loaded has no fingerprint. If its file has been copied, moved or changed
  since a kill, its kept indexes are built afresh, as rule 1 outranks rule 8. `verify` misses a replacement
  for it that has the same columns and codings. Loading the table again ends both doubts.
- A build that stops on a fault keeps its finished indexes as a kill does, except one whose own sync or
  rename failed. A kept index that can't be read counts as damaged.
- Temporary space is the sorted runs alone, counted in bytes, which a disk rounds up to its blocks.
- A table is loaded once, and never changes.
- Text is ordered by its UTF-8 bytes. Nulls come last in an ascending part of a key and first in a
  descending one, unless it ends with `NULLS FIRST` or `NULLS LAST`. An empty text isn't a null. Entries with
  the same key are in order of row number.
- A null passes no comparison, and a key with a null in it never counts as a duplicate.
- Names are letters, digits and underscores, up to 240 of them so that they fit in a file's name. Case
  is ignored, even in double quotes, and tables and indexes share one set of names.
- In CSV, a blank line is a row with one null, so it's refused in a table of several columns.
- A load fails if its file's size or time changes after it's opened, even while it waits its turn.
- A mistake in any statement refuses the whole batch before any work, and so does a name that already
  exists with another definition. In a dump, an index with a mistake is skipped instead, whatever its name.
- A changed priority, another order in a list, or `NOT IN` of one value for `<>`, isn't another definition.
  Another order of the conditions is. Spelling out where nulls go anyway isn't, and putting them at the other
  end is, even in a column that has none.
- `::integer` and `::bigint` can't be put on a column, so `(cents)::bigint > 5` is refused, or skipped in a dump.
- `--first` is refused for a name that FILE doesn't define, even if that index is built.
- Parentheses in WHERE nest up to 10,000 deep, which is more than PostgreSQL can parse.
- A table may have several primary keys. A constraint's key may have DESC, NULLS and `lower`, as an index's may.
- An index that failed on a duplicate or a null is tried again by each run of its batch.
- In a dump, these are reported as skipped too: an EXCLUDE constraint, a key inside CREATE TABLE, each key
  of an ALTER TABLE that does several things, and an index with no name, which is called `(unnamed)`.
- A dump is read as PostgreSQL reads it: comments nest, and `E'…'` has escapes. After `SET search_path` has
  put another schema first, an index on a table with no `public.` is skipped. While
  `standard_conforming_strings` is off, so is one with a backslash in a text.
- Indexes that a statement only implies, as `LIKE … INCLUDING INDEXES` does, or that are inside CREATE SCHEMA,
  aren't noticed. pg_dump gives each of those a statement of its own.
- A dump that ends inside a `/* */` comment is refused too. A refused dump prints no `skipped` lines.
- A dump's closing comment has to be a whole line, outside any `/* */`. Indexes that follow it are built too.
- A skipped name is printed in lowercase and without its quotes, even if it isn't a valid name.
- A damaged file stops a build or a listing, which names it. Drop it, and build again. A listing reads
  only each file's ending, and a build only the blocks that it needs, so damage elsewhere goes unnoticed
  until it's read or verified.
- `verify` calls a file by the name that it has now. One that can't be read counts as damaged, and one
  that's dropped meanwhile is left out.
- If a table's file is replaced by another's, `build`, `plan`, `list` and reading one of its indexes are
  refused until those indexes are dropped. For a table that an earlier release loaded, only a change in
  its columns or their codings is noticed. A build that finds a file replaced under it stops with exit code 3.
- An index that's up to twice too large for memory takes a second scan and no temporary space, even
  with no limit, since that's quicker than spilling.
- `load`, `build` and `drop` wait for each other.
- `plan` guesses the sizes of partial indexes and of groups. `build` goes by the real ones, or a sample
  of the table, so their scans can differ.
- One filter is seen to include another only one condition at a time, and not by arithmetic. So
  `a >= 5` isn't known to include `a > 4`, nor `a = 1 OR a = 2` to include `a IN (1, 2)`, and that index is
  built from another source.
- At most 32 indexes share one scan, and fewer with little memory or very long texts. Coded and plain indexes (see
  README.md) neither share a scan nor feed each other. An index with `lower` is plain.
