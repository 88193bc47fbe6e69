# reindex

reindex builds many database indexes at once. It's for someone who has just restored a database, and has forty
indexes to rebuild while people wait to work. You give it the tables as CSV, and the indexes as SQL or as a PostgreSQL
dump. It keeps the tables and the indexes as files of its own in one folder, and doesn't connect to PostgreSQL.

It saves work by reading a table once for several indexes, and by making narrow indexes from wide ones. It builds the
most useful first, and *publishes* each one, which makes it ready to read, as soon as it's finished. It stays within
the temporary disk space that you allow. If it's killed, you can run it again, and it builds what's left.

## From a CSV and a dump to finished indexes

Build the program, from the top of this project:

    stet build -o tmp/reindex && PATH=$PWD/tmp:$PATH

Load the four users in `examples/users.csv` into a new database, which is the folder `tmp/db`. Name the columns that
hold integers, since the others are taken for text.

    $ reindex tmp/db load users examples/users.csv --int id
    loaded users: 4 rows

The dump `examples/users.sql` defines a primary key on `id`, and indexes on `lower(email)`, `(country)` and
`(country, joined)`. Build them all, beginning with the one that people need to sign in:

    $ reindex tmp/db build examples/users.sql --dump --first by_email
    scan table users
      for by_email: full sort
    published by_email: 4 entries
    scan table users
      for country_joined: full sort
      for users_pkey: full sort
    published country_joined: 4 entries
    published users_pkey: 4 entries
    scan index country_joined
      for by_country: sort within each (country)
    published by_country: 4 entries
    built 4 indexes in 3 scans, with no temporary space

A *scan* is one reading of a *source*, which is a table or a finished index. The urgent index had a scan to itself,
the next two shared one, and the last was made from a wider index. Now look up the users in Sweden, and check the
files for damage. `#row` is the row's number in its table.

    $ reindex tmp/db read country_joined --key SE
    country,joined,#row
    SE,2025-06-14,3
    SE,2026-03-01,1
    $ reindex tmp/db verify
    ok users
    ok by_country
    ok by_email
    ok country_joined
    ok users_pkey

For a larger trial, `examples/make_orders.py` prints a table of any size, and `examples/forty.sql` has forty indexes
on it. With 10 million rows (1.4 GB of CSV in the page cache) on four cores, loading took 0.4 s. The two most urgent
indexes were published after 0.1 s, and all forty after 0.85 s, in 140 MB of memory. They take 1.2 GB, so on a slow
disk, writing them sets the time.

## What's proved, and what's only tested

There are two ways to build an index, and the program chooses between them. A *coded* index holds a small number,
called a code, in place of each value. A *plain* index holds the value's bytes, and is needed for `lower` and for a few
awkward columns (see "Limits").

The numbers below are those of the rules in NOTES.md. Each proof covers one stage of a build, so **no rule is proved
from end to end.** For every rule, it's only tested that statements and options are read and saved rightly, that the
stages are rightly joined, that files are read and written rightly, and that a replaced file is noticed.

1. **An index has exactly the entries of a direct build, in order.**
   - Proved: plain entries sort as their values do, in either direction and with nulls at either end. So do the codes
     of integers, if they fit in the bits that they're given. The right column of the source is chosen, and the
     source's order is reused only where it really has it. Sorting in memory loses and repeats nothing. An index that
     was left by a kill is accepted only if it has the right definition, and has passed the checks of its blocks and
     its table.
   - Checked on every build, which panics rather than publish the index: each entry is greater than the last, and
     there are as many as rows were chosen.
   - Only tested: loading CSV, giving each value a code that fits, the order of most texts' codes, making and merging
     entries, dividing them into groups and further scans, telling one table from another, and printing and `--key`.
2. **A partial index feeds another only if it has every row that's needed.**
   - Proved: a source is accepted only if it has all those rows, and the conditions that are left then choose exactly
     them, for any nesting of AND and OR. A coded build applies those rightly, if its codes and its source are in order.
   - Only tested: applying them in a plain build, giving each index of a shared scan its parts of the source, and that
     useful sources are found at all.
3. **A finished index is never lost, and nobody sees half of one.**
   - Proved: a file can be published only once it's written to its end, or was left by a kill and has been checked, and
     "published" is printed only after it has been renamed and synced. While indexes are being built, files are removed
     only from the scratch folder.
   - Only tested: that the rename replaces nothing, that clearing the scratch folder removes nothing else, and that
     indexes survive a failed uniqueness check, kills, power cuts, disk faults and other commands at the same time.
4. **A unique index or a primary key never has a key twice, nor a primary key a null.**
   - Proved: the checks fail just when two neighboring entries have the same key with no null in it, or a primary key
     has a null. The file of an index that has failed is never finished.
   - Only tested: that equal values get equal codes, and that the row that's named is the lowest with a null.
5. **Temporary files stay within the limit.**
   - Proved: the indexes of a scan get shares that add up to no more than the limit, and none writes past its share,
     by its own count of bytes.
   - Only tested: that those counts match the files, and that one scan's files are gone before the next.
6. **The most useful index comes first.**
   - Proved: the planner loses no index, and gives none a scan until each more useful one has had its turn. The names
     from `--first` that are still to be built are put above all others.
   - Checked on every build: no index is published until each more useful one is published or has failed.
   - Only measured: how soon an index is published.
7. **`verify` finds damage, and no command goes by a mix of two files.**
   - Proved: a file passes only if every byte, up to the ending that describes it, was in a block that was read without
     a fault. `verify` changes no file.
   - Only tested: that checksums catch a flipped bit or a cut, the checks of a file's ending, and all about mixes.
8. **Every index of a dump is built, or is reported as failed or skipped.**
   - Proved: each index that's found is among those to build or is listed as skipped, and nothing else is among those to
     build.
   - Checked on every build: as many indexes were built or failed as were left to build.
   - Only tested: finding the statements, choosing which to skip, giving each clause its meaning, and what's printed.
     The tests' dumps are written by hand, in pg_dump's style.

The tests compare generated tables and batches with a simple model, and large ones with SQLite. They also flip, cut and
mix small files at every byte, and interrupt commands at each file operation. Memory is only measured.

## Commands

| `reindex DB …` | |
|-|-|
| `load TABLE FILE [--int COLUMNS]` | Makes a table from CSV with a header row. Columns hold text, or 64-bit integers if `--int` names them. An empty cell is null, but `""` is an empty text. |
| `build FILE` | Builds the indexes that FILE defines, apart from those that are already built. A name that exists with another definition refuses them all. |
| `plan FILE` | Prints the schedule that `build` would follow, with the same options. |
| `list` | Prints the tables and the published indexes. |
| `verify` | Reads all of every table and published index, and prints `ok NAME` or `damaged NAME`. A file that was renamed is damaged too, and so is an index of another table than the sound one that's there. |
| `read NAME [--key VALUES]` | Prints a table or an index as CSV. `--key` is a row of CSV that the key has to begin with. |
| `drop NAME` | Removes an index, or a table that has none. |

| Option of `build` and `plan` | |
|-|-|
| `--dump` | FILE is a whole plain-text PostgreSQL dump. |
| `--first NAMES` | With `--first a,b`, a is the most useful index and b is the next, above every PRIORITY. A name that's already built or is skipped is ignored. One that's repeated or that FILE doesn't define is a mistake, even if it's built. |
| `--temp-limit SIZE` | The most disk space for entries that wait to be sorted, with no limit by default. Any limit works, even 0, but an index that doesn't fit takes several scans. The indexes' own files don't count. |
| `--memory SIZE` | The memory to sort in, which is at least 1M, and 256M by default. It isn't a hard limit. |
| `--direct` | Builds each index alone from its table. The files come out the same, byte for byte. |

A FILE of `-` is standard input, and a SIZE is 0 or has a unit, as in 500K, 64M or 2G. One byte-order mark at the very
start of a FILE is ignored. Anywhere else, and in `--key`, it's a character like any other. `list`, `verify` and `read`
change nothing, and work while a build runs.

The exit code is 1 if an index was skipped, or failed on a duplicate or a null (the others are still built), 2 for a
mistake in the command or its input, and 3 if a file is damaged or couldn't be read or written.

### Statements

    CREATE [UNIQUE] INDEX name ON table [USING btree] (key, ...)
      [INCLUDE (column, ...)] [WITH (...)] [WHERE filter] [PRIORITY n];

    ALTER TABLE [ONLY] table ADD CONSTRAINT name {UNIQUE | PRIMARY KEY} (key, ...)
      [INCLUDE (column, ...)] [WITH (...)] [PRIORITY n];

Indexes with a higher priority are published first, and the default is 1. A name may be in double quotes, a table may
have `public.` before it, and `WITH (…)` is ignored. A primary key is a unique index that also fails on a null. That
failure names the lowest such row, in preference to any duplicate.

A key is a column or `lower(column)`, then perhaps ASC or DESC, and then perhaps `NULLS FIRST` or `NULLS LAST`. Without
those words, nulls come last with ASC and first with DESC. `lower` takes text, and changes only A to Z. Order,
uniqueness and `read` go by the lowered value, and `--key` is taken as typed.

A filter joins conditions by AND, OR and parentheses, and AND binds tighter. A condition compares a column with an
integer or a `'text'`, by `=`, `<>`, `<`, `<=`, `>`, `>=`, `IN (…)` or `NOT IN (…)`, or is `column IS [NOT] NULL`.
`= ANY (ARRAY[…])` means IN, and `<> ALL (ARRAY[…])` means NOT IN.

| The only casts | On |
|-|-|
| `::text`, `::character varying` | a text column or value |
| `::text[]` | an array of texts |
| `::date` | a quoted value, which is compared as text |
| `::integer`, `::bigint` | an integer, even a quoted one, but not a column |

### Dumps

With `--dump`, statements that define no index, backslash lines and COPY data are passed over, however large they are.
The tables still come from `load`. An index that can't be built as written, because of another method, expression, cast,
clause or schema, or a missing table or column, gets a line such as `skipped trgm, at line 19`. Those lines come first,
with the reasons on standard error. The rest go ahead, and both `build` and `plan` exit with 1.

The whole dump is refused if two buildable indexes have one name, or if it ends inside a statement, COPY data or a
`/* */` comment. If its first three lines are `--`, `-- PostgreSQL database dump` and `--`, as pg_dump writes them, it's
refused as cut short unless it also has the line `-- PostgreSQL database dump complete`.

### After a kill

An index that was finished but not yet published is *kept* in the scratch folder, `DB/reindex.scratch`, where nobody
sees it and it isn't counted as temporary space. A build that asks for it checks the whole file, and publishes it in its
turn with no scan. If it's damaged, or was made for another definition or table, it's built afresh. It's kept through
further kills, refused batches, `load` and `drop`, until a build runs to its end without asking for it.

## Limits

### Speed
- A plain index is many times slower to build than a coded one. One on `lower` of 5 million e-mail addresses takes about
  1.5 s. An index is plain if it has `lower`, or uses a column that has no codes. That's one of integers that use the
  whole range and null as well, or of texts that are too many or too long for a dictionary, and also very uneven, long
  past the start that they share, or alike for more than 64 KB.
- A long OR is slow on a plain index or a long text. With 500 values on 2 million rows it took 13 s, where IN took
  0.4 s.

### Memory and space
On four cores, allow for a build to take twice `--memory`, and 60 MB more. Three things come on top:
- up to about 40 MB for the dictionary of each column of text that a scan tests, or stores in a plain index or as codes
  that spell its texts out
- up to 130 MB for a plain index on a table whose rows are only a few bytes each
- six times the longest row, or twelve if a tight `--temp-limit` makes its index take several scans

`read` and `verify` need no more, but that `read` holds the dictionary of each column that it prints. Memory varies
between runs, and can pass the allowance slightly: `slow/memory.py` once took 93 MB where 92 are allowed. These cases
are known to take more:
- A coded index of many texts, with little `--memory`. At 1M, ten texts of 120 bytes took 86 MB, and fifty took 190.
- A row of megabytes among rows of only a few bytes. Up to as many megabytes of those are read along with it, and each
  takes about 30 MB.
- A table of tens of gigabytes, with little `--memory`. It takes a few megabytes more for each gigabyte.

`--temp-limit` counts bytes, which a disk rounds up to its blocks.

### Dumps and statements
- A dump of several databases is taken for one. `SET SCHEMA` and `DROP INDEX` are ignored, and an index `ON ONLY` a
  table is skipped.
- A dump's column types are ignored. Numbers loaded without `--int` sort as text, and `<= '2026-01-31'::date` leaves out
  `2026-01-31 00:00:00`.
- A cut between statements or in a `--` comment goes unnoticed in a dump that doesn't begin as pg_dump's does, such as
  pg_dumpall's. So does one within those first three lines, or after the closing line.
- Without `--dump` the last semicolon is optional, so even a cut inside a statement can pass.

### Damage
- Only `verify` reads all of a file. If one was partly overwritten, another command may still succeed, if all the parts
  that it needs are from one version.
- Checksums have 32 bits, so they guard against accidents, and not against someone who means to deceive.
- An index whose sync fails is discarded, but a kill at that very moment leaves it to be kept. Its unsaved bytes may
  then pass the check from memory, and be lost in a later power cut.

### Files from earlier releases
Earlier releases of reindex wrote five older file formats. This one reads them all, but they can't read its files. To
end any of these limits, drop the file and make it again.
- Every index on a table in the first format is plain.
- A command stops if an older file's time changes while it's in use, even by `touch`.
- An older index can't show that it was a mix of two files before the command began, even to `verify`. Nor can a table
  in the first two formats. Any other older table can, but `read` and `build` first have to look at each of its blocks'
  ends.
- An older index of long texts takes up to twice the size of its texts in memory to read, verify or build from.
- If a few of an older table's texts are far longer than the rest, each index that stores one may hold several copies.

## Finding your way in the code

`src/main.stet` is the command line. `batch` runs a build's scans, and the `publisher` syncs and renames each file while
the next is built. Each module begins by saying what it's for.

| Folder of `src` | What's in it |
|-|-|
| `loading` | Turning CSV into a table, on all cores |
| `statements` | Finding a dump's statements, parsing them, and working out what's left to build |
| `planning` | Choosing each index's engine and source, and which indexes share a scan |
| `coded` | The engine for coded indexes, which sorts small groups as it reads them, and all else in buckets |
| `plain` | The engine for plain indexes, which merges sorted runs |
| `encoding` | Values as bytes and as codes, both of which sort as the values do |
| `storage` | The database's folder and its files. `formats` lists the six formats, and what each older one lacks |

`.ci/run` proves the claims, and runs the tests in `src` and the scripts in `test`. `slow/memory.py tmp/reindex`
measures many more builds, and is run by hand.
