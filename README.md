# reindex

A small storage engine that builds a batch of indexes together. It shares scans of a table, derives
narrow indexes from wide ones, and sorts only within groups when the source's order matches the start
of a key. It stays within a temporary space limit, and publishes each index as it finishes, most
useful first. If it's killed, run it again, and it builds what's left.

## Try it

    stet build -o tmp/reindex && PATH=$PWD/tmp:$PATH

    python3 examples/make_orders.py 100000 > tmp/orders.csv
    reindex tmp/db load orders tmp/orders.csv --int id,customer,product,quantity,cents,warehouse
    reindex tmp/db plan examples/forty.sql
    reindex tmp/db build examples/forty.sql --memory 8M --temp-limit 10M
    reindex tmp/db list
    reindex tmp/db verify
    reindex tmp/db read customer_history --key 42
    reindex tmp/db drop by_note

A build reports as it goes:

    scan index status_day
      for open_by_day: already in order
    published open_by_day: 14,369 entries
    scan index to_pick
      for paid_to_pick: already in order
    published paid_to_pick: 14,364 entries

With 10 million rows (1.4 GB of CSV) on four cores, with the input in the page cache and a fast disk:

| | Time | Memory |
|-|-|-|
| `load` | 0.4 s | 70 MB |
| `build`, until the two most urgent are published | 0.1 s | |
| `build` of all forty, with or without `--temp-limit 400M` | 0.85 s | 140 MB |
| The same with `--direct` | 1.0 s | 135 MB |

The table takes 335 MB and the indexes 1.2 GB, so on a slower disk, writing those sets the time.

## Commands

| `reindex DB …` | |
|-|-|
| `load TABLE FILE [--int COLUMNS]` | Makes a table from CSV with a header row. Columns hold text, or 64-bit integers if `--int` names them. An empty cell is null, unless it's in quotes. |
| `build FILE` | Builds the indexes in a file of statements, apart from those that are already built. |
| `plan FILE` | Prints the schedule that `build` would follow, with the same options. |
| `list` | Prints the tables and the finished indexes. |
| `verify` | Reads all of every table and published index, and prints `ok NAME` or `damaged NAME` for each. A file that was renamed or is a mix of two is damaged, and so is an index of another table than the one that's there, unless that table is damaged itself. |
| `read NAME [--key VALUES]` | Prints a table or an index as CSV. `--key` is a row of CSV that the key has to begin with. `#row` is the row's number in its table. |
| `drop NAME` | Removes an index, or a table that has none. |

A FILE of `-` is standard input, and a SIZE is 0 or has a unit, as in 500K, 64M or 2G. One byte-order mark
at the very start of a FILE is ignored. Anywhere else, and in `--key`, it's a character like any other.
`list`, `verify` and `read` change nothing, and work while a build runs.

| Option of `build` and `plan` | |
|-|-|
| `--temp-limit SIZE` | The most disk space for sorted runs, with no limit by default. Any limit works, even 0, but an index that doesn't fit takes several scans. The indexes' own files don't count. |
| `--memory SIZE` | The memory to sort in, which is at least 1M, and 256M by default. It isn't a hard limit: see below. |
| `--direct` | Builds each index alone from its table. The files come out the same, byte for byte. |
| `--dump` | FILE is a whole plain-text PostgreSQL dump: see below. |
| `--first NAMES` | With `--first a,b`, a is the most useful index and b is the next, above every PRIORITY. A name that's already built or is skipped is ignored. One that's repeated, or that FILE doesn't define, is a mistake. |

On four cores, allow for a build to take twice `--memory`, and 60 MB more. Three things come on top:
- the dictionary of each column of text that a scan tests, or stores in a plain index or spelled out
  (see "How it works"), which is up to about 40 MB
- up to 130 MB for a plain index on a table whose rows are only a few bytes each
- six times the longest row, or twelve if a tight `--temp-limit` makes its index take several scans

`read` and `verify` need no more, but that `read` holds the dictionary of each column that it prints. These
cases are known to take more:
- A coded index of many texts, with little `--memory`. At 1M, one that holds ten texts of 120 bytes took 86 MB,
  and one with fifty took 190.
- A row of megabytes among rows of only a few bytes. Up to as many megabytes of those are read along with it,
  and each takes about 30 MB.
- A table of tens of gigabytes, with little `--memory`. Its sample and its list of sorted blocks take a few
  megabytes for each gigabyte.
- An index of long texts that an earlier release built. Reading it, verifying it or building from it takes up to
  twice the size of its texts. Drop it, and build it again.
- A table that an earlier release loaded, if a few of its texts are far longer than the rest. Each index that
  stores one may hold several copies at the same time. Load it again.

The exit code is 1 if an index was skipped, or failed on a duplicate or a null (the others are still built),
2 for a mistake in the command or its input, and 3 if a file is damaged or couldn't be read or written.

## After a kill

An index is finished once its file is written to the end, though it may then wait to be published. A
kill leaves it in `DB/reindex.scratch`, where nobody sees it and it isn't counted as temporary space. A
build that asks for it, with the same definition on the same table, checks the whole file and publishes
it in its turn, with no scan. If it's damaged, or was made for another definition or table, it's built
afresh. It's kept through further kills, refused batches, `load` and `drop`, until a build runs to its
end without asking for it.

## If a file is overwritten

A copy over a table or an index, even one that's interrupted, never gives you a mix of the two. A command goes
wholly by one version of the file, or else names it and exits with 3. Only `verify` reads all of a file, so
another command may succeed on a mixed one, if all the parts that it needs are from one version.

Files that earlier releases wrote can show less:
- A command stops if one's time changes while it's in use, even by `touch`.
- An index that was mixed before the command began can't show it, even to `verify`. Nor can a table from the
  first two releases, which has no fingerprint. Drop such a file and make it again.
- Any other table can, but `read` and `build` first have to look at the end of each of its blocks.

## Statements

    CREATE [UNIQUE] INDEX name ON table [USING btree] (key, ...)
      [INCLUDE (column, ...)] [WITH (...)] [WHERE filter] [PRIORITY n];

    ALTER TABLE [ONLY] table ADD CONSTRAINT name {UNIQUE | PRIMARY KEY} (key, ...)
      [INCLUDE (column, ...)] [WITH (...)] [PRIORITY n];

Indexes with a higher priority are published first, and the default is 1. A name may be in double quotes,
a table may have `public.` before it, and `WITH (…)` is ignored. A primary key is a unique index that also
fails on a null. That failure names the lowest such row, in preference to any duplicate.

A key is a column or `lower(column)`, then perhaps ASC or DESC, and then perhaps `NULLS FIRST` or
`NULLS LAST`, as in `(shipped DESC NULLS LAST)`. Without those words, nulls come last with ASC and first
with DESC. An index can feed one that has its nulls at the other end, but that part has to be sorted again.

`lower` takes text, and changes only A to Z. Order, uniqueness and `read` go by the lowered value, and `--key`
is taken as typed. Such an index is plain (see below), so one on 5 million e-mail addresses takes about 1.5 s.

A filter joins conditions by AND, OR and parentheses, and AND binds tighter. A condition compares a column
with an integer or a `'text'`, by `=`, `<>`, `<`, `<=`, `>`, `>=`, `IN (…)` or `NOT IN (…)`, or is
`column IS [NOT] NULL`. `= ANY (ARRAY[…])` means IN, and `<> ALL (ARRAY[…])` means NOT IN.

| The only casts | On |
|-|-|
| `::text`, `::character varying` | a text column or value |
| `::text[]` | an array of texts |
| `::date` | a quoted value, which is compared as text |
| `::integer`, `::bigint` | an integer, even a quoted one |

Quotes, casts, needless parentheses, the two spellings of a list and a NULLS that only spells out the default
don't make another definition.

## Dumps

    reindex db build dump.sql --dump --first users_pkey,by_mail

With `--dump`, statements that define no index, backslash lines and COPY data are passed over, however
large they are. The tables still come from `load`. An index that can't be built as written, because of
another method, expression, cast, clause or schema, or a missing table or column, doesn't refuse the batch:

    skipped trgm, at line 19

Those lines come first, with the reasons on standard error. The rest go ahead, and both `build` and `plan`
exit with 1. The batch is still refused if two buildable indexes have one name, if a name exists with
another definition, or if the dump ends inside a statement or COPY data.

If a dump's first three lines are `--`, `-- PostgreSQL database dump` and `--`, as pg_dump writes them, it's
refused as cut short unless it also has the comment line `-- PostgreSQL database dump complete`.

A cut between statements or in a `--` comment goes unnoticed in a dump that begins otherwise, as pg_dumpall's
does. So does one within those three lines, or after the closing one. Without `--dump` the last semicolon is
optional, so there even a cut inside a statement can pass.

## How it works

A table is stored by columns (`table_file`, `columns`), and loaded on all cores (`loading`, `stripes`).
Each column gets a `coding`, which turns its values into small numbers that sort as they do: an int's
distance from the least, a text's rank in a dictionary, or its bytes after the start that they all
share. An index's entry is then a word or a few (`layout`, `entries`), and its file has the steps
between them (`index_file`).

A table or an index can feed another if it has the rows and columns (`feed`, `filter`). The `planner`
picks the cheapest `source` for the most useful index that's left, and lets others of its priority join
that scan where they gain and fit. `coded_scan` makes their entries by a `recipe` (`ranges`, `marking`), and
sorts small groups as it reads them. Other entries go to `buckets` that fit in a core's cache, and
wait in a `hoard`, which spills if it has to. An index that's too large for its budget is built in
`slices`. `batch` runs the scans, and the `publisher` syncs and renames each file while the next is
built. `damage` checks a whole file, for `verify` and for an index that was kept. Before all that, `dump`
finds a dump's index statements (`dump_tokens`), `sql` parses them, and `pending` says what's left to build.

Some columns have no coding: texts that are both too many or too long for a dictionary and very uneven or
long past their shared start, or share more than 64 KB, and ints that use the whole range and null as well. An index that uses one
is *plain*, as is any with `lower`: its entries are bytes (`fields`, `relation`), which a `builder` and a
`sorter` put in order by `merging` sorted `runs`. That's many times slower. The first release's files are all
plain, and so is any index on one of its tables, so load such a table again to get the speed. Earlier
releases can't read the files of this one.

## What's proved, and what's tested

The rules are those in NOTES.md. Each proof is about one stage of a build, so no rule is proved from end to
end. For every rule, these are only tested:
- that statements and options are read to mean what they say, and that definitions are saved unchanged
- that the stages are rightly joined
- reading and writing the blocks of a file, and noticing that a file was replaced

A *coded* index holds a small number, called a code, for each value. A *plain* one holds the value's bytes (see
"How it works"). An index's *source* is the table or index that it's built from, and its *draft* is its file
before that's published.

### 1. An index has exactly the entries of a direct build, in order
Proved:
- Plain entries sort as their values do, in both directions and with nulls at either end.
- The codes of ints are in the order of their values. So are those of texts with no dictionary that have up to
  eight bytes after the start that they share. Coded entries sort by the numbers that they hold, part by part.
- The right column of the source is chosen for each part of an index. A code is copied from there unchanged,
  whatever its direction and wherever its nulls go.
- `lower` gives the lowered text. That is never used for the column itself, or to test a condition.
- If the start of a key is treated as sorted already, the source really has it in that order.
- Numbers that are packed for a file unpack to the same numbers.
- Sorting in memory never loses or repeats an entry. Coded entries of up to 64 bits come out in order, if
  those with the same key went in by row number.
- When a coded build divides up its source, each block is in just one piece. When it divides up the entries by
  ranges of keys, each gets the right range if the ranges are in order, and each range belongs to just one scan.

Checked on every build, which stops with a panic before it would publish the index:
- Each entry is greater than the last, and there are as many as rows were chosen.
- The index was offered as many rows as its source has. That isn't checked for a coded index with
  conditions left to test, since it skips the parts of its source that can't match.

Only tested: that a table has the rows of its CSV and each value gets the right code; the order of other texts'
codes; making a plain entry from a row; storing and merging entries that wait to be sorted; where a group of
equal keys, or a plain index's further scan, begins; and turning entries back into CSV.

### 2. A partial index feeds another only if it has every row that's needed
Proved:
- A source is accepted only if its filter lets through every row that the index's does, and the
  conditions that are left to check then choose exactly the index's rows. That holds for any nesting of AND
  and OR.
- If the codes are in order (rule 1), a coded build chooses exactly the rows that pass those conditions. If the
  source is in order too, no part of it that has such a row is ruled out.

Only tested: applying the conditions to each row of a plain index, that each index of a shared scan is given
the parts that weren't ruled out for it, and that useful sources are found at all.

### 3. A published index is never lost, and nobody sees half of one
Proved:
- An index can be published only once its file has been written to the end, or was kept and has been
  checked (see rule 8). A file is ended only if no duplicate was found, and it has as many entries as rows
  were chosen.
- While it builds indexes, it removes files only from its scratch folder.
- It says "published" only after that very index's draft was renamed, and synced to the disk.

Only tested: that the rename gives the index its own name and replaces nothing, and that clearing the
scratch folder before and after a build removes nothing else. Indexes are tested to survive a failed
uniqueness check, and a kill, a power cut or a disk fault at each file operation of a simulated build.
A real build is killed too. Commands that run at the same time are tested to act as if one ran after the
other. Each block's checksum is checked as it's read.

Not covered: a draft whose sync fails is discarded, but a kill at that very moment leaves it to be kept.
Its unsaved bytes may then pass the check from memory, and be lost in a later power cut.

### 4. A unique index never has a key twice
Proved:
- A plain index's check fails just when two neighbors have the same key with no null in it, and no entry is
  written without that check. In sorted entries, that finds any duplicate.
- A coded index's check fails just when two neighbors have the same codes in their keys and no null, even if
  different cores made them. Once it has failed, it stays failed.

Only tested: that equal values get equal codes. A lone duplicate is put at every place in a small index,
with little memory, and where a large one is divided into blocks or among cores.

### 5. Temporary files stay within the limit
Proved: the indexes of a scan get shares of the limit that add up to no more than it. None writes a temporary
file that would take its own count of bytes past its share.

Only tested: that those counts match the files, and that one scan's files are gone before the next.

### 6. No index is published while a more useful one waits
Proved: the planner loses no index and schedules none ahead of a more useful one, and each scan finishes
its indexes in that order. A kept index has its turn after all that are more useful, and before all that
are less. Given the names from `--first` that are still to be built, those indexes are put above all others,
in that order, and no other priority changes.

Checked on every build: that finished indexes are still in that order when they come to be published. The build
is proved to panic rather than publish one before each more useful one has been reported as published or failed.

### 7. `verify` never says `ok` of a file with a flipped bit, or one that's cut short
Proved: a file passes only if every byte of it, up to the ending that describes it, was in a block that was
read without a fault. `verify` changes no file.

Only tested: that a block's checksum catches damage, the checks of a file's ending, and what's printed. A
bit is flipped and the file is cut at every byte of small files from each release, and bits are flipped at
random in large ones.

### 8. A kill never costs a finished index, and one that's kept is what a direct build would give
Proved: a kept draft is accepted only if it has the definition that was asked for, and has passed both the check
of its blocks in rule 7 and a check that it was built on this table.

Only tested: that the last check really tells one table from another, that finished drafts survive a kill, and
that sound ones are accepted. Random histories of kills, refused batches, loads and drops are compared with
direct builds, and a real build is killed too.

### 9. A primary key never has a null or a duplicate
A primary key is a unique index, so rule 4 covers its duplicates. Proved of its nulls:
- A plain index's check finds a null just when an entry's key has one. No entry is sorted without passing that
  check, and one that doesn't pass fails the index.
- A coded index's check finds a null just when an entry's key has a null's code, and the index then stays failed.
- The file of an index that has failed is never finished.

Only tested: that the row that's named is the lowest with a null. That row is put at each place in a small table
that has duplicates too, with little memory.

### 10. Every index of a dump is built, or is reported as failed or skipped
Proved: the name of each index that's found in a dump is either among those to build, or listed as skipped with
its line. No other name is among those to build.

Checked on every build: as many indexes were built or failed as were left to build.

Only tested: finding the statements among data, quotes and comments; that an index is skipped just when it can't
be built, and is otherwise built with all its clauses' meaning; that indexes with one name are each accounted
for; leaving out what's already built; and what's printed. The dumps in the tests are written by hand, in
pg_dump's style.

### 11. An index's nulls are where its statement puts them
Proved:
- Given a direction and an end for its nulls, a part of a key has nulls at that end, and the other values in
  that direction. Plain entries sort in that order, and a source's order is reused only where it agrees (rule 1).
- A coded index stores null's code at that end too, and the others in that direction, if the codes fit in the
  bits that they're given.

Only tested: that the codes do fit, the order of texts whose codes take more than eight bytes, and `--key`.

### 12. An urgent index never waits for less urgent ones
Proved: no index is in a scan until each more useful one has had its own scan, or was kept and has had its turn.

Not proved or tested, but only measured: how long an index then takes to be published, while the next scan runs.

### 13. No command goes by a mix of two files
Only tested: small tables and indexes, from this release and the last, are mixed at every byte, and overwritten at
each step of a read or a build. Blocks are told apart by 32-bit checksums, so this guards against accidents, and not
against someone who means to deceive.

### The tests
- Generated tables, batches and limits are compared with a simple model, and generated CSV with a loader
  that parses a row at a time.
- The forty examples, generated indexes on a skewed table (some with OR, `lower` and NULLS), shared
  scans of a large index and unique indexes that fail are compared with SQLite.
- A dump is cut at every byte, with its closing words in each place where they don't count.
- `test/dumps.py` measures the memory for a gigabyte of dump, and builds the deepest filter that's allowed.
- Generated batches on skewed tables take no more scans than with `--direct`, and long lists take seconds.
- Tables, indexes and CSV are replaced or rewritten at each step of a command that reads them.
- Earlier releases' files can be read, and feed new indexes.
- Memory is only measured: for a shared scan and for the smallest budgets by `test/memory.py`, for long texts
  by `test/long_texts.py`, and for many more by hand, with `slow/memory.py tmp/reindex`. It's proved that no build
  starts with a `--memory` under 1M.
