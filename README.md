# reindex

A small storage engine that builds a batch of indexes together. It shares scans of a table, derives
narrow indexes from wide ones, and sorts only within groups when the source's order matches the start
of a key. It stays within a temporary space limit, and publishes each index as it finishes, most
useful first. If it's killed, run it again, and it builds what's left.

## Try it

    stet build -o tmp/reindex && PATH=$PWD/tmp:$PATH

    python3 examples/make_orders.py 100000 > tmp/orders.csv
    reindex tmp/db load orders tmp/orders.csv --int id,customer,product,quantity,cents,warehouse
    reindex tmp/db plan examples/forty.sql
    reindex tmp/db build examples/forty.sql --memory 8M --temp-limit 10M
    reindex tmp/db list
    reindex tmp/db read customer_history --key 42
    reindex tmp/db drop by_note

A build reports as it goes:

    scan index status_day
      for to_pick: full sort
      for open_by_day: already in order
    published to_pick: 28,733 entries
    published open_by_day: 14,369 entries

With 5 million rows (717 MB of CSV) on four cores, the forty indexes take 19 to 27 s, and the most
urgent is ready after about 2 s. Built one at a time with `--direct`, they take 34 to 57 s. That's
with the table in the page cache, where sharing a scan saves the least.

## Commands

| `reindex DB …` | |
|-|-|
| `load TABLE FILE [--int COLUMNS]` | Makes a table from CSV with a header row. Columns hold text, or 64-bit integers if `--int` names them. An empty cell is null, unless it's in quotes. |
| `build FILE` | Builds the indexes in a file of statements, apart from those that are already built. |
| `plan FILE` | Prints the schedule that `build` would follow, with the same options. |
| `list` | Prints the tables and the finished indexes. |
| `read NAME [--key VALUES]` | Prints a table or an index as CSV. `--key` is a row of CSV that the key has to begin with. `#row` is the row's number in its table. |
| `drop NAME` | Removes an index, or a table that has none. |

A FILE of `-` is standard input, and a SIZE is 0 or has a unit, as in 500K, 64M or 2G.
`list` and `read` work while a build runs.

| Option of `build` and `plan` | |
|-|-|
| `--temp-limit SIZE` | The most disk space for sorted runs, with no limit by default. Any limit works, even 0, but an index that doesn't fit takes several scans. The indexes' own files don't count. |
| `--memory SIZE` | The memory to sort in, 256M by default. It isn't a hard limit: allow for the process to take twice that, and 50 MB more. |
| `--direct` | Builds each index alone from its table. The files come out the same, byte for byte. |

The exit code is 1 if a unique index had a duplicate key (the others are still built), 2 for a mistake
in the command or its input, and 3 if a file is damaged or couldn't be read or written.

## Statements

    CREATE [UNIQUE] INDEX name ON table (column [ASC | DESC], ...)
      [INCLUDE (column, ...)] [WHERE condition AND ...] [PRIORITY n];

A condition compares a column with an integer or a `'text'`, by `=`, `<>`, `<`, `<=`, `>`, `>=` or
`IN (…)`, or is `column IS [NOT] NULL`. Indexes with a higher priority are published first, and the
default is 1.

## How it works

Tables and indexes are the same kind of file: checksummed blocks of entries that sort by their bytes
(`fields`, `blocks`, `relation`). So any of them can feed an index, if it has the rows and columns
(`feed`, `filter`). The `planner` picks the cheapest source for the most useful index that's left, and
lets others join that scan where they gain and fit. Each gets a `builder` and a `sorter`, which spills
`runs` when its memory is full. `batch` runs the scans, and `database` publishes each file by a rename.

## What's proved, and what's tested

Proved:
- A source is accepted for an index only if its filter lets through every row that the index's
  does. The conditions that are left to check then choose exactly the index's rows, and each field is
  taken from the right column. That a condition means what it does in SQL, and that useful sources are
  found at all, is only tested.
- The planner loses no index, and never schedules one ahead of a more useful one. That the build
  publishes them in the scheduled order is only tested.
- The shares of temporary space in a scan add up to no more than the limit, and no run is written
  that would take an index's recorded total past its share. That the records match the files is only
  tested.
- A build removes files only from its scratch folder, and says "published" only after a publishing
  call has succeeded.

Checked at run time: each entry that's written is greater than the last, and each block that's read
has the right checksum.

Only tested:
- Each index has exactly the entries of a direct build, and a unique index is published exactly when
  it has no duplicate key. Generated tables, batches and limits are compared with a plain model, and the
  forty examples with SQLite.
- Finished indexes survive a failed uniqueness check, and a kill, a power cut or a disk fault at each
  file operation of a simulated build. A real build is killed too.
- Commands that run at the same time act as if one ran after the other.
