# Reviews

## 2027-01-09: an independent review
Tried: about 950 generated tables of up to 300,000 rows, each with two batches and random limits,
against a model that shares nothing with the program. Also odd CSV, keys and sizes, a flipped bit at
every byte of a table and an index, files cut short, links, kills, a slow disk, writes that fail, a
closed pipe, the program piped into itself, 1,600 indexes and 20,000 columns. None of those gave a wrong
answer or a panic.

### Bugs, worst first
All six have since been fixed.

1. **An index of another table feeds new ones.** Load `k,n / ann,30 / bo,10 / cy,20` as `t`, and build
   `wide (k, n)`. Copy over `t.table` one that holds `ann,30 / bob,11 / cyd,20`, as a restore from another
   folder would, and build `narrow (k) INCLUDE (n)`. By rule 1 it has the table's values, or else the
   build has to stop. It was published with 31, 11 and 21, though neither table has 31 or 21.
2. **A CSV that changes is loaded in part.** While `load` waits for another command, export the file
   again, with more rows. It should load a whole file, or stop. It loaded as many bytes as the old file
   had, cut 10177778 to 101777, and reported success.
3. **Sharing a scan can be far slower than not sharing.** With 30 million rows, nine in ten of them null
   in `g`, build a wide index on `g` and 28 on `(g, x, y)`. `--direct` takes 57 scans and 12 s, and sharing
   is meant to save work. It took 1,514 scans and 89 s.
4. **A shared scan takes several times the memory that README.md allows.** With 4 million rows, 17 common
   values of `g` and one outlier, build those indexes with `--memory 16M`. It allows 92 MB. It took 314.
5. **A long `IN` list takes minutes.** On 3 million orders, 50,000 ids took 18 s, and 200,000 were stopped
   after a minute. A plain index on 2 million rows took 40 s with 10,000. Each takes under a second with
   no condition.
6. **A dictionary can take far more than README.md's 40 MB.** With one column, 8 million rows of one text
   and then 8 million distinct ones, a build with `--memory 16M` took 279 MB, where 132 are allowed.

### For the owner to decide
These are gaps that README.md or NOTES.md names. Each was tried, and left as it was. The owner has since
had finished indexes kept, `verify` added and a floor put under `--memory`. The limit still counts bytes.

- **A kill discards indexes that are written but not yet published.** SPEC.md says that it never discards
  finished ones. With each sync delayed by 0.3 s, a kill after 3 s left 3 of the forty published and 24
  complete in the scratch folder, which the next run removed. On a fast disk it was one. Making the build
  wait for each sync would publish no more by then. The alternative is for the next run to verify such
  files and publish them, which here would save under a second.
- **An index that's damaged inside still looks built.** `list` shows it, and `build` has nothing left to
  do. Reading the damaged block fails, and no flipped bit gave a wrong answer. A `verify` command would
  let a consultant find out before the users do.
- **The temporary limit counts bytes, not the disk's blocks.** With `--memory 1M --temp-limit 30M`, a plain
  index's runs had 29.97 MiB and took 30.08. That matters only if the limit is all the space that's free.
- **A plain index with very little room is slow.** On 2 million rows, `--memory 1M --temp-limit 0` took 261
  scans and 31 s, and `--memory 10K` took 16 s and 194 MB, which is over README.md's allowance. With the
  defaults it takes 0.6 s. The alternative is a floor under `--memory`.

## 2027-01-09: a second independent review, after dumps and NULLS
Tried: about 3,400 generated tables of up to 300,000 rows, each with two batches that mix NULLS, `lower`, OR,
unique and primary keys, with random limits. Each index, and `--key` on it, was compared with a model that
shares nothing with the program, and each file with `--direct`'s. Also 164 kills, some with two builds at once
or with a bit flipped in a kept index, odd and wrongly encoded dumps, a dump of 10,000 indexes on 2,000 tables,
the longest names, moved nulls on each earlier release's table, and the program piped into itself. None of
those gave a wrong entry, a lost index or a panic. I didn't try a power cut or a real pg_dump.

### Bugs, worst first
The first has since been fixed.

1. **An index of long texts takes memory in proportion to its size, whatever `--memory` says.** Load `id,body`
   with `--int id`, where each body is random hex, and build `CREATE INDEX i ON t (id DESC) INCLUDE (body)`.
   README.md allows twice `--memory` and 60 MB, and 40 more for a dictionary. Each table here is 1 GB of CSV:

   | Rows | Bytes in a body | `--memory` | Allowed, with a dictionary | Took |
   |-|-|-|-|-|
   | 50,000 | 20,000 | 256M, the default | 612 MB | 4,213 MB |
   | 50,000 | 20,000 | 16M | 132 MB | 3,937 MB |
   | 500,000 | 2,000 | 16M | 132 MB | 280 MB |
   | 500,000 | 2,000 | 1M | 102 MB | 616 MB |
   | 2,000,000 | 500 | 1M | 102 MB | 165 MB |

   So less `--memory` can take more. With the longest bodies, the index's file is 2 GB, and `read i --key 5`
   takes 1,938 MB to print one entry. `(lower(body))` on 500,000 bodies of 200 to 2,600 bytes took 503 MB at 1M.
2. **A long OR takes minutes on a plain index, or on a long text.** Load `make_orders.py 5000000` as README.md
   does, and build `CREATE INDEX i ON orders (lower(email)) WHERE (customer = 17) OR (customer = 4021) OR …`.
   With 500 random customers it took 28 s, and with 5,000 it took six minutes, on one core. It should take
   seconds: `customer IN (…)` with 5,000 takes 1.1 s, and the same OR on `(email)` takes 0.6 s. A coded index
   is slow too if it tests `note`: `(id) WHERE note = '…' OR …` took 18 s with 500 texts, and was stopped after
   150 s with 5,000, where `note IN (…)` takes 0.2 s.

### For the owner to decide
Each was tried, and left as it was. README.md or NOTES.md names all but the first two.

- **A dump of several databases is taken for one.** With `\connect shop`, an index on `public.users`,
  `\connect crm` and another on `public.users`, as pg_dumpall writes, both were built on the one loaded table, with
  no warning. The alternative is to refuse a dump that has indexes in two databases.
- **Only `SET search_path` changes a dump's schema.** After `SET SCHEMA 'audit'`, or `set_config` of the search
  path to `audit`, an index on `users` was built on public's. After `RESET search_path`, one was still skipped.
  A later `DROP INDEX` or `ALTER INDEX … RENAME` is ignored. These matter only in a dump that's written by hand.
- **Names that differ only in case are one name.** An index on `public."Users"` was built on `users`, with no
  warning. Indexes called `"Ix"` and `ix`, which PostgreSQL allows, refused the whole dump.
- **Any other batch discards the indexes that a kill left finished.** Four were kept, and building one urgent
  index from another file removed them without a word. That costs only the time to build them again.
- **An earlier release's table can still be replaced unnoticed.** With `test/first_format_backup`'s table copied
  over `test/first_format`'s, `verify` said `ok` of everything. A new index on `(customer)` was fed by the old
  one, and published with `bo` for row 5, where the table has `cy`. The alternative is never to let such a
  table's earlier indexes feed new ones.

## 2027-01-09: a third independent review, where the second didn't look
Tried: 12 generated tables of 1.2 or 2.5 million rows, some with more texts than a dictionary holds, and with
nulls or odd values that come only late. Each had seven indexes, which were compared with a model that shares
nothing with the program. Also about 700 runs with an error or a SIGTERM injected at a real system call, each
followed by another run, and the order of real syncs, 4,000 partial indexes on one table, odd sizes and
integers, and input from pipes and from the middle of a file. None of those gave a wrong entry, a lost index or
a panic. I didn't try a power cut, or a real pg_dump, since PostgreSQL won't run as this machine's user.

### Bugs, worst first
All five have since been fixed, within the limits that README.md gives for files that were already written.

1. **A table that's overwritten in place is read as a mix of two, with no warning.** Make `id,cents` with ids
   from 1 to 1,000,000 and random cents from 100 to 999, and load it with `--int id,cents` as `t` in folder `a`,
   with 111 in row 5 and 222 in row 999,991. Load it in `b` with 333 and 444 there. NOTES.md says that a replaced
   table is refused, and rule 1 that an index has its table's entries, so each of these should stop or go by
   one table:
   - Build `i (id) INCLUDE (cents)` in `a`, and `cp b/t.table a/t.table` during the scan. (I slowed each read by
     30 ms to hit it.) It exited with 0, and published `i` with 111 and 444, which neither table has. `i` is
     refused while `b`'s table is there, but with `a`'s put back, `verify` says `ok t` and `ok i`.
   - `reindex a read t | (sleep 1; cp b/t.table a/t.table; cat)` printed 111 and 444, and exited with 0.
   - Build `wide (cents) INCLUDE (id)` in `a`, and then overwrite only the table's start, as a copy in place
     that's interrupted would: `dd if=b/t.table of=a/t.table bs=1M count=1 conv=notrunc`. `verify` said `ok` of
     both. A new index on `(cents)` was published with 111 for row 5, where `read t` and `--direct` give 333.
2. **An urgent index waits for less urgent wide ones.** Load `make_orders.py 5000000` as README.md does. Take
   `CREATE INDEX urgent ON orders (lower(email))`, and 19 of the form `(C, lower(K)) INCLUDE (note)`, where K is
   `email` or `coupon`, and C is any other column but `email` and `note`. Build them with `--first urgent`.
   NOTES.md says that "an urgent narrow index never waits for a less urgent wide one, even if that would save
   work", so it should take as long as it does alone, which is 2 s. It shared its scan with 17 of the others:

   | | `urgent` was published after | All twenty | Temporary space |
   |-|-|-|-|
   | `--first urgent` | 22 s | 47 s | 7.0 GiB |
   | The same with `--direct` | 1.5 s | 51 s | 0.4 GiB |

   In place of `--first`, `plan` shows 17 others in its scan with PRIORITY 2, ten with 10, and none with 100.
3. **One long value in a column that's otherwise null goes into every index, and takes gigabytes to build.** Add
   a column `scan` to `make_orders.py 100000`, with 10 MB of hex in one row and null in the rest, and build
   `examples/forty.sql`. No index uses that column, so it should make no difference, and README.md allows 572 MB
   of memory, or 92 with `--memory 16M`, plus small dictionaries. Each index's file had the whole value in it:

   | Rows that have such a value | Memory | With `--memory 16M` | The indexes' files | Time |
   |-|-|-|-|-|
   | One | 1,500 MB | 1,403 MB | 392 MB | 3.2 s |
   | Two, with different values | 23 MB | 19 MB | 11 MB | 0.06 s |

   `list` took 425 MB. With a value of 1 MB, the build took 151 MB at 16M.
4. **`--temp-limit` can push a wide coded index far past its memory.** Load 8 million rows of `id,uuid,sha,tok,url`
   with `--int id`, which is 1.8 GB. The texts are random hex: a UUID, 64 digits, 40 digits, and `https://x.org/`
   with 30 to 99. Build `CREATE INDEX i ON t (uuid) INCLUDE (sha, tok, url)`. README.md says that any limit works,
   at the cost of more scans. It took the same scans as with no limit, and about three times the memory:

   | `--memory` | `--temp-limit` | Allowed, without dictionaries | Took | Took with no limit |
   |-|-|-|-|-|
   | 8M | 220M | 76 MB | 214 MB | 66 MB |
   | 16M | 470M | 92 MB | 234 MB | 65 MB |
   | 32M | 760M | 124 MB | 254 MB | 81 MB |

5. **`--key` drops a byte-order mark, and finds another key's entries.** A row can begin with one where two
   exports were joined. Load `printf 'k\nann\n\xef\xbb\xbfann\n'`, and build `i (k)`. `--key` is "taken as typed",
   so `read i --key $'\xef\xbb\xbfann'` should print row 2. It printed row 1. In double quotes, it works.

### For the owner to decide
Each was tried, and left as it was. The owner has since had pg_dump's closing comment asked for.

- **A file that's cut short can pass for a whole one.** A dump that was cut inside the comment `-- Name: b; Type:`
  was planned with only the indexes before that, and exit code 0. NOTES.md says that a dump that ends inside a
  comment is refused, but that holds only for `/* */`. The alternative is to ask for pg_dump's closing comment
  if its opening one is there. Without `--dump`, the last semicolon is optional, so a file that was cut in
  `WHERE cents > 90000;` built an index for `cents > 900`.
- **A dump's index can mean something else here than in PostgreSQL, with no warning.** README.md gives each rule.
  On a `timestamp` column, `WHERE (created <= '2026-01-31'::date)` left out `2026-01-31 00:00:00`. A unique index
  on `lower(email)` was published with both `ÉVA@x` and `éva@x`. An `integer` column that was loaded without
  `--int` was indexed as 1, 10, 2. The alternative for the first and last is to go by the dump's CREATE TABLE,
  and skip the index.
- **README.md's "Not covered" case happens as it says.** After a failed sync, and a kill just before the draft
  was removed, the next run published that draft with no scan. To lose it would take a power cut as well.
