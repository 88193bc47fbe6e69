# Reviews

## 2027-01-09: an independent review
Tried: about 950 generated tables of up to 300,000 rows, each with two batches and random limits,
against a model that shares nothing with the program. Also odd CSV, keys and sizes, a flipped bit at
every byte of a table and an index, files cut short, links, kills, a slow disk, writes that fail, a
closed pipe, the program piped into itself, 1,600 indexes and 20,000 columns. None of those gave a wrong
answer or a panic.

### Bugs, worst first
1. **An index of another table feeds new ones.** Load `k,n / ann,30 / bo,10 / cy,20` as `t`, and build
   `wide (k, n)`. Copy over `t.table` one that holds `ann,30 / bob,11 / cyd,20`, as a restore from another
   folder would, and build `narrow (k) INCLUDE (n)`. By rule 1 it has the table's values, or else the
   build has to stop. It was published with 31, 11 and 21, though neither table has 31 or 21.
2. **A CSV that changes is loaded in part.** While `load` waits for another command, export the file
   again, with more rows. It should load a whole file, or stop. It loaded as many bytes as the old file
   had, cut 10177778 to 101777, and reported success.
3. **Sharing a scan can be far slower than not sharing.** With 30 million rows, nine in ten of them null
   in `g`, build a wide index on `g` and 28 on `(g, x, y)`. `--direct` takes 57 scans and 12 s, and sharing
   is meant to save work. It took 1,514 scans and 89 s.
4. **A shared scan takes several times the memory that README.md allows.** With 4 million rows, 17 common
   values of `g` and one outlier, build those indexes with `--memory 16M`. It allows 92 MB. It took 314.
5. **A long `IN` list takes minutes.** On 3 million orders, 50,000 ids took 18 s, and 200,000 were stopped
   after a minute. A plain index on 2 million rows took 40 s with 10,000. Each takes under a second with
   no condition.
6. **A dictionary can take far more than README.md's 40 MB.** With one column, 8 million rows of one text
   and then 8 million distinct ones, a build with `--memory 16M` took 279 MB, where 132 are allowed.
