#!/bin/sh
# Runs the built program on inputs that are large in other ways than their number of rows.
set -eu

# A cell that's larger than any block, and than all the memory and temporary space.
python3 -c 'print("s"); [print(c * 3_000_000) for c in "cab"]' | "$PROGRAM" db load long -
echo 'CREATE UNIQUE INDEX by_s ON long (s DESC)' | "$PROGRAM" db build - --memory 1M --temp-limit 1M
test "$("$PROGRAM" db read by_s | cut -d, -f2 | tr '\n' ' ')" = '#row 1 3 2 '

# A thousand indexes, with few open files allowed.
{ echo a,b; seq 1000 | sed 's/.*/&,-&/'; } | "$PROGRAM" db load pairs - --int a,b
seq 1000 | sed 's/.*/CREATE INDEX i& ON pairs (b) INCLUDE (a) WHERE a <= &;/' > many.sql
(ulimit -n 64 && "$PROGRAM" db build many.sql > out)
test "$(grep -c '^published' out)" = 1000
"$PROGRAM" db read i2 > out
printf 'b,#row,a\n-2,2,2\n-1,1,1\n' | diff - out
