#!/usr/bin/env python3
"""Has unlike indexes share one scan of a large index, and compares them with SQLite's answers.

A scan is cut into stretches once for all of them, though each has groups and a filter of its own.
"""
import random

from helpers import as_csv, in_sqlite, output_of

ROW_COUNT = 200_000
rng = random.Random(1)

# `wide` fills a word, so the fields after it are in an entry's next.
COLUMNS = {
    "g": lambda: rng.randrange(40),
    "wide": lambda: rng.randrange(-50, 50) << 57,
    "flag": lambda: int(rng.random() < 0.9),
    "n": lambda: rng.randrange(1000),
    "name": lambda: f"name {rng.randrange(60_000)}",
}
SOURCE = "CREATE INDEX source ON t (g, wide, flag) INCLUDE (n, name)"

# Each scan's indexes, as a key and a condition. None can feed another.
SCANS = [
    # Each can skip stretches that another needs. They have few of the names, but in several blocks.
    [("g, name", "g < 1"), ("g, name", "g IN (19, 20)"), ("g, name", "g > 37")],
    # Their groups end in different words.
    [("g, wide, n", ""), ("g, name", "")],
    # The filter fixes a field that's earlier in the key than in the source's, or only in the source's.
    [("flag, g, n", "flag = 1")],
    [("wide, n", "g = 7")],
]

rows = [[make() for make in COLUMNS.values()] for _ in range(ROW_COUNT)]
output_of("shared", "load", "t", "-", "--int", "g,wide,flag,n", text="\n".join(map(as_csv, [COLUMNS] + rows)))
output_of("shared", "build", "-", text=SOURCE)
reference = in_sqlite("t", COLUMNS, rows)

for indexes in SCANS:
    batch = "".join(
        f"CREATE INDEX i{number} ON t ({key}) {condition and 'WHERE'} {condition};"
        for number, (key, condition) in enumerate(indexes)
    )
    output = output_of("shared", "build", "-", text=batch)
    assert output.startswith("scan index source\n") and " in 1 scan," in output, output
    assert output.count("sort within each") == len(indexes), output
    for number, (key, condition) in enumerate(indexes):
        query = f"SELECT {key}, rowid FROM t WHERE {condition or 1} ORDER BY {key}, rowid"
        expected = [as_csv(row) for row in reference.execute(query)]
        assert output_of("shared", "read", f"i{number}").splitlines()[1:] == expected, query
        output_of("shared", "drop", f"i{number}")
