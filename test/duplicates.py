#!/usr/bin/env python3
"""Puts one duplicate where a large index's blocks or stretches meet, and asks SQLite what's unique."""
import functools
import os
import random
import re
import shutil

from helpers import as_csv, in_sqlite, output_of, run

ROW_COUNT = 180_000  # Even the narrow entries are too many for the least memory that's allowed.
BLOCK = 4096

# An index is read in stretches of 12 blocks if its entries are one word, and 6 if they're two.
# In each column, the entry at this place has the key of the one before. Place 0 has none before it.
PLACES = [0, 1, BLOCK - 1, BLOCK, BLOCK + 1, 6 * BLOCK, 12 * BLOCK, 24 * BLOCK, ROW_COUNT - 1]

# How a key of some rank is written, for entries of one word, of two, and for plain ones.
FORMS = {
    "narrow": lambda rank: rank,
    "wide": lambda rank: rank << 45,
    "plain": lambda rank: {0: -(2**63), ROW_COUNT - 1: 2**63 - 1}.get(rank, rank),
}

# Each budget, and what a full sort says when it has been held to that.
BUDGETS = [
    ([], "with no temporary space"),
    (["--memory", "1M"], "of temporary space"),
    (["--memory", "1M", "--temp-limit", "500K"], "scanning again"),
]


def make_table(write):
    """Its last two rows are null, which is no duplicate, and leaves the plain form no codes."""
    ranks = random.Random(1).sample(range(ROW_COUNT), ROW_COUNT)
    header = [f"{name}{place}" for place in PLACES for name in "gk"]
    rows = [
        [cell for key in (rank - (0 < place == rank) for place in PLACES) for cell in (key // 50, write(key))]
        for rank in ranks
    ]
    return header, rows + [[None] * len(header)] * 2


@functools.cache
def duplicates_in(reference, key, condition):
    present = " AND ".join(f"{column} IS NOT NULL" for column in key.split(", "))
    query = f"SELECT min(rowid), max(rowid) FROM t WHERE {condition} AND {present} GROUP BY {key}"
    return reference.execute(f"{query} HAVING count(*) > 1").fetchall()


def check(reference, key, condition, feeder, method):
    """Builds a unique index for each place. Its clauses have `{0}` for that."""
    shutil.rmtree("db", ignore_errors=True)
    shutil.copytree("loaded", "db")
    feeders = [f"CREATE INDEX feeder{place} ON t {feeder.format(place)};" for place in PLACES if feeder]
    output_of("db", "build", "-", text="".join(feeders))

    statement = "CREATE UNIQUE INDEX i{0} ON t (" + key + ")" + (f" WHERE {condition};" if condition else ";")
    expected = {
        f"i{place}": pair
        for place in PLACES
        for pair in duplicates_in(reference, key.format(place), condition.format(place) or 1)
    }
    assert len(expected) == len(PLACES) - 1
    for budget, sign in BUDGETS:
        result = run("db", "build", "-", *budget, text="".join(map(statement.format, PLACES)))
        failures = re.findall(r"^failed (\w+): rows (\d+) and (\d+) ", result.stdout, re.MULTILINE)
        assert {name: (int(a), int(b)) for name, a, b in failures} == expected, (statement, budget)
        assert result.returncode == 1 and result.stdout.count(method) == len(PLACES), result.stdout
        assert feeder or sign in result.stdout, result.stdout
        assert [name for name in os.listdir("db") if name.startswith("i")] == ["i0.index"]
        output_of("db", "drop", "i0")


for write in FORMS.values():
    header, rows = make_table(write)
    lines = [as_csv(row) + "\n" for row in [header] + rows]
    shutil.rmtree("loaded", ignore_errors=True)
    output_of("loaded", "load", "t", "-", "--int", ",".join(header), text="".join(lines))
    reference = in_sqlite("t", header, rows)

    check(reference, "k{0}", "", None, "full sort")
    check(reference, "k{0}", "", "(k{0})", "already in order")
    check(reference, "k{0}", "k{0} <> -1", "(k{0})", "already in order")
    check(reference, "g{0}, k{0}", "", "(g{0}) INCLUDE (k{0})", "sort within each")
