#!/usr/bin/env python3
"""Builds indexes whose conditions list very many values, each of which should take about a second."""
import functools
import random

from helpers import output_of

ROW_COUNT = 400_000
LISTED_COUNT = 200_000
MAX_SECONDS = 20
rng = random.Random(1)
output_in_time = functools.partial(output_of, "lists", timeout=MAX_SECONDS)

# A column for each way that a condition is tried: on ranges of codes, on spelled codes, and on fields.
COLUMNS = {
    "n": lambda row: row,
    "ranked": lambda row: f"{row // 2}",
    "spelled": lambda row: f"{row:06} and more",
    "uncoded": lambda row: f"{row}" if row else "z" * 2000,
}

lines = (",".join(str(make(row)) for make in COLUMNS.values()) for row in range(ROW_COUNT))
output_in_time("load", "t", "-", "--int", "n", text="\n".join([",".join(COLUMNS), *lines]))

for column, make in COLUMNS.items():
    # The longer list has all of the shorter, so one index can feed the other.
    values = [make(row) for row in rng.sample(range(ROW_COUNT), LISTED_COUNT)]
    lists = {f"{column}_all": values, f"{column}_half": values[::-2]}
    batch = "".join(
        f"CREATE INDEX {name} ON t ({column}) WHERE {column} IN ({', '.join(map(repr, listed))});"
        for name, listed in lists.items()
    )
    assert f"scan index {column}_all\n" in output_in_time("build", "-", text=batch)
    for name, listed in lists.items():
        wanted = set(listed)
        expected = sorted((make(row), row + 1) for row in range(ROW_COUNT) if make(row) in wanted)
        assert output_in_time("read", name).splitlines()[1:] == [f"{value},{row}" for value, row in expected], name
