#!/usr/bin/env python3
"""Checks that sharing scans doesn't multiply them, on tables that the planner guesses wrong about."""
import filecmp
import itertools
import os
import random
import re
import shutil

from helpers import output_of

ROW_COUNT = 400_000
OTHERS = [f"c{i}" for i in range(6)]
PAIRS = [", ".join(pair) for pair in itertools.combinations(OTHERS, 2)]
WIDE = f"CREATE INDEX wide ON t (g) INCLUDE ({', '.join(OTHERS)}) PRIORITY 2;"
rng = random.Random(1)


def load(make_g):
    lines = (f"{make_g()},{','.join(map(str, rng.randbytes(len(OTHERS))))}\n" for _ in range(ROW_COUNT))
    header = ",".join(["g"] + OTHERS)
    shutil.rmtree("loaded", ignore_errors=True)
    output_of("loaded", "load", "t", "-", "--int", header, text=header + "\n" + "".join(lines))


def scan_count(folder, batch, options):
    shutil.rmtree(folder, ignore_errors=True)
    shutil.copytree("loaded", folder)
    output = output_of(folder, "build", "-", *options, text=batch)
    return int(re.search(r" in ([\d,]+) scans?,", output)[1].replace(",", ""))


def check(batch, options):
    together = scan_count("together", batch, options)
    alone = scan_count("alone", batch, options + ["--direct"])
    assert together <= alone, f"{together} scans, and {alone} with --direct: {options} {batch}"
    for name in os.listdir("alone"):
        assert filecmp.cmp(f"alone/{name}", f"together/{name}", shallow=False), name


def mostly_null():
    return "" if rng.random() < 0.9 else rng.randrange(5000)


load(mostly_null)
check(WIDE + "".join(f"CREATE INDEX i{n} ON t (g, {pair});" for n, pair in enumerate(PAIRS)), ["--memory", "8M"])


def random_batch():
    """Each condition lets nearly every row through, where the planner expects half."""
    start = rng.choice(["", "g, "])
    conditions = " AND ".join(f"{column} > 0" for column in OTHERS[: rng.choice([0, 3, 6])])
    clause = conditions and f"WHERE {conditions}"
    keys = rng.sample(PAIRS, rng.randrange(2, len(PAIRS)))
    statements = (f"CREATE INDEX i{n} ON t ({start}{key}) {clause};" for n, key in enumerate(keys))
    return rng.choice(["", WIDE]) + "".join(statements)


def even():
    return rng.randrange(5000)


def with_outliers():
    return 10**6 if rng.random() < 0.0001 else 0


for make_g in [even, mostly_null, with_outliers]:
    load(make_g)
    for _ in range(12):
        limit = rng.choice([[], ["--temp-limit", "0"], ["--temp-limit", "2M"]])
        check(random_batch(), ["--memory", rng.choice(["2M", "8M", "32M"])] + limit)
