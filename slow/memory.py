#!/usr/bin/env python3
"""Measures the peak memory of builds on awkward tables, against what README.md allows.

That takes minutes, so test/memory.py has only a few of them. Usage: memory.py PROGRAM
"""
import itertools
import os
import sys
import tempfile

sys.path.insert(0, os.path.join(os.path.dirname(__file__), "..", "test"))
from measuring import allowed_mb, load, peak_mb, rng, sharing_case, url

PROGRAM = os.path.abspath(sys.argv[1])
SHORT_ROWS_MB = 130


def drawn_from(distinct_count):
    pool = [url() for _ in range(distinct_count)]
    return (rng.choice(pool) for _ in range(4_000_000))


def short(cell):
    return ("z" * 2000 if row == 5 else cell() for row in range(10_000_000))


# Each table's texts, and the megabytes that README.md adds for it.
TABLES = {
    "uneven": (lambda: (url() for _ in range(4_000_000)), 0),
    "even": (lambda: (url(130) for _ in range(2_000_000)), 0),
    "in_dictionary": (lambda: drawn_from(300_000), 40),
    "past_dictionary": (lambda: drawn_from(1_000_000), 40),
    "burst": (lambda: ("0000000" if row < 63 << 17 else f"{row * 7919 % 9999991:07}" for row in range(127 << 17)), 40),
    "digits": (lambda: short(lambda: str(rng.randrange(10))), SHORT_ROWS_MB),
    "nulls": (lambda: short(lambda: ""), SHORT_ROWS_MB),
}
BUDGETS = [(1, "1000G"), (16, "30M"), (16, "1000G"), (64, "0"), (256, "30M")]
BATCHES = [
    "CREATE INDEX i0 ON t (s)",
    "".join(f"CREATE INDEX i{n} ON t (s) WHERE s > '{n}';" for n in range(4)),
]


def measure(name, rows, load_options, batches, extra_mb=0, budgets=BUDGETS):
    """Returns whether any build took more than it's allowed."""
    is_over = False
    with tempfile.TemporaryDirectory() as folder:
        load(PROGRAM, folder, rows, load_options)
        for memory, temp in budgets:
            options = ["--memory", f"{memory}M", "--temp-limit", temp]
            peak = max(peak_mb(PROGRAM, folder, batch, options) for batch in batches)
            allowed = allowed_mb(memory) + extra_mb
            print(f"{name}, --memory {memory}M --temp-limit {temp}: {peak} MB of {allowed}", flush=True)
            is_over |= peak > allowed
    return is_over


def measure_sharing(group_count):
    lines, load_options, batch = sharing_case(group_count)
    return measure(f"{group_count} groups", lines, load_options, [batch])


def measure_wide_entries():
    """Wide entries in many buckets take far more room in their runs than in the index."""
    rows = (",".join(rng.randbytes(size).hex() for size in [18, 32, 20, rng.randrange(15, 50)]) for _ in range(8_000_000))
    batch = "CREATE INDEX i ON t (a) INCLUDE (b, c, d)"
    budgets = [(8, "220M"), (16, "470M"), (32, "760M"), (8, "1000G")]
    return measure("wide", itertools.chain(["a,b,c,d"], rows), [], [batch], 0, budgets)


is_over = measure_wide_entries()
for group_count in [4, 17, 40, 130, 5000]:
    is_over |= measure_sharing(group_count)
for name, (texts, extra_mb) in TABLES.items():
    is_over |= measure(name, itertools.chain(["s"], texts()), [], BATCHES, extra_mb)
sys.exit(is_over)
