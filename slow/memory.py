#!/usr/bin/env python3
"""Measures the peak memory of builds on awkward tables, against what README.md allows.

That depends on the machine's cores, so it isn't among the tests. Usage: memory.py PROGRAM
"""
import itertools
import os
import random
import subprocess
import sys
import tempfile

PROGRAM = os.path.abspath(sys.argv[1])
BASE_MB = 60
SHORT_ROWS_MB = 130
rng = random.Random(1)


def url(size=None):
    size = size or (rng.randrange(190, 200) if rng.random() < 0.001 else rng.randrange(30, 56))
    return f"https://example.com/{rng.randbytes(100).hex()}"[:size]


def drawn_from(distinct_count):
    pool = [url() for _ in range(distinct_count)]
    return (rng.choice(pool) for _ in range(4_000_000))


def short(cell):
    return ("z" * 2000 if row == 5 else cell() for row in range(10_000_000))


# Each table's texts, and the megabytes that README.md adds for it.
TABLES = {
    "uneven": (lambda: (url() for _ in range(4_000_000)), 0),
    "even": (lambda: (url(130) for _ in range(2_000_000)), 0),
    "in_dictionary": (lambda: drawn_from(300_000), 40),
    "past_dictionary": (lambda: drawn_from(1_000_000), 40),
    "burst": (lambda: ("0000000" if row < 63 << 17 else f"{row * 7919 % 9999991:07}" for row in range(127 << 17)), 40),
    "digits": (lambda: short(lambda: str(rng.randrange(10))), SHORT_ROWS_MB),
    "nulls": (lambda: short(lambda: ""), SHORT_ROWS_MB),
}
BUDGETS = [(1, "1000G"), (16, "30M"), (16, "1000G"), (64, "0"), (256, "30M")]
BATCHES = [
    "CREATE INDEX i0 ON t (s)",
    "".join(f"CREATE INDEX i{n} ON t (s) WHERE s > '{n}';" for n in range(4)),
]


def peak_mb(folder, batch, memory, temp):
    """A small process starts the build, since a child of this one would count its memory too."""
    options = ["--memory", f"{memory}M", "--temp-limit", temp]
    command = [sys.executable, "-c", MEASURE, PROGRAM, folder, "build", "-", *options]
    peak = subprocess.run(command, input=batch, check=True, stdout=subprocess.PIPE, text=True).stdout
    for name in os.listdir(folder):
        if name.endswith(".index"):
            os.remove(f"{folder}/{name}")
    return int(peak) // 1024


MEASURE = """
import resource, subprocess, sys
subprocess.run(sys.argv[1:], check=True, stdout=subprocess.DEVNULL)
print(resource.getrusage(resource.RUSAGE_CHILDREN).ru_maxrss)
"""

def measure(name, rows, load_options, batches, extra_mb=0):
    """Returns whether any build took more than it's allowed."""
    is_over = False
    with tempfile.TemporaryDirectory() as folder:
        command = [PROGRAM, folder, "load", "t", "-", *load_options]
        subprocess.run(command, input="\n".join(rows) + "\n", check=True, text=True)
        for memory, temp in BUDGETS:
            peak = max(peak_mb(folder, batch, memory, temp) for batch in batches)
            allowed = 2 * memory + BASE_MB + extra_mb
            print(f"{name}, --memory {memory}M --temp-limit {temp}: {peak} MB of {allowed}", flush=True)
            is_over |= peak > allowed
    return is_over


def measure_sharing(group_count):
    """Many indexes sort within the groups of one. An outlier makes those look small to the planner."""
    others = [f"c{i}" for i in range(8)]
    header = ",".join(["g"] + others)
    cells = [",".join(map(str, rng.randbytes(len(others)))) for _ in range(100_000)]
    rows = (f"{rng.randrange(group_count)},{rng.choice(cells)}" for _ in range(4_000_000))
    batch = f"CREATE INDEX wide ON t (g) INCLUDE ({', '.join(others)}) PRIORITY 2;" + "".join(
        f"CREATE INDEX {a}_{b} ON t (g, {a}, {b});" for a, b in itertools.combinations(others, 2)
    )
    lines = itertools.chain([header, f"100000,{cells[0]}"], rows)
    return measure(f"{group_count} groups", lines, ["--int", header], [batch])


is_over = False
for group_count in [4, 17, 40, 130, 5000]:
    is_over |= measure_sharing(group_count)
for name, (texts, extra_mb) in TABLES.items():
    is_over |= measure(name, itertools.chain(["s"], texts()), [], BATCHES, extra_mb)
sys.exit(is_over)
