#!/usr/bin/env python3
"""Checks that long texts keep to README.md's allowance of memory, whatever their shape and use.

Usage: PROGRAM=... long_texts.py [MEGABYTES], in an empty folder. Each table has that much CSV.
"""
import shutil
import subprocess
import sys

from helpers import PROGRAM
from measuring import allowed_mb, command_mb, load, remove_indexes, rng

TABLE_BYTES = (int(sys.argv[1]) if len(sys.argv) > 1 else 100) * 1_000_000


def random_hex(size):
    return rng.randbytes(size // 2).hex()


def bodies_of(size, make=random_hex):
    return [make(size) for _ in range(TABLE_BYTES // size)]


def one_among(size, make_other):
    return [random_hex(size) if row == 7 else make_other() for row in range(20_000)]


START = random_hex(20_000)
REPEATED = [random_hex(1000) for _ in range(50)]
SHAPES = {
    "2,000 bytes": lambda: bodies_of(2_000),
    "20,000 bytes": lambda: bodies_of(20_000),
    "more than a block": lambda: bodies_of(400_000),
    "more than --memory": lambda: bodies_of(5_000_000),
    "alike but for a long end": lambda: bodies_of(20_000, lambda size: START + random_hex(300)),
    "alike but for a short end": lambda: bodies_of(20_000, lambda size: START + random_hex(8)),
    "in a dictionary": lambda: bodies_of(1000, lambda size: rng.choice(REPEATED)),
    "one among short ones": lambda: one_among(5_000_000, lambda: random_hex(20)),
    "one among nulls": lambda: one_among(5_000_000, lambda: ""),
}

# Each has an index called i, which is read back.
WIDE = "CREATE INDEX i ON t (id DESC) INCLUDE (body);"
FED = "CREATE INDEX wide ON t (lower(body)) INCLUDE (id) PRIORITY 2; CREATE INDEX i ON t (lower(body), id DESC);"
SHARED = "".join(f"CREATE INDEX i{n or ''} ON t (body) WHERE id IN (7, 1{n:02});" for n in range(32))
UNUSED = "".join(f"CREATE INDEX i{n or ''} ON t (id) WHERE id <> -{n + 1};" for n in range(32))
BUILDS = [
    (WIDE, 1, []),
    (WIDE, 16, []),
    (FED, 1, []),
    ("CREATE UNIQUE INDEX i ON t (body, id)", 1, ["--temp-limit", f"{TABLE_BYTES // 2}B"]),
    (SHARED, 16, []),
    (UNUSED, 1, []),
]


def check(shape, bodies):
    load(PROGRAM, "db", ["id,body"] + [f"{row},{body}" for row, body in enumerate(bodies)], ["--int", "id"])
    longest_mb = max(map(len, bodies)) / 2**20
    problems = []

    def measure(command, batch="", memory_mb=1):
        peak = command_mb([PROGRAM, "db", *command], batch)
        if peak > allowed_mb(memory_mb) + (12 if "--temp-limit" in command else 6) * longest_mb:
            problems.append(f"{shape}: {' '.join(command)} took {peak} MB, for {batch[:60]}")

    measure(["read", "t"])
    for batch, memory_mb, options in BUILDS:
        measure(["build", "-", "--memory", f"{memory_mb}M", *options], batch, memory_mb)
        for command in [["verify"], ["read", "i"], ["read", "i", "--key", "5"]]:
            measure(command, batch)
        if batch is FED:
            check_order(bodies)
        remove_indexes("db")
    shutil.rmtree("db")
    return problems


def check_order(bodies):
    rows = sorted(range(len(bodies)), key=lambda row: (not bodies[row], bodies[row], -row))
    with subprocess.Popen([PROGRAM, "db", "read", "i"], stdout=subprocess.PIPE, text=True) as read:
        assert next(read.stdout) == "lower(body),id,#row\n"
        for row in rows:
            assert next(read.stdout) == f"{bodies[row]},{row},{row + 1}\n", row
        assert not read.stdout.read()


problems = [problem for shape, make in SHAPES.items() for problem in check(shape, make())]
assert not problems, "\n".join(problems)
