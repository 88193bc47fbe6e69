#!/usr/bin/env python3
"""Reads dumps with far more data than memory, and builds filters that are very long or very deep."""
import functools
import os
import subprocess
import sys

from helpers import PROGRAM, run
from measuring import MEASURE, allowed_mb, load

ROW_COUNT = 100_000
MAX_SECONDS = 30
GHOST = b"; CREATE INDEX ghost ON t (n); "

# Each way that a dump can hold data: how that begins, what's repeated, and how it ends.
HOLDERS = [
    (b"COPY t (n, s) FROM stdin;\n", b"1\tO'Brien \xe9\t\\N" + GHOST + b"\n", b"\\.\n"),
    (b"COPY t (n, s) FROM stdin;\n", b"\\\\." + GHOST, b"\n\\.\n"),
    (b"", b"INSERT INTO t VALUES (1, 'it''s" + GHOST + b"');\n", b""),
    (b"INSERT INTO t VALUES ", b"(1, '" + GHOST + b"'), ", b"(2, NULL);\n"),
    (b"SELECT lowrite(0, '", GHOST, b"');\n"),
    (b"CREATE FUNCTION f() RETURNS void AS $f$", b"$$" + GHOST, b"$f$;\n"),
    (b"/*", b"/* */" + GHOST, b"*/\n"),
    (b"--", GHOST, b"\n"),
]

run_on_db = functools.partial(run, "db", timeout=MAX_SECONDS)


def check_large_dump(megabytes_each):
    command = [sys.executable, "-c", MEASURE, PROGRAM, "db", "build", "-", "--dump", "--memory", "1M"]
    pipes = dict(stdin=subprocess.PIPE, stdout=subprocess.PIPE, stderr=subprocess.PIPE)
    with subprocess.Popen(command, **pipes) as build:
        line = 1
        for number, (start, repeated, end) in enumerate(HOLDERS):
            megabyte = repeated * ((1 << 20) // len(repeated))
            for piece in [start, *[megabyte] * megabytes_each, end, b"CREATE INDEX i%d ON t (n);\n" % number]:
                build.stdin.write(piece)
                line += piece.count(b"\n")
        peak, errors = build.communicate(b"CREATE INDEX last ON t USING gin (s);")
    assert build.returncode == 1 and f"skipped last, at line {line}:" in errors.decode(), errors
    assert int(peak) // 1024 <= allowed_mb(1), peak
    assert sorted(os.listdir("db")) == [f"i{number}.index" for number in range(len(HOLDERS))] + ["t.table"]
    for number in range(len(HOLDERS)):
        assert run_on_db("drop", f"i{number}").returncode == 0


def nested(depth, innermost):
    """AND and OR take turns, so no parentheses are needless. It passes 1 to depth / 2, and `innermost`."""
    levels = (f"n = {level // 2 + 1} OR (" if level % 2 == 0 else "n > 0 AND (" for level in range(depth))
    return "".join(levels) + f"n = {innermost}" + ")" * depth


def check_filters(key):
    evens = range(2, 10_001, 2)
    filters = {
        "deep": (nested(10_000, 9000), [*range(1, 5001), 9000]),
        "other": (nested(10_000, 9001), [*range(1, 5001), 9001]),
        "long": (" OR ".join(f"(n = {n})" for n in evens), evens),
        "shorter": (" OR ".join(f"(n = {n})" for n in evens[-2000:]), evens[-2000:]),
        "pairs": (" AND ".join(f"(n < {n} OR n > {n})" for n in range(1, 100)) + " AND n < 102", [100, 101]),
    }
    batch = "".join(f"CREATE INDEX {name} ON small ({key}) WHERE {where};" for name, (where, _) in filters.items())
    result = run_on_db("build", "-", "--dump", text=batch)
    assert result.returncode == 0 and "scan index long\n" in result.stdout, result
    assert run_on_db("build", "-", text=batch).stdout == "nothing is left to build\n"
    for name, (_, rows) in filters.items():
        assert [int(line.split(",")[0]) for line in run_on_db("read", name).stdout.splitlines()[1:]] == list(rows), name
        assert run_on_db("drop", name).returncode == 0


load(PROGRAM, "db", ["n,s"] + [f"{n},S{n}" for n in range(1, ROW_COUNT)], ["--int", "n"])
check_large_dump(int(sys.argv[1]) if len(sys.argv) > 1 else 128)

assert run_on_db("load", "small", "-", "--int", "n", text="n,s\n" + "".join(f"{n},S\n" for n in range(1, 10_001))).returncode == 0
check_filters("n")
check_filters("n, lower(s)")
too_deep = f"CREATE INDEX i ON t (n) WHERE {nested(1_000_000, 0)};"
assert run_on_db("build", "-", text=too_deep).returncode == 2
assert run_on_db("build", "-", "--dump", text=too_deep).stdout.startswith("skipped i, at line 1\n")
