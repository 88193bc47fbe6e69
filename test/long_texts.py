#!/usr/bin/env python3
"""Checks that long texts keep to README.md's allowance of memory.

Usage: PROGRAM=... long_texts.py [MEGABYTES], in an empty folder. Each table has that much CSV.
"""
import os
import shutil
import sys

from measuring import allowed_mb, command_mb, load, rng

PROGRAM = os.environ["PROGRAM"]
TABLE_BYTES = (int(sys.argv[1]) if len(sys.argv) > 1 else 100) * 1_000_000


def random_hex(size):
    return rng.randbytes(size // 2).hex()


def check(size, memory_mb):
    rows = [f"{row},{random_hex(size)}" for row in range(TABLE_BYTES // size)]
    load(PROGRAM, "db", ["id,body"] + rows, ["--int", "id"])
    for command in [["build", "-", "--memory", f"{memory_mb}M"], ["verify"], ["read", "i", "--key", "5"]]:
        peak = command_mb([PROGRAM, "db", *command], "CREATE INDEX i ON t (id DESC) INCLUDE (body)")
        assert peak <= allowed_mb(memory_mb), f"{command} took {peak} MB, with bodies of {size} bytes"
    shutil.rmtree("db")


check(20_000, 16)
check(2_000, 1)
