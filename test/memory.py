#!/usr/bin/env python3
"""Checks that builds keep to README.md's allowance of memory. slow/memory.py tries many more."""
from helpers import PROGRAM, run
from measuring import allowed_mb, load, peak_mb, sharing_case, url


def check(folder, batch, memory_kb):
    peak = peak_mb(PROGRAM, folder, batch, ["--memory", f"{memory_kb}K"])
    assert peak <= allowed_mb(memory_kb / 1024), f"{folder} took {peak} MB with --memory {memory_kb}K"


def check_small_budgets():
    """Whatever budget is accepted is kept to, by a plain index that has to merge many runs."""
    load(PROGRAM, "urls", ["s"] + [url() for _ in range(2_000_000)])
    batch = "CREATE INDEX i ON t (s)"
    accepted = [
        memory_kb
        for memory_kb in [4096, 1024, 1023, 256, 64, 10, 1, 0]
        if run("urls", "plan", "-", "--memory", f"{memory_kb}K", text=batch).returncode == 0
    ]
    assert accepted
    for memory_kb in accepted:
        check("urls", batch, memory_kb)


def check_shared_scans():
    """The cores hold a whole group for each index of a scan, so only so many can share it."""
    lines, load_options, batch = sharing_case(17)
    load(PROGRAM, "groups", lines, load_options)
    for memory_mb in [1, 16, 64]:
        check("groups", batch, memory_mb * 1024)


check_small_budgets()
check_shared_scans()
