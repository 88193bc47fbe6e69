#!/usr/bin/env python3
"""Checks that builds keep to README.md's allowance of memory. slow/memory.py tries many more."""
import os
import subprocess

from measuring import allowed_mb, load, peak_mb, url

PROGRAM = os.environ["PROGRAM"]


def check(folder, batch, memory_kb):
    peak = peak_mb(PROGRAM, folder, batch, ["--memory", f"{memory_kb}K"])
    assert peak <= allowed_mb(memory_kb / 1024), f"{folder} took {peak} MB with --memory {memory_kb}K"


def check_small_budgets():
    """Whatever budget is accepted is kept to, by a plain index that has to merge many runs."""
    load(PROGRAM, "urls", ["s"] + [url() for _ in range(2_000_000)])
    batch = "CREATE INDEX i ON t (s)"
    accepted = [
        memory_kb
        for memory_kb in [4096, 1024, 1023, 256, 64, 10, 1, 0]
        if subprocess.run(
            [PROGRAM, "urls", "plan", "-", "--memory", f"{memory_kb}K"], input=batch, capture_output=True, text=True
        ).returncode == 0
    ]
    assert accepted
    for memory_kb in accepted:
        check("urls", batch, memory_kb)


check_small_budgets()
