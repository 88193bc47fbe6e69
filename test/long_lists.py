#!/usr/bin/env python3
"""Builds indexes whose conditions list very many values, each of which should take about a second."""
import os
import random
import subprocess

ROW_COUNT = 400_000
LISTED_COUNT = 200_000
MAX_SECONDS = 20
rng = random.Random(1)


def run(*arguments, text=None):
    command = [os.environ["PROGRAM"], "lists", *arguments]
    done = subprocess.run(command, input=text, check=True, stdout=subprocess.PIPE, text=True, timeout=MAX_SECONDS)
    return done.stdout


run("load", "t", "-", "--int", "n", text="n\n" + "".join(f"{row}\n" for row in range(ROW_COUNT)))
rows = rng.sample(range(ROW_COUNT), LISTED_COUNT)
run("build", "-", text=f"CREATE INDEX i ON t (n) WHERE n IN ({', '.join(map(str, rows))})")
assert run("read", "i").splitlines()[1:] == [f"{row},{row + 1}" for row in sorted(rows)]
