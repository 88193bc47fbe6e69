"""Measures a command's peak memory, for the scripts here and in slow/."""
import itertools
import os
import random
import subprocess
import sys

BASE_MB = 60
rng = random.Random(1)

# README.md's allowance is for four cores.
if hasattr(os, "sched_setaffinity"):
    os.sched_setaffinity(0, sorted(os.sched_getaffinity(0))[:4])

MEASURE = """
import resource, subprocess, sys
done = subprocess.run(sys.argv[1:], stdout=subprocess.DEVNULL, timeout=300)
print(resource.getrusage(resource.RUSAGE_CHILDREN).ru_maxrss)
sys.exit(done.returncode)
"""


def allowed_mb(memory_mb):
    return 2 * memory_mb + BASE_MB


def load(program, folder, lines, options=()):
    subprocess.run([program, folder, "load", "t", "-", *options], input="\n".join(lines) + "\n", check=True, text=True)


def command_mb(command, text=""):
    """A small process starts the command, since a child of this one would count its memory too."""
    measured = [sys.executable, "-c", MEASURE, *command]
    return int(subprocess.run(measured, input=text, check=True, stdout=subprocess.PIPE, text=True).stdout) // 1024


def remove_indexes(folder):
    for name in os.listdir(folder):
        if name.endswith(".index"):
            os.remove(f"{folder}/{name}")


def peak_mb(program, folder, batch, options):
    peak = command_mb([program, folder, "build", "-", *options], batch)
    remove_indexes(folder)
    return peak


def url(size=None):
    size = size or (rng.randrange(190, 200) if rng.random() < 0.001 else rng.randrange(30, 56))
    return f"https://example.com/{rng.randbytes(100).hex()}"[:size]


def sharing_case(group_count):
    """Many indexes sort within the groups of one. An outlier makes those look small to the planner."""
    others = [f"c{i}" for i in range(8)]
    header = ",".join(["g"] + others)
    cells = [",".join(map(str, rng.randbytes(len(others)))) for _ in range(100_000)]
    rows = (f"{rng.randrange(group_count)},{rng.choice(cells)}" for _ in range(4_000_000))
    batch = f"CREATE INDEX wide ON t (g) INCLUDE ({', '.join(others)}) PRIORITY 2;" + "".join(
        f"CREATE INDEX {a}_{b} ON t (g, {a}, {b});" for a, b in itertools.combinations(others, 2)
    )
    lines = itertools.chain([header, f"100000,{cells[0]}"], rows)
    return lines, ["--int", header], batch
