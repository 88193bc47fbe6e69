#!/usr/bin/env python3
"""Builds the example's forty indexes on real files, and compares them with SQLite's answers."""
import csv
import filecmp
import itertools
import os
import pathlib
import re
import shutil
import signal
import subprocess
import sys
import time

from helpers import PROGRAM, in_sqlite, output_of

EXAMPLES = pathlib.Path(__file__).resolve().parent.parent / "examples"
sys.path.insert(0, str(EXAMPLES))
import make_orders

BATCH = EXAMPLES / "forty.sql"
ROW_COUNT = 100_000
STATEMENT = re.compile(
    r"INDEX (\w+) ON orders \((.*?)\)(?: INCLUDE \((.*?)\))?(?:\s+WHERE (.*?))?(?: PRIORITY \d+)?;"
)
INDEXES = STATEMENT.findall(BATCH.read_text())


def copy_of_table(folder):
    os.mkdir(folder)
    shutil.copy("direct/orders.table", folder)
    return folder


def check_same_as_direct(folder, names):
    for name in names:
        assert filecmp.cmp(f"direct/{name}.index", f"{folder}/{name}.index", shallow=False), name


def check_complete(folder):
    assert sorted(os.listdir(folder)) == sorted(os.listdir("direct"))
    check_same_as_direct(folder, [name for name, *_ in INDEXES])


def check_direct_build_against_sqlite():
    with open("orders.csv") as file:
        header, *rows = csv.reader(file)
    ints = make_orders.INT_COLUMNS.split(",")
    columns = [f"{name} {'INT' if name in ints else 'TEXT'}" for name in header]
    reference = in_sqlite("orders", columns, ([cell or None for cell in row] for row in rows))

    # SQLite puts nulls first, but no key here has one.
    for name, key, included, condition in INDEXES:
        shown = ", ".join(filter(None, [key.replace(" DESC", ""), "rowid", included]))
        query = f"SELECT {shown} FROM orders WHERE {condition or 1} ORDER BY {key}, rowid"
        expected = [",".join(map(str, row)) for row in reference.execute(query)]
        assert expected and output_of("direct", "read", name).splitlines()[1:] == expected, name


def spilled_bytes(folder):
    try:
        files = os.scandir(f"{folder}/reindex.scratch")
        return sum(file.stat().st_size for file in files if not file.name.endswith(".draft"))
    except FileNotFoundError:
        return 0


def check_temp_limit(limit):
    folder = copy_of_table(f"limit{limit}")
    options = ["--memory", "2M", "--temp-limit", f"{limit}B"]
    with subprocess.Popen([PROGRAM, folder, "build", BATCH, *options], stdout=subprocess.DEVNULL) as build:
        # The build is stopped for each look, so that the sizes are all from one moment.
        while build.poll() is None:
            os.kill(build.pid, signal.SIGSTOP)
            os.waitid(os.P_PID, build.pid, os.WSTOPPED | os.WEXITED | os.WNOWAIT)
            spilled = spilled_bytes(folder)
            os.kill(build.pid, signal.SIGCONT)
            assert spilled <= limit
            time.sleep(0.01)
    assert build.returncode == 0
    check_complete(folder)


def finished_drafts(folder):
    drafts = pathlib.Path(folder).glob("reindex.scratch/*.draft")
    return {draft.stem for draft in drafts if filecmp.cmp(draft, f"direct/{draft.stem}.index", shallow=False)}


def check_kills():
    folder = copy_of_table("killed")
    command = [PROGRAM, folder, "build", BATCH, "--memory", "2M"]
    published, kept = [], set()
    for _ in range(4):
        with subprocess.Popen(command, stdout=subprocess.PIPE, text=True) as build:
            names = (line.split()[1].rstrip(":") for line in build.stdout if "published" in line)
            published += itertools.islice(names, 5)
            build.kill()
        check_same_as_direct(folder, published)
        assert all(name in finished_drafts(folder) or os.path.exists(f"{folder}/{name}.index") for name in kept)
        kept = finished_drafts(folder)
    assert len(published) == len(set(published))
    output = output_of(*command[1:])
    assert all(f"published {name}:" in output and f"for {name}:" not in output for name in kept), output
    check_complete(folder)


assert len(INDEXES) == 40
with open("orders.csv", "w") as file:
    file.writelines(make_orders.lines(ROW_COUNT))
output_of("direct", "load", "orders", "orders.csv", "--int", make_orders.INT_COLUMNS)
output_of("direct", "build", BATCH, "--direct")
check_direct_build_against_sqlite()

output = output_of(copy_of_table("together"), "build", BATCH)
assert output.count("scan table") == 3, output  # one for each priority
check_complete("together")

for limit in [0, 1_000_000, 6_000_000]:
    check_temp_limit(limit)
check_kills()
