#!/usr/bin/env python3
"""Builds generated indexes on a table that's unlike the example's, and compares them with SQLite's.

It has enough rows for many blocks, buckets and stretches. Usage: unusual.py [SEED]
"""
import filecmp
import os
import random
import shutil
import sys

from helpers import as_csv, in_sqlite, output_of, run

ROW_COUNT = 200_000
rng = random.Random(int(sys.argv[1]) if len(sys.argv) > 1 else 1)


def sometimes(chance, value, otherwise):
    return value if rng.random() < chance else otherwise


INTS = {
    "skewed": lambda row: sometimes(0.9, 5, sometimes(0.2, None, rng.randrange(3000))),
    "outliers": lambda row: sometimes(0.001, rng.choice([-(2**62), 2**62]), rng.randrange(-99, 99)),
    "wide": lambda row: rng.randrange(-(2**63), 2**63),
    "falling": lambda row: -row // 7,
    "extreme": lambda row: rng.choice([-(2**63), 2**63 - 1, 0, None]),
    "few": lambda row: rng.randrange(20),
}
TEXTS = {
    "rare": lambda row: sometimes(0.02, rng.choice(["", "é", "it's", "A b"]), None),
    "stamp": lambda row: sometimes(0.0005, None, f"2026-{row // 20_000:02}T{row * 31 % 20_000:05}Z"),
    "long": lambda row: sometimes(0.0001, "z" * 2000, f"{rng.randrange(50)}"),
    "word": lambda row: f"{'wW'[row % 2]}{int(rng.paretovariate(0.3)) % 100_000}",
}
COLUMNS = INTS | TEXTS
SPELLED_OUT = {"": " NULLS LAST", " DESC": " DESC NULLS FIRST"}  # SQLite's defaults are the opposite.
MOVED = [" NULLS FIRST", " DESC NULLS LAST"]
ROWS = [[make(row) for make in COLUMNS.values()] for row in range(ROW_COUNT)]


def random_condition():
    position = rng.randrange(len(COLUMNS))
    column, value = list(COLUMNS)[position], rng.choice(ROWS)[position]
    if value is None:
        return f"{column} IS {rng.choice(['', 'NOT'])} NULL"
    literal = value if column in INTS else "'" + value.replace("'", "''") + "'"
    return f"{column} {rng.choice(['=', '<>', '<', '>='])} {literal}"


def random_filter(depth):
    if depth == 0:
        return random_condition()
    terms = [random_filter(rng.randrange(depth)) for _ in range(rng.randrange(2, 4))]
    return "(" + "".join(term + rng.choice([" OR ", " OR ", " AND "]) for term in terms[1:]) + terms[0] + ")"


def direction():
    return " DESC" * (rng.random() < 0.3)


def family_with_or():
    """Yields an index with an OR and all the columns that it tests, and then some that it can feed."""
    lowered = [(f"lower({rng.choice(list(TEXTS))})", direction())] * rng.randrange(2)
    key = lowered + [(rng.choice(list(COLUMNS)), direction())]
    p, q = random_filter(2), random_filter(1)
    yield key, [column for column in COLUMNS if f"{column} " in p + q and column != key[-1][0]], f"{p} OR {q}"
    yield key[:1], [], p
    yield key[::-1], [], f"{q} OR {p}"


def random_family():
    """Yields a wide index, and then some that it can feed."""
    columns = [(column, direction()) for column in rng.sample(list(COLUMNS), 3)]
    yield columns[:2], [columns[2][0]], None
    yield [columns[0], columns[2]], [], None
    yield columns[: rng.randrange(1, 3)], [], sometimes(0.6, random_condition(), None)


def family_with_moved_nulls(column):
    """Yields an index whose nulls are moved, and then some that it can feed, with theirs anywhere."""
    first, other = (column, rng.choice(MOVED)), rng.choice(["skewed", "rare"] if column == "stamp" else ["stamp"])
    yield [first, (other, rng.choice(MOVED))], ["few"], None
    yield [first, ("few", "")], [], f"{column} IS NULL OR {other} IS NULL"
    yield [(other, rng.choice(MOVED)), (column, direction())], [], f"{column} IS NOT NULL"


def statement(number, key, included, condition):
    parts = ", ".join(column + order for column, order in key)
    text = f"CREATE INDEX i{number} ON t ({parts})"
    text += f" INCLUDE ({', '.join(included)})" if included else ""
    return text + (f" WHERE {condition};" if condition else ";")


def query(key, included, condition):
    shown = ", ".join([column for column, _ in key] + ["rowid"] + included)
    order = ", ".join(column + SPELLED_OUT.get(order, order) for column, order in key)
    return f"SELECT {shown} FROM t WHERE {condition or 1} ORDER BY {order}, rowid"


lines = [as_csv(row) for row in ROWS]
with open("t.csv", "w") as file:
    file.write("\n".join([",".join(COLUMNS)] + lines) + "\n")
output_of("unusual", "load", "t", "t.csv", "--int", ",".join(INTS))
assert output_of("unusual", "read", "t").splitlines()[1:] == [f"{i + 1},{line}" for i, line in enumerate(lines)]

reference = in_sqlite("t", COLUMNS, ROWS)

indexes = [index for _ in range(8) for index in random_family()]
indexes += [index for _ in range(4) for index in family_with_or()]
indexes += [index for column in ["skewed", "extreme", "rare", "stamp"] for index in family_with_moved_nulls(column)]
batch = "\n".join(statement(number, *index) for number, index in enumerate(indexes))
output_of("unusual", "build", "-", text=batch)
for number, index in enumerate(indexes):
    expected = [as_csv(row) for row in reference.execute(query(*index))]
    assert output_of("unusual", "read", f"i{number}").splitlines()[1:] == expected, statement(number, *index)

    # A key is found in whichever block it's in, even if it's null.
    if index[0][0][1] in MOVED and expected:
        for line in [expected[0], rng.choice(expected), expected[-1]]:
            value = line.split(",")[0]
            found = output_of("unusual", "read", f"i{number}", f"--key={value}").splitlines()[1:]
            assert found == [each for each in expected if each.startswith(value + ",")], (number, value)

# Each set of options, and what a build says when it has been held to them.
for options, sign in [
    (["--direct"], "in 48 scans"),
    (["--memory", "1M"], "of temporary space"),
    (["--memory", "1M", "--temp-limit", "500K"], "scanning again"),
]:
    os.mkdir("other")
    shutil.copy("unusual/t.table", "other")
    assert sign in output_of("other", "build", "-", *options, text=batch), options
    for name in os.listdir("unusual"):
        assert filecmp.cmp(f"unusual/{name}", f"other/{name}", shallow=False), (name, options)
    shutil.rmtree("other")

# These files have every kind of block, and many of each.
names = [line.split()[0] for line in output_of("unusual", "list").splitlines()[1:]]
assert output_of("unusual", "verify").splitlines() == [f"ok {name}" for name in names]
shutil.copytree("unusual", "sound")
for _ in range(20):
    for name in os.listdir("sound"):
        with open(f"sound/{name}", "rb") as sound, open(f"unusual/{name}", "wb") as damaged:
            contents = bytearray(sound.read())
            contents[rng.randrange(len(contents))] ^= 1 << rng.randrange(8)
            damaged.write(contents)
    result = run("unusual", "verify")
    assert result.returncode == 3 and result.stdout.splitlines() == [f"damaged {name}" for name in names]
