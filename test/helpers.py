"""What the scripts here share: running the built program, and a table in SQLite to compare it with."""
import os
import sqlite3
import subprocess

PROGRAM = os.environ["PROGRAM"]


def run(*arguments, text=None, timeout=None):
    """Runs the program with `text` as its input, and returns how it ended."""
    return subprocess.run([PROGRAM, *arguments], input=text, capture_output=True, text=True, timeout=timeout)


def output_of(*arguments, text=None, timeout=None):
    """Runs a command that has to succeed, and returns what it printed."""
    result = run(*arguments, text=text, timeout=timeout)
    assert result.returncode == 0, f"{arguments} exited with {result.returncode}: {result.stderr}"
    return result.stdout


def in_sqlite(table, columns, rows):
    """Returns a database with one table. A column is a name, and perhaps a type after it."""
    reference = sqlite3.connect(":memory:")
    reference.execute(f"CREATE TABLE {table} ({', '.join(columns)})")
    reference.executemany(f"INSERT INTO {table} VALUES ({', '.join('?' * len(columns))})", rows)
    return reference


def as_csv(row):
    """None is null. No cell may need quotes, but for an empty text."""
    return ",".join("" if cell is None else '""' if cell == "" else str(cell) for cell in row)
