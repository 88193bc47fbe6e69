#!/usr/bin/env python3
"""Runs the commands of README.md's example, and checks that they print what it shows."""
import os
import pathlib
import re
import shlex

from helpers import output_of

PROJECT = pathlib.Path(__file__).resolve().parent.parent
COMMAND = re.compile(r"^    \$ reindex (.*)\n((?:    [^$].*\n)*)", re.MULTILINE)

os.symlink(PROJECT / "examples", "examples")
commands = COMMAND.findall((PROJECT / "README.md").read_text(encoding="utf-8"))
assert commands
for arguments, shown in commands:
    output = output_of(*shlex.split(arguments))
    assert output.splitlines() == [line.removeprefix("    ") for line in shown.splitlines()], (arguments, output)
