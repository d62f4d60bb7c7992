#!/usr/bin/env python3
# Runs the first example in README.md, and compares what it prints with what's shown there.
import pathlib, re, textwrap
from tool import fossil

readme = (pathlib.Path(__file__).parent.parent / "README.md").read_text(encoding="utf-8")
commands, shown = re.search(r"((?: {4}.*\n)+)\nIt prints:\n\n((?: {4}.*\n|\n)+)\n", readme).groups()
printed = "".join(fossil(*command.split()[1:]) for command in commands.splitlines())
assert printed == textwrap.dedent(shown), printed
