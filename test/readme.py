#!/usr/bin/env python3
"""Plays README.md's example against the built server, which has to reply just as it's shown."""
import pathlib
import re
import sys

sys.dont_write_bytecode = True
from support.bench import Connection, running_server

README = (pathlib.Path(__file__).parent.parent / "README.md").read_text(encoding="utf-8")
PEOPLE = re.findall(r'echo "(\w+) (\d) \1-(\w+)" >', README)
EXAMPLE = README.split("\n## An example\n")[1].split("\n## ")[0]

# One or more lines that a person types, and then the lines of the reply.
EXCHANGES = re.findall(r"^((?: {4}(\w+)> .*\n)+)((?: {11}.*\n)+)", EXAMPLE, re.MULTILINE)


def without_margin(shown):
    return [line[11:] for line in shown.splitlines()]


def without_times(lines):
    return [re.sub(r" at [-\d]+T[:.\d]+Z", " at TIME", line) for line in lines]


assert sum((typed + reply).count("\n") for typed, _, reply in EXCHANGES) == EXAMPLE.count("\n    ")
with running_server({name: role for name, role, _ in PEOPLE}, secret=PEOPLE[0][2]):
    connections = {name: Connection() for name, _, _ in PEOPLE}
    for typed, name, shown in EXCHANGES:
        reply = connections[name].ask("\n".join(without_margin(typed)))
        assert without_times(reply) == without_times(without_margin(shown)), (typed, reply)

assert reply[-1] == "OK 1 of 2 verified"
