#!/usr/bin/env python3
"""Shows that the replay reads all of a plan: it has to refuse one with any line lost or changed."""
import json
import pathlib
import re
import sys

sys.dont_write_bytecode = True
import replay
from program import run


def damaged(line, names):
    """Yields the lines that could stand in this one's place."""
    yield []
    yield [line, line]
    for match in re.finditer(r"\d+", line):
        yield [f"{line[:match.start()]}{int(match[0]) + 1:0{len(match[0])}}{line[match.end():]}"]
    for match in re.finditer(r"\b(" + "|".join(map(re.escape, names)) + r")\b", line):
        yield [line[:match.start()] + names[names.index(match[0]) - 1] + line[match.end():]]


def is_accepted(day, lines):
    try:
        replay.check(day, "".join(lines))
    except AssertionError:
        return False
    return True


# Zulu has nothing to do, and Ann has hours between two trips, so any plan has every kind of row.
day = json.loads((pathlib.Path(__file__).parent.parent / "examples/shuttle.json").read_text())
day["staff"].append({"name": "Zulu", "start": "Base"})
day["trips"].append({
    "name": "Late run", "from": "Boiling Pot", "to": "Rapid 10", "launches": "15:00", "lands": "16:00",
    "people": ["Ann"], "rafts": ["Red"],
})

output = run(day, effort=2).stdout
replay.check(day, output)
for row in ["People: ", "Rafts: ", "Leave ", "Wait ", "Stays here", "All day", "Behind ", "at most"]:
    assert row in output, f"the plan has no {row!r} to damage"

lines = output.splitlines(keepends=True)
names = [*replay.everyone(day), *day["landings"], *day["places"], *(trip["name"] for trip in day["trips"])]
for at, line in enumerate(lines):
    for others in damaged(line, names) if line.strip() else []:
        assert not is_accepted(day, lines[:at] + others + lines[at + 1:]), f"{others} passed for {line!r}"
