#!/usr/bin/env python3
"""Shows that the replay reads all of a plan: it has to refuse one with any line lost or changed."""
import json
import pathlib
import re
import sys

sys.dont_write_bytecode = True
import replay
from program import run


def damaged(line, names):
    """Yields the lines that could stand in this one's place."""
    yield []
    yield [line, line]
    for match in re.finditer(r"\d+", line):
        yield [f"{line[:match.start()]}{int(match[0]) + 1:0{len(match[0])}}{line[match.end():]}"]
    for match in re.finditer(r"\b(" + "|".join(map(re.escape, names)) + r")\b", line):
        yield [line[:match.start()] + names[names.index(match[0]) - 1] + line[match.end():]]


def is_accepted(day, lines):
    try:
        replay.check(day, "".join(lines))
    except AssertionError:
        return False
    return True


def expect_damage_refused(day, rows):
    output = run(day, effort=2).stdout
    replay.check(day, output)
    for row in rows:
        assert row in output, f"the plan has no {row!r} to damage"

    lines = output.splitlines(keepends=True)
    names = [*replay.everyone(day), *day["landings"], *day["places"], *(trip["name"] for trip in day["trips"])]
    for at, line in enumerate(lines):
        for others in damaged(line, names) if line.strip() else []:
            assert not is_accepted(day, lines[:at] + others + lines[at + 1:]), f"{others} passed for {line!r}"


examples = pathlib.Path(__file__).parent.parent / "examples"

# Zulu and Yara have nothing to do, Ann has hours between two trips, and Dee lands before the only taxi that
# can reach her starts work. It changes drivers on her way. So any plan has every kind of row.
day = json.loads((examples / "shuttle.json").read_text())
day["staff"].append({"name": "Zulu", "start": "Base"})
day["guests"].append({"names": ["Yara"], "start": "Base"})
day["trips"].append({
    "name": "Late run", "from": "Boiling Pot", "to": "Rapid 10", "launches": "15:00", "lands": "16:00",
    "people": ["Ann"], "rafts": ["Red"],
})
day["landings"].append("Rapid 25")
day["places"] += ["Gate", "Camp"]
day["roads"] += [{"from": "Rapid 25", "to": "Gate", "minutes": 10}, {"from": "Gate", "to": "Camp", "minutes": 10}]
day["vehicles"].append({"name": "Taxi", "seats": 2, "start": "Rapid 25", "overnight": "Camp", "earliest": "11:20"})
day["staff"] += [
    {"name": "Tembo", "drives": ["Taxi"], "start": "Rapid 25", "overnight": "Gate", "latest": "11:30"},
    {"name": "Moyo", "drives": ["Taxi"], "start": "Gate", "overnight": "Camp"},
]
day["guests"].append({"names": ["Dee"], "start": "Rapid 10", "overnight": "Camp"})
day["rafts"].append({"names": ["Blue"], "start": "Rapid 10", "overnight": "Rapid 25"})
day["trips"].append({
    "name": "Lower run", "from": "Rapid 10", "to": "Rapid 25", "launches": "10:00", "lands": "11:00",
    "people": ["Dee"], "rafts": ["Blue"],
})

expect_damage_refused(day, ["People: ", "Rafts: ", "Already aboard: ", "pick up ", "unload ", "Leave ", "Wait ", "Break ", "Stays here", "All day", "Behind ", "at most", "On no trip"])

timed_day = json.loads((examples / "rigging.json").read_text())

# Cy is ready before the van can leave.
timed_day["guests"].append({"names": ["Cy"], "start": "Base", "overnight": "Top", "earliest": "05:30"})
expect_damage_refused(timed_day, [*replay.JOBS_BEFORE, *replay.JOBS_AFTER, "Wait ", "Cy\n  05:30-"])
