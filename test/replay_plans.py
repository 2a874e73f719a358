#!/usr/bin/env python3
"""Plans many days with the built program, $PROGRAM, and replays each plan as it's printed."""
import json
import pathlib
import sys

sys.dont_write_bytecode = True
import days
from program import plan

for path in sorted((pathlib.Path(__file__).parent.parent / "examples").glob("*.json")):
    delays = plan(path.name, json.loads(path.read_text()), effort=2)
    assert max(delay.waiting for delay in delays.values()) <= 15, f"{path.name}: {delays}"

for size, count in [(2, 40), (3, 20), (5, 4)]:
    for seed in range(count):
        plan(f"planted day {seed} of size {size}", days.planted_day(seed, size), effort=1)

for trips in [2, 4, 8]:
    plan(f"an ordinary day of {trips} trips", days.ordinary_day(0, trips), effort=1)

for trips in [2, 3, 6]:
    plan(f"{trips} trips with every driver afloat", days.afloat_day(0, trips), effort=3)
