#!/usr/bin/env python3
"""Plans many days with the built program, $PROGRAM, and replays each plan as it's printed.

Nobody knows the best plans for the made-up days, so each kind has limits on the minutes that its
guests lose and on the minutes of driving. They're a little above the worst that the search did with
six different seeds, so a change that goes over one has made the plans worse.
"""
import json
import pathlib
import sys

sys.dont_write_bytecode = True
import days
from program import expect_at_most, plan

for path in sorted((pathlib.Path(__file__).parent.parent / "examples").glob("*.json")):
    delays = plan(path.name, json.loads(path.read_text()), effort=2).delays
    assert max(delay.waiting + delay.breaks for delay in delays.values()) <= 15, f"{path.name}: {delays}"

planted = [
    plan(f"planted day {seed} of size {size}", days.planted_day(seed, size), effort=1)
    for size, count in [(2, 40), (3, 20), (5, 4)] for seed in range(count)
]
expect_at_most("planted days", planted, lost_or_on_break=3700, driving=5500)

# A plan's quality varies by luck, and many small days even that out.
small_days = [(seed, trips) for trips in [2, 3] for seed in range(1, 11)]

ordinary = [
    plan(f"ordinary day {seed} of {trips} trips", days.ordinary_day(seed, trips), effort=1)
    for seed, trips in [(0, 2), (0, 4), (0, 8)] + small_days
]
expect_at_most("ordinary days", ordinary, lost_or_on_break=2600, driving=19500)

afloat = [
    plan(f"day {seed} of {trips} trips with every driver afloat", days.afloat_day(seed, trips), effort)
    for effort, chosen in [(3, [(0, 2), (0, 3), (0, 6)]), (1, small_days)] for seed, trips in chosen
]
expect_at_most("days with every driver afloat", afloat, lost_or_on_break=8500, driving=21000)
