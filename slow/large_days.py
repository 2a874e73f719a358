#!/usr/bin/env python3
"""Plans and replays days far busier than one outfitter's, with the built program in $PROGRAM."""
import pathlib
import sys

sys.dont_write_bytecode = True
sys.path.insert(0, str(pathlib.Path(__file__).parent.parent / "test"))
import days
from program import plan

for trips in [12, 20]:
    timed = days.with_allowances(days.ordinary_day(0, trips), 0)
    for kind, each in [("ordinary", days.ordinary_day(0, trips)), ("timed", timed), ("rounded", timed | {"round_pickups": 15})]:
        delays = plan(f"the {kind} day of {trips} trips", each, effort=1).delays
        print(f"{trips} {kind} trips, {len(delays)} guests, longest wait {max(delay.waiting for delay in delays.values())} min")
