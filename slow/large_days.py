#!/usr/bin/env python3
"""Plans and replays days far busier than one outfitter's, with the built program in $PROGRAM."""
import pathlib
import sys

sys.dont_write_bytecode = True
sys.path.insert(0, str(pathlib.Path(__file__).parent.parent / "test"))
import days
from program import plan

for trips in [12, 20]:
    delays = plan(f"an ordinary day of {trips} trips", days.ordinary_day(0, trips), effort=1).delays
    print(f"{trips} trips, {len(delays)} guests, longest wait {max(delay.waiting for delay in delays.values())} min")
