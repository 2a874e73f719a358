#!/usr/bin/env python3
"""Compares guests' lost time with the best possible, on days of several trips where that's none."""
import sys

sys.dont_write_bytecode = True
import days
from program import plan

lost, guests = 0, 0
for trips in [2, 3, 4]:
    for seed in range(6):
        label = f"punctual day {seed} of {trips} trips"
        day, known_driving = days.punctual_day(seed, trips)
        outcome = plan(label, day, effort=1)

        # By NOTES.md, a guest may lose a minute only to save four minutes of driving.
        assert 4 * outcome.lost() + outcome.driving <= known_driving, f"{label}: {outcome.lost()} min lost, {outcome.driving} driven"
        lost, guests = lost + outcome.lost(), guests + len(outcome.delays)

# The known plans drive more than they need to, so that limit alone would allow long waits.
assert lost <= guests / 10, f"{guests} guests lost {lost} minutes"
