#!/usr/bin/env python3
"""Plans days whose stops, rigging and briefings take time, and replays each plan as it's printed.

As in replay_plans.py, the limits are a little above the worst that the search did with six seeds.
"""
import sys

sys.dont_write_bytecode = True
import days
from program import expect_at_most, plan

# Each of these has a plan, which may have no minute to spare.
planted = [
    plan(f"timed planted day {seed} of size {size}", days.timed_planted_day(seed, size), effort=3)
    for size, count in [(2, 40), (3, 20), (5, 2)] for seed in range(count)
]
expect_at_most("timed planted days", planted, lost=9200, driving=6200)

busy = [
    plan(f"timed ordinary day {seed} of {trips} trips", days.with_allowances(days.ordinary_day(seed, trips), seed), effort=1)
    for trips, count in [(2, 10), (3, 10), (8, 1)] for seed in range(count)
]
expect_at_most("timed ordinary days", busy, lost=13500, driving=22000)

# No guest need lose a minute on these, so long as the guides and rafts go ahead.
lost, guests = 0, 0
for trips in [2, 3, 4]:
    for seed in range(6):
        label = f"timed punctual day {seed} of {trips} trips"
        day, known_driving = days.timed_punctual_day(seed, trips)
        outcome = plan(label, day, effort=1)
        assert 4 * outcome.lost() + outcome.driving <= known_driving, f"{label}: {outcome.lost()} min lost, {outcome.driving} driven"
        lost, guests = lost + outcome.lost(), guests + len(outcome.delays)

# The known plans drive more than they need to, and it's fair to trade some of that for a short stop.
assert lost <= 0.75 * guests, f"{guests} guests lost {lost} minutes"
