#!/usr/bin/env python3
"""Plans days whose stops, rigging and briefings take time, and replays each plan as it's printed.

As in replay_plans.py, the limits are a little above the worst that the search did with six seeds.
"""
import sys

sys.dont_write_bytecode = True
import days
from program import expect_at_most, expect_average_loss, plan, plan_as_well_as_known

# Each of these has a plan, which may have no minute to spare.
planted = [
    plan(f"timed planted day {seed} of size {size}", days.timed_planted_day(seed, size), effort=3)
    for size, count in [(2, 40), (3, 20), (5, 2)] for seed in range(count)
]
expect_at_most("timed planted days", planted, lost_or_on_break=9200, driving=6200)

busy = [
    plan(f"timed ordinary day {seed} of {trips} trips", days.with_allowances(days.ordinary_day(seed, trips), seed), effort=1)
    for trips, count in [(2, 10), (3, 10), (8, 1)] for seed in range(count)
]
expect_at_most("timed ordinary days", busy, lost_or_on_break=13500, driving=22000)

# No guest need lose a minute on these, so long as the guides and rafts go ahead.
punctual = [
    plan_as_well_as_known(f"timed punctual day {seed} of {trips} trips", *days.timed_punctual_day(seed, trips))
    for trips in [2, 3, 4] for seed in range(6)
]

# It's fair to trade some of the known plans' driving for a short stop.
expect_average_loss(punctual, at_most=0.75)
