#!/usr/bin/env python3
"""Compares what transfers lose, from their own `earliest` on, with the best plan or a known one."""
import sys
from itertools import combinations

sys.dont_write_bytecode = True
import days
from program import plan, plan_as_well_as_known
from replay import minutes


def price(lost, driving):
    """By NOTES.md, in tenths of a minute of driving. The van and its driver each add a tenth."""
    return 40 * lost + 12 * driving


def least_price(day, groups, van_free):
    """Tries every way to fetch these groups from the airport, one vanload after another."""
    road, stop, seats = day["roads"][0]["minutes"], day["stop_minutes"]["people"], day["vehicles"][0]["seats"]
    prices = []
    for size in range(1, seats):
        for load in combinations(groups, size):
            ready = [minutes(group["earliest"]) for group in load if "earliest" in group for _ in group["names"]]
            pickup = max(ready + [van_free + road])
            rest = least_price(day, [group for group in groups if group not in load], pickup + 2 * stop + road)
            prices.append(price(sum(pickup - time for time in ready), 2 * road) + rest)
    return min(prices, default=0)


for make in [days.airport_day, days.airport_groups_day]:
    for seed in range(100):
        label, day = f"{make.__name__} {seed}", make(seed)
        outcome, best = plan(label, day, effort=10), least_price(day, day["guests"], minutes(day["starts"]))
        assert price(outcome.lost(), outcome.driving) == best, f"{label}: {outcome.delays} and {outcome.driving} min of driving don't cost {best}"

# No guest need lose a minute on these.
for trips in [2, 3]:
    for seed in range(4):
        label = f"punctual day {seed} of {trips} trips with transfers"
        plan_as_well_as_known(label, *days.punctual_day(seed, trips, transfers=5))
