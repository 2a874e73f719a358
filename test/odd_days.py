#!/usr/bin/env python3
"""Nothing says which of these days have a plan. Each has to get a valid one, or a plain refusal."""
import random
import sys

sys.dont_write_bytecode = True
import days
import replay
from program import run


def count_planned(label, odd_days):
    planned = 0
    for seed, day in enumerate(odd_days):
        result = run(day, effort=1)
        if result.returncode == 0:
            replay.check(day, result.stdout)
            planned += 1
        else:
            assert (result.returncode, result.stdout) == (1, ""), f"{label} {seed}: {result.stderr}"
    return planned


def odd_timed_day(seed):
    """One kind of stop takes no time, a long time or the whole day."""
    rng = random.Random(seed)
    day = days.with_allowances(days.odd_day(seed), seed) | {"starts": "00:00", "ends": "24:00"}
    day["stop_minutes"][rng.choice(["people", "raft", "trailer"])] = rng.choice([0, 90, 1440])
    return day


planned = count_planned("odd day", map(days.odd_day, range(80)))
assert 50 <= planned < 80, planned
planned = count_planned("odd timed day", map(odd_timed_day, range(80)))
assert 25 <= planned < 80, planned
