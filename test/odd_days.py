#!/usr/bin/env python3
"""Nothing says which of these days have a plan. Each has to get a valid one, or a plain refusal."""
import sys

sys.dont_write_bytecode = True
import days
import replay
from program import run

planned = 0
for seed in range(80):
    day = days.odd_day(seed)
    result = run(day, effort=1)
    if result.returncode == 0:
        replay.check(day, result.stdout)
        planned += 1
    else:
        assert (result.returncode, result.stdout) == (1, ""), f"odd day {seed}: {result.stderr}"
assert 50 <= planned < 80, planned
