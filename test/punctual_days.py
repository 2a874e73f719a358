#!/usr/bin/env python3
"""Compares guests' lost time with the best possible, on days of several trips where that's none."""
import sys

sys.dont_write_bytecode = True
import days
from program import expect_average_loss, plan_as_well_as_known

punctual = [
    plan_as_well_as_known(f"punctual day {seed} of {trips} trips", *days.punctual_day(seed, trips))
    for trips in [2, 3, 4] for seed in range(6)
]
expect_average_loss(punctual, at_most=0.1)
