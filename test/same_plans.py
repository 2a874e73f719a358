#!/usr/bin/env python3
"""A day without allowances has to get the plan that it got before there were any.

The digests are of the summary and "The day", as the last build without allowances printed them.
"""
import hashlib
import sys

sys.dont_write_bytecode = True
import days
from program import run


def with_zeros(day):
    trips = [trip | {"rigging": 0, "briefing": 0, "derigging": 0} for trip in day["trips"]]
    return day | {"trips": trips, "stop_minutes": {"people": 0, "raft": 0, "trailer": 0}}


for make, count, digest in [
    (days.planted_day, 20, "5b6d362e0b37f303"),
    (days.ordinary_day, 4, "920250f59de03791"),
    (days.afloat_day, 4, "eba19b50b44a582b"),
]:
    for spelled in [dict, with_zeros]:
        plans = [run(spelled(make(seed, 3)), effort=1).stdout.split("== Staff ==")[0] for seed in range(count)]
        assert hashlib.sha256("".join(plans).encode()).hexdigest().startswith(digest), f"{make.__name__} has other plans"
