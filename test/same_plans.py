#!/usr/bin/env python3
"""A day without allowances has to get the plan that it got before there were any.

The digests are of the summary and "The day", as the last build without allowances printed them.

Likewise, a day that doesn't round its pickups has to get all that the last build without rounding printed.

Neither build named the guests on no trip or drive, so that line is left to the replay.
"""
import hashlib
import re
import sys

sys.dont_write_bytecode = True
import days
from program import run


def with_zeros(day):
    trips = [trip | {"rigging": 0, "briefing": 0, "derigging": 0} for trip in day["trips"]]
    return day | {"trips": trips, "stop_minutes": {"people": 0, "raft": 0, "trailer": 0}}


def digest_of(outputs):
    return hashlib.sha256(re.sub("On no trip or drive: .*\n", "", "".join(outputs)).encode()).hexdigest()[:16]


for make, count, digest in [
    (days.planted_day, 20, "5b6d362e0b37f303"),
    (days.ordinary_day, 4, "920250f59de03791"),
    (days.afloat_day, 4, "eba19b50b44a582b"),
]:
    for spelled in [dict, with_zeros]:
        plans = [run(spelled(make(seed, 3)), effort=1).stdout.split("== Staff ==")[0] for seed in range(count)]
        assert digest_of(plans) == digest, f"{make.__name__} has other plans"

for kind, chosen, digest in [
    ("odd", [days.odd_day(seed) for seed in range(12)], "a32799e63270784a"),
    ("timed planted", [days.timed_planted_day(seed, 2) for seed in range(12)], "11a0b3e52d91abf3"),
    ("timed ordinary", [days.with_allowances(days.ordinary_day(seed, 2), seed) for seed in range(4)], "8e9c01dd1662e769"),
]:
    for field in [{}, {"round_pickups": 1}]:
        results = [run(day | field, effort=1) for day in chosen]
        outputs = [f"{each.returncode}{each.stdout}{each.stderr}" for each in results]
        assert digest_of(outputs) == digest, f"{kind} days with {field} have other output"
