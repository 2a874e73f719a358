#!/usr/bin/env python3
"""A day without allowances has to get the plan that it got before there were any.

The digests are of the summary and "The day", as the last build without allowances printed them.

Likewise, a day that doesn't round its pickups has to get all that the last build without rounding printed.

Neither build named the guests on no trip or drive, so that line is left to the replay. They also
judged a guest's rides between trips in another way, so no day here has such a ride.
"""
import hashlib
import re
import sys
from itertools import count, islice

sys.dont_write_bytecode = True
import days
from program import run


def with_zeros(day):
    trips = [trip | {"rigging": 0, "briefing": 0, "derigging": 0} for trip in day["trips"]]
    return day | {"trips": trips, "stop_minutes": {"people": 0, "raft": 0, "trailer": 0}}


def has_ride_between_trips(day):
    trips = sorted(day["trips"], key=lambda trip: trip["launches"])
    guests_trips = [[trip for trip in trips if name in trip["people"]] for group in day["guests"] for name in group["names"]]
    return any(first["to"] != second["from"] for own in guests_trips for first, second in zip(own, own[1:]))


def first_days(how_many, make):
    return list(islice((day for day in map(make, count()) if not has_ride_between_trips(day)), how_many))


def with_hours_but_no_wait(seed):
    """The transfers have no `earliest` of their own. Those who have one are on a trip, or stay put."""
    day = days.with_transfers(days.ordinary_day(seed, 2), seed, 3)
    day["guests"].append({"names": ["Idle"], "start": "Base"})
    for group in day["guests"]:
        if not group.pop("earliest", None):
            group["earliest"] = "06:30"
    return day


def digest_of(outputs):
    return hashlib.sha256(re.sub("On no trip or drive: .*\n", "", "".join(outputs)).encode()).hexdigest()[:16]


for make, how_many, digest in [
    (days.planted_day, 20, "39915858c502c8f0"),
    (days.ordinary_day, 4, "920250f59de03791"),
    (days.afloat_day, 4, "eba19b50b44a582b"),
]:
    for spelled in [dict, with_zeros]:
        plans = [run(spelled(day), effort=1).stdout.split("== Staff ==")[0] for day in first_days(how_many, lambda seed: make(seed, 3))]
        assert digest_of(plans) == digest, f"{make.__name__} has other plans"

for kind, chosen, digest in [
    ("odd", first_days(12, days.odd_day), "ccc6142959f190b2"),
    ("timed planted", first_days(12, lambda seed: days.timed_planted_day(seed, 2)), "c5c3c96909d79abb"),
    ("timed ordinary", [days.with_allowances(days.ordinary_day(seed, 2), seed) for seed in range(4)], "8e9c01dd1662e769"),
    ("own hours", [with_hours_but_no_wait(seed) for seed in range(4)], "3cc5a711dce2de12"),
]:
    for field in [{}, {"round_pickups": 1}]:
        results = [run(day | field, effort=1) for day in chosen]
        outputs = [f"{each.returncode}{each.stdout}{each.stderr}" for each in results]
        assert digest_of(outputs) == digest, f"{kind} days with {field} have other output"
