#!/usr/bin/env python3
"""Guards the very plans that some days get, by digests of what's printed. That shows two things:

- A time of 0, or a `round_pickups` of 1, is the same as leaving it out. Both spellings of a day have to
  match one digest.
- No change to the search gives these days other plans unnoticed, even ones that are as good. The other
  scripts would pass those. Dropping the condition of `counts_every_guest` in src/repair/prices.stet, or of
  `may_start_afresh` in src/search.stet, is such a change.

A digest doesn't say that a plan is right or good. Replace one only when its days are meant to get other plans.

The digests don't cover a guest who is driven between two trips, a transfer with their own `earliest`, or the
summary's line on guests with no trip or drive. The replay checks that line.
"""
import hashlib
import re
import sys
from itertools import count, islice

sys.dont_write_bytecode = True
import days
from program import run


def with_zeros(day):
    trips = [trip | {"rigging": 0, "briefing": 0, "derigging": 0} for trip in day["trips"]]
    return day | {"trips": trips, "stop_minutes": {"people": 0, "raft": 0, "trailer": 0}}


def has_ride_between_trips(day):
    trips = sorted(day["trips"], key=lambda trip: trip["launches"])
    guests_trips = [[trip for trip in trips if name in trip["people"]] for group in day["guests"] for name in group["names"]]
    return any(first["to"] != second["from"] for own in guests_trips for first, second in zip(own, own[1:]))


def first_days(how_many, make):
    return list(islice((day for day in map(make, count()) if not has_ride_between_trips(day)), how_many))


def with_hours_but_no_wait(seed):
    """The transfers have no `earliest` of their own. Those who have one are on a trip, or stay put."""
    day = days.with_transfers(days.ordinary_day(seed, 2), seed, 3)
    day["guests"].append({"names": ["Idle"], "start": "Base"})
    for group in day["guests"]:
        if not group.pop("earliest", None):
            group["earliest"] = "06:30"
    return day


def digest_of(outputs):
    return hashlib.sha256(re.sub("On no trip or drive: .*\n", "", "".join(outputs)).encode()).hexdigest()[:16]


# Nothing takes time on these but driving and the river. The digests are of the summary and "The day".
for make, how_many, digest in [
    (days.planted_day, 20, "39915858c502c8f0"),
    (days.ordinary_day, 4, "920250f59de03791"),
    (days.afloat_day, 4, "eba19b50b44a582b"),
]:
    for spelled in [dict, with_zeros]:
        plans = [run(spelled(day), effort=1).stdout.split("== Staff ==")[0] for day in first_days(how_many, lambda seed: make(seed, 3))]
        assert digest_of(plans) == digest, f"{make.__name__} has other plans"

# These are of all the output, the messages and the exit code.
for kind, chosen, digest in [
    ("odd", first_days(12, days.odd_day), "ccc6142959f190b2"),
    ("timed planted", first_days(12, lambda seed: days.timed_planted_day(seed, 2)), "c5c3c96909d79abb"),
    ("timed ordinary", [days.with_allowances(days.ordinary_day(seed, 2), seed) for seed in range(4)], "8e9c01dd1662e769"),
    ("own hours", [with_hours_but_no_wait(seed) for seed in range(4)], "3cc5a711dce2de12"),
]:
    for field in [{}, {"round_pickups": 1}]:
        results = [run(day | field, effort=1) for day in chosen]
        outputs = [f"{each.returncode}{each.stdout}{each.stderr}" for each in results]
        assert digest_of(outputs) == digest, f"{kind} days with {field} have other output"
