#!/usr/bin/env python3
"""Plans days with and without `round_pickups`, and compares the two with a slow model of the rounding.

The model works from the printed pages of the plan without it, and shares nothing with the program.
"""
import sys
from collections import Counter, namedtuple

sys.dont_write_bytecode = True
import days
import replay
from program import run

# A replay.Stint with a `key`, which is a trip's name, or a vehicle and which of its drives this is. So a leg
# has the same key on every page, however its time changes.
KeyedStint = namedtuple("KeyedStint", "key step begins ends")


def stints_of(day, output):
    stints, known = replay.check(day, output).stints, replay.everyone(day)

    def key(name, step):
        if step.activity.startswith(replay.RIVER):
            return step.activity, None
        vehicle = name if known[name][0] == "vehicles" else replay.vehicle_of(step.activity)
        return vehicle, [each.step.leg for each in stints[vehicle]].index(step.leg)

    return {name: [KeyedStint(key(name, each.step), *each) for each in own] for name, own in stints.items()}


def is_drive(key):
    return key[1] is not None


def move_back(day, stints, pickups):
    """Rounds these pickups as README.md says, a minute at a time. Returns how much earlier each leg is,
    or None if that moves a trip or starts someone before their hours."""
    earlier, before = Counter(), None
    while earlier != before:
        before = earlier.copy()
        for key, time in pickups:
            while (time - earlier[key]) % day["round_pickups"]:
                earlier[key] += 1
        for own in stints.values():
            for first, second in zip(own, own[1:]):
                while first.ends - earlier[first.key] > second.begins - earlier[second.key]:
                    earlier[first.key] += 1

    for name, (_, entry) in replay.everyone(day).items():
        earliest = replay.minutes(entry.get("earliest", day["starts"]))
        for each in stints[name]:
            if each.begins - earlier[each.key] < earliest or (earlier[each.key] and not is_drive(each.key)):
                return None
    return earlier


def compare(label, day, minutes, seen):
    rounded_day = day | {"round_pickups": minutes}
    plain, rounded = run(day, effort=1), run(rounded_day, effort=1)
    assert (rounded.returncode, rounded.stderr) == (plain.returncode, plain.stderr), f"{label}: {rounded.stderr}"
    if plain.returncode != 0:
        assert (rounded.returncode, rounded.stdout) == (1, ""), f"{label}: {rounded.stderr}"
        return

    before, after = stints_of(day, plain.stdout), stints_of(rounded_day, rounded.stdout)
    firsts = [own[0] for name, own in before.items() if own and replay.everyone(day)[name][0] == "guests"]
    pickups = sorted({(each.key, each.begins) for each in firsts if is_drive(each.key)}, key=lambda pickup: pickup[::-1])

    # Each is rounded if it can be, along with the earlier ones that could.
    chosen = []
    for pickup in pickups:
        if move_back(rounded_day, before, chosen + [pickup]) is not None:
            chosen.append(pickup)
    earlier = move_back(rounded_day, before, chosen)

    def shown(each, shift=0):
        leg = each.step.leg
        return each.key, each.step.activity, leg.start, leg.end, leg.departs - shift, leg.arrives - shift

    for name in before:
        expected = [shown(each, earlier[each.key]) for each in before[name]]
        assert list(map(shown, after[name])) == expected, f"{label}: {name} should have {expected}"

    for key, time in pickups:
        if (key, time) in chosen:
            seen["pushed on" if earlier[key] > time % minutes else "rounded" if earlier[key] else "already round"] += 1
        else:
            seen["made way" if earlier[key] else "stuck"] += 1


seen = Counter()
for kind, count, make in [
    ("ordinary", 6, lambda seed: days.ordinary_day(seed, 3)),
    ("afloat", 6, lambda seed: days.afloat_day(seed, 2)),
    ("timed ordinary", 6, lambda seed: days.with_allowances(days.ordinary_day(seed, 2), seed)),
    ("transfers beside trips", 6, lambda seed: days.with_transfers(days.ordinary_day(seed, 2), seed, 6)),
    # Many pickups on these have little room, or none.
    ("airport", 24, days.airport_day),
    ("timed planted", 24, lambda seed: days.timed_planted_day(seed, 3) | {"starts": "02:41"}),
    ("odd", 60, days.odd_day),
]:
    for seed in range(count):
        compare(f"{kind} day {seed}", make(seed), [5, 7, 10, 15, 30, 60][seed % 6], seen)

assert all(seen[fate] for fate in ["already round", "rounded", "pushed on", "stuck", "made way"]), seen
