"""Follows a printed plan as its readers would, and checks it against the day's file.

This is written from the rules in NOTES.md, and shares nothing with the program.
"""
import re
from collections import defaultdict


def minutes(text):
    hours, mins = text.split(":")
    return int(hours) * 60 + int(mins)


def everyone(day):
    """Returns each name's kind and entry."""
    found = {}
    for kind in ["staff", "guests", "vehicles", "trailers", "rafts"]:
        for entry in day.get(kind, []):
            for name in entry.get("names") or [entry["name"]]:
                found[name] = (kind, entry)
    return found


def road_times(day):
    times = {(place, place): 0 for place in day["landings"] + day.get("places", [])}
    roads = [(road["from"], road["to"], road["minutes"]) for road in day["roads"]]
    roads += [(road["to"], road["from"], road.get("minutes_back", road["minutes"])) for road in day["roads"]]
    while True:
        before = dict(times)
        for (start, reached), so_far in before.items():
            for a, b, length in roads:
                if a == reached and so_far + length < times.get((start, b), float("inf")):
                    times[start, b] = so_far + length
        if times == before:
            return times


def follow(name, entry, rows, day):
    """Checks one itinerary's trail, and yields each of its legs with the activity."""
    place = entry["start"]
    time = minutes(entry.get("earliest", day.get("starts", "00:00")))
    for row in rows:
        match = re.fullmatch(r"  (\d\d:\d\d)-(\d\d:\d\d)  (.+?) -> (.+?)  +(.+)", row)
        if match:
            departs, arrives = minutes(match[1]), minutes(match[2])
            assert match[3] == place and time <= departs < arrives, f"{name} can't make {row}"
            place, time = match[4], arrives
            yield (departs, arrives, match[3], match[4]), match[5]
    assert place == entry.get("overnight", entry["start"]) and rows[-1].endswith(place), f"{name} ends at {place}"
    assert time <= minutes(entry.get("latest", day.get("ends", "24:00"))), f"{name} is late"


def check(day, output):
    """Fails if the plan breaks a rule. Returns the minutes that each guest waits."""
    known, times = everyone(day), road_times(day)
    pages = {}
    for block in output.split("\n\n"):
        title, *rows = block.splitlines()
        if title in known:
            assert title not in pages, f"{title} has two pages"
            pages[title] = rows
    assert pages.keys() == known.keys(), "a page is missing"

    drives, afloat, waits = defaultdict(dict), defaultdict(set), {}
    for name, (kind, entry) in known.items():
        legs = list(follow(name, entry, pages[name], day))
        if kind == "guests":
            waits[name] = sum(b[0][0] - a[0][1] for a, b in zip(legs, legs[1:]))
        for leg, activity in legs:
            if activity.startswith("On the river: "):
                afloat[leg, activity.removeprefix("On the river: ")].add(name)
            elif kind == "vehicles":
                drives[leg, name][name] = activity
            else:
                vehicle = re.match(r"(?:Drive|Ride in|On|Behind) (.+?)(?: \+|,|$)", activity)[1]
                drives[leg, vehicle][name] = activity

    assert afloat == {
        ((minutes(trip["launches"]), minutes(trip["lands"]), trip["from"], trip["to"]), trip["name"]):
            set(trip["people"] + trip["rafts"])
        for trip in day["trips"]
    }, "the trips differ"
    for (leg, vehicle), aboard in drives.items():
        check_drive(known, times, leg, vehicle, aboard)
    return waits


def check_drive(known, times, leg, vehicle, aboard):
    def of_kind(*kinds):
        return [name for name in aboard if known[name][0] in kinds]

    where = f"{vehicle} on {leg}"
    departs, arrives, start, end = leg
    assert arrives - departs >= times[start, end], f"{where} is too quick"
    assert of_kind("vehicles") == [vehicle], f"{where} isn't there"
    [driver] = [name for name in of_kind("staff") if aboard[name].startswith("Drive ")]
    assert all(name == driver or text.endswith(f"riven by {driver}") for name, text in aboard.items())

    licenses, truck, trailers = known[driver][1], known[vehicle][1], of_kind("trailers")
    assert vehicle in licenses.get("drives", []), f"{driver} may not drive {where}"
    assert len(trailers) <= 1 and aboard[driver] == "Drive " + " + ".join([vehicle] + trailers)
    assert all(name in licenses.get("tows", []) and name in truck.get("tows", []) for name in trailers)
    assert len(of_kind("staff", "guests")) <= truck["seats"], f"{where} has too many people"
    spaces = sum(known[name][1].get("raft_spaces", 0) for name in [vehicle] + trailers)
    assert len(of_kind("rafts")) <= spaces, f"{where} has too many rafts"
