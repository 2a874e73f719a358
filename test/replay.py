"""Follows a printed plan as its readers would, and checks it against the day's file.

This is written from the rules in README.md and NOTES.md, and shares nothing with the program. Every
line of the plan has to be accounted for.
"""
import re
from collections import defaultdict, namedtuple
from itertools import groupby

KINDS = ["staff", "guests", "vehicles", "trailers", "rafts"]
RIVER = "On the river: "

Leg = namedtuple("Leg", "departs arrives start end")

# A leg on an itinerary, with what it says to do, the lines below it, and the Jobs around it.
Step = namedtuple("Step", "leg activity notes jobs")

Job = namedtuple("Job", "begins ends place label")
JOBS_BEFORE = ("Rigging: ", "Briefing: ", "Loading", "Getting on")
JOBS_AFTER = ("Derigging: ", "Unloading", "Getting off")

# A Step, with when its jobs or else its leg begin and end. Those count for a thing too, whose page has no jobs.
Stint = namedtuple("Stint", "step begins ends")

# What an "At" line can say to do with people, with rafts and with a trailer, at each end of a drive.
GETTING_ON = ("pick up", "load", "hitch")
GETTING_OFF = ("drop off", "unload", "unhitch")

# The names that "The day" lists for a drive, in its order and without the driver.
Load = namedtuple("Load", "people rafts trailers")

# The minutes of a guest's "Wait" rows, of their "Break" rows, and on the road beyond the quickest routes.
Delay = namedtuple("Delay", "waiting breaks detours")


class Outcome(namedtuple("Outcome", "delays driving stints")):
    """Each guest's Delay by name, the minutes of driving, and everyone's and everything's Stints by name."""

    def lost(self):
        """The guests' waits and detours. Their breaks cost a plan nothing."""
        return sum(delay.waiting + delay.detours for delay in self.delays.values())

    def breaks(self):
        return sum(delay.breaks for delay in self.delays.values())


def minutes(text):
    hours, mins = text.split(":")
    return int(hours) * 60 + int(mins)


def clock(time):
    return f"{time // 60:02}:{time % 60:02}"


def duration(length):
    return f"{length // 60} h {length % 60:02} min" if length >= 60 else f"{length} min"


def counted(count, noun):
    return f"{count} {noun}" + "s" * (count != 1)


def everyone(day):
    """Returns each name's kind and entry."""
    found = {}
    for kind in KINDS:
        for entry in day.get(kind, []):
            for name in entry.get("names") or [entry["name"]]:
                found[name] = (kind, entry)
    return found


def road_times(day):
    times = {(place, place): 0 for place in day["landings"] + day.get("places", [])}
    roads = [(road["from"], road["to"], road["minutes"]) for road in day["roads"]]
    roads += [(road["to"], road["from"], road.get("minutes_back", road["minutes"])) for road in day["roads"]]
    while True:
        before = dict(times)
        for (start, reached), so_far in before.items():
            for a, b, length in roads:
                if a == reached and so_far + length < times.get((start, b), float("inf")):
                    times[start, b] = so_far + length
        if times == before:
            return times


def check(day, output):
    """Fails if the plan breaks a rule, or if two parts of it disagree. Returns its Outcome."""
    known, times = everyone(day), road_times(day)
    summary, day_list, pages = split(output, known)
    trails = {name: follow(name, kind, entry, pages[name], day) for name, (kind, entry) in known.items()}

    drives, afloat = defaultdict(dict), defaultdict(set)
    for name, (kind, _) in known.items():
        for leg, activity, _, _ in trails[name]:
            if activity.startswith(RIVER):
                afloat[leg, activity.removeprefix(RIVER)].add(name)
            else:
                drives[leg, name if kind == "vehicles" else vehicle_of(activity)][name] = activity

    assert afloat == {
        (Leg(minutes(trip["launches"]), minutes(trip["lands"]), trip["from"], trip["to"]), trip["name"]):
            set(trip["people"] + trip["rafts"])
        for trip in day["trips"]
    }, "the trips differ"
    for (leg, vehicle), aboard in drives.items():
        check_drive(known, times, leg, vehicle, aboard)
    loads = check_day_list(known, day_list, drives, afloat)
    for name in known:
        check_notes(name, trails, loads)
        if known[name][0] == "vehicles":
            obey_pages(name, known, trails, loads)
    stints = {name: check_jobs(name, day, known, trails) for name in known}

    delays = {name: delay_of(pages[name], trails[name], times) for name in known if known[name][0] == "guests"}
    driving = sum(leg.arrives - leg.departs for leg, _ in drives)
    assert summary == summary_of(day, drives, driving, delays, trails), f"the summary is wrong: {summary}"
    return Outcome(delays, driving, stints)


def split(output, known):
    """Returns the lines of the summary, the lines under "The day", and each name's rows."""
    summary, *parts = re.split(r"\n== (.+) ==\n\n", output)
    day_list, pages = None, {}
    for heading, text in zip(parts[::2], parts[1::2]):
        if heading == "The day" and day_list is None:
            day_list = text.splitlines()
            continue
        for page in text.split("\n\n"):
            name, *rows = page.splitlines()
            assert name in known and known[name][0] == heading.lower(), f"{name} is under {heading}"
            assert name not in pages, f"{name} has two pages"
            pages[name] = rows
    assert pages.keys() == known.keys(), "a page is missing"
    return summary.splitlines(), day_list or [], pages


def follow(name, kind, entry, rows, day):
    """Checks one itinerary's trail and its pauses, and returns its Steps."""
    place = entry["start"]
    time = minutes(entry.get("earliest", day.get("starts", "00:00")))
    launches = [minutes(trip["launches"]) for trip in day["trips"] if name in trip["people"]]
    waits_from_start = kind == "guests" and not launches and "earliest" in entry
    rows, steps = [re.split("  +", row.strip()) for row in rows], []

    def take_jobs(labels):
        jobs = []
        while rows and len(rows[0]) == 3 and rows[0][2].startswith(labels):
            period, where, label = rows.pop(0)
            assert re.fullmatch(r"\d\d:\d\d-\d\d:\d\d", period), f"{period} isn't a period"
            jobs.append(Job(*map(minutes, period.split("-")), where, label))
        return jobs

    while len(rows) > 1:
        pause = rows.pop(0) if len(rows[0]) == 3 and rows[0][2].startswith(("Wait ", "Break ", "Stays here")) else None
        before = take_jobs(JOBS_BEFORE)
        assert len(rows[0]) == 3, f"{name} has the stray row {rows[0]}"
        period, route, activity = rows.pop(0)
        leg = read_leg(period, route)
        needed = before[0].begins if before else leg.departs
        assert leg.start == place and time <= needed <= leg.departs < leg.arrives, f"{name} can't make {leg}"

        expected = None
        if (steps or waits_from_start) and time < needed:
            is_break = kind == "guests" and launches and min(launches) < time < max(launches)
            action = f"{'Break' if is_break else 'Wait'} {duration(needed - time)}" if kind in ["staff", "guests"] else "Stays here"
            expected = [f"{clock(time)}-{clock(needed)}", place, action]
        assert pause == expected, f"{name} has the pause {pause} in place of {expected}"

        notes = []
        while rows and len(rows[0]) == 1:
            notes.append(rows.pop(0)[0])
        after = take_jobs(JOBS_AFTER)
        steps.append(Step(leg, activity, notes, before + after))
        place, time = leg.end, after[-1].ends if after else leg.arrives
    assert place == entry.get("overnight", entry["start"]), f"{name} ends at {place}"
    assert rows == [["Overnight" if steps else "All day", place]], f"{name}'s page ends with {rows}"
    assert time <= minutes(entry.get("latest", day.get("ends", "24:00"))), f"{name} is late"
    return steps


def read_leg(period, route):
    match = re.fullmatch(r"(\d\d:\d\d)-(\d\d:\d\d)  (.+) -> (.+)", f"{period}  {route}")
    assert match, f"{period} {route} isn't a leg"
    return Leg(minutes(match[1]), minutes(match[2]), match[3], match[4])


def vehicle_of(activity):
    match = re.match(r"(?:Drive|Ride in|On|Behind) (.+?)(?: \+|,|$)", activity)
    assert match, f"{activity} names no vehicle"
    return match[1]


def check_drive(known, times, leg, vehicle, aboard):
    def of_kind(*kinds):
        return [name for name in aboard if known[name][0] in kinds]

    where = f"{vehicle} on {leg}"
    departs, arrives, start, end = leg
    assert arrives - departs >= times[start, end], f"{where} is too quick"
    assert of_kind("vehicles") == [vehicle], f"{where} isn't there"
    drivers = [name for name in of_kind("staff") if aboard[name].startswith("Drive ")]
    assert len(drivers) == 1, f"{where} is driven by {drivers}"
    [driver] = drivers

    licenses, truck, trailers = known[driver][1], known[vehicle][1], of_kind("trailers")
    assert vehicle in licenses.get("drives", []), f"{driver} may not drive {where}"
    outfit = " + ".join([vehicle] + trailers)
    assert len(trailers) <= 1 and aboard[driver] == f"Drive {outfit}", f"{where} has other trailers"
    assert all(name in licenses.get("tows", []) and name in truck.get("tows", []) for name in trailers)
    assert len(of_kind("staff", "guests")) <= truck["seats"], f"{where} has too many people"
    spaces = sum(known[name][1].get("raft_spaces", 0) for name in [vehicle] + trailers)
    assert len(of_kind("rafts")) <= spaces, f"{where} has too many rafts"

    wording = {
        "staff": f"Ride in {vehicle}, driven", "guests": f"Ride in {vehicle}, driven", "vehicles": "Driven",
        "trailers": f"Behind {vehicle}, driven", "rafts": f"On {outfit}, driven",
    }
    for name, activity in aboard.items():
        assert name == driver or activity == f"{wording[known[name][0]]} by {driver}", f"{name}: {activity}"


def check_notes(name, trails, loads):
    """A driver is told what gets on and off. One who parts from a vehicle that will move again is
    then told who takes it, and when."""
    steps = trails[name]
    for last_step, step, next_step in zip([None] + steps, steps, steps[1:] + [None]):
        expected = []
        if step.activity.startswith("Drive "):
            vehicle = vehicle_of(step.activity)
            expected = loading_notes(last_step, step, vehicle, trails, loads)
            later = [each for each in trails[vehicle] if each.leg.departs > step.leg.departs]
            if later and not is_on(next_step, later[0].leg, vehicle):
                taker = later[0].activity.removeprefix("Driven by ")
                expected.append(f"Leave {vehicle} here, for {'you' if taker == name else taker} at {clock(later[0].leg.departs)}")
        assert step.notes == expected, f"{name} has the notes {step.notes} in place of {expected}"


def loading_notes(last_step, step, vehicle, trails, loads):
    load = loads[step.leg, vehicle]
    legs = [None] + [each.leg for each in trails[vehicle]] + [None]
    before, after = legs[legs.index(step.leg) - 1], legs[legs.index(step.leg) + 1]

    def stays(name, first, second):
        own = trails[name]
        goes_on = any(is_on(a, first, vehicle) and is_on(b, second, vehicle) for a, b in zip(own, own[1:]))
        if goes_on and name in load.rafts:
            return all(stays(trailer, first, second) for trailer in loads[first, vehicle].trailers)
        return goes_on

    def line(place, parts, first, second):
        moved = [(verb, [name for name in names if not stays(name, first, second)]) for verb, names in parts]
        text = "; ".join(f"{verb} {', '.join(names)}" for verb, names in moved if names)
        return [f"At {place}: {text}"] if text else []

    aboard = [name for name in load.people + load.rafts if stays(name, before, step.leg)]
    drives_on = is_on(last_step, before, vehicle) and last_step.activity.startswith("Drive ")
    return (
        ([f"Already aboard: {', '.join(aboard)}"] if aboard and not drives_on else [])
        + line(step.leg.start, [("hitch", load.trailers), ("load", load.rafts), ("pick up", load.people)], before, step.leg)
        + line(step.leg.end, [("drop off", load.people), ("unload", load.rafts), ("unhitch", load.trailers)], step.leg, after)
    )


def check_jobs(name, day, known, trails):
    """Each job that needs someone or something gets its full time, within their hours and apart from
    all else that they do. A person's page shows just those jobs. Returns a Stint for each leg."""
    kind, entry = known[name]
    time = minutes(entry.get("earliest", day.get("starts", "00:00")))
    stints = []
    for step in trails[name]:
        if step.activity.startswith(RIVER):
            jobs = trip_jobs(day, kind, step)
        else:
            jobs = drive_jobs(day, name, kind, step, trails)
        jobs = [job for job in jobs if job.begins < job.ends]
        assert step.jobs == (jobs if kind in ["staff", "guests"] else []), f"{name} has {step.jobs} in place of {jobs}"
        periods = sorted(jobs + [step.leg])
        for begins, ends, *_ in periods:
            assert time <= begins, f"{name} isn't free at {clock(begins)}"
            time = ends
        stints.append(Stint(step, periods[0][0], time))
    assert time <= minutes(entry.get("latest", day.get("ends", "24:00"))), f"{name} works late"
    return stints


def trip_jobs(day, kind, step):
    [trip] = [trip for trip in day["trips"] if RIVER + trip["name"] == step.activity]
    launches, lands, start, end = step.leg
    briefed = launches - trip.get("briefing", 0)
    rigging = Job(briefed - trip.get("rigging", 0), briefed, start, f"Rigging: {trip['name']}")
    briefing = Job(briefed, launches, start, f"Briefing: {trip['name']}")
    derigging = Job(lands, lands + trip.get("derigging", 0), end, f"Derigging: {trip['name']}")
    return [briefing] if kind == "guests" else [rigging, briefing, derigging]


def orders_at(step, place, verbs):
    """Reads a driver's "At" line for a place. Returns each of its parts that has one of these verbs, in
    order, as the verb and its names."""
    lines = [note.removeprefix(f"At {place}: ") for note in step.notes if note.startswith(f"At {place}: ")]
    parts = [re.fullmatch(f"({'|'.join(verbs)}) (.+)", part) for line in lines for part in line.split("; ")]
    return [(part[1], part[2].split(", ")) for part in parts if part]


def drive_jobs(day, name, kind, step, trails):
    """Times the "At" lines on the page of the drive's driver."""
    takes = {"people": 0, "raft": 0, "trailer": 0} | day.get("stop_minutes", {})
    is_driving = step.activity.startswith("Drive ")
    driver = name if is_driving else re.split("[Dd]riven by ", step.activity)[1]
    [driving] = [each for each in trails[driver] if each.leg == step.leg]
    is_passenger = kind in ["staff", "guests"] and not is_driving

    def length(place, verbs):
        orders = orders_at(driving, place, verbs)
        people, rafts, trailers = [[each for said, names in orders if said == verb for each in names] for verb in verbs]
        if is_passenger:
            return takes["people"] * (name in people)
        return takes["people"] * bool(people) + takes["raft"] * len(rafts) + takes["trailer"] * bool(trailers)

    departs, arrives, start, end = step.leg
    return [
        Job(departs - length(start, GETTING_ON), departs, start, "Getting on" if is_passenger else "Loading"),
        Job(arrives, arrives + length(end, GETTING_OFF), end, "Getting off" if is_passenger else "Unloading"),
    ]


def obey_pages(vehicle, known, trails, loads):
    """Takes a vehicle through its day, with each driver doing just what their own page says. It has
    to carry what "The day" lists, and end empty and unhitched. This doesn't know what "stays aboard"
    means, so it would also show a fault in that rule."""
    aboard = set()

    def obey(step, place, verbs):
        for verb, listed in orders_at(step, place, verbs):
            names = set(listed)
            assert not names & aboard if verb in GETTING_ON else names <= aboard, f"{vehicle} can't {verb} {listed}"
            aboard.symmetric_difference_update(names)
            if verb == "unhitch":
                assert all(known[name][0] != "rafts" for name in aboard), f"a raft may be left on {names}"

    drives = trails[vehicle]
    for drive, next_drive in zip(drives, drives[1:] + [None]):
        driver = drive.activity.removeprefix("Driven by ")
        own = trails[driver] + [None]
        at = [step and step.leg for step in own].index(drive.leg)

        for note in own[at].notes:
            if note.startswith("Already aboard: "):
                found = {name for name in aboard - {driver} if known[name][0] != "trailers"}
                assert set(note.removeprefix("Already aboard: ").split(", ")) == found, f"{driver} finds {found}"
        aboard.add(driver)
        obey(own[at], drive.leg.start, GETTING_ON)
        listed = {driver}.union(*loads[drive.leg, vehicle])
        assert aboard == listed, f"{vehicle} leaves on {drive.leg} with {aboard} in place of {listed}"

        # A driver gets out unless their own next row is in this vehicle, on its next drive.
        obey(own[at], drive.leg.end, GETTING_OFF)
        if not (next_drive and is_on(own[at + 1], next_drive.leg, vehicle)):
            aboard.remove(driver)
    assert not aboard, f"{vehicle} ends the day with {aboard}"


def is_on(step, leg, vehicle):
    return step and step.leg == leg and not step.activity.startswith(RIVER) and vehicle_of(step.activity) == vehicle


def check_day_list(known, lines, drives, afloat):
    """The list has each leg once, in order of time, with just those whose pages say they're on it.
    Returns the Load that it gives each leg and vehicle."""
    def entry(leg, title, names):
        people = sorted(name for name in names if known[name][0] in ["staff", "guests"])
        rafts = sorted(name for name in names if known[name][0] == "rafts")
        return leg, title, [(label, names) for label, names in [("People", people), ("Rafts", rafts)] if names]

    expected = [entry(leg, f"on the river, {trip}", names) for (leg, trip), names in afloat.items()]
    for (leg, vehicle), aboard in drives.items():
        driver = aboard[vehicle].removeprefix("Driven by ")
        title = f"{aboard[driver].removeprefix('Drive ')}, driven by {driver}"
        expected.append(entry(leg, title, aboard.keys() - {driver}))

    listed, loads = [], {}
    for line in lines:
        if match := re.fullmatch(r"(\S+)  (.+?): (.+)", line):
            listed.append((read_leg(match[1], match[2]), match[3], []))
            load = Load([], [], [])
            if outfit := re.fullmatch(r"(.+?)(?: \+ (.+))?, driven by .+", match[3]):
                loads[listed[-1][0], outfit[1]] = load
                load.trailers.extend([outfit[2]] if outfit[2] else [])
        else:
            match = re.fullmatch(r" +(\w+): (.+)", line)
            assert match and listed, f"the day has the stray line {line!r}"
            listed[-1][2].append((match[1], sorted(match[2].split(", "))))
            (load.people if match[1] == "People" else load.rafts).extend(match[2].split(", "))
    assert sorted(listed) == sorted(expected), f"the day and the pages differ: {[each for each in listed + expected if listed.count(each) != expected.count(each)]}"
    departures = [leg.departs for leg, _, _ in listed]
    assert departures == sorted(departures), "the day is out of order"
    return loads


def delay_of(rows, steps, times):
    def total(word):
        lengths = re.findall(rf"  {word} (?:(\d+) h )?(\d+) min$", "\n".join(rows), re.MULTILINE)
        return sum(60 * int(hours or 0) + int(mins) for hours, mins in lengths)

    detours = 0
    for is_afloat, run in groupby(steps, lambda step: step.activity.startswith(RIVER)):
        legs = [step.leg for step in run]
        if not is_afloat:
            detours += sum(leg.arrives - leg.departs for leg in legs) - times[legs[0].start, legs[-1].end]
    return Delay(total("Wait"), total("Break"), detours)


def summary_of(day, drives, driving, delays, trails):
    def tally(label, lengths):
        if not any(lengths):
            return f"{label}: none for any guest."
        return f"{label}: {sum(map(bool, lengths))} of {counted(len(lengths), 'guest')}, at most {duration(max(lengths))} each."

    left_out = [name for group in day.get("guests", []) for name in group["names"] if not trails[name]]
    return [
        f"{counted(len(day['trips']), 'trip')}, {counted(len(drives), 'drive')}, {duration(driving)} of driving.",
        tally("Waiting", [delay.waiting for delay in delays.values()]),
        tally("Detours", [delay.detours for delay in delays.values()]),
    ] + ([f"On no trip or drive: {', '.join(left_out)}."] if left_out else [])
