"""Makes up days for the scripts in this folder."""
import random
from collections import namedtuple

from replay import Leg, clock, everyone, minutes, road_times

# A trip, or else a drive, whose `aboard` begins with the names of its vehicle and its driver.
Move = namedtuple("Move", "minutes aboard trip")


def river_map(rng, landings, hotels):
    """A town, and a road along the gorge with a track down to each landing."""
    day = {
        "landings": [f"Rapid {n}" for n in range(landings)],
        "places": ["Base"] + [f"Hotel {n}" for n in range(hotels)],
        "roads": [{"from": "Base", "to": "Rapid 0", "minutes": rng.randint(10, 25)}],
    }
    for n in range(1, landings):
        day["roads"].append({"from": f"Rapid {n - 1}", "to": f"Rapid {n}", "minutes": rng.randint(15, 30)})
        day["roads"].append({"from": "Base", "to": f"Rapid {n}", "minutes": rng.randint(20, 30) + 10 * n})
    for n, hotel in enumerate(day["places"][1:]):
        for other in sorted({"Base", rng.choice(day["places"][: n + 1] + ["Rapid 0"])}):
            day["roads"].append({"from": hotel, "to": other, "minutes": rng.randint(5, 15)})
    return day


def ordinary_day(seed, trips):
    """Everything sleeps at the base. For every two trips there are two trucks and one driver who
    stays on land, and half of the guides can drive."""
    rng = random.Random(seed)
    day = river_map(rng, landings=5, hotels=4)
    trucks = [f"Truck {n}" for n in range(trips + 1)]
    trailers = [f"Trailer {n}" for n in range(trips // 2 + 1)]

    def member(name, can_drive):
        return {"name": name, "start": "Base", "drives": trucks * can_drive, "tows": trailers * can_drive}

    day.update(
        starts="05:00", ends="21:00", rafts=[], guests=[], trips=[],
        trailers=[{"name": name, "raft_spaces": 4, "start": "Base"} for name in trailers],
        vehicles=[{"name": name, "seats": rng.choice([9, 14, 22]), "tows": trailers, "start": "Base"} for name in trucks],
        staff=[member(f"Driver {n}", True) for n in range(trips // 2)],
    )
    for trip in range(trips):
        people, rafts = [], [f"Raft {trip}.{n}" for n in range(rng.randint(1, 3))]
        day["rafts"].append({"names": rafts, "start": "Base"})
        for n in range(len(rafts)):
            day["staff"].append(member(f"Guide {trip}.{n}", n % 2 == 0))
            party = [f"Guest {trip}.{n}.{seat}" for seat in range(rng.randint(3, 7))]
            day["guests"].append({"names": party, "start": rng.choice(day["places"][1:])})
            people += [f"Guide {trip}.{n}"] + party
        start, end = sorted(rng.sample(range(5), 2))
        launch = rng.randrange(8 * 60, 12 * 60, 15)
        day["trips"].append({
            "name": f"Trip {trip}", "from": f"Rapid {start}", "to": f"Rapid {end}", "people": people,
            "rafts": rafts, "launches": clock(launch), "lands": clock(launch + 60 + 60 * (end - start)),
        })
    return day


def with_allowances(day, seed):
    """Gives a day's stops and trips the sort of times that a real day has."""
    rng = random.Random(seed)
    day["stop_minutes"] = {"people": rng.randint(1, 4), "raft": rng.randint(2, 6), "trailer": rng.randint(4, 10)}
    for trip in day["trips"]:
        trip.update(rigging=rng.choice([0, 20, 30, 45]), briefing=rng.choice([0, 10, 15, 20]), derigging=rng.choice([0, 15, 30]))
    return day


def with_transfers(day, seed, count):
    """Adds guests who are on no trip, and can leave for another place from a time of their own."""
    rng = random.Random(seed)
    for n in range(count):
        start, overnight = rng.sample(day["places"], 2)
        day["guests"].append({"names": [f"Transfer {n}"], "start": start, "overnight": overnight, "earliest": clock(rng.randrange(6 * 60, 18 * 60))})
    return day


def airport_day(seed):
    """One van fetches a few guests from the airport. Most of them have an `earliest` of their own."""
    rng = random.Random(seed)
    spread = rng.choice([20, 90, 480])
    hours = [{"earliest": clock(350 + rng.randrange(spread))} if rng.random() < 0.85 else {} for _ in range(rng.randint(2, 6))]
    return {
        "starts": "06:00", "landings": [], "places": ["Base", "Airport"], "trips": [], "stop_minutes": {"people": rng.choice([0, 3])},
        "roads": [{"from": "Base", "to": "Airport", "minutes": rng.randint(5, 40)}],
        "vehicles": [{"name": "Van", "seats": rng.choice([2, 3, 9]), "start": "Base"}],
        "staff": [{"name": "Dube", "drives": ["Van"], "start": "Base"}],
        "guests": [{"names": [f"Guest {n}"], "start": "Airport", "overnight": "Base"} | own for n, own in enumerate(hours)],
    }


def airport_groups_day(seed):
    """The same for a few groups of unlike sizes, who come at about the same time. The van has room for all."""
    rng, day = random.Random(seed), airport_day(seed)
    day["vehicles"][0]["seats"] = 40
    return day | {"guests": [
        {"names": [f"Guest {n}.{seat}" for seat in range(rng.choice([1, 1, 2, 4, 8]))], "start": "Airport", "overnight": "Base", "earliest": clock(480 + rng.randrange(90))}
        for n in range(rng.randint(2, 4))
    ]}


def planted_day(seed, size):
    return played_day(seed, size)[0]


def played_day(seed, size):
    """Plays out a random day within the rules, and then asks for its trips and for the places where
    everything ended up. So there is a plan, though the day may be a strange one. Returns the day,
    and the Moves of that plan."""
    rng = random.Random(seed)
    day = river_map(rng, landings=3, hotels=1)
    places, times = day["landings"] + day["places"], road_times(day)

    def make(kind, count, fields):
        return [{"name": f"{kind} {n}", "start": rng.choice(["Base", "Base", "Rapid 0"]), **fields()} for n in range(count)]

    def some(entries):
        return [entry["name"] for entry in entries if rng.random() < 0.7]

    trailers = make("Trailer", size - 1, lambda: {"raft_spaces": rng.randint(1, 3)})
    trucks = make("Truck", size, lambda: {"seats": rng.randint(2, 7), "raft_spaces": rng.randint(0, 1), "tows": some(trailers)})
    staff = make("Guide", size + 1, lambda: {"drives": some(trucks), "tows": some(trailers)})
    rafts, guests = make("Raft", size + 1, dict), make("Guest", 3 * size, dict)
    movers = trailers + trucks + staff + rafts + guests
    for mover in movers:
        mover.update(overnight=mover["start"], free=6 * 60)

    moves = []

    def move(group, to, arrives, trip=None):
        moves.append(Move(arrives - now, [mover["name"] for mover in group], trip))
        for mover in group:
            mover.update(overnight=to, free=arrives)

    day["trips"] = []
    for now in range(6 * 60, 14 * 60, 5):
        here = rng.choice(places)

        def waiting(entries):
            found = [entry for entry in entries if entry["overnight"] == here and entry["free"] <= now]
            return rng.sample(found, len(found))

        if here in day["landings"][:-1] and now >= 7 * 60 and waiting(rafts) and waiting(staff):
            boats, people = waiting(rafts)[:1], waiting(staff)[:1] + waiting(guests)[:4]
            to, lands = rng.choice(day["landings"][places.index(here) + 1:]), now + rng.randint(60, 150)
            day["trips"].append({
                "name": f"Trip {now}", "from": here, "to": to, "launches": clock(now), "lands": clock(lands),
                "people": [person["name"] for person in people], "rafts": [boats[0]["name"]],
            })
            move(boats + people, to, lands, day["trips"][-1])
            continue
        for truck in waiting(trucks)[:1]:
            for driver in [each for each in waiting(staff) if truck["name"] in each["drives"]][:1]:
                towed = [each for each in waiting(trailers) if each["name"] in set(truck["tows"]) & set(driver["tows"])][:1]
                riders = [each for each in waiting(staff + guests) if each is not driver][: truck["seats"] - 1]
                load = waiting(rafts)[: sum(each["raft_spaces"] for each in [truck] + towed)]
                to = rng.choice([place for place in places if place != here])
                move([truck, driver] + towed + riders + load, to, now + times[here, to])

    day.update(starts="06:00", ends=clock(max(mover.pop("free") for mover in movers)))
    for each in rafts + guests:
        each["names"] = [each.pop("name")]
    return day | {"trailers": trailers, "vehicles": trucks, "staff": staff, "rafts": rafts, "guests": guests}, moves


def timed_planted_day(seed, size):
    """A planted day with allowances. Its trips and its end are as early as its known plan allows."""
    day, moves = played_day(seed, size)
    takes = with_allowances(day, seed)["stop_minutes"]
    free = {name: 3 * 60 for name in everyone(day)}

    def named(kinds, names):
        return [name for name in names if name.startswith(kinds)]

    def stays(name, at, step):
        """Says whether a mover on a drive is still aboard for the vehicle's next (1) or last (-1)."""
        def neighbor(mover):
            return next((other for other in range(len(moves))[at::step][1:] if mover in moves[other].aboard), None)

        other = neighbor(moves[at].aboard[0])
        if other is None or neighbor(name) != other:
            return False
        trailers = named("Trailer", moves[min(at, other)].aboard) if name.startswith("Raft") else []
        return all(trailer in moves[at].aboard and neighbor(trailer) == other for trailer in trailers)

    def stop(at, step):
        """Returns the minutes for which each mover is held at one end of a drive."""
        load = moves[at].aboard[2:]
        riders, moved = named(("Guide", "Guest"), load), [name for name in load if not stays(name, at, step)]
        whole = (
            takes["people"] * any(name in moved for name in riders) + takes["raft"] * len(named("Raft", moved))
            + takes["trailer"] * len(named("Trailer", moved))
        )
        return {name: takes["people"] * (name in moved) if name in riders else whole for name in moves[at].aboard}

    for at, move in enumerate(moves):
        if trip := move.trip:
            before = {name: trip["briefing"] + trip["rigging"] * (not name.startswith("Guest")) for name in move.aboard}
            after = {name: trip["derigging"] * (not name.startswith("Guest")) for name in move.aboard}
        else:
            before, after = stop(at, -1), stop(at, 1)
        departs = max(free[name] + before[name] for name in move.aboard)
        free.update({name: departs + move.minutes + after[name] for name in move.aboard})
        if trip:
            trip.update(launches=clock(departs), lands=clock(departs + move.minutes))
    return day | {"starts": "03:00", "ends": clock(max(free.values()))}


def afloat_day(seed, trips):
    """Nobody stays on land, so every trip needs a truck left at its finish."""
    day = ordinary_day(seed, trips)
    licenses = {key: day["staff"][0][key] for key in ["drives", "tows"]}
    day["staff"] = [member | licenses for member in day["staff"] if member["name"].startswith("Guide")]
    return day


def punctual_day(seed, trips, transfers=0):
    """Returns a day on which no guest need lose a minute, and the minutes of driving in one such plan.

    That plan drives each party straight to its launch and straight home. A crew of one driver, truck
    and trailer is added only when the others are busy, so the trips share them."""
    day = with_transfers(ordinary_day(seed, trips), seed, transfers)
    times, jobs = road_times(day), []
    for party in day["guests"]:
        if "earliest" in party:
            ready, route = minutes(party["earliest"]), (party["start"], party["overnight"])
            jobs.append(Leg(ready, ready + times[route], *route))
    for trip in day["trips"]:
        launches, lands = minutes(trip["launches"]), minutes(trip["lands"])
        hotels = sorted({party["start"] for party in day["guests"] if party["names"][0] in trip["people"]})
        for hotel in hotels:
            # The guides and rafts go with the first hotel's guests, from the base and back to it.
            depot = "Base" if hotel == hotels[0] else hotel
            out = times[depot, hotel] + times[hotel, trip["from"]]
            back = times[trip["to"], hotel] + times[hotel, depot]
            jobs += [Leg(launches - out, launches, depot, trip["from"]), Leg(lands, lands + back, trip["to"], depot)]
    return with_crews(day, jobs, sum(job.arrives - job.departs for job in jobs))


def timed_punctual_day(seed, trips):
    """The same with allowances. In the known plan the guides and rafts have drives of their own, and
    each trailer stays hitched all day."""
    day = with_allowances(ordinary_day(seed, trips), seed) | {"starts": "04:00"}
    takes, times, jobs, driving = day["stop_minutes"], road_times(day), [], 0
    for trip in day["trips"]:
        briefed, lands = minutes(trip["launches"]) - trip["briefing"], minutes(trip["lands"])
        hotels = sorted({party["start"] for party in day["guests"] if party["names"][0] in trip["people"]})
        loads = [(hotel, briefed, lands, takes["people"]) for hotel in hotels]
        loads.append(("Base", briefed - trip["rigging"], lands + trip["derigging"], takes["people"] + takes["raft"] * len(trip["rafts"])))
        for home, due, free, stop in loads:
            out, back = times[home, trip["from"]], times[trip["to"], home]
            jobs += [Leg(due - out - 2 * stop, due, home, trip["from"]), Leg(free, free + back + 2 * stop, trip["to"], home)]
            driving += out + back
    return with_crews(day, jobs, driving)


def with_crews(day, jobs, driving):
    """Gives a day enough crews for some jobs, and adds the drives between those to their `driving`."""
    times, crews = road_times(day), []  # Each crew is where it last arrived, and when.
    for job in sorted(jobs):
        free = [(place, time) for place, time in crews if time + times[place, job.start] <= job.departs]
        place = "Base"
        if free:
            place, time = min(free, key=lambda crew: times[crew[0], job.start])
            crews.remove((place, time))
        crews.append((job.end, job.arrives))
        driving += times[place, job.start]
    driving += sum(times[place, "Base"] for place, _ in crews)

    seats = 1 + max(len(trip["people"]) for trip in day["trips"])
    day["staff"] = [{"name": each["name"], "start": "Base"} for each in day["staff"] if each["name"].startswith("Guide")]
    day.update(trailers=[], vehicles=[])
    for n in range(len(crews)):
        truck, trailer = f"Truck {n}", f"Trailer {n}"
        day["trailers"].append({"name": trailer, "raft_spaces": 3, "start": "Base"})
        day["vehicles"].append({"name": truck, "seats": seats, "tows": [trailer], "start": "Base"})
        day["staff"].append({"name": f"Driver {n}", "drives": [truck], "tows": [trailer], "start": "Base"})
    return day, driving


def odd_day(seed):
    """A planted day with a few changes, which may leave it without a plan."""
    rng = random.Random(seed)
    day = planted_day(seed, rng.choice([2, 3]))
    rng.shuffle(day["trips"])
    for _ in range(rng.randint(1, 3)):
        mover = rng.choice([each for kind in ["staff", "guests", "vehicles", "trailers", "rafts"] for each in day[kind]])
        rng.choice([
            lambda: day["roads"].remove(rng.choice(day["roads"])),
            lambda: rng.choice(day["roads"]).update(minutes_back=rng.choice([1, 1440])),
            lambda: mover.update(overnight=rng.choice(day["landings"] + day["places"])),
            lambda: mover.update(earliest=clock(rng.randrange(600))),
            lambda: day.update(starts="00:00", ends="24:00"),
            lambda: rng.choice(day["vehicles"]).update(seats=rng.choice([1, 2**32 - 1]), raft_spaces=2**32 - 1),
        ])()
    return day
