# shuttles

Plans the drives that get rafts and people to the start of each river trip and meet them at the
finish. That includes leaving a truck at a landing and fetching its driver in another. It prints the
day's drives, and an itinerary for every person, vehicle, trailer and raft.

    stet build -o shuttles
    ./shuttles examples/high-season.json           # the whole plan
    ./shuttles examples/shuttle.json --for Ann     # one itinerary

```text
Ann
  08:45-09:00  Falls Hotel -> Boiling Pot  Ride in Cruiser, driven by Mutale
  09:00-12:00  Boiling Pot -> Rapid 10     On the river: Morning run
  12:00-12:40  Rapid 10 -> Base            Ride in Unimog, driven by Chipo
  12:40-12:50  Base -> Falls Hotel         Ride in Unimog, driven by Chipo
  Overnight    Falls Hotel
```

A driver's page also says who and what gets on and off, and who is aboard when they take over:

```text
Chipo
  08:40-09:00  Gate -> Top  Drive Van + Flatbed
                            Already aboard: Ann, Red
                            At Gate: hitch Flatbed; load Blue; pick up Bo
                            At Top: drop off Ann, Bo; unload Red, Blue; unhitch Flatbed
```

A raft counts as aboard the vehicle, whether that or its trailer carries it. So it's unloaded and
loaded when it changes vehicles, even along with its trailer. When a trailer is unhitched, every raft
is unloaded, and those that go on are loaded again.

A guest's stop between their own trips is a "Break", which the summary doesn't count as waiting.

The plan comes from a search that puts guests' time first and driving second. It may not be the best
one, and a hard day may have a plan that it misses. `--effort N` (10 by default) sets how long it
searches. On four cores, the default takes about 10 seconds for 5 trips and 5 minutes for 20. The
same file and effort always give the same plan.

A plan isn't saved, and `--for` plans the day again. So **hand out all pages from one run of the whole
plan,** and all of them anew after any change to the file.

It exits with 0 for a plan, 1 if it has none (and says who is stranded), 2 for a mistake in the file
or the command line, and 3 if its output was lost. A pipe that closes early, as with `| head`, ends it
quietly with 141.

## The day's file
It's JSON, as in [examples/shuttle.json](examples/shuttle.json), and `-` reads standard input. Times
are written as `"07:30"`. A `?` marks what can be left out.

| Field | What it holds |
|-|-|
| `starts`?, `ends`? | The working day, by default 00:00 to 24:00 |
| `landings` | The landings' names, **from upstream to downstream** |
| `places`? | The names of other places, such as the base, hotels and junctions |
| `roads` | `from`, `to`, `minutes`, and `minutes_back`? if the way back differs |
| `trailers`? | `name`, `raft_spaces` |
| `vehicles`? | `name`, `seats` (counting the driver's), `raft_spaces`? of its own, and the trailers that it `tows`? |
| `staff`? | `name`, the vehicles that this person `drives`?, and the trailers that they may pull, as `tows`? |
| `guests`?, `rafts`? | Groups, each with its `names` |
| `trips` | `name`, the landings `from` and `to`, the times it `launches` and `lands`, and the names of its `people` and `rafts` |

Each trailer, vehicle, member of staff and group also has a `start` place, and an `overnight`? place,
which is its start unless you say otherwise. Its own `earliest`? and `latest`? replace the day's hours.

**Without `starts`, a transfer may leave at midnight,** if no trip sets its time. Loading takes no time
in a plan, so put a margin in the road times, and rigging in the trip's.

## What's proved, and what's tested
The search isn't proved. **Its plan is checked on every run,** before anything is printed, and that
check is proved to pass a plan only if:
- each drive has a driver aboard who may drive the vehicle and tow its trailer,
- seats and raft spaces are never exceeded,
- everyone and everything leaves from where it last arrived, no sooner than it arrived, and is at its
  overnight place in time,
- each trip runs at its times with its own people and rafts, and
- each drive has time enough for some chain of roads between its ends.

It's proved to follow that a moving vehicle's driver was there beside it, that nobody misses a trip
and that nobody is on two legs at once. These are proved too:
- **Road times.** The map has just the file's roads, with their times there and back, and the time
  between two places is that of the quickest chain of them. The proof starts once the JSON is decoded.
- **Itineraries.** The legs picked for an itinerary are just those that its owner is on, in order and
  once each. They join up, from the start to the overnight place. The proof stops short of the text.
- **What gets on and off.** Take off what's picked to get off after each drive, and put on what's picked
  to get on before the next. Then each drive has exactly its own people, rafts and trailer, and each
  vehicle starts and ends the day empty and unhitched. Just those get off whose own next leg isn't the
  vehicle's next drive. The proof stops short of the text, so the lines' wording and order, leaving out
  the driver's name, and when "Already aboard" is printed are only tested.
- **"This day can't work."** The planner only gives that verdict if no plan could keep the rules
  above. The reasons that it prints, and that it spots such a day at all, are only tested.

The proofs are about the day as it was read, and about runs that finish. They don't rule out a crash.

Only tested:
- **Reading the rest of the file:** seats, spaces, licenses, places, hours and trips. That's also
  where an upstream trip is refused.
- **The printed text.** A separate script follows the plans for some 200 made-up days, and checks the
  rules again from the file. It reads every line: the summary, the list under "The day", and each
  itinerary with its waits, breaks and notes. It has each driver do just what their own page says, and
  compares the loads with "The day". It adds up the guests' "Wait" rows, and compares the summary.
- **That the drives are timed as well as they can be.** On 300 made-up days, no other times for the
  same drives keep the guests out for less time in all.
- **That a plan is found, and keeps waits short.** On tiny days with one guest, the search is compared
  with trying everything. On days of two to four trips where no guest need lose a minute, it has to
  do as well as a known plan, and guests may lose a tenth of a minute each on average. On tighter
  days the best isn't known, so lost time and driving are only held near what the search gets now.
