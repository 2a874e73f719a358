# shuttles

This command plans a day of vehicle shuttles for a rafting outfitter. Rafts only go downstream, so trucks,
trailers and drivers have to get people and rafts to the start of each trip, and meet them at the finish.
That can mean leaving a truck at a landing and fetching its driver in another.

You describe the day in a file. The program prints a summary, the day's drives, and an itinerary for every
person, vehicle, trailer and raft.

## Planning a day
Build the program with `stet build -o shuttles`, and give it the day's file. In
[examples/shuttle.json](examples/shuttle.json) both drivers guide the trip, so the plan begins by leaving a
truck at the finish. Leave off `| head` to see all of it.

```console
$ ./shuttles examples/shuttle.json | head
1 trip, 10 drives, 4 h 20 min of driving.
Waiting: none for any guest.
Detours: none for any guest.

== The day ==

07:15-07:55  Base -> Rapid 10: Cruiser, driven by Mutale
07:15-07:55  Base -> Rapid 10: Unimog, driven by Chipo
07:55-08:35  Rapid 10 -> Base: Cruiser, driven by Chipo
             People: Mutale
```

`--for` prints just one itinerary, which is also called a page:

```console
$ ./shuttles examples/shuttle.json --for Ann
Ann
  08:45-09:00  Falls Hotel -> Boiling Pot  Ride in Cruiser, driven by Mutale
  09:00-12:00  Boiling Pot -> Rapid 10     On the river: Morning run
  12:00-12:40  Rapid 10 -> Base            Ride in Unimog, driven by Chipo
  12:40-12:50  Base -> Falls Hotel         Ride in Unimog, driven by Chipo
  Overnight    Falls Hotel
```

A driver's page also says who and what gets on and off, who is aboard when they take over, and when a
vehicle that they leave is next needed:

```console
$ ./shuttles examples/shuttle.json --for Chipo
Chipo
  07:15-07:55  Base -> Rapid 10            Drive Unimog
                                           Leave Unimog here, for you at 12:00
  07:55-08:35  Rapid 10 -> Base            Drive Cruiser
                                           Already aboard: Mutale
  08:35-08:45  Base -> Falls Hotel         Ride in Cruiser, driven by Mutale
  08:45-09:00  Falls Hotel -> Boiling Pot  Ride in Cruiser, driven by Mutale
  09:00-12:00  Boiling Pot -> Rapid 10     On the river: Morning run
  12:00-12:40  Rapid 10 -> Base            Drive Unimog
                                           At Rapid 10: load Red; pick up Mutale, Ann, Bo, Cy
                                           At Base: unload Red
  12:40-12:50  Base -> Falls Hotel         Drive Unimog
                                           At Falls Hotel: drop off Ann, Bo, Cy
  12:50-13:05  Falls Hotel -> Boiling Pot  Drive Unimog
                                           At Boiling Pot: drop off Mutale
  13:05-13:30  Boiling Pot -> Base         Drive Unimog
  Overnight    Base
```

A plan isn't saved, `--for` plans the day again, and a page doesn't say which plan it's from. So **hand out
all pages from one run of the whole plan,** and all of them anew after any change to the file.

The plan comes from a search that puts guests' time first and driving second. It may not be the best
one, and a hard day may have a plan that it misses. `--effort N` (10 by default) sets how long it
searches. On four cores, the default takes about 10 seconds for 5 trips, as in
[examples/high-season.json](examples/high-season.json), and 5 minutes for 20. The same file and effort
always give the same plan.

| Exit code | What it means |
|-|-|
| 0 | A plan was printed. |
| 1 | There's no plan, and the message says who is stranded. "This day can't work" is certain, but "no plan was found" only means that the search failed. |
| 2 | There's a mistake in the file or on the command line. |
| 3 | The output was lost. |
| 141 | A pipe closed early, as it may with `\| head`. The program ends quietly. |

## Reading a plan
A raft counts as aboard the vehicle, whether that or its trailer carries it. So it's unloaded and
loaded when it changes vehicles, even along with its trailer. When a trailer is unhitched, every raft
is unloaded, and those that go on are loaded again.

A guest's stop between their own trips is a "Break", which isn't waiting and doesn't count against a plan.
Detours and getting on and off count there as they do at any other time.

If any guests have no trip and no drive, as when one was left off their trip by a slip, the summary ends
with their names, in the file's order: `On no trip or drive: Di, Bo.` The day is planned all the same.

## The day's file
The file is JSON, as in [examples/shuttle.json](examples/shuttle.json). Give `-` as its name to read standard
input. Times are written as `"07:30"`. In this table, a `?` marks what can be left out.

| Field | What it holds |
|-|-|
| `starts`?, `ends`? | The working day, by default 00:00 to 24:00 |
| `stop_minutes`? | The minutes that a stop takes for `people`?, for each `raft`? and for a `trailer`? |
| `round_pickups`? | The minutes that guests' pickups are rounded to |
| `landings` | The landings' names, **from upstream to downstream** |
| `places`? | The names of other places, such as the base, hotels and junctions |
| `roads` | `from`, `to`, `minutes`, and `minutes_back`? if the way back differs |
| `trailers`? | `name`, `raft_spaces` |
| `vehicles`? | `name`, `seats` (counting the driver's), `raft_spaces`? of its own, and the trailers that it `tows`? |
| `staff`? | `name`, the vehicles that this person `drives`?, and the trailers that they may pull, as `tows`? |
| `guests`?, `rafts`? | Groups, each with its `names` |
| `trips` | `name`, the landings `from` and `to`, the times it `launches` and `lands`, the names of its `people` and `rafts`, and its minutes of `rigging`?, `briefing`? and `derigging`? |

Each trailer, vehicle, member of staff and group also has a `start` place, and an `overnight`? place,
which is its start unless you say otherwise. Its own `earliest`? and `latest`? replace the day's hours.

A road is for both directions. Two entries for the same two places, in either order, are a mistake if they
disagree about either direction.

A guest who is on no trip and has a drive is a *transfer*. With an `earliest` of their own, they're waiting
from that time, even if it's before `starts`. It's ordinary waiting, which has a "Wait" row at the top of
their page, and counts in the summary and against the plan. So they may still wait a little to share a ride.

**A transfer with no `earliest` of their own may leave at any time within their hours,** and that isn't
counted as waiting. It may be late in the day, or without `starts`, at midnight.

## Time for stops, rigging and briefings
These fields are whole minutes from 0 to 1440, and 0 if they're left out. The day in
[examples/rigging.json](examples/rigging.json) uses them all. It has
`"stop_minutes": {"people": 3, "raft": 5, "trailer": 10}`, and its trip has
`"rigging": 45, "briefing": 15, "derigging": 20`.

| A trip's | Who and what it holds | When |
|-|-|-|
| `rigging` | Its staff and rafts, at the first landing | Until the briefing starts. The rafts then stay until the launch, so they're due by the briefing even with no rigging |
| `briefing` | All its people, at the first landing | Until the launch |
| `derigging` | Its staff and rafts, at the last landing | From when it lands. The guests are free at once |

A trip with `rigging` or `derigging` above 0 is a mistake unless it has staff among its people. Any other
trip may go without staff, even with a `briefing`.

Each "At" line on a driver's page takes `people` once if it picks up or drops off anyone, `raft` for each
raft, and `trailer` if it hitches or unhitches. That's the drive's "Loading", which ends as it leaves, or
its "Unloading", which starts as it arrives. Both hold the vehicle, driver, trailer and rafts throughout.
A passenger only needs the last `people` minutes for "Getting on", or the first for "Getting off".

In the example, Gift and the raft go ahead, so that the guests are spared the rigging:

```console
$ ./shuttles examples/rigging.json --for Gift
Gift
  07:24-07:27  Base            Getting on
  07:27-07:42  Base -> Top     Ride in Van, driven by Dube
  07:42-07:45  Top             Getting off
  07:45-08:00  Top             Wait 15 min
  08:00-08:45  Top             Rigging: Run
  08:45-09:00  Top             Briefing: Run
  09:00-11:00  Top -> Bottom   On the river: Run
  11:00-11:20  Bottom          Derigging: Run
  11:20-12:21  Bottom          Wait 1 h 01 min
  12:21-12:24  Bottom          Getting on
  12:24-12:54  Bottom -> Base  Ride in Van, driven by Dube
  12:54-12:57  Base            Getting off
  Overnight    Base
```

These rows aren't waiting, but sitting aboard at another's stop is. Under "The day" and on the pages of
things, a drive's times are when it moves. A day with these fields takes two or three times as long to
plan, and gains more from a higher `--effort`.

## Pickups on round times
`"round_pickups": 5` has guests ready at 08:20, and not at 08:24. It takes whole minutes from 1 to 60, and
1 is the same as leaving it out. A time is round if it's a multiple of those minutes, counted from 00:00.

A guest whose first leg is a drive has a *pickup*, which is the start of "Getting on", or else the
departure. The day is planned and timed as usual. Then each pickup goes back to the last round time, along
with its drive. The drives that lead up to it leave earlier by no more than is needed, and a pickup on one
of those goes back to a round time in its turn. Every other drive keeps its time, so staff's times and
rides home aren't rounded.

The minutes left over are ordinary waiting, on the pages and in the summary. This adds the field to the
example above:

```console
$ sed 's/"starts"/"round_pickups": 5, "starts"/' examples/rigging.json | ./shuttles - --for Ann
Ann
  08:20-08:23  Base            Getting on
  08:23-08:38  Base -> Top     Ride in Van, driven by Dube
  08:38-08:41  Top             Getting off
  08:41-08:45  Top             Wait 4 min
  08:45-09:00  Top             Briefing: Run
  09:00-11:00  Top -> Bottom   On the river: Run
  11:00-11:03  Bottom          Getting on
  11:03-11:33  Bottom -> Base  Ride in Van, driven by Dube
  11:33-11:36  Base            Getting off
  Overnight    Base
```

**A pickup isn't rounded if there's no room for it to go back.** That's when someone or something would
start before their hours or be called away from a trip, or an earlier pickup would be pushed off a round
time. It's common for a transfer, who is often picked up as soon as their hours allow. The plan
is still printed, with no warning, and its other pickups are rounded.

## What's proved, and what's tested
`stet prove` checks the proofs, and `stet test --scripts` runs the tests.

### Proved
The proofs are about the plan that the program works out, and not about the text that it prints. Apart from
the roads and the staff for rigging, they take it on trust that the file was read rightly. They don't rule
out a crash.

The search isn't proved. **Its plan is checked on every run,** and again after any rounding. If the check
fails, the program stops and prints no plan. The check is proved to pass a plan only if:
- each drive has a driver aboard who may drive the vehicle and tow its trailer,
- no drive has more people than seats, or more rafts than its vehicle and trailer have spaces for,
- everyone and everything leaves from where it last arrived, no sooner than it arrived, and is at its
  overnight place in time,
- each trip runs at its times with its own people and rafts,
- no drive is quicker than the roads allow, and
- each loading, unloading, rigging, briefing and derigging has its full time, within the hours of
  everyone and everything that it needs, and overlaps nothing else that they do.

So it's proved that no vehicle leaves without its driver, or before it's unloaded and loaded. Nobody misses
a trip, is in two places at once, or is on the road during their own rigging, briefing or derigging.

These are proved too:
- **Road times.** The map has just the file's roads, with their times there and back. It never has two
  times for one direction of a road, and the time between two places is that of the quickest route. The
  proof starts once the JSON is decoded. That entries which agree are accepted is only tested.
- **Somebody rigs each trip.** A file is only accepted if every trip with rigging or derigging has staff on
  it. That other trips may go without staff is only tested.
- **Itineraries.** An itinerary has just the drives and trips that its owner is on, in order and once
  each. They join up, from the start to the overnight place.
- **What gets on and off.** Each drive has a list of what gets on, and one of what gets off. Following them
  gives every drive exactly its own people, rafts and trailer, and each vehicle starts and ends the day
  empty and unhitched. Whoever goes straight on with the vehicle stays aboard, except that every raft comes
  off when the trailer does.
- **Rounding changes only times.** The step that rounds the pickups keeps every drive, with its route,
  vehicle, driver, load and length, and makes none leave later. With 1, it changes nothing. That pickups
  end up on round times is only tested.
- **"This day can't work"** is only the verdict if no plan could keep the rules above. Its reasons, and
  that such a day is spotted at all, are only tested.

### Only tested
- **The rest of the file is read rightly.** That covers seats, spaces, licenses, places, hours, trips, the
  minutes for each job and `round_pickups`, and refusing a trip that goes upstream.
- **The printed text is right.** A separate script reads every line of the plans for some 700 made-up days,
  and checks the rules again from the file. It has each driver do just what their own page says, times each
  job, and compares the pages with "The day" and the summary. Another runs the examples on this page.
- **Pickups go to round times.** Some 130 made-up days are planned with and without `round_pickups`. They
  get the same drives, and their times differ just as a slow model of the rounding says.
- **A time of 0, or a `round_pickups` of 1, is the same as leaving it out.** Both ways, 28 days have to get a
  recorded plan for the first, and 32 days their recorded output for the second. So those plans can't change
  unnoticed. No guest on those days is driven between two trips.
- **The drives are timed as well as they can be,** before any rounding. On 600 made-up days, half of them
  with stops and jobs that take time, no other times for the same drives keep the guests out for less in all.
- **A plan is judged by what its guests' pages show.** On hundreds of plans for one day, the search counts
  just the minutes of their rows, apart from the breaks.
- **A plan is found.** Made-up days that are known to have a plan have to get one, even with no minute to
  spare. The search misses it on one of 36 tiny days whose stops and jobs take time.
- **Transfers aren't held back.** On 200 small days of one van and an airport, the plan costs just what the
  best one does, found by trying everything. Beside trips, it has to do as well as a known plan.
- **Guests lose little time** to waits and detours. On tiny days with one guest, the search is compared
  with trying everything. On days of two to four trips where no guest need lose a minute, it has to do as
  well as a known plan. Guests may lose a tenth of a minute each on average there, or three quarters if
  stops and jobs take time. No guest on those days takes two trips. On other days the best plan isn't
  known, so the tests only hold lost time and driving near what the search gets now.

## Finding your way in the code
[NOTES.md](NOTES.md) has the rules that must always hold, and the finer points that this page leaves out.

src/day_file.stet reads the day, and src/planner.stet plans it. Its search, in src/search.stet, takes a draft
apart and repairs it over and over. src/plan.stet checks the result, and src/report.stet prints it. A module's
tests are beside it, those of the whole program are in src/main.tests and src/scenes/, and the scripts in test/
try the built program on made-up days.

Some things look like copies but check one another, so keep them apart. They are src/rules.stet and the check
in src/plan.stet, src/stop.stet and src/busy.stet, `timetable.cost` and the pages, and each slow model in the
tests and the code that it checks.
