# Reviews

## 2027-01-09, at 9ff0f1a
One bug was found. No plan broke a rule on drivers, seats, spaces or trails, and nothing crashed.

### Bug: a detour between a guest's two trips counts for almost nothing
Six guests are driven 50 minutes out of their way, to save 40 minutes of driving. Plan this day:

```json
{"starts": "06:00", "ends": "18:00", "landings": ["Top", "Mid", "Lower", "Bottom"], "places": ["Base"],
 "roads": [{"from": "Base", "to": "Top", "minutes": 10}, {"from": "Base", "to": "Mid", "minutes": 45},
  {"from": "Base", "to": "Lower", "minutes": 45}, {"from": "Mid", "to": "Lower", "minutes": 40},
  {"from": "Base", "to": "Bottom", "minutes": 50}],
 "vehicles": [{"name": "Van", "seats": 9, "raft_spaces": 1, "start": "Base"}],
 "staff": [{"name": "Dube", "drives": ["Van"], "start": "Base"},
  {"name": "Gift", "start": "Base", "latest": "12:00"}, {"name": "Tembo", "start": "Base", "earliest": "11:00"}],
 "guests": [{"names": ["Ann", "Bo", "Cy", "Di", "Ed", "Flo"], "start": "Base"}],
 "rafts": [{"names": ["Red"], "start": "Base"}],
 "trips": [{"name": "Morning", "from": "Top", "to": "Mid", "launches": "08:00", "lands": "10:00",
   "people": ["Gift", "Ann", "Bo", "Cy", "Di", "Ed", "Flo"], "rafts": ["Red"]},
  {"name": "Afternoon", "from": "Lower", "to": "Bottom", "launches": "13:00", "lands": "15:00",
   "people": ["Tembo", "Ann", "Bo", "Cy", "Di", "Ed", "Flo"], "rafts": ["Red"]}]}
```

**The right answer** takes the guests straight from Mid to Lower: 10:00-10:40 Mid -> Lower with everyone,
10:40-11:25 Lower -> Base with Gift, and 12:15-13:00 Base -> Lower with Tembo. That's 5 h 40 min of
driving and no detour. NOTES.md has it as settled that "a detour counts against a plan as waiting does",
with each guest's minute worth four of driving. It exempts no detour, and says that "Detours" counts those
between trips too. So these detours cost 6 x 50 x 4 = 1,200 minutes, against the 40 that they save.

**The program** prints this, at the default effort and at 300:

```text
2 trips, 7 drives, 5 h 00 min of driving.
Waiting: none for any guest.
Detours: 6 of 6 guests, at most 50 min each.
...
Ann
  07:50-08:00  Base -> Top      Ride in Van, driven by Dube
  08:00-10:00  Top -> Mid       On the river: Morning
  10:00-10:45  Mid -> Base      Ride in Van, driven by Dube
  10:45-12:15  Base             Break 1 h 30 min
  12:15-13:00  Base -> Lower    Ride in Van, driven by Dube
  13:00-15:00  Lower -> Bottom  On the river: Afternoon
```

It does find the three direct drives if the guests skip the afternoon trip and spend the night at Lower.

The right answer changes the plan of a file that has none of the newer fields, which rules 11 and 13 in
NOTES.md forbid. So the owner has to say which gives way.

### For the owner to decide
README.md or NOTES.md allows each of these, but each could hurt a user.
- **Should a pickup that isn't round get a warning?** With `starts` at 06:00 and `round_pickups` 5, a guest
  who is only transferred, from a lodge 8 minutes from the van, is picked up at 06:08. The whole day is
  free, and 06:10 would do. Nothing says so, and staff may round that page by hand again.
- **Should the waiting that rounding adds have a limit?** It adds up along a run of pickups. In
  examples/high-season.json nobody waits. With `round_pickups` 15, 30 and 60, the longest waits are 10 min,
  40 min and 1 h 36 min.
- **Should a transfer leave at night?** Without `starts`, that same guest is picked up at 00:08.
- **Should a page say which plan it's from?** `--for` plans the day again, so a page printed with another
  `--effort` can contradict those handed out, and nothing on it shows that.
- **Should a trip with `rigging` need staff?** Take Gift off the trip in examples/rigging.json. The day is
  planned with no warning, and nobody's page has the rigging or the derigging.
- **Should "no plan was found" advise more effort first,** and not another driver or vehicle? One made-up day,
  with 11 guests and a single passenger seat, got that at the default effort and a plan at 100.

### What was tried
- 5,300 made-up days from a new generator, with one-seat vehicles, own hours, transfers, several trips for
  a guest, stop times and rounding. All 3,475 plans passed test/replay.py, and the rest were refused plainly.
- 438 more, compared with the slow model in test/round_pickups.py. None differed.
- 193 days with no plan found at effort 1, tried again in other orders and with more effort. One then got
  a plan, which the default effort finds too.
- High-season with drivers or trucks taken away, 400 guests on one trip, 60 guests and one small van,
  ferrying trucks, and days with no plan and one-minute roads. None took over 14 seconds.
- Bad values of `round_pickups`, repeated and misspelled fields, odd names and times, and files that were
  cut short, doubled, linked or not UTF-8. Each was read rightly or refused.
- `--for` against the whole plan, one core against four, a full disk, and piping the program into itself.

## 2027-01-09, at 9fdc795
One new bug was found. The code is as it was at the last review, so that bug and those questions still stand.

### Bug: a transfer is held back for hours, though the van and its driver are free
Ann can leave the airport at 08:00, and is left there until 15:40. Plan this day, which has no trips:

```json
{"starts": "06:00", "ends": "20:00", "landings": [], "places": ["Base", "Airport"], "trips": [],
 "roads": [{"from": "Base", "to": "Airport", "minutes": 20}],
 "vehicles": [{"name": "Van", "seats": 9, "start": "Base"}],
 "staff": [{"name": "Dube", "drives": ["Van"], "start": "Base"}],
 "guests": [{"names": ["Ann"], "start": "Airport", "overnight": "Base", "earliest": "08:00", "latest": "16:00"},
  {"names": ["Bo"], "start": "Airport", "overnight": "Base", "earliest": "17:00"}]}
```

**The right answer** is 07:40-08:00 Base -> Airport, and 08:00-08:20 Airport -> Base with Ann. NOTES.md has
it as settled that "a transfer that no trip ties down leaves as early as everyone's hours allow", and
README.md says that it "already leaves as early as it can". That takes no more drives or driving, and Bo's
time is the same. The program gives just those times if Bo is left out, or if Ann's `latest` is 08:20.

**The program** prints this, at the default effort and at 300:

```text
0 trips, 4 drives, 1 h 20 min of driving.
Waiting: none for any guest.
...
15:20-15:40  Base -> Airport: Van, driven by Dube
15:40-16:00  Airport -> Base: Van, driven by Dube
             People: Ann
16:00-16:20  Base -> Airport: Van, driven by Dube
17:00-17:20  Airport -> Base: Van, driven by Dube
             People: Bo
```

Without her `latest`, Ann leaves with Bo at 17:00, nine hours after she could, and the summary still has no
waiting. It happens beside trips too. In examples/rigging.json, move the trip to 15:00-17:00 and `ends` to
20:00, and add that airport, with Ann's transfer for a new guest who has no `latest`. The van stands at Base
until after 13:00, and that guest leaves at 17:59.

NOTES.md also says that "the staff's days are kept short, and then each drive leaves as soon as it can". The
times above keep that line and break the settled one. And as with the last bug, the right answer changes the
plan of a file that has none of the newer fields, which rules 11 and 13 forbid. So the owner has to say which
gives way.

### For the owner to decide
- **Should a road that's listed twice be a mistake?** Add `{"from": "Bottom", "to": "Base", "minutes": 55}`
  to examples/rigging.json, as someone might for the climb back who doesn't know of `minutes_back`. The
  quicker entry is used both ways, with no warning, so the guests' ride home is planned at 30 minutes.
- **Should a guest with nothing to do get a warning?** Take Bo off the trip in that file, as by a slip. The
  plan leaves Bo behind, and nothing says so but the "All day" on Bo's own page.
- **Should "This day can't work" count `stop_minutes` and the drivers' hours?** Give a day one transfer whose
  hours are too short for getting on and off, or end before any driver's begin. The whole search runs, and
  then suggests another driver or vehicle, or more effort. That took 16 and 33 seconds on the high-season
  example, and 95 and 180 on a day of 8 trips. The guest is named rightly.

### What was tried
The last review mostly checked rules on made-up days, so this one mostly asked whether the plans make sense.
- 36 days of 15 to 56 airport-style transfers with tight hours, each built from a known plan. All got a plan
  that passed test/replay.py, with no more driving than the known one.
- Each example copied up to 8 times into one file (twice for high-season), on one map and on separate maps.
  All passed the replay. On separate maps each copy was driven as much as it is alone, or 7% more for
  high-season. A row of 4 to 12 hotels along one road got the best plan.
- 90 days at the default effort, with up to 25 hotels or with every driver afloat, searched for round trips
  that could just be left out. One had an empty one of 14 minutes, which README.md allows. Three got no plan.
  One of those has none, and for the other two it isn't known.
- One impossible errand in an otherwise good day, double and nested bookings, trips outside the day's hours,
  and missing seats and licenses. Each was refused, and named someone or something that was stuck.
- A byte order mark, nulls, numbers like `5.0`, 1,000 places, and names with commas, invisible characters or
  other scripts, or that look like a heading or a place. Each was read rightly or refused.
