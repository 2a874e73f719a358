import ./samples { edited, load, mover, one_trip, place }

test "a day is read with its defaults" {
  day = load(one_trip, [(`"start": "Hotel"`, `"start": " hotel", "latest": "18:30"`)])
  (base, hotel, bottom) = (place(day, "Base"), place(day, "Hotel"), place(day, "Bottom"))
  expect day.movers[mover(day, "Bo")] == Mover {
    name: "Bo",
    role: :guest,
    start: hotel,
    overnight: hotel,
    earliest: 360,
    latest: 1110,
  }

  expect day.movers[mover(day, "Dube")].role == :staff([mover(day, "Truck"), mover(day, "Trailer")])
  expect day.movers[mover(day, "Gift")].role == :staff([])
  expect day.map.minutes(base, bottom) == 50 and day.map.minutes(bottom, base) == 60
  expect day.map.minutes(hotel, base) == 10
  expect day.trips[0].aboard == ["Gift", "Ann", "Bo", "Red", "Blue"].map(name => mover(day, name))
}

fn complaint(before: Str, after: Str) -> Text {
  _ = read(edited(one_trip, [(before, after)])) catch e { return e.message }
  "accepted"
}

test "a trip goes downstream, from landing to landing, and takes time" {
  expect complaint(`"Top", "Middle", "Bottom"`, `"Bottom", "Top"`)
    == "Morning: Bottom isn't downstream of Top"
  expect complaint(`"from": "Top"`, `"from": "Bottom"`)
    == "Morning: Bottom isn't downstream of Bottom"
  expect complaint(`"Bottom", "launches"`, `"Base", "launches"`) == "Morning: Base isn't a landing"
  expect complaint("12:00", "09:00") == "Morning: it has to land after it launches"
}

test "each name stands for one thing, of the right kind" {
  expect complaint(`"Red", "Blue"], "start"`, `"Red", "ANN"], "start"`)
    == `the name "Ann" is used twice`
  expect complaint(`["Base", "Hotel"]`, `["Base", "top"]`) == `two places are named "top"`
  expect complaint(`"start": "Hotel"`, `"start": "Inn"`) == `Ann: there's no place named "Inn"`
  expect complaint(`["Truck"]`, `["Trailer"]`) == `Dube: there's no vehicle named "Trailer"`
  expect complaint(`["Gift", "Ann"`, `["Red", "Ann"`) == `Morning: there's no person named "Red"`
  expect complaint(`["Gift", "Ann"`, `["Ann", "Ann"`) == "Morning: Ann is listed twice"
  expect complaint(`"to": "Hotel"`, `"to": "Base"`)
    == "the road from Base to Base: it has to join two different places"
}

test "a wrong value or field is refused" {
  expect complaint("09:00", "9am") == `Morning: "9am" isn't a time from 00:00 to 24:00`
  expect complaint("20:00", "05:00") == "the day ends before it starts"
  expect complaint("20:00", "8pm") == `ends: "8pm" isn't a time from 00:00 to 24:00`
  expect complaint(`"seats": 4`, `"seats": 0`)
    == `line 11: "vehicles[0].seats": must be at least 1, for the driver`
  expect complaint(`"minutes": 10`, `"minutes": 0`)
    == `line 6: "roads[0].minutes": must be 1 to 1440`
  expect complaint(`"start": "Hotel"`, `"start": "Hotel", "overnite": "Base"`)
    == `"guests[0]": line 17: the name at column 57 isn't allowed here`
  expect complaint(`"Dube"`, `" "`) == `line 14: "staff[0].name": can't be blank`
  expect complaint(`"Dube"`, `"Du\u001bbe"`)
    == `line 14: "staff[0].name": can't have control characters`
}

test "a trip's rigging, briefing and derigging are whole minutes" {
  trip =
    load(one_trip, [(`"lands"`, `"rigging": 1, "briefing": 2, "derigging": 3, "lands"`)]).trips[0]
  expect (trip.rigging, trip.briefing, trip.derigging) == (1, 2, 3)

  field = each("rigging", "briefing", "derigging")
  expect complaint(`"lands"`, "\"{field}\": 0, \"lands\"") == "accepted"
  value = each("-1", "1441", "1.5", `"5"`, "null", "true")
  expect complaint(`"lands"`, "\"{field}\": {value}, \"lands\"").contains("trips[0].{field}")
}

test "they lie between the two midnights" {
  expect complaint(`"lands"`, `"rigging": 500, "briefing": 40, "derigging": 720, "lands"`)
    == "accepted"
  expect complaint(`"lands"`, `"rigging": 500, "briefing": 41, "lands"`)
    == "Morning: its rigging or briefing would begin before 00:00"
  expect complaint(`"lands"`, `"derigging": 721, "lands"`)
    == "Morning: its derigging would end after 24:00"
}

test "a trip needs staff just if it has rigging or derigging" {
  (rigging, briefing, derigging) = (each(0, 1), each(0, 1), each(0, 1))
  jobs = "\"rigging\": {rigging}, \"briefing\": {briefing}, \"derigging\": {derigging}"
  (people, has_staff) =
    each((`["Ann", "Bo"]`, false), (`["Ann", "Gift"]`, true), (`["Dube"]`, true))
  expect complaint(`["Gift", "Ann", "Bo"]`, "{people}, {jobs}")
    == if has_staff or (rigging, derigging) == (0, 0) {
      "accepted"
    } else {
      "Morning: its rigging or derigging needs staff among its people"
    }
}

test "the minutes for stops are whole, and each can be left out" {
  day = load(one_trip, [
    (`"landings"`, `"stop_minutes": {"people": 1, "trailer": 1440}, "landings"`),
  ])
  expect day.stop_minutes == StopMinutes { people: 1, raft: 0, trailer: 1440 }
  expect complaint(`"landings"`, `"stop_minutes": {"rafts": 1}, "landings"`)
    .contains("stop_minutes")
  expect complaint(`"landings"`, `"stop_minutes": 5, "landings"`).contains("stop_minutes")
  expect complaint(`"landings"`, `"stop_minutes": null, "landings"`).contains("stop_minutes")

  (field, value) = (each("people", "raft", "trailer"), each("-1", "1441", "1.5", `"5"`, "null"))
  expect complaint(`"landings"`, "\"stop_minutes\": \{\"{field}\": {value}}, \"landings\"")
    .contains("stop_minutes.{field}")
}

test "pickups are rounded to whole minutes from 1 to 60, and to 1 if that's left out" {
  expect load(one_trip).round_pickups == 1

  minutes = each(1, 7, 60)
  day = load(one_trip, [(`"landings"`, "\"round_pickups\": {minutes}, \"landings\"")])
  expect day.round_pickups == minutes
}

test "any other rounding is a mistake that names the field" {
  value = each("0", "61", "-5", "2.5", "99999999999999999999", `"5"`, "null", "true", "[5]", `{}`)
  expect complaint(`"landings"`, "\"round_pickups\": {value}, \"landings\"")
    .contains("round_pickups")
}

test "a damaged file is read or refused, without a panic" (position: u16, new_byte: u8?) {
  var source = copy one_trip.bytes
  at = Int(position) % source.size
  if new_byte is some(byte) { source[at] = byte } else { source.truncate(at) }
  _ = read(source) catch e {
    expect not e.message.is_empty()
    return
  }
}

test "two trips can't share a name, and nobody's day can end before it starts" {
  second = `{"name": "morning", "from": "Top", "to": "Bottom", "launches": "14:00", "lands": "15:00", "people": ["Gift"], "rafts": ["Red"]}`
  expect complaint(`"trips": [`, "\"trips\": [{second}, ") == `two trips are named "Morning"`
  expect complaint(`"name": "Gift"`, `"name": "Gift", "earliest": "20:01"`)
    == "Gift: the latest time is before the earliest"
}

type Site = top | bottom | base
type Morning = Int where 0 <= it <= 720
type Evening = Int where 720 <= it <= 1440

// The fields that every entry has, of which all but the start may be left out.
data Stated { start: Site, overnight: Site?, earliest: Morning?, latest: Evening? }

fn Stated.as_json(self) -> Text {
  var fields = "\"start\": \"{@start.name}\""
  if @overnight is some(site) { fields += ", \"overnight\": \"{site.name}\"" }
  if @earliest is some(time) { fields += ", \"earliest\": \"{clock.format(time)}\"" }
  if @latest is some(time) { fields += ", \"latest\": \"{clock.format(time)}\"" }
  fields
}

// The proved check can only be as right as the limits that it's given.
test "everyone and everything is read with its own places, hours, sizes and licenses" (
  stated: [Stated; 5],
  seats: Seats,
  spaces: (u32, u32),
  has_hitch: Bool,
  may_drive: Bool,
  may_tow: Bool,
) {
  hitch = if has_hitch { `"Cage"` } else { "" }
  drives = if may_drive { `"Van"` } else { "" }
  tows = if may_tow { `"Cage"` } else { "" }
  day = load("""
    \{"starts": "06:00", "ends": "20:00", "landings": ["top", "bottom"], "places": ["base"],
     "roads": [], "trips": [],
     "trailers": [\{"name": "Cage", "raft_spaces": {spaces.0}, {stated[0].as_json()}}],
     "vehicles": [\{"name": "Van", "seats": {seats}, "raft_spaces": {spaces.1}, "tows": [{hitch}],
       {stated[1].as_json()}}],
     "staff": [\{"name": "Dube", "drives": [{drives}], "tows": [{tows}], {stated[2].as_json()}}],
     "guests": [\{"names": ["Ann"], {stated[3].as_json()}}],
     "rafts": [\{"names": ["Red"], {stated[4].as_json()}}]}
    """)

  (cage, van) = (mover(day, "Cage"), mover(day, "Van"))
  roles: List<Role> = [
    :trailer(spaces.0),
    :vehicle(Vehicle { seats, raft_spaces: spaces.1, tows: [cage].filter(_ => has_hitch) }),
    :staff([van].filter(_ => may_drive) + [cage].filter(_ => may_tow)),
    :guest,
    :raft,
  ]

  expect day.movers.size == 5
  for at, name in ["Cage", "Van", "Dube", "Ann", "Red"] {
    expect day.movers[mover(day, name)] == Mover {
      name,
      role: roles[at],
      start: place(day, stated[at].start.name),
      overnight: place(day, (stated[at].overnight else stated[at].start).name),
      earliest: stated[at].earliest else 360,
      latest: stated[at].latest else 1200,
      has_own_earliest: stated[at].earliest is not none,
    }
  }
}

// There are few times, so that entries often agree.
type FewMinutes = Int where 1 <= it <= 2

data Listing { from: Site, to: Site, minutes: FewMinutes, minutes_back: FewMinutes? }

fn Listing.as_json(self) -> Text {
  back = if @minutes_back is some(minutes) { ", \"minutes_back\": {minutes}" } else { "" }
  to = @to.name.upper_ascii()
  "\{\"from\": \"{@from.name}\", \"to\": \"{to}\", \"minutes\": {@minutes}{back}}"
}

fn Listing.time_for(self, from: Site, to: Site) -> Int? {
  if (from, to) == (@from, @to) { return @minutes }
  if (from, to) == (@to, @from) { @minutes_back else @minutes } else { none }
}

test "roads are refused just if entries disagree, and else each takes what all its entries say" (
  drawn: [Listing; 3],
) {
  entries = drawn.filter(entry => entry.from != entry.to)
  source = """
    \{"landings": ["top", "bottom"], "places": ["base"], "trips": [],
     "roads": [{entries.map(entry => entry.as_json()).join(", ")}]}
    """
  disagree = Site.all.any(from => Site.all.any(to => {
    Set.of(entries.filter_map(entry => entry.time_for(from, to))).size > 1
  }))

  day = read(source) catch e {
    expect disagree and e.message.contains("minutes_back")
    return
  }

  // With these times, no way round by the third place is quicker.
  expect not disagree
  for entry in entries {
    (from, to) = (place(day, entry.from.name), place(day, entry.to.name))
    expect day.map.minutes(from, to) == entry.time_for(entry.from, entry.to)
    expect day.map.minutes(to, from) == entry.time_for(entry.to, entry.from)
  }
}
