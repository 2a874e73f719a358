// Reads the JSON file that describes a day. README.md gives its format.
import format
import json { Json }
import scan
import unicode
import ./clock
import ./day { Allowance, Day, Mover, MoverId, Role, RoundMinutes, StopMinutes, Trip, Vehicle }
import ./roads { PlaceId, Road, RoadMap, RoadMinutes }

pub data Mistake { message: Text }

type Name = Text
  where not unicode.trim(it).is_empty(), "can't be blank",
    not it.chars.any(c => c.is_unsafe_to_print()), "can't have control characters"

type Names = List<Name> where it.size > 0, "needs at least one name"
type Seats = u32 where it >= 1, "must be at least 1, for the driver"

data DayFile is Json {
  starts: Text = "00:00",
  ends: Text = "24:00",
  stop_minutes: StopMinutes = StopMinutes {},
  round_pickups: RoundMinutes = 1,
  landings: List<Name>,
  places: List<Name> = [],
  roads: List<RoadEntry>,
  vehicles: List<VehicleEntry> = [],
  trailers: List<TrailerEntry> = [],
  rafts: List<GroupEntry> = [],
  staff: List<StaffEntry> = [],
  guests: List<GroupEntry> = [],
  trips: List<TripEntry>,
}

data RoadEntry { from: Name, to: Name, minutes: RoadMinutes, minutes_back: RoadMinutes? }

// The fields that everyone and everything has.
data Ends { start: Name, overnight: Name?, earliest: Text?, latest: Text? }

data VehicleEntry {
  name: Name,
  seats: Seats,
  raft_spaces: u32 = 0,
  tows: List<Name> = [],
  ends: format.Flat<Ends>,
}

data TrailerEntry { name: Name, raft_spaces: u32, ends: format.Flat<Ends> }

data StaffEntry {
  name: Name,
  drives: List<Name> = [],
  tows: List<Name> = [],
  ends: format.Flat<Ends>,
}

data GroupEntry { names: Names, ends: format.Flat<Ends> }

data TripEntry {
  name: Name,
  from: Name,
  to: Name,
  launches: Text,
  lands: Text,
  people: Names,
  rafts: Names,
  rigging: Allowance = 0,
  briefing: Allowance = 0,
  derigging: Allowance = 0,
}

pub fn read(source: [u8]) -> Day {
  // The map has each of the file's roads, there and back, and no other.
  claim if succeeds and json.decode_strict<DayFile>(source) returns file {
    are_listed(result.map.roads, result.map.names, file.roads)
  }

  // It makes no difference which of a road's entries a driver goes by.
  claim if succeeds { have_one_time_each(result.map.roads) }

  // Somebody is there to do all the rigging and derigging.
  claim if succeeds {
    every trip in result.trips { has_hands(trip, result.movers) }
  }

  file = json.decode_strict<DayFile>(source) catch e { fail with_line_number(source, e) }
  (starts, ends) = (read_time("starts", file.starts), read_time("ends", file.ends))
  if ends < starts { fail Mistake { message: "the day ends before it starts" } }

  var reader = Reader { starts, ends }
  map = reader.read_map(file)
  reader.read_movers(file)
  trips = file.trips.map(trip => reader.read_trip(trip))
  if first_repeat(file.trips.map(trip => trip.name)) is some(name) {
    fail Mistake { message: "two trips are named \"{name}\"" }
  }

  Day {
    map,
    movers: take reader.movers,
    trips,
    stop_minutes: file.stop_minutes,
    round_pickups: file.round_pickups,
  }
}

spec fn has_hands(trip: Trip, movers: [Mover]) -> Bool {
  (trip.rigging == 0 and trip.derigging == 0)
    or any id in trip.aboard { movers.get(Int(id))?.role is some(:staff(_)) }
}

// Some of the library's messages give their line already.
fn with_line_number(source: [u8], error: json.Error) -> Mistake {
  message = "{error}"
  if error.offset is some(offset) and not message.contains("line ") {
    return mistake("line {scan.position(source.utf8_lossy(), offset).line}", message)
  }

  Mistake { message }
}

// Turns names into ids. In its methods, `owner` says which entry a mistake is in.
type Reader {
  starts: clock.Minute,
  ends: clock.Minute,
  landing_count: Int = 0,
  place_ids: Map<Text, PlaceId> = Map(),
  mover_ids: Map<Text, MoverId> = Map(),
  movers: List<Mover> = [],
}

fn Reader.read_map(edit self, file: DayFile) -> RoadMap {
  proved require @place_ids.is_empty()
  claim if succeeds { are_listed(result.roads, result.names, file.roads) }
  claim if succeeds { have_one_time_each(result.roads) }

  names: List<Text> = (file.landings + file.places).map(name => "{name}")
  if first_repeat(names) is some(name) {
    fail Mistake { message: "two places are named \"{name}\"" }
  }

  @landing_count = file.landings.size
  for at, name in names {
    invariant every key, id in @place_ids {
      Int(id) < at and unicode.name_key(names[Int(id)]) == key
    }

    @place_ids[unicode.name_key(name)] = PlaceId(at)
  }

  var directions = List<Road>(), times = Map<(PlaceId, PlaceId), RoadMinutes>()
  for at, road in file.roads {
    invariant are_listed(directions, names, file.roads[..at])
    invariant every each in directions { times.get((each.from, each.to)) == each.minutes }

    owner = "the road from {road.from} to {road.to}"
    (from, to) = (@place(owner, road.from), @place(owner, road.to))
    if from == to { fail mistake(owner, "it has to join two different places") }
    (there, back) = (road.minutes, road.minutes_back else road.minutes)
    if times.get_or_insert((from, to), there) != there
        or times.get_or_insert((to, from), back) != back {
      fail mistake(
        owner,
        "it's listed twice, with different times. List it once, with minutes_back if the way back differs",
      )
    }

    directions.push(Road { from, to, minutes: there })
    directions.push(Road { from: to, to: from, minutes: back })
  }

  RoadMap(names, directions)
}

spec fn are_listed(roads: [Road], names: [Text], entries: [RoadEntry]) -> Bool {
  roads.size == 2 * entries.size and every at, entry in entries {
    back = entry.minutes_back else entry.minutes
    is_road(roads[2 * at], names, entry.from, entry.to, entry.minutes)
      and is_road(roads[2 * at + 1], names, entry.to, entry.from, back)
  }
}

spec fn have_one_time_each(roads: [Road]) -> Bool {
  every road in roads {
    every other in roads {
      if road.from == other.from and road.to == other.to { road.minutes == other.minutes }
    }
  }
}

spec fn is_road(road: Road, names: [Text], from: Str, to: Str, minutes: Int) -> Bool {
  is_named(names, road.from, from) and is_named(names, road.to, to) and road.minutes == minutes
}

spec fn is_named(names: [Text], place: PlaceId, name: Str) -> Bool {
  names.get(Int(place)) is some(found) and unicode.name_key(found) == unicode.name_key(name)
}

// Trailers are read before the vehicles that name them, and both before the staff.
fn Reader.read_movers(edit self, file: DayFile) {
  for trailer in file.trailers {
    @add(trailer.name, :trailer(trailer.raft_spaces), trailer.ends.value)
  }

  for entry in file.vehicles {
    tows = @look_up(entry.name, entry.tows, :trailer)
    vehicle = Vehicle { seats: entry.seats, raft_spaces: entry.raft_spaces, tows }
    @add(entry.name, :vehicle(vehicle), entry.ends.value)
  }

  for group in file.rafts {
    for name in group.names { @add(name, :raft, group.ends.value) }
  }

  for member in file.staff {
    drives = @look_up(member.name, member.drives, :vehicle)
    tows = @look_up(member.name, member.tows, :trailer)
    @add(member.name, :staff(drives + tows), member.ends.value)
  }

  for group in file.guests {
    for name in group.names { @add(name, :guest, group.ends.value) }
  }
}

fn Reader.add(edit self, name: Str, take role: Role, ends: Ends) {
  key = unicode.name_key(name)
  if @mover_ids.has(key) {
    fail Mistake { message: "the name \"{name}\" is used twice" }
  }

  start = @place(name, ends.start)
  overnight = @place(name, ends.overnight else ends.start)
  earliest = if ends.earliest is some(text) { read_time(name, text) } else { @starts }
  latest = if ends.latest is some(text) { read_time(name, text) } else { @ends }
  if latest < earliest { fail mistake(name, "the latest time is before the earliest") }

  @mover_ids[key] = MoverId(@movers.size)
  has_own_earliest = ends.earliest is not none
  @movers.push(Mover { name, role, start, overnight, earliest, latest, has_own_earliest })
}

fn Reader.read_trip(self, entry: TripEntry) -> Trip {
  claim if succeeds { has_hands(result, @movers) }

  name = entry.name
  (from, to) = (@landing(name, entry.from), @landing(name, entry.to))
  if to <= from {
    fail mistake(name, "{entry.to} isn't downstream of {entry.from}")
  }

  (launches, lands) = (read_time(name, entry.launches), read_time(name, entry.lands))
  if lands <= launches { fail mistake(name, "it has to land after it launches") }

  (rigging, briefing, derigging) = (entry.rigging, entry.briefing, entry.derigging)
  if launches - briefing - rigging < 0 {
    fail mistake(name, "its rigging or briefing would begin before 00:00")
  }

  if lands + derigging > clock.day_minutes {
    fail mistake(name, "its derigging would end after 24:00")
  }

  aboard = @look_up(name, entry.people, :person) + @look_up(name, entry.rafts, :raft)
  if rigging + derigging > 0 and not aboard.any(id => @movers[Int(id)].role is :staff(_)) {
    fail mistake(name, "its rigging or derigging needs staff among its people")
  }

  Trip { name, from, to, launches, lands, aboard, rigging, briefing, derigging }
}

fn Reader.place(self, owner: Str, name: Str) -> PlaceId {
  @place_ids.get(unicode.name_key(name))
    else fail mistake(owner, "there's no place named \"{name}\"")
}

fn Reader.landing(self, owner: Str, name: Str) -> PlaceId {
  place = @place(owner, name)
  if Int(place) >= @landing_count { fail mistake(owner, "{name} isn't a landing") }
  place
}

type Wanted = person | raft | vehicle | trailer

table wanted_as(role: Role) -> Wanted {
  :guest or :staff(_) => :person
  :raft               => :raft
  :vehicle(_)         => :vehicle
  :trailer(_)         => :trailer
}

fn Reader.look_up(self, owner: Str, names: [Name], wanted: Wanted) -> List<MoverId> {
  if first_repeat(names) is some(name) { fail mistake(owner, "{name} is listed twice") }
  names.map(name => {
    if @mover_ids.get(unicode.name_key(name)) is some(id)
        and wanted_as(@movers[Int(id)].role) == wanted {
      return id
    }

    fail mistake(owner, "there's no {wanted.name} named \"{name}\"")
  })
}

fn read_time(owner: Str, text: Str) -> clock.Minute {
  clock.parse(text) else fail mistake(owner, "\"{text}\" isn't a time from 00:00 to 24:00")
}

fn first_repeat(names: [Text]) -> Text? {
  var seen = Set<Text>()
  for name in names {
    if not seen.add(unicode.name_key(name)) { return name }
  }

  none
}

fn mistake(owner: Str, problem: Str) -> Mistake { Mistake { message: "{owner}: {problem}" } }
