// Days that several modules' tests use.
import ./clock
import ./day { Day, MoverId, TripId }
import ./day_file
import ./draft { Draft, Move }
import ./plan { Crew, Leg }
import ./roads { PlaceId }

// One trip, with a driver who stays on land.
pub const one_trip = `
  {
    "starts": "06:00", "ends": "20:00",
    "landings": ["Top", "Middle", "Bottom"],
    "places": ["Base", "Hotel"],
    "roads": [
      {"from": "Base", "to": "Hotel", "minutes": 10},
      {"from": "Hotel", "to": "Top", "minutes": 20},
      {"from": "Base", "to": "Bottom", "minutes": 50, "minutes_back": 60}
    ],
    "trailers": [{"name": "Trailer", "raft_spaces": 2, "start": "Base"}],
    "vehicles": [{"name": "Truck", "seats": 4, "tows": ["Trailer"], "start": "Base"}],
    "rafts": [{"names": ["Red", "Blue"], "start": "Base"}],
    "staff": [
      {"name": "Dube", "drives": ["Truck"], "tows": ["Trailer"], "start": "Base"},
      {"name": "Gift", "start": "Base"}
    ],
    "guests": [{"names": ["Ann", "Bo"], "start": "Hotel"}],
    "trips": [{"name": "Morning", "from": "Top", "to": "Bottom", "launches": "09:00",
      "lands": "12:00", "people": ["Gift", "Ann", "Bo"], "rafts": ["Red", "Blue"]}]
  }
  `

// Returns `source` with the first text of each pair replaced by the second.
pub fn edited(source: Str, edits: [(Str, Str)]) -> Text {
  var text = "{source}"
  for (before, after) in edits {
    if not text.contains(before) { panic("the sample has no such text") }
    text = text.replace(before, after)
  }

  text
}

pub fn load(source: Str, edits: [(Str, Str)] = []) -> Day {
  day_file.read(edited(source, edits)) catch e { panic("the sample has a mistake: {e.message}") }
}

pub fn mover(day: Day, name: Str) -> MoverId {
  MoverId(day.movers.find_where(each => each.name == name) else panic("no such mover"))
}

pub fn place(day: Day, name: Str) -> PlaceId {
  PlaceId(day.map.names.find_where(each => each == name) else panic("no such place"))
}

// `route` is as in "08:00 Base 08:10 Hotel". `aboard` names the vehicle, then the driver, and then
// the rest.
pub fn drive(day: Day, route: Str, aboard: Str) -> Leg {
  words = route.words().list()
  ids = aboard.words().map(name => mover(day, name))
  trailer = ids.first_where(id => day.movers[id].role is :trailer(_))
  Leg {
    departs: clock.parse(words[0]) else panic("not a time"),
    from: place(day, words[1]),
    arrives: clock.parse(words[2]) else panic("not a time"),
    to: place(day, words[3]),
    way: :road(Crew { vehicle: ids[0], driver: ids[1], trailer }),
    aboard: ids,
  }
}

pub fn on_the_river(day: Day, position: Int) -> Leg {
  trip = day.trips[position]
  Leg {
    from: trip.from,
    to: trip.to,
    departs: trip.launches,
    arrives: trip.lands,
    way: :river(TripId(position)),
    aboard: trip.aboard,
  }
}

// The legs of a good plan for `one_trip`, made by hand.
pub fn one_trip_legs(day: Day) -> List<Leg> {
  trip = day.trips[0]
  [
    drive(day, "08:30 Base 08:40 Hotel", "Truck Dube Trailer Red Blue Gift"),
    drive(day, "08:40 Hotel 09:00 Top", "Truck Dube Trailer Red Blue Gift Ann Bo"),
    Leg {
      from: trip.from,
      to: trip.to,
      departs: 540,
      arrives: 720,
      way: :river(TripId(0)),
      aboard: trip.aboard,
    },
    drive(day, "09:00 Top 10:20 Bottom", "Truck Dube Trailer"),
    drive(day, "12:00 Bottom 13:10 Hotel", "Truck Dube Trailer Red Blue Gift Ann Bo"),
    drive(day, "13:10 Hotel 13:20 Base", "Truck Dube Trailer Red Blue Gift"),
  ]
}

pub fn draft_of(legs: [Leg]) -> Draft {
  Draft {
    moves: legs.map(leg => Move {
      from: leg.from,
      to: leg.to,
      minutes: leg.arrives - leg.departs,
      way: leg.way,
      aboard: leg.aboard,
    }),
  }
}

// Both drivers guide the trip, so a truck has to be waiting for them at the bottom.
pub const all_afloat = `
  {
    "starts": "06:00", "ends": "18:00",
    "landings": ["Top", "Bottom"], "places": ["Base"],
    "roads": [
      {"from": "Base", "to": "Top", "minutes": 20},
      {"from": "Base", "to": "Bottom", "minutes": 40}
    ],
    "trailers": [
      {"name": "Flatbed", "raft_spaces": 2, "start": "Base"},
      {"name": "Cage", "raft_spaces": 2, "start": "Base"}
    ],
    "vehicles": [
      {"name": "Truck", "seats": 5, "tows": ["Flatbed"], "start": "Base"},
      {"name": "Van", "seats": 5, "tows": ["Cage"], "start": "Base"}
    ],
    "rafts": [{"names": ["Red", "Blue"], "start": "Base"}],
    "staff": [
      {"name": "Dube", "drives": ["Truck"], "tows": ["Flatbed"], "start": "Base"},
      {"name": "Gift", "drives": ["Van"], "tows": ["Cage"], "start": "Base"}
    ],
    "guests": [{"names": ["Ann", "Bo", "Cy"], "start": "Base"}],
    "trips": [{"name": "Morning", "from": "Top", "to": "Bottom", "launches": "09:00",
      "lands": "12:00", "people": ["Dube", "Gift", "Ann", "Bo", "Cy"], "rafts": ["Red", "Blue"]}]
  }
  `
