// Days that several modules' tests use.
import ./day { Day, MoverId }
import ./day_file
import ./roads { PlaceId }

// One trip, with a driver who stays on land.
pub const one_trip = `
  {
    "starts": "06:00", "ends": "20:00",
    "landings": ["Top", "Middle", "Bottom"],
    "places": ["Base", "Hotel"],
    "roads": [
      {"from": "Base", "to": "Hotel", "minutes": 10},
      {"from": "Hotel", "to": "Top", "minutes": 20},
      {"from": "Base", "to": "Bottom", "minutes": 50, "minutes_back": 60}
    ],
    "trailers": [{"name": "Trailer", "raft_spaces": 2, "start": "Base"}],
    "vehicles": [{"name": "Truck", "seats": 4, "tows": ["Trailer"], "start": "Base"}],
    "rafts": [{"names": ["Red", "Blue"], "start": "Base"}],
    "staff": [
      {"name": "Dube", "drives": ["Truck"], "tows": ["Trailer"], "start": "Base"},
      {"name": "Gift", "start": "Base"}
    ],
    "guests": [{"names": ["Ann", "Bo"], "start": "Hotel"}],
    "trips": [{"name": "Morning", "from": "Top", "to": "Bottom", "launches": "09:00",
      "lands": "12:00", "people": ["Gift", "Ann", "Bo"], "rafts": ["Red", "Blue"]}]
  }
  `

// Returns `source` with the first text of each pair replaced by the second.
pub fn edited(source: Str, edits: [(Str, Str)]) -> Text {
  var text = "{source}"
  for (before, after) in edits {
    if not text.contains(before) { panic("the sample has no such text") }
    text = text.replace(before, after)
  }

  text
}

pub fn load(source: Str, edits: [(Str, Str)] = []) -> Day {
  day_file.read(edited(source, edits)) catch e { panic("the sample has a mistake: {e.message}") }
}

pub fn mover(day: Day, name: Str) -> MoverId {
  MoverId(day.movers.find_where(each => each.name == name) else panic("no such mover"))
}

pub fn place(day: Day, name: Str) -> PlaceId {
  PlaceId(day.map.names.find_where(each => each == name) else panic("no such place"))
}
