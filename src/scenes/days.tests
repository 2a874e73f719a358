// Days that several of these files use.
import ../samples { edited }

pub const long_rigging = `
  {
    "starts": "06:00", "landings": ["Top", "Bottom"], "places": ["Base"],
    "roads": [{"from": "Base", "to": "Top", "minutes": 10}],
    "vehicles": [{"name": "Van", "seats": 4, "raft_spaces": 1, "start": "Base",
      "overnight": "Top"}],
    "rafts": [{"names": ["Red"], "start": "Base", "overnight": "Bottom"}],
    "staff": [
      {"name": "Dube", "drives": ["Van"], "start": "Base", "overnight": "Top"},
      {"name": "Gift", "start": "Base", "overnight": "Bottom"}
    ],
    "guests": [{"names": ["Ann", "Bo"], "start": "Base", "overnight": "Bottom"}],
    "trips": [{"name": "Run", "from": "Top", "to": "Bottom", "launches": "09:00", "lands": "11:00",
      "people": ["Gift", "Ann", "Bo"], "rafts": ["Red"], "rigging": 45, "briefing": 15,
      "derigging": 20}]
  }
  `

pub const rigged_run = `
  {
    "starts": "06:00", "ends": "18:00", "stop_minutes": {"people": 3, "raft": 5, "trailer": 10},
    "landings": ["Top", "Bottom"], "places": ["Base"],
    "roads": [
      {"from": "Base", "to": "Top", "minutes": 15},
      {"from": "Base", "to": "Bottom", "minutes": 30}
    ],
    "trailers": [{"name": "Flatbed", "raft_spaces": 1, "start": "Base"}],
    "vehicles": [{"name": "Van", "seats": 5, "tows": ["Flatbed"], "start": "Base"}],
    "rafts": [{"names": ["Red"], "start": "Base"}],
    "staff": [
      {"name": "Dube", "drives": ["Van"], "tows": ["Flatbed"], "start": "Base"},
      {"name": "Gift", "start": "Base"}
    ],
    "guests": [{"names": ["Ann", "Bo"], "start": "Base"}],
    "trips": [{"name": "Run", "from": "Top", "to": "Bottom", "launches": "09:00", "lands": "11:00",
      "people": ["Gift", "Ann", "Bo"], "rafts": ["Red"], "rigging": 45, "briefing": 15,
      "derigging": 20}]
  }
  `

pub const lodge_pickup = `
  {
    "round_pickups": 5, "starts": "06:00", "ends": "18:00",
    "landings": ["Top", "Bottom"], "places": ["Base", "Lodge"],
    "roads": [
      {"from": "Base", "to": "Lodge", "minutes": 8},
      {"from": "Lodge", "to": "Top", "minutes": 17},
      {"from": "Top", "to": "Bottom", "minutes": 26},
      {"from": "Bottom", "to": "Lodge", "minutes": 31}
    ],
    "vehicles": [{"name": "Van", "seats": 5, "raft_spaces": 1, "start": "Base"}],
    "staff": [{"name": "Dube", "drives": ["Van"], "start": "Base"}],
    "guests": [{"names": ["Ann"], "start": "Lodge"}],
    "rafts": [{"names": ["Red"], "start": "Base"}],
    "trips": [{"name": "Run", "from": "Top", "to": "Bottom", "launches": "09:00", "lands": "11:00",
      "people": ["Ann"], "rafts": ["Red"]}]
  }
  `

pub fn rounding_to(source: Str, minutes: Int) -> Text {
  edited(source, [(`"round_pickups": 5`, "\"round_pickups\": {minutes}")])
}
