// Days that several of these files use. A test that needs a day like one of them says just what's
// different.
import json
import ../samples { edited }

// Nobody has to come home, and stops take no time.
pub const long_rigging = `
  {
    "starts": "06:00", "landings": ["Top", "Bottom"], "places": ["Base"],
    "roads": [{"from": "Base", "to": "Top", "minutes": 10}],
    "vehicles": [{"name": "Van", "seats": 4, "raft_spaces": 1, "start": "Base",
      "overnight": "Top"}],
    "rafts": [{"names": ["Red"], "start": "Base", "overnight": "Bottom"}],
    "staff": [
      {"name": "Dube", "drives": ["Van"], "start": "Base", "overnight": "Top"},
      {"name": "Gift", "start": "Base", "overnight": "Bottom"}
    ],
    "guests": [{"names": ["Ann", "Bo"], "start": "Base", "overnight": "Bottom"}],
    "trips": [{"name": "Run", "from": "Top", "to": "Bottom", "launches": "09:00", "lands": "11:00",
      "people": ["Gift", "Ann", "Bo"], "rafts": ["Red"], "rigging": 45, "briefing": 15,
      "derigging": 20}]
  }
  `

// Every kind of stop and job takes time, and everyone starts and ends at Base.
pub const rigged_run: Str = embed "../../examples/rigging.json"

// Unless her pickup is rounded, Ann leaves the lodge at 08:43.
pub const lodge_pickup = `
  {
    "starts": "06:00", "ends": "18:00",
    "landings": ["Top", "Bottom"], "places": ["Base", "Lodge"],
    "roads": [
      {"from": "Base", "to": "Lodge", "minutes": 8},
      {"from": "Lodge", "to": "Top", "minutes": 17},
      {"from": "Top", "to": "Bottom", "minutes": 26},
      {"from": "Bottom", "to": "Lodge", "minutes": 31}
    ],
    "vehicles": [{"name": "Van", "seats": 5, "raft_spaces": 1, "start": "Base"}],
    "staff": [{"name": "Dube", "drives": ["Van"], "start": "Base"}],
    "guests": [{"names": ["Ann"], "start": "Lodge"}],
    "rafts": [{"names": ["Red"], "start": "Base"}],
    "trips": [{"name": "Run", "from": "Top", "to": "Bottom", "launches": "09:00", "lands": "11:00",
      "people": ["Ann"], "rafts": ["Red"]}]
  }
  `

// The quickest way back up from Bottom is past the gate, in 45 minutes.
pub const steep_climb = `
  {
    "starts": "06:00", "ends": "18:00", "landings": ["Top", "Bottom"], "places": ["Gate"],
    "roads": [
      {"from": "Top", "to": "Bottom", "minutes": 30, "minutes_back": 55},
      {"from": "Top", "to": "Gate", "minutes": 20},
      {"from": "Gate", "to": "Bottom", "minutes": 25}
    ],
    "vehicles": [{"name": "Van", "seats": 2, "raft_spaces": 1, "start": "Top"}],
    "staff": [{"name": "Dube", "drives": ["Van"], "start": "Top"}],
    "guests": [{"names": ["Ann"], "start": "Top"}],
    "rafts": [{"names": ["Red"], "start": "Top"}],
    "trips": [{"name": "Run", "from": "Top", "to": "Bottom", "launches": "09:00", "lands": "11:00",
      "people": ["Ann"], "rafts": ["Red"]}]
  }
  `

pub fn rounding_to(source: Str, minutes: Int) -> Text {
  edited(source, [(`"starts"`, "\"round_pickups\": {minutes}, \"starts\"")])
}

// Returns a day with each field of the JSON object `fields` added, or put in place of its own.
pub fn with_fields(source: Str, fields: Str) -> Text {
  var day = json.Tree.read_json(source) else panic("the day isn't JSON")
  some(:object(changes)) = json.Tree.read_json(fields) else panic("the fields aren't an object")
  for at, name in changes.names { _ = day.put(name, changes.values[at]) }
  day.json()
}
