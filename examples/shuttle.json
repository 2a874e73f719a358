{
  "starts": "06:00", "ends": "18:00",
  "landings": ["Boiling Pot", "Rapid 10"],
  "places": ["Base", "Falls Hotel"],
  "roads": [
    {"from": "Base", "to": "Falls Hotel", "minutes": 10},
    {"from": "Falls Hotel", "to": "Boiling Pot", "minutes": 15},
    {"from": "Base", "to": "Rapid 10", "minutes": 40}
  ],
  "trailers": [{"name": "Flatbed", "raft_spaces": 2, "start": "Base"}],
  "vehicles": [
    {"name": "Cruiser", "seats": 6, "tows": ["Flatbed"], "start": "Base"},
    {"name": "Unimog", "seats": 8, "raft_spaces": 1, "start": "Base"}
  ],
  "rafts": [{"names": ["Red"], "start": "Base"}],
  "staff": [
    {"name": "Mutale", "drives": ["Cruiser"], "tows": ["Flatbed"], "start": "Base"},
    {"name": "Chipo", "drives": ["Cruiser", "Unimog"], "start": "Base"}
  ],
  "guests": [{"names": ["Ann", "Bo", "Cy"], "start": "Falls Hotel"}],
  "trips": [
    {"name": "Morning run", "from": "Boiling Pot", "to": "Rapid 10",
     "launches": "09:00", "lands": "12:00",
     "people": ["Mutale", "Chipo", "Ann", "Bo", "Cy"], "rafts": ["Red"]}
  ]
}
