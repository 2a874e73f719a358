{
  "starts": "06:00", "ends": "18:00",
  "stop_minutes": {"people": 3, "raft": 5, "trailer": 10},
  "landings": ["Top", "Bottom"],
  "places": ["Base"],
  "roads": [
    {"from": "Base", "to": "Top", "minutes": 15},
    {"from": "Base", "to": "Bottom", "minutes": 30}
  ],
  "trailers": [{"name": "Flatbed", "raft_spaces": 1, "start": "Base"}],
  "vehicles": [{"name": "Van", "seats": 5, "tows": ["Flatbed"], "start": "Base"}],
  "rafts": [{"names": ["Red"], "start": "Base"}],
  "staff": [
    {"name": "Dube", "drives": ["Van"], "tows": ["Flatbed"], "start": "Base"},
    {"name": "Gift", "start": "Base"}
  ],
  "guests": [{"names": ["Ann", "Bo"], "start": "Base"}],
  "trips": [
    {"name": "Run", "from": "Top", "to": "Bottom", "launches": "09:00", "lands": "11:00",
     "people": ["Gift", "Ann", "Bo"], "rafts": ["Red"],
     "rigging": 45, "briefing": 15, "derigging": 20}
  ]
}
