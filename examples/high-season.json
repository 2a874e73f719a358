{
  "starts": "05:30", "ends": "20:30",
  "landings": ["Boiling Pot", "Rapid 7", "Rapid 10", "Rapid 21", "Rapid 25", "Moemba Camp"],
  "places": ["Base", "Falls Hotel", "Backpackers", "Waterfront", "Mukuni"],
  "roads": [
    {"from": "Base", "to": "Backpackers", "minutes": 8},
    {"from": "Base", "to": "Waterfront", "minutes": 7},
    {"from": "Backpackers", "to": "Waterfront", "minutes": 9},
    {"from": "Waterfront", "to": "Falls Hotel", "minutes": 10},
    {"from": "Falls Hotel", "to": "Boiling Pot", "minutes": 10},
    {"from": "Falls Hotel", "to": "Mukuni", "minutes": 15},
    {"from": "Base", "to": "Mukuni", "minutes": 25},
    {"from": "Mukuni", "to": "Rapid 7", "minutes": 15, "minutes_back": 20},
    {"from": "Mukuni", "to": "Rapid 10", "minutes": 20, "minutes_back": 25},
    {"from": "Mukuni", "to": "Rapid 21", "minutes": 45, "minutes_back": 50},
    {"from": "Rapid 21", "to": "Rapid 25", "minutes": 20}
  ],
  "trailers": [
    {"name": "Flatbed", "raft_spaces": 4, "start": "Base"},
    {"name": "Cage", "raft_spaces": 3, "start": "Base"},
    {"name": "Tandem", "raft_spaces": 2, "start": "Rapid 21", "overnight": "Base"}
  ],
  "vehicles": [
    {"name": "Bedford", "seats": 22, "tows": ["Flatbed", "Cage"], "start": "Base"},
    {"name": "Unimog", "seats": 14, "raft_spaces": 1, "tows": ["Flatbed", "Cage", "Tandem"], "start": "Base"},
    {"name": "Cruiser", "seats": 9, "tows": ["Cage", "Tandem"], "start": "Base"},
    {"name": "Hilux", "seats": 5, "raft_spaces": 1, "tows": ["Tandem"], "start": "Base"},
    {"name": "Minibus", "seats": 14, "start": "Base"}
  ],
  "rafts": [
    {"names": ["Red", "Blue", "Green", "Yellow", "Orange", "Grey"], "start": "Base"},
    {"names": ["Nyami"], "start": "Base", "overnight": "Moemba Camp"}
  ],
  "staff": [
    {"name": "Dube", "drives": ["Bedford", "Unimog", "Cruiser", "Hilux", "Minibus"], "tows": ["Flatbed", "Cage", "Tandem"], "start": "Base"},
    {"name": "Mwila", "drives": ["Unimog", "Cruiser", "Hilux", "Minibus"], "tows": ["Cage", "Tandem"], "start": "Base"},
    {"name": "Grace", "drives": ["Minibus", "Hilux"], "start": "Base", "latest": "15:00"},
    {"name": "Mutale", "drives": ["Bedford", "Unimog"], "tows": ["Flatbed", "Cage"], "start": "Base"},
    {"name": "Chipo", "drives": ["Cruiser", "Hilux"], "tows": ["Tandem"], "start": "Base"},
    {"name": "Gift", "drives": ["Cruiser", "Minibus"], "start": "Base"},
    {"name": "Kelvin", "start": "Mukuni"},
    {"name": "Boyd", "start": "Base"},
    {"name": "Tembo", "drives": ["Hilux"], "start": "Base"},
    {"name": "Simon", "start": "Base", "overnight": "Moemba Camp"}
  ],
  "guests": [
    {"names": ["Ann", "Bo", "Carla", "Dev", "Elke", "Finn", "Gus", "Hana"], "start": "Falls Hotel"},
    {"names": ["Ivo", "Jo", "Kim", "Lars", "Mia", "Noor", "Omar"], "start": "Backpackers"},
    {"names": ["Pia", "Quinn", "Rui", "Sara", "Tom", "Uma"], "start": "Waterfront"},
    {"names": ["Vera", "Will", "Xin", "Yara"], "start": "Falls Hotel", "overnight": "Waterfront"},
    {"names": ["Zoe", "Abel", "Bea", "Cole", "Dina"], "start": "Backpackers"},
    {"names": ["Emil", "Faye", "Glen", "Hugo", "Ines"], "start": "Waterfront"},
    {"names": ["Jade", "Kofi", "Lena", "Max"], "start": "Falls Hotel", "overnight": "Moemba Camp"},
    {"names": ["Nina", "Otto", "Pam", "Raj"], "start": "Waterfront"}
  ],
  "trips": [
    {"name": "Full day", "from": "Boiling Pot", "to": "Rapid 25", "launches": "08:30", "lands": "15:00",
     "people": ["Mutale", "Kelvin", "Ann", "Bo", "Carla", "Dev", "Elke", "Finn", "Gus", "Hana", "Ivo", "Jo", "Kim", "Lars", "Mia", "Noor", "Omar"],
     "rafts": ["Red", "Blue"]},
    {"name": "Morning", "from": "Boiling Pot", "to": "Rapid 10", "launches": "08:00", "lands": "11:00",
     "people": ["Chipo", "Gift", "Pia", "Quinn", "Rui", "Sara", "Tom", "Uma", "Vera", "Will", "Xin", "Yara"],
     "rafts": ["Green", "Yellow"]},
    {"name": "Afternoon", "from": "Rapid 10", "to": "Rapid 21", "launches": "12:30", "lands": "15:30",
     "people": ["Chipo", "Boyd", "Zoe", "Abel", "Bea", "Cole", "Dina", "Emil", "Faye", "Glen", "Hugo", "Ines"],
     "rafts": ["Green", "Orange"]},
    {"name": "Overnighter", "from": "Rapid 7", "to": "Moemba Camp", "launches": "09:30", "lands": "17:00",
     "people": ["Simon", "Jade", "Kofi", "Lena", "Max"], "rafts": ["Nyami"]},
    {"name": "Sundowner", "from": "Boiling Pot", "to": "Rapid 7", "launches": "15:00", "lands": "17:00",
     "people": ["Tembo", "Nina", "Otto", "Pam", "Raj"], "rafts": ["Grey"]}
  ]
}
