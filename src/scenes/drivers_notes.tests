// The lines under a drive on its driver's page.
import server/scenarios { run_command }
import ../main { printed, with_file }
import ./days { with_fields }

test "a driver is told whom to collect at each stop, in the day's order" with scenarios {
  source = `
    {
      "starts": "06:00", "ends": "18:00", "landings": ["Top", "Bottom"], "places": ["Base", "Lodge", "Camp"],
      "roads": [
        {"from": "Base", "to": "Lodge", "minutes": 10},
        {"from": "Lodge", "to": "Camp", "minutes": 10},
        {"from": "Camp", "to": "Top", "minutes": 20},
        {"from": "Top", "to": "Bottom", "minutes": 60},
        {"from": "Bottom", "to": "Camp", "minutes": 50}
      ],
      "trailers": [{"name": "Flatbed", "raft_spaces": 2, "start": "Base"}],
      "vehicles": [{"name": "Truck", "seats": 6, "tows": ["Flatbed"], "start": "Base"}],
      "rafts": [{"names": ["Red", "Blue"], "start": "Base"}],
      "staff": [
        {"name": "Dube", "drives": ["Truck"], "tows": ["Flatbed"], "start": "Base"},
        {"name": "Gift", "start": "Base"}
      ],
      "guests": [
        {"names": ["Ann", "Bo"], "start": "Lodge"},
        {"names": ["Cy"], "start": "Camp"}
      ],
      "trips": [{"name": "Morning", "from": "Top", "to": "Bottom", "launches": "09:00",
        "lands": "10:00", "people": ["Cy", "Ann", "Gift", "Bo"], "rafts": ["Blue", "Red"]}]
    }
    `
  with_file(source, () => {
    expect run_command("day.json --for Dube") == printed("""
      Dube
        08:20-08:30  Base -> Lodge   Drive Truck + Flatbed
                                     At Base: hitch Flatbed; load Red, Blue; pick up Gift
        08:30-08:40  Lodge -> Camp   Drive Truck + Flatbed
                                     At Lodge: pick up Ann, Bo
        08:40-09:00  Camp -> Top     Drive Truck + Flatbed
                                     At Camp: pick up Cy
                                     At Top: drop off Gift, Ann, Bo, Cy; unload Red, Blue
        09:00-10:00  Top -> Bottom   Drive Truck + Flatbed
        10:00-10:50  Bottom -> Camp  Drive Truck + Flatbed
                                     At Bottom: load Red, Blue; pick up Gift, Ann, Bo, Cy
                                     At Camp: drop off Cy
        10:50-11:00  Camp -> Lodge   Drive Truck + Flatbed
                                     At Lodge: drop off Ann, Bo
        11:00-11:10  Lodge -> Base   Drive Truck + Flatbed
                                     At Base: drop off Gift; unload Red, Blue; unhitch Flatbed
        Overnight    Base

      """)
  })
}

// Red has to get from Base to the river, past a gate where drivers or vehicles can change.
const past_the_gate = `
  {
    "starts": "06:00", "ends": "18:00", "landings": ["Top", "Bottom"], "places": ["Base", "Gate"],
    "roads": [
      {"from": "Base", "to": "Gate", "minutes": 30},
      {"from": "Gate", "to": "Top", "minutes": 20}
    ],
    "rafts": [{"names": ["Red"], "start": "Base", "overnight": "Bottom"}]
  }
  `

test "a driver who takes over is told who and what is already aboard" with scenarios {
  source = with_fields(past_the_gate, `
    {
      "vehicles": [{"name": "Van", "seats": 4, "raft_spaces": 1, "start": "Base",
        "overnight": "Top"}],
      "staff": [
        {"name": "Dube", "drives": ["Van"], "start": "Base", "overnight": "Gate",
         "latest": "08:40"},
        {"name": "Chipo", "drives": ["Van"], "start": "Gate", "overnight": "Bottom",
         "earliest": "08:40"}
      ],
      "guests": [
        {"names": ["Ann"], "start": "Base", "overnight": "Bottom"},
        {"names": ["Bo"], "start": "Gate", "overnight": "Bottom"}
      ],
      "trips": [{"name": "Morning", "from": "Top", "to": "Bottom", "launches": "09:00",
        "lands": "12:00", "people": ["Chipo", "Ann", "Bo"], "rafts": ["Red"]}]
    }
    `)
  with_file(source, () => {
    expect run_command("day.json --for Dube") == printed("""
      Dube
        08:10-08:40  Base -> Gate  Drive Van
                                   At Base: load Red; pick up Ann
                                   Leave Van here, for Chipo at 08:40
        Overnight    Gate

      """)

    expect run_command("day.json --for Chipo") == printed("""
      Chipo
        08:40-09:00  Gate -> Top    Drive Van
                                    Already aboard: Ann, Red
                                    At Gate: pick up Bo
                                    At Top: drop off Ann, Bo; unload Red
        09:00-12:00  Top -> Bottom  On the river: Morning
        Overnight    Bottom

      """)
  })
}

test "a raft that changes vehicles with its trailer is unloaded and loaded" with scenarios {
  source = with_fields(past_the_gate, `
    {
      "trailers": [{"name": "Flatbed", "raft_spaces": 1, "start": "Base", "overnight": "Top"}],
      "vehicles": [
        {"name": "Van", "seats": 4, "tows": ["Flatbed"], "start": "Base", "overnight": "Gate",
         "latest": "08:40"},
        {"name": "Unimog", "seats": 4, "tows": ["Flatbed"], "start": "Gate", "overnight": "Top",
         "earliest": "08:40"}
      ],
      "staff": [{"name": "Dube", "drives": ["Van", "Unimog"], "tows": ["Flatbed"],
        "start": "Base", "overnight": "Bottom"}],
      "guests": [{"names": ["Ann"], "start": "Base", "overnight": "Bottom"}],
      "trips": [{"name": "Morning", "from": "Top", "to": "Bottom", "launches": "09:00",
        "lands": "12:00", "people": ["Dube", "Ann"], "rafts": ["Red"]}]
    }
    `)
  with_file(source, () => {
    expect run_command("day.json --for Dube") == printed("""
      Dube
        08:10-08:40  Base -> Gate   Drive Van + Flatbed
                                    At Base: hitch Flatbed; load Red; pick up Ann
                                    At Gate: drop off Ann; unload Red; unhitch Flatbed
        08:40-09:00  Gate -> Top    Drive Unimog + Flatbed
                                    At Gate: hitch Flatbed; load Red; pick up Ann
                                    At Top: drop off Ann; unload Red; unhitch Flatbed
        09:00-12:00  Top -> Bottom  On the river: Morning
        Overnight    Bottom

      """)
  })
}

test "the note on leaving a vehicle comes last" with scenarios {
  source = `
    {
      "starts": "06:00", "ends": "18:00", "landings": ["Top", "Bottom"], "places": ["Base"],
      "roads": [
        {"from": "Base", "to": "Top", "minutes": 30},
        {"from": "Top", "to": "Bottom", "minutes": 40}
      ],
      "vehicles": [{"name": "Van", "seats": 4, "raft_spaces": 1, "start": "Base",
        "overnight": "Bottom"}],
      "rafts": [{"names": ["Red"], "start": "Base", "overnight": "Bottom"}],
      "staff": [
        {"name": "Gift", "drives": ["Van"], "start": "Base", "overnight": "Bottom"},
        {"name": "Dube", "drives": ["Van"], "start": "Top", "overnight": "Bottom",
         "earliest": "10:00", "latest": "10:40"}
      ],
      "guests": [{"names": ["Ann"], "start": "Base", "overnight": "Bottom"}],
      "trips": [{"name": "Morning", "from": "Top", "to": "Bottom", "launches": "09:00",
        "lands": "12:00", "people": ["Gift", "Ann"], "rafts": ["Red"]}]
    }
    `
  with_file(source, () => {
    expect run_command("day.json --for Gift") == printed("""
      Gift
        08:30-09:00  Base -> Top    Drive Van
                                    At Base: load Red; pick up Ann
                                    At Top: drop off Ann; unload Red
                                    Leave Van here, for Dube at 10:00
        09:00-12:00  Top -> Bottom  On the river: Morning
        Overnight    Bottom

      """)
  })
}

test "a driver who goes elsewhere first is told when they'll take the vehicle again"
    with scenarios {
  source = `
    {
      "starts": "06:00", "ends": "18:00", "landings": ["Top", "Bottom"],
      "roads": [{"from": "Top", "to": "Bottom", "minutes": 30}],
      "vehicles": [
        {"name": "Truck", "seats": 3, "raft_spaces": 1, "start": "Top"},
        {"name": "Van", "seats": 2, "start": "Top"}
      ],
      "staff": [
        {"name": "Dube", "drives": ["Truck"], "start": "Top"},
        {"name": "Gift", "drives": ["Van"], "start": "Top"}
      ],
      "guests": [{"names": ["Ann"], "start": "Top"}],
      "rafts": [{"names": ["Red"], "start": "Top"}],
      "trips": [{"name": "Run", "from": "Top", "to": "Bottom", "launches": "09:00", "lands": "11:00",
        "people": ["Dube", "Gift", "Ann"], "rafts": ["Red"]}]
    }
    `
  with_file(source, () => {
    expect run_command("day.json --for Dube") == printed("""
      Dube
        08:00-08:30  Top -> Bottom  Drive Truck
                                    Leave Truck here, for you at 11:00
        08:30-09:00  Bottom -> Top  Ride in Van, driven by Gift
        09:00-11:00  Top -> Bottom  On the river: Run
        11:00-11:30  Bottom -> Top  Drive Truck
                                    At Bottom: load Red; pick up Gift, Ann
                                    At Top: drop off Gift, Ann; unload Red
        Overnight    Top

      """)
  })
}
