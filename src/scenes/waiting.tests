// Guests' waits, breaks and detours, and what the summary says of them.
import server/scenarios { run_command }
import ../main { printed, with_file }

test "lunch between two trips doesn't hide another guest's wait" with scenarios {
  source = `
    {
      "starts": "06:00", "ends": "18:00", "landings": ["Top", "Middle", "Bottom"], "places": ["Lodge"],
      "roads": [{"from": "Lodge", "to": "Middle", "minutes": 30}],
      "vehicles": [{"name": "Van", "seats": 4, "start": "Lodge", "overnight": "Middle"}],
      "rafts": [{"names": ["Red"], "start": "Top", "overnight": "Bottom"}],
      "staff": [
        {"name": "Gift", "start": "Top", "overnight": "Bottom"},
        {"name": "Dube", "drives": ["Van"], "start": "Lodge", "overnight": "Middle",
         "latest": "12:40"}
      ],
      "guests": [
        {"names": ["Ann"], "start": "Top", "overnight": "Bottom"},
        {"names": ["Bo"], "start": "Lodge", "overnight": "Bottom"}
      ],
      "trips": [
        {"name": "Morning", "from": "Top", "to": "Middle", "launches": "09:00", "lands": "11:30",
         "people": ["Gift", "Ann"], "rafts": ["Red"]},
        {"name": "Afternoon", "from": "Middle", "to": "Bottom", "launches": "13:00",
         "lands": "15:00", "people": ["Gift", "Ann", "Bo"], "rafts": ["Red"]}
      ]
    }
    `
  with_file(source, () => {
    expect run_command("day.json") == printed("""
      2 trips, 1 drive, 30 min of driving.
      Waiting: 1 of 2 guests, at most 20 min each.
      Detours: none for any guest.

      == The day ==

      09:00-11:30  Top -> Middle: on the river, Morning
                   People: Gift, Ann
                   Rafts: Red
      12:10-12:40  Lodge -> Middle: Van, driven by Dube
                   People: Bo
      13:00-15:00  Middle -> Bottom: on the river, Afternoon
                   People: Gift, Ann, Bo
                   Rafts: Red

      == Staff ==

      Gift
        09:00-11:30  Top -> Middle     On the river: Morning
        11:30-13:00  Middle            Wait 1 h 30 min
        13:00-15:00  Middle -> Bottom  On the river: Afternoon
        Overnight    Bottom

      Dube
        12:10-12:40  Lodge -> Middle  Drive Van
                                      At Lodge: pick up Bo
                                      At Middle: drop off Bo
        Overnight    Middle

      == Guests ==

      Ann
        09:00-11:30  Top -> Middle     On the river: Morning
        11:30-13:00  Middle            Break 1 h 30 min
        13:00-15:00  Middle -> Bottom  On the river: Afternoon
        Overnight    Bottom

      Bo
        12:10-12:40  Lodge -> Middle   Ride in Van, driven by Dube
        12:40-13:00  Middle            Wait 20 min
        13:00-15:00  Middle -> Bottom  On the river: Afternoon
        Overnight    Bottom

      == Vehicles ==

      Van
        12:10-12:40  Lodge -> Middle  Driven by Dube
        Overnight    Middle

      == Rafts ==

      Red
        09:00-11:30  Top -> Middle     On the river: Morning
        11:30-13:00  Middle            Stays here
        13:00-15:00  Middle -> Bottom  On the river: Afternoon
        Overnight    Bottom

      """)
  })
}

test "a guest's stops between their own trips are breaks, wherever they are" with scenarios {
  source = `
    {
      "starts": "06:00", "ends": "18:00", "landings": ["Top", "Bottom"],
      "roads": [{"from": "Top", "to": "Bottom", "minutes": 30}],
      "vehicles": [{"name": "Van", "seats": 3, "raft_spaces": 1, "start": "Bottom",
        "overnight": "Top"}],
      "rafts": [{"names": ["Red"], "start": "Top", "overnight": "Bottom"}],
      "staff": [{"name": "Dube", "drives": ["Van"], "start": "Bottom", "overnight": "Top",
        "earliest": "11:15", "latest": "11:45"}],
      "guests": [{"names": ["Ann"], "start": "Top", "overnight": "Bottom"}],
      "trips": [
        {"name": "First", "from": "Top", "to": "Bottom", "launches": "09:00", "lands": "11:00",
         "people": ["Ann"], "rafts": ["Red"]},
        {"name": "Second", "from": "Top", "to": "Bottom", "launches": "13:00", "lands": "15:00",
         "people": ["Ann"], "rafts": ["Red"]}
      ]
    }
    `
  with_file(source, () => {
    expect run_command("day.json") == printed("""
      2 trips, 1 drive, 30 min of driving.
      Waiting: none for any guest.
      Detours: none for any guest.

      == The day ==

      09:00-11:00  Top -> Bottom: on the river, First
                   People: Ann
                   Rafts: Red
      11:15-11:45  Bottom -> Top: Van, driven by Dube
                   People: Ann
                   Rafts: Red
      13:00-15:00  Top -> Bottom: on the river, Second
                   People: Ann
                   Rafts: Red

      == Staff ==

      Dube
        11:15-11:45  Bottom -> Top  Drive Van
                                    At Bottom: load Red; pick up Ann
                                    At Top: drop off Ann; unload Red
        Overnight    Top

      == Guests ==

      Ann
        09:00-11:00  Top -> Bottom  On the river: First
        11:00-11:15  Bottom         Break 15 min
        11:15-11:45  Bottom -> Top  Ride in Van, driven by Dube
        11:45-13:00  Top            Break 1 h 15 min
        13:00-15:00  Top -> Bottom  On the river: Second
        Overnight    Bottom

      == Vehicles ==

      Van
        11:15-11:45  Bottom -> Top  Driven by Dube
        Overnight    Top

      == Rafts ==

      Red
        09:00-11:00  Top -> Bottom  On the river: First
        11:00-11:15  Bottom         Stays here
        11:15-11:45  Bottom -> Top  On Van, driven by Dube
        11:45-13:00  Top            Stays here
        13:00-15:00  Top -> Bottom  On the river: Second
        Overnight    Bottom

      """)
  })
}

test "guests go straight from one trip to the next, though that takes more driving" with scenarios {
  source = `
    {
      "starts": "06:00", "ends": "18:00", "landings": ["Top", "Mid", "Lower", "Bottom"], "places": ["Base"],
      "roads": [
        {"from": "Base", "to": "Mid", "minutes": 45},
        {"from": "Base", "to": "Lower", "minutes": 45},
        {"from": "Mid", "to": "Lower", "minutes": 40}
      ],
      "vehicles": [{"name": "Van", "seats": 9, "raft_spaces": 1, "start": "Mid",
        "overnight": "Lower"}],
      "staff": [
        {"name": "Dube", "drives": ["Van"], "start": "Mid", "overnight": "Lower"},
        {"name": "Gift", "start": "Top", "overnight": "Base", "latest": "12:00"},
        {"name": "Tembo", "start": "Base", "overnight": "Bottom", "earliest": "12:15"}
      ],
      "guests": [{"names": ["Ann", "Bo"], "start": "Top", "overnight": "Bottom"}],
      "rafts": [{"names": ["Red"], "start": "Top", "overnight": "Bottom"}],
      "trips": [
        {"name": "Morning", "from": "Top", "to": "Mid", "launches": "08:00", "lands": "10:00",
         "people": ["Gift", "Ann", "Bo"], "rafts": ["Red"]},
        {"name": "Afternoon", "from": "Lower", "to": "Bottom", "launches": "13:00", "lands": "15:00",
         "people": ["Tembo", "Ann", "Bo"], "rafts": ["Red"]}]
    }
    `
  with_file(source, () => {
    expect run_command("day.json") == printed("""
      2 trips, 3 drives, 2 h 10 min of driving.
      Waiting: none for any guest.
      Detours: none for any guest.

      == The day ==

      08:00-10:00  Top -> Mid: on the river, Morning
                   People: Gift, Ann, Bo
                   Rafts: Red
      10:00-10:40  Mid -> Lower: Van, driven by Dube
                   People: Gift, Ann, Bo
                   Rafts: Red
      10:40-11:25  Lower -> Base: Van, driven by Dube
                   People: Gift
      12:15-13:00  Base -> Lower: Van, driven by Dube
                   People: Tembo
      13:00-15:00  Lower -> Bottom: on the river, Afternoon
                   People: Tembo, Ann, Bo
                   Rafts: Red

      == Staff ==

      Dube
        10:00-10:40  Mid -> Lower   Drive Van
                                    At Mid: load Red; pick up Gift, Ann, Bo
                                    At Lower: drop off Ann, Bo; unload Red
        10:40-11:25  Lower -> Base  Drive Van
                                    At Base: drop off Gift
        11:25-12:15  Base           Wait 50 min
        12:15-13:00  Base -> Lower  Drive Van
                                    At Base: pick up Tembo
                                    At Lower: drop off Tembo
        Overnight    Lower

      Gift
        08:00-10:00  Top -> Mid     On the river: Morning
        10:00-10:40  Mid -> Lower   Ride in Van, driven by Dube
        10:40-11:25  Lower -> Base  Ride in Van, driven by Dube
        Overnight    Base

      Tembo
        12:15-13:00  Base -> Lower    Ride in Van, driven by Dube
        13:00-15:00  Lower -> Bottom  On the river: Afternoon
        Overnight    Bottom

      == Guests ==

      Ann
        08:00-10:00  Top -> Mid       On the river: Morning
        10:00-10:40  Mid -> Lower     Ride in Van, driven by Dube
        10:40-13:00  Lower            Break 2 h 20 min
        13:00-15:00  Lower -> Bottom  On the river: Afternoon
        Overnight    Bottom

      Bo
        08:00-10:00  Top -> Mid       On the river: Morning
        10:00-10:40  Mid -> Lower     Ride in Van, driven by Dube
        10:40-13:00  Lower            Break 2 h 20 min
        13:00-15:00  Lower -> Bottom  On the river: Afternoon
        Overnight    Bottom

      == Vehicles ==

      Van
        10:00-10:40  Mid -> Lower   Driven by Dube
        10:40-11:25  Lower -> Base  Driven by Dube
        11:25-12:15  Base           Stays here
        12:15-13:00  Base -> Lower  Driven by Dube
        Overnight    Lower

      == Rafts ==

      Red
        08:00-10:00  Top -> Mid       On the river: Morning
        10:00-10:40  Mid -> Lower     On Van, driven by Dube
        10:40-13:00  Lower            Stays here
        13:00-15:00  Lower -> Bottom  On the river: Afternoon
        Overnight    Bottom

      """)
  })
}

test "the summary names the guests on no trip or drive, and a page doesn't" with scenarios {
  source = `
    {
      "starts": "06:00", "ends": "18:00", "landings": ["Top", "Bottom"], "places": ["Base"],
      "roads": [
        {"from": "Base", "to": "Top", "minutes": 15, "minutes_back": 20},
        {"from": "Top", "to": "Base", "minutes": 20, "minutes_back": 15}
      ],
      "vehicles": [{"name": "Van", "seats": 5, "start": "Base", "overnight": "Top"}],
      "staff": [
        {"name": "Dube", "drives": ["Van"], "start": "Base", "overnight": "Top"},
        {"name": "Gift", "start": "Base"}
      ],
      "guests": [
        {"names": ["Di"], "start": "Base", "earliest": "07:00"},
        {"names": ["Ann"], "start": "Base", "overnight": "Bottom", "earliest": "07:00"},
        {"names": ["Bo"], "start": "Base"}
      ],
      "rafts": [{"names": ["Red"], "start": "Top", "overnight": "Bottom"}],
      "trips": [{"name": "Run", "from": "Top", "to": "Bottom", "launches": "09:00", "lands": "11:00",
        "people": ["Ann"], "rafts": ["Red"], "briefing": 10}]
    }
    `
  with_file(source, () => {
    expect run_command("day.json --for Di") == printed("Di\n  All day  Base\n")
    expect run_command("day.json") == printed("""
      1 trip, 1 drive, 15 min of driving.
      Waiting: none for any guest.
      Detours: none for any guest.
      On no trip or drive: Di, Bo.

      == The day ==

      08:35-08:50  Base -> Top: Van, driven by Dube
                   People: Ann
      09:00-11:00  Top -> Bottom: on the river, Run
                   People: Ann
                   Rafts: Red

      == Staff ==

      Dube
        08:35-08:50  Base -> Top  Drive Van
                                  At Base: pick up Ann
                                  At Top: drop off Ann
        Overnight    Top

      Gift
        All day  Base

      == Guests ==

      Di
        All day  Base

      Ann
        08:35-08:50  Base -> Top    Ride in Van, driven by Dube
        08:50-09:00  Top            Briefing: Run
        09:00-11:00  Top -> Bottom  On the river: Run
        Overnight    Bottom

      Bo
        All day  Base

      == Vehicles ==

      Van
        08:35-08:50  Base -> Top  Driven by Dube
        Overnight    Top

      == Rafts ==

      Red
        09:00-11:00  Top -> Bottom  On the river: Run
        Overnight    Bottom

      """)
  })
}
