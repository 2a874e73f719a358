// These tests run the real main on a simulated machine.
import server/scenarios { CommandResult, run_command, start_command }
import ./samples { edited, one_trip }

fn with_file(source: Str, scene: fn()) {
  scenarios.run(main, autostart: false, files: [("day.json", source)], scene)
}

fn with_day(edits: [(Str, Str)], scene: fn()) { with_file(edited(one_trip, edits), scene) }

fn printed(stdout: Str) -> CommandResult { CommandResult { exit_code: 0, stdout } }

test "a day is planned from a file or from standard input, the same each time" with scenarios {
  with_day([], () => {
    result = run_command("day.json --effort 1")
    expect result.exit_code == 0 and result.stderr == ""
    expect result.stdout.contains("3 h 10 min of driving.\nWaiting: none for any guest.\n")
    expect run_command("- --effort 1", input: one_trip) == result
  })
}

test "--for prints one page of the same plan" with scenarios {
  with_day([], () => {
    page = run_command("day.json --effort 1 --for ann").stdout
    expect page.starts_with("Ann\n  08:40-09:00") and page.ends_with("Overnight    Hotel\n")
    expect run_command("day.json --effort 1").stdout.contains(page)
    expect run_command("day.json --for Zed")
      == CommandResult { exit_code: 2, stderr: "shuttles: nobody and nothing is named \"Zed\"\n" }
  })
}

test "an impossible day prints its reasons, and no plan" with scenarios {
  with_day([(`"name": "Gift"`, `"name": "Gift", "earliest": "08:45"`)], () => {
    expect run_command("day.json") == CommandResult {
      exit_code: 1,
      stderr: "shuttles: this day can't work:\n  Gift must be at Top by 09:00 for Morning, "
        + "but can't leave Base until 08:45, and the drive takes 30 min.\n",
    }
  })
}

test "a search that fails says so, and prints no plan" with scenarios {
  with_day([(`["Gift", "Ann"`, `["Dube", "Gift", "Ann"`)], () => {
    result = run_command("day.json --effort 1")
    expect result.exit_code == 1 and result.stdout == ""
    expect result.stderr.starts_with("shuttles: no plan was found. In the closest attempt:\n  ")
  })
}

test "bad input exits with 2" with scenarios {
  with_day([("09:00", "9am")], () => {
    expect run_command("day.json") == CommandResult {
      exit_code: 2,
      stderr: "shuttles: Morning: \"9am\" isn't a time from 00:00 to 24:00\n",
    }

    expect run_command("x")
      == CommandResult { exit_code: 2, stderr: "shuttles: \"x\": no such file or folder\n" }
    expect run_command("day.json --effort 0").exit_code == 2
    expect run_command("").exit_code == 2
  })
}

test "a reader that goes away ends the tool with 141" with scenarios {
  with_day([], () => {
    process = start_command("day.json --effort 1")
    process.close_output()
    expect process.wait_for_exit(1m) == 141
  })
}

test "a driver is told whom to collect at each stop, in the day's order" with scenarios {
  source = `
    {
      "starts": "06:00", "ends": "18:00", "landings": ["Top", "Bottom"], "places": ["Base", "Lodge", "Camp"],
      "roads": [
        {"from": "Base", "to": "Lodge", "minutes": 10},
        {"from": "Lodge", "to": "Camp", "minutes": 10},
        {"from": "Camp", "to": "Top", "minutes": 20},
        {"from": "Top", "to": "Bottom", "minutes": 60},
        {"from": "Bottom", "to": "Camp", "minutes": 50}
      ],
      "trailers": [{"name": "Flatbed", "raft_spaces": 2, "start": "Base"}],
      "vehicles": [{"name": "Truck", "seats": 6, "tows": ["Flatbed"], "start": "Base"}],
      "rafts": [{"names": ["Red", "Blue"], "start": "Base"}],
      "staff": [
        {"name": "Dube", "drives": ["Truck"], "tows": ["Flatbed"], "start": "Base"},
        {"name": "Gift", "start": "Base"}
      ],
      "guests": [
        {"names": ["Ann", "Bo"], "start": "Lodge"},
        {"names": ["Cy"], "start": "Camp"}
      ],
      "trips": [{"name": "Morning", "from": "Top", "to": "Bottom", "launches": "09:00",
        "lands": "10:00", "people": ["Cy", "Ann", "Gift", "Bo"], "rafts": ["Blue", "Red"]}]
    }
    `
  with_file(source, () => {
    expect run_command("day.json --for Dube") == printed("""
      Dube
        08:20-08:30  Base -> Lodge   Drive Truck + Flatbed
                                     At Base: hitch Flatbed; load Red, Blue; pick up Gift
        08:30-08:40  Lodge -> Camp   Drive Truck + Flatbed
                                     At Lodge: pick up Ann, Bo
        08:40-09:00  Camp -> Top     Drive Truck + Flatbed
                                     At Camp: pick up Cy
                                     At Top: drop off Gift, Ann, Bo, Cy; unload Red, Blue
        09:00-10:00  Top -> Bottom   Drive Truck + Flatbed
        10:00-10:50  Bottom -> Camp  Drive Truck + Flatbed
                                     At Bottom: load Red, Blue; pick up Gift, Ann, Bo, Cy
                                     At Camp: drop off Cy
        10:50-11:00  Camp -> Lodge   Drive Truck + Flatbed
                                     At Lodge: drop off Ann, Bo
        11:00-11:10  Lodge -> Base   Drive Truck + Flatbed
                                     At Base: drop off Gift; unload Red, Blue; unhitch Flatbed
        Overnight    Base

      """)
  })
}

test "a driver who takes over is told who and what is already aboard" with scenarios {
  source = `
    {
      "starts": "06:00", "ends": "18:00", "landings": ["Top", "Bottom"], "places": ["Base", "Gate"],
      "roads": [
        {"from": "Base", "to": "Gate", "minutes": 30},
        {"from": "Gate", "to": "Top", "minutes": 20}
      ],
      "vehicles": [{"name": "Van", "seats": 4, "raft_spaces": 1, "start": "Base",
        "overnight": "Top"}],
      "rafts": [{"names": ["Red"], "start": "Base", "overnight": "Bottom"}],
      "staff": [
        {"name": "Dube", "drives": ["Van"], "start": "Base", "overnight": "Gate",
         "latest": "08:40"},
        {"name": "Chipo", "drives": ["Van"], "start": "Gate", "overnight": "Bottom",
         "earliest": "08:40"}
      ],
      "guests": [
        {"names": ["Ann"], "start": "Base", "overnight": "Bottom"},
        {"names": ["Bo"], "start": "Gate", "overnight": "Bottom"}
      ],
      "trips": [{"name": "Morning", "from": "Top", "to": "Bottom", "launches": "09:00",
        "lands": "12:00", "people": ["Chipo", "Ann", "Bo"], "rafts": ["Red"]}]
    }
    `
  with_file(source, () => {
    expect run_command("day.json --for Dube") == printed("""
      Dube
        08:10-08:40  Base -> Gate  Drive Van
                                   At Base: load Red; pick up Ann
                                   Leave Van here, for Chipo at 08:40
        Overnight    Gate

      """)

    expect run_command("day.json --for Chipo") == printed("""
      Chipo
        08:40-09:00  Gate -> Top    Drive Van
                                    Already aboard: Ann, Red
                                    At Gate: pick up Bo
                                    At Top: drop off Ann, Bo; unload Red
        09:00-12:00  Top -> Bottom  On the river: Morning
        Overnight    Bottom

      """)
  })
}

test "a raft that changes vehicles with its trailer is unloaded and loaded" with scenarios {
  source = `
    {
      "starts": "06:00", "ends": "18:00", "landings": ["Top", "Bottom"], "places": ["Base", "Gate"],
      "roads": [
        {"from": "Base", "to": "Gate", "minutes": 30},
        {"from": "Gate", "to": "Top", "minutes": 20}
      ],
      "trailers": [{"name": "Flatbed", "raft_spaces": 1, "start": "Base", "overnight": "Top"}],
      "vehicles": [
        {"name": "Van", "seats": 4, "tows": ["Flatbed"], "start": "Base", "overnight": "Gate",
         "latest": "08:40"},
        {"name": "Unimog", "seats": 4, "tows": ["Flatbed"], "start": "Gate", "overnight": "Top",
         "earliest": "08:40"}
      ],
      "rafts": [{"names": ["Red"], "start": "Base", "overnight": "Bottom"}],
      "staff": [{"name": "Dube", "drives": ["Van", "Unimog"], "tows": ["Flatbed"],
        "start": "Base", "overnight": "Bottom"}],
      "guests": [{"names": ["Ann"], "start": "Base", "overnight": "Bottom"}],
      "trips": [{"name": "Morning", "from": "Top", "to": "Bottom", "launches": "09:00",
        "lands": "12:00", "people": ["Dube", "Ann"], "rafts": ["Red"]}]
    }
    `
  with_file(source, () => {
    expect run_command("day.json --for Dube") == printed("""
      Dube
        08:10-08:40  Base -> Gate   Drive Van + Flatbed
                                    At Base: hitch Flatbed; load Red; pick up Ann
                                    At Gate: drop off Ann; unload Red; unhitch Flatbed
        08:40-09:00  Gate -> Top    Drive Unimog + Flatbed
                                    At Gate: hitch Flatbed; load Red; pick up Ann
                                    At Top: drop off Ann; unload Red; unhitch Flatbed
        09:00-12:00  Top -> Bottom  On the river: Morning
        Overnight    Bottom

      """)
  })
}

test "the note on leaving a vehicle comes last" with scenarios {
  source = `
    {
      "starts": "06:00", "ends": "18:00", "landings": ["Top", "Bottom"], "places": ["Base"],
      "roads": [
        {"from": "Base", "to": "Top", "minutes": 30},
        {"from": "Top", "to": "Bottom", "minutes": 40}
      ],
      "vehicles": [{"name": "Van", "seats": 4, "raft_spaces": 1, "start": "Base",
        "overnight": "Bottom"}],
      "rafts": [{"names": ["Red"], "start": "Base", "overnight": "Bottom"}],
      "staff": [
        {"name": "Gift", "drives": ["Van"], "start": "Base", "overnight": "Bottom"},
        {"name": "Dube", "drives": ["Van"], "start": "Top", "overnight": "Bottom",
         "earliest": "10:00", "latest": "10:40"}
      ],
      "guests": [{"names": ["Ann"], "start": "Base", "overnight": "Bottom"}],
      "trips": [{"name": "Morning", "from": "Top", "to": "Bottom", "launches": "09:00",
        "lands": "12:00", "people": ["Gift", "Ann"], "rafts": ["Red"]}]
    }
    `
  with_file(source, () => {
    expect run_command("day.json --for Gift") == printed("""
      Gift
        08:30-09:00  Base -> Top    Drive Van
                                    At Base: load Red; pick up Ann
                                    At Top: drop off Ann; unload Red
                                    Leave Van here, for Dube at 10:00
        09:00-12:00  Top -> Bottom  On the river: Morning
        Overnight    Bottom

      """)
  })
}

test "lunch between two trips doesn't hide another guest's wait" with scenarios {
  source = `
    {
      "starts": "06:00", "ends": "18:00", "landings": ["Top", "Middle", "Bottom"], "places": ["Lodge"],
      "roads": [{"from": "Lodge", "to": "Middle", "minutes": 30}],
      "vehicles": [{"name": "Van", "seats": 4, "start": "Lodge", "overnight": "Middle"}],
      "rafts": [{"names": ["Red"], "start": "Top", "overnight": "Bottom"}],
      "staff": [
        {"name": "Gift", "start": "Top", "overnight": "Bottom"},
        {"name": "Dube", "drives": ["Van"], "start": "Lodge", "overnight": "Middle",
         "latest": "12:40"}
      ],
      "guests": [
        {"names": ["Ann"], "start": "Top", "overnight": "Bottom"},
        {"names": ["Bo"], "start": "Lodge", "overnight": "Bottom"}
      ],
      "trips": [
        {"name": "Morning", "from": "Top", "to": "Middle", "launches": "09:00", "lands": "11:30",
         "people": ["Gift", "Ann"], "rafts": ["Red"]},
        {"name": "Afternoon", "from": "Middle", "to": "Bottom", "launches": "13:00",
         "lands": "15:00", "people": ["Gift", "Ann", "Bo"], "rafts": ["Red"]}
      ]
    }
    `
  with_file(source, () => {
    expect run_command("day.json") == printed("""
      2 trips, 1 drive, 30 min of driving.
      Waiting: 1 of 2 guests, at most 20 min each.
      Detours: none for any guest.

      == The day ==

      09:00-11:30  Top -> Middle: on the river, Morning
                   People: Gift, Ann
                   Rafts: Red
      12:10-12:40  Lodge -> Middle: Van, driven by Dube
                   People: Bo
      13:00-15:00  Middle -> Bottom: on the river, Afternoon
                   People: Gift, Ann, Bo
                   Rafts: Red

      == Staff ==

      Gift
        09:00-11:30  Top -> Middle     On the river: Morning
        11:30-13:00  Middle            Wait 1 h 30 min
        13:00-15:00  Middle -> Bottom  On the river: Afternoon
        Overnight    Bottom

      Dube
        12:10-12:40  Lodge -> Middle  Drive Van
                                      At Lodge: pick up Bo
                                      At Middle: drop off Bo
        Overnight    Middle

      == Guests ==

      Ann
        09:00-11:30  Top -> Middle     On the river: Morning
        11:30-13:00  Middle            Break 1 h 30 min
        13:00-15:00  Middle -> Bottom  On the river: Afternoon
        Overnight    Bottom

      Bo
        12:10-12:40  Lodge -> Middle   Ride in Van, driven by Dube
        12:40-13:00  Middle            Wait 20 min
        13:00-15:00  Middle -> Bottom  On the river: Afternoon
        Overnight    Bottom

      == Vehicles ==

      Van
        12:10-12:40  Lodge -> Middle  Driven by Dube
        Overnight    Middle

      == Rafts ==

      Red
        09:00-11:30  Top -> Middle     On the river: Morning
        11:30-13:00  Middle            Stays here
        13:00-15:00  Middle -> Bottom  On the river: Afternoon
        Overnight    Bottom

      """)
  })
}

test "a guest's stops between their own trips are breaks, wherever they are" with scenarios {
  source = `
    {
      "starts": "06:00", "ends": "18:00", "landings": ["Top", "Bottom"],
      "roads": [{"from": "Top", "to": "Bottom", "minutes": 30}],
      "vehicles": [{"name": "Van", "seats": 3, "raft_spaces": 1, "start": "Bottom",
        "overnight": "Top"}],
      "rafts": [{"names": ["Red"], "start": "Top", "overnight": "Bottom"}],
      "staff": [{"name": "Dube", "drives": ["Van"], "start": "Bottom", "overnight": "Top",
        "earliest": "11:15", "latest": "11:45"}],
      "guests": [{"names": ["Ann"], "start": "Top", "overnight": "Bottom"}],
      "trips": [
        {"name": "First", "from": "Top", "to": "Bottom", "launches": "09:00", "lands": "11:00",
         "people": ["Ann"], "rafts": ["Red"]},
        {"name": "Second", "from": "Top", "to": "Bottom", "launches": "13:00", "lands": "15:00",
         "people": ["Ann"], "rafts": ["Red"]}
      ]
    }
    `
  with_file(source, () => {
    expect run_command("day.json") == printed("""
      2 trips, 1 drive, 30 min of driving.
      Waiting: none for any guest.
      Detours: none for any guest.

      == The day ==

      09:00-11:00  Top -> Bottom: on the river, First
                   People: Ann
                   Rafts: Red
      11:15-11:45  Bottom -> Top: Van, driven by Dube
                   People: Ann
                   Rafts: Red
      13:00-15:00  Top -> Bottom: on the river, Second
                   People: Ann
                   Rafts: Red

      == Staff ==

      Dube
        11:15-11:45  Bottom -> Top  Drive Van
                                    At Bottom: load Red; pick up Ann
                                    At Top: drop off Ann; unload Red
        Overnight    Top

      == Guests ==

      Ann
        09:00-11:00  Top -> Bottom  On the river: First
        11:00-11:15  Bottom         Break 15 min
        11:15-11:45  Bottom -> Top  Ride in Van, driven by Dube
        11:45-13:00  Top            Break 1 h 15 min
        13:00-15:00  Top -> Bottom  On the river: Second
        Overnight    Bottom

      == Vehicles ==

      Van
        11:15-11:45  Bottom -> Top  Driven by Dube
        Overnight    Top

      == Rafts ==

      Red
        09:00-11:00  Top -> Bottom  On the river: First
        11:00-11:15  Bottom         Stays here
        11:15-11:45  Bottom -> Top  On Van, driven by Dube
        11:45-13:00  Top            Stays here
        13:00-15:00  Top -> Bottom  On the river: Second
        Overnight    Bottom

      """)
  })
}

test "rigging, briefing and derigging have rows of their own, and aren't waiting" with scenarios {
  source = `
    {
      "landings": ["Top", "Middle", "Bottom"], "roads": [],
      "rafts": [{"names": ["Red"], "start": "Top", "overnight": "Bottom"}],
      "staff": [{"name": "Gift", "start": "Top", "overnight": "Bottom"}],
      "guests": [{"names": ["Ann"], "start": "Top", "overnight": "Bottom"}],
      "trips": [
        {"name": "Upper", "from": "Top", "to": "Middle", "launches": "09:00", "lands": "11:00",
          "people": ["Gift", "Ann"], "rafts": ["Red"], "rigging": 30, "briefing": 20, "derigging": 5},
        {"name": "Lower", "from": "Middle", "to": "Bottom", "launches": "12:30", "lands": "14:00",
          "people": ["Gift", "Ann"], "rafts": ["Red"], "briefing": 10, "derigging": 15}
      ]
    }
    `
  with_file(source, () => {
    expect run_command("day.json") == printed("""
      2 trips, 0 drives, 0 min of driving.
      Waiting: none for any guest.
      Detours: none for any guest.

      == The day ==

      09:00-11:00  Top -> Middle: on the river, Upper
                   People: Gift, Ann
                   Rafts: Red
      12:30-14:00  Middle -> Bottom: on the river, Lower
                   People: Gift, Ann
                   Rafts: Red

      == Staff ==

      Gift
        08:10-08:40  Top               Rigging: Upper
        08:40-09:00  Top               Briefing: Upper
        09:00-11:00  Top -> Middle     On the river: Upper
        11:00-11:05  Middle            Derigging: Upper
        11:05-12:20  Middle            Wait 1 h 15 min
        12:20-12:30  Middle            Briefing: Lower
        12:30-14:00  Middle -> Bottom  On the river: Lower
        14:00-14:15  Bottom            Derigging: Lower
        Overnight    Bottom

      == Guests ==

      Ann
        08:40-09:00  Top               Briefing: Upper
        09:00-11:00  Top -> Middle     On the river: Upper
        11:00-12:20  Middle            Break 1 h 20 min
        12:20-12:30  Middle            Briefing: Lower
        12:30-14:00  Middle -> Bottom  On the river: Lower
        Overnight    Bottom

      == Rafts ==

      Red
        09:00-11:00  Top -> Middle     On the river: Upper
        11:00-12:30  Middle            Stays here
        12:30-14:00  Middle -> Bottom  On the river: Lower
        Overnight    Bottom

      """)
  })
}

const long_rigging = `
  {
    "starts": "06:00", "landings": ["Top", "Bottom"], "places": ["Base"],
    "roads": [{"from": "Base", "to": "Top", "minutes": 10}],
    "vehicles": [{"name": "Van", "seats": 4, "raft_spaces": 1, "start": "Base",
      "overnight": "Top"}],
    "rafts": [{"names": ["Red"], "start": "Base", "overnight": "Bottom"}],
    "staff": [
      {"name": "Dube", "drives": ["Van"], "start": "Base", "overnight": "Top"},
      {"name": "Gift", "start": "Base", "overnight": "Bottom"}
    ],
    "guests": [{"names": ["Ann", "Bo"], "start": "Base", "overnight": "Bottom"}],
    "trips": [{"name": "Run", "from": "Top", "to": "Bottom", "launches": "09:00", "lands": "11:00",
      "people": ["Gift", "Ann", "Bo"], "rafts": ["Red"], "rigging": 45, "briefing": 15,
      "derigging": 20}]
  }
  `

test "the guide and the raft go ahead, to spare the guests the rigging" with scenarios {
  with_file(long_rigging, () => {
    expect run_command("day.json --for Dube") == printed("""
      Dube
        07:50-08:00  Base -> Top  Drive Van
                                  At Base: load Red; pick up Gift
                                  At Top: drop off Gift; unload Red
        08:00-08:10  Top -> Base  Drive Van
        08:10-08:35  Base         Wait 25 min
        08:35-08:45  Base -> Top  Drive Van
                                  At Base: pick up Ann, Bo
                                  At Top: drop off Ann, Bo
        Overnight    Top

      """)
  })
}

test "a guest who can't make the briefing is told when it starts" with scenarios {
  late = (`["Ann", "Bo"], "start"`, `["Ann", "Bo"], "earliest": "08:36", "start"`)
  with_file(edited(long_rigging, [late]), () => {
    reason = "must be at Top by 08:45 for Run, but can't leave Base until 08:36, and the drive takes 10 min."
    expect run_command("day.json") == CommandResult {
      exit_code: 1,
      stderr: "shuttles: this day can't work:\n  Ann {reason}\n  Bo {reason}\n",
    }
  })
}

test "rigging before midnight is a mistake in the file" with scenarios {
  with_file(edited(long_rigging, [("09:00", "00:59")]), () => {
    expect run_command("day.json") == CommandResult {
      exit_code: 2,
      stderr: "shuttles: Run: its rigging or briefing would begin before 00:00\n",
    }
  })
}

const no_minute_to_spare = `
  {
    "starts": "07:34", "ends": "12:08", "stop_minutes": {"people": 3, "raft": 5, "trailer": 10},
      "landings": ["Top", "Bottom"], "places": ["Base"],
    "roads": [
      {"from": "Base", "to": "Top", "minutes": 20},
      {"from": "Top", "to": "Bottom", "minutes": 25},
      {"from": "Bottom", "to": "Base", "minutes": 30}
    ],
    "trailers": [{"name": "Flatbed", "raft_spaces": 1, "start": "Base"}],
    "vehicles": [{"name": "Van", "seats": 4, "tows": ["Flatbed"], "start": "Base"}],
    "rafts": [{"names": ["Red"], "start": "Base"}],
    "staff": [
      {"name": "Dube", "drives": ["Van"], "tows": ["Flatbed"], "start": "Base"},
      {"name": "Gift", "start": "Base"}
    ],
    "guests": [{"names": ["Ann"], "start": "Base"}],
    "trips": [{"name": "Run", "from": "Top", "to": "Bottom", "launches": "09:00", "lands": "11:00",
      "people": ["Gift", "Ann"], "rafts": ["Red"], "rigging": 25, "briefing": 15, "derigging": 12}]
  }
  `

test "a day with just enough time for its stops and jobs gets them all" with scenarios {
  with_file(no_minute_to_spare, () => {
    expect run_command("day.json") == printed("""
      1 trip, 3 drives, 1 h 15 min of driving.
      Waiting: 1 of 1 guest, at most 47 min each.
      Detours: none for any guest.

      == The day ==

      07:52-08:12  Base -> Top: Van + Flatbed, driven by Dube
                   People: Gift, Ann
                   Rafts: Red
      08:20-08:45  Top -> Bottom: Van + Flatbed, driven by Dube
      09:00-11:00  Top -> Bottom: on the river, Run
                   People: Gift, Ann
                   Rafts: Red
      11:20-11:50  Bottom -> Base: Van + Flatbed, driven by Dube
                   People: Gift, Ann
                   Rafts: Red

      == Staff ==

      Dube
        07:34-07:52  Base            Loading
        07:52-08:12  Base -> Top     Drive Van + Flatbed
                                     At Base: hitch Flatbed; load Red; pick up Gift, Ann
                                     At Top: drop off Gift, Ann; unload Red
        08:12-08:20  Top             Unloading
        08:20-08:45  Top -> Bottom   Drive Van + Flatbed
        08:45-11:12  Bottom          Wait 2 h 27 min
        11:12-11:20  Bottom          Loading
        11:20-11:50  Bottom -> Base  Drive Van + Flatbed
                                     At Bottom: load Red; pick up Gift, Ann
                                     At Base: drop off Gift, Ann; unload Red; unhitch Flatbed
        11:50-12:08  Base            Unloading
        Overnight    Base

      Gift
        07:49-07:52  Base            Getting on
        07:52-08:12  Base -> Top     Ride in Van, driven by Dube
        08:12-08:15  Top             Getting off
        08:15-08:20  Top             Wait 5 min
        08:20-08:45  Top             Rigging: Run
        08:45-09:00  Top             Briefing: Run
        09:00-11:00  Top -> Bottom   On the river: Run
        11:00-11:12  Bottom          Derigging: Run
        11:12-11:17  Bottom          Wait 5 min
        11:17-11:20  Bottom          Getting on
        11:20-11:50  Bottom -> Base  Ride in Van, driven by Dube
        11:50-11:53  Base            Getting off
        Overnight    Base

      == Guests ==

      Ann
        07:49-07:52  Base            Getting on
        07:52-08:12  Base -> Top     Ride in Van, driven by Dube
        08:12-08:15  Top             Getting off
        08:15-08:45  Top             Wait 30 min
        08:45-09:00  Top             Briefing: Run
        09:00-11:00  Top -> Bottom   On the river: Run
        11:00-11:17  Bottom          Wait 17 min
        11:17-11:20  Bottom          Getting on
        11:20-11:50  Bottom -> Base  Ride in Van, driven by Dube
        11:50-11:53  Base            Getting off
        Overnight    Base

      == Vehicles ==

      Van
        07:52-08:12  Base -> Top     Driven by Dube
        08:12-08:20  Top             Stays here
        08:20-08:45  Top -> Bottom   Driven by Dube
        08:45-11:20  Bottom          Stays here
        11:20-11:50  Bottom -> Base  Driven by Dube
        Overnight    Base

      == Trailers ==

      Flatbed
        07:52-08:12  Base -> Top     Behind Van, driven by Dube
        08:12-08:20  Top             Stays here
        08:20-08:45  Top -> Bottom   Behind Van, driven by Dube
        08:45-11:20  Bottom          Stays here
        11:20-11:50  Bottom -> Base  Behind Van, driven by Dube
        Overnight    Base

      == Rafts ==

      Red
        07:52-08:12  Base -> Top     On Van + Flatbed, driven by Dube
        08:12-09:00  Top             Stays here
        09:00-11:00  Top -> Bottom   On the river: Run
        11:00-11:20  Bottom          Stays here
        11:20-11:50  Bottom -> Base  On Van + Flatbed, driven by Dube
        Overnight    Base

      """)
  })
}

test "with a minute less, it gets no plan" with scenarios {
  with_file(edited(no_minute_to_spare, [each(("12:08", "12:07"), ("07:34", "07:35"))]), () => {
    result = run_command("day.json")
    expect result.exit_code == 1 and result.stdout == ""
    expect result.stderr.starts_with("shuttles: no plan was found.")
  })
}

test "guests wait aboard at another's stop, and rafts are off before the briefing" with scenarios {
  source = `
    {
      "stop_minutes": {"people": 3, "raft": 5, "trailer": 10}, "landings": ["Top", "Bottom"],
        "places": ["Hotel", "Lodge"],
      "roads": [
        {"from": "Hotel", "to": "Lodge", "minutes": 10},
        {"from": "Lodge", "to": "Top", "minutes": 20}
      ],
      "vehicles": [{"name": "Van", "seats": 4, "raft_spaces": 2, "start": "Hotel",
        "overnight": "Top"}],
      "rafts": [{"names": ["Red", "Blue"], "start": "Hotel", "overnight": "Bottom"}],
      "staff": [{"name": "Dube", "drives": ["Van"], "start": "Hotel", "overnight": "Top",
        "earliest": "07:40"}],
      "guests": [
        {"names": ["Ann", "Bo"], "start": "Hotel", "overnight": "Bottom"},
        {"names": ["Cy"], "start": "Lodge", "overnight": "Bottom"}
      ],
      "trips": [{"name": "Run", "from": "Top", "to": "Bottom", "launches": "09:00", "lands": "11:00",
        "people": ["Ann", "Bo", "Cy"], "rafts": ["Red", "Blue"], "briefing": 15}]
    }
    `
  with_file(source, () => {
    expect run_command("day.json") == printed("""
      1 trip, 2 drives, 30 min of driving.
      Waiting: 3 of 3 guests, at most 13 min each.
      Detours: none for any guest.

      == The day ==

      07:59-08:09  Hotel -> Lodge: Van, driven by Dube
                   People: Ann, Bo
                   Rafts: Red, Blue
      08:12-08:32  Lodge -> Top: Van, driven by Dube
                   People: Ann, Bo, Cy
                   Rafts: Red, Blue
      09:00-11:00  Top -> Bottom: on the river, Run
                   People: Ann, Bo, Cy
                   Rafts: Red, Blue

      == Staff ==

      Dube
        07:46-07:59  Hotel           Loading
        07:59-08:09  Hotel -> Lodge  Drive Van
                                     At Hotel: load Red, Blue; pick up Ann, Bo
        08:09-08:12  Lodge           Loading
        08:12-08:32  Lodge -> Top    Drive Van
                                     At Lodge: pick up Cy
                                     At Top: drop off Ann, Bo, Cy; unload Red, Blue
        08:32-08:45  Top             Unloading
        Overnight    Top

      == Guests ==

      Ann
        07:56-07:59  Hotel           Getting on
        07:59-08:09  Hotel -> Lodge  Ride in Van, driven by Dube
        08:09-08:12  Lodge           Wait 3 min
        08:12-08:32  Lodge -> Top    Ride in Van, driven by Dube
        08:32-08:35  Top             Getting off
        08:35-08:45  Top             Wait 10 min
        08:45-09:00  Top             Briefing: Run
        09:00-11:00  Top -> Bottom   On the river: Run
        Overnight    Bottom

      Bo
        07:56-07:59  Hotel           Getting on
        07:59-08:09  Hotel -> Lodge  Ride in Van, driven by Dube
        08:09-08:12  Lodge           Wait 3 min
        08:12-08:32  Lodge -> Top    Ride in Van, driven by Dube
        08:32-08:35  Top             Getting off
        08:35-08:45  Top             Wait 10 min
        08:45-09:00  Top             Briefing: Run
        09:00-11:00  Top -> Bottom   On the river: Run
        Overnight    Bottom

      Cy
        08:09-08:12  Lodge          Getting on
        08:12-08:32  Lodge -> Top   Ride in Van, driven by Dube
        08:32-08:35  Top            Getting off
        08:35-08:45  Top            Wait 10 min
        08:45-09:00  Top            Briefing: Run
        09:00-11:00  Top -> Bottom  On the river: Run
        Overnight    Bottom

      == Vehicles ==

      Van
        07:59-08:09  Hotel -> Lodge  Driven by Dube
        08:09-08:12  Lodge           Stays here
        08:12-08:32  Lodge -> Top    Driven by Dube
        Overnight    Top

      == Rafts ==

      Red
        07:59-08:09  Hotel -> Lodge  On Van, driven by Dube
        08:09-08:12  Lodge           Stays here
        08:12-08:32  Lodge -> Top    On Van, driven by Dube
        08:32-09:00  Top             Stays here
        09:00-11:00  Top -> Bottom   On the river: Run
        Overnight    Bottom

      Blue
        07:59-08:09  Hotel -> Lodge  On Van, driven by Dube
        08:09-08:12  Lodge           Stays here
        08:12-08:32  Lodge -> Top    On Van, driven by Dube
        08:32-09:00  Top             Stays here
        09:00-11:00  Top -> Bottom   On the river: Run
        Overnight    Bottom

      """)
  })
}

test "a raft that changes trailers has the time to be unloaded and loaded" with scenarios {
  source = `
    {
      "starts": "08:00", "stop_minutes": {"raft": 5, "trailer": 10}, "landings": ["Top"],
        "places": ["Base", "Gate"],
      "roads": [
        {"from": "Base", "to": "Gate", "minutes": 15},
        {"from": "Gate", "to": "Top", "minutes": 20}
      ],
      "trailers": [
        {"name": "Flatbed", "raft_spaces": 1, "start": "Base", "overnight": "Gate"},
        {"name": "Cage", "raft_spaces": 1, "start": "Gate", "overnight": "Top"}
      ],
      "vehicles": [{"name": "Van", "seats": 2, "tows": ["Flatbed", "Cage"], "start": "Base",
        "overnight": "Top"}],
      "rafts": [{"names": ["Red"], "start": "Base", "overnight": "Top"}],
      "staff": [{"name": "Dube", "drives": ["Van"], "tows": ["Flatbed", "Cage"], "start": "Base",
        "overnight": "Top"}],
      "trips": []
    }
    `
  with_file(source, () => {
    expect run_command("day.json --for Dube") == printed("""
      Dube
        08:00-08:15  Base          Loading
        08:15-08:30  Base -> Gate  Drive Van + Flatbed
                                   At Base: hitch Flatbed; load Red
                                   At Gate: unload Red; unhitch Flatbed
        08:30-08:45  Gate          Unloading
        08:45-09:00  Gate          Loading
        09:00-09:20  Gate -> Top   Drive Van + Cage
                                   At Gate: hitch Cage; load Red
                                   At Top: unload Red; unhitch Cage
        09:20-09:35  Top           Unloading
        Overnight    Top

      """)
  })
}

const lodge_pickup = `
  {
    "round_pickups": 5, "starts": "06:00", "ends": "18:00",
    "landings": ["Top", "Bottom"], "places": ["Base", "Lodge"],
    "roads": [
      {"from": "Base", "to": "Lodge", "minutes": 8},
      {"from": "Lodge", "to": "Top", "minutes": 17},
      {"from": "Top", "to": "Bottom", "minutes": 26},
      {"from": "Bottom", "to": "Lodge", "minutes": 31}
    ],
    "vehicles": [{"name": "Van", "seats": 5, "raft_spaces": 1, "start": "Base"}],
    "staff": [{"name": "Dube", "drives": ["Van"], "start": "Base"}],
    "guests": [{"names": ["Ann"], "start": "Lodge"}],
    "rafts": [{"names": ["Red"], "start": "Base"}],
    "trips": [{"name": "Run", "from": "Top", "to": "Bottom", "launches": "09:00", "lands": "11:00",
      "people": ["Ann"], "rafts": ["Red"]}]
  }
  `

fn rounding_to(source: Str, minutes: Int) -> Text {
  edited(source, [(`"round_pickups": 5`, "\"round_pickups\": {minutes}")])
}

test "a pickup goes back to a round time, with the drive that leads up to it" with scenarios {
  with_file(lodge_pickup, () => {
    expect run_command("day.json --for Dube") == printed("""
      Dube
        08:32-08:40  Base -> Lodge    Drive Van
                                      At Base: load Red
        08:40-08:57  Lodge -> Top     Drive Van
                                      At Lodge: pick up Ann
                                      At Top: drop off Ann; unload Red
        08:57-09:00  Top              Wait 3 min
        09:00-09:26  Top -> Bottom    Drive Van
        09:26-11:00  Bottom           Wait 1 h 34 min
        11:00-11:31  Bottom -> Lodge  Drive Van
                                      At Bottom: load Red; pick up Ann
                                      At Lodge: drop off Ann
        11:31-11:39  Lodge -> Base    Drive Van
                                      At Base: unload Red
        Overnight    Base

      """)
  })
}

test "a pickup is when the guest starts getting on" with scenarios {
  source = edited(rounding_to(lodge_pickup, 15), [
    (`"lands"`, `"briefing": 14, "lands"`),
    (`"landings"`, `"stop_minutes": {"people": 3, "raft": 5}, "landings"`),
  ])
  with_file(source, () => {
    expect run_command("day.json --for Ann") == printed("""
      Ann
        08:15-08:18  Lodge            Getting on
        08:18-08:35  Lodge -> Top     Ride in Van, driven by Dube
        08:35-08:38  Top              Getting off
        08:38-08:46  Top              Wait 8 min
        08:46-09:00  Top              Briefing: Run
        09:00-11:00  Top -> Bottom    On the river: Run
        11:00-11:05  Bottom           Wait 5 min
        11:05-11:08  Bottom           Getting on
        11:08-11:39  Bottom -> Lodge  Ride in Van, driven by Dube
        11:39-11:42  Lodge            Getting off
        Overnight    Lodge

      """)
  })
}

test "an earlier pickup is rounded in its turn, and what's left over is waiting" with scenarios {
  set_time_limit(120s)
  source = edited(rounding_to(lodge_pickup, 10), [
    (`["Base", "Lodge"]`, `["Base", "Lodge", "Camp"]`),
    (
      `"Lodge", "minutes": 8}`,
      `"Camp", "minutes": 6}, {"from": "Camp", "to": "Lodge", "minutes": 9}`,
    ),
    (`"start": "Lodge"}`, `"start": "Lodge"}, {"names": ["Bo"], "start": "Camp"}`),
    (`"people": ["Ann"]`, `"people": ["Ann", "Bo"], "briefing": 15`),
    (`"landings"`, `"stop_minutes": {"people": 2}, "landings"`),
  ])
  with_file(source, () => {
    whole = run_command("day.json")
    expect whole == printed("""
      1 trip, 7 drives, 1 h 44 min of driving.
      Waiting: 2 of 2 guests, at most 17 min each.
      Detours: none for any guest.

      == The day ==

      07:54-08:00  Base -> Camp: Van, driven by Dube
                   Rafts: Red
      08:02-08:11  Camp -> Lodge: Van, driven by Dube
                   People: Bo
                   Rafts: Red
      08:22-08:39  Lodge -> Top: Van, driven by Dube
                   People: Ann, Bo
                   Rafts: Red
      08:45-09:11  Top -> Bottom: Van, driven by Dube
      09:00-11:00  Top -> Bottom: on the river, Run
                   People: Ann, Bo
                   Rafts: Red
      11:02-11:33  Bottom -> Lodge: Van, driven by Dube
                   People: Ann, Bo
                   Rafts: Red
      11:35-11:44  Lodge -> Camp: Van, driven by Dube
                   People: Bo
                   Rafts: Red
      11:46-11:52  Camp -> Base: Van, driven by Dube
                   Rafts: Red

      == Staff ==

      Dube
        07:54-08:00  Base -> Camp     Drive Van
                                      At Base: load Red
        08:00-08:02  Camp             Loading
        08:02-08:11  Camp -> Lodge    Drive Van
                                      At Camp: pick up Bo
        08:11-08:20  Lodge            Wait 9 min
        08:20-08:22  Lodge            Loading
        08:22-08:39  Lodge -> Top     Drive Van
                                      At Lodge: pick up Ann
                                      At Top: drop off Ann, Bo; unload Red
        08:39-08:41  Top              Unloading
        08:41-08:45  Top              Wait 4 min
        08:45-09:11  Top -> Bottom    Drive Van
        09:11-11:00  Bottom           Wait 1 h 49 min
        11:00-11:02  Bottom           Loading
        11:02-11:33  Bottom -> Lodge  Drive Van
                                      At Bottom: load Red; pick up Ann, Bo
                                      At Lodge: drop off Ann
        11:33-11:35  Lodge            Unloading
        11:35-11:44  Lodge -> Camp    Drive Van
                                      At Camp: drop off Bo
        11:44-11:46  Camp             Unloading
        11:46-11:52  Camp -> Base     Drive Van
                                      At Base: unload Red
        Overnight    Base

      == Guests ==

      Ann
        08:20-08:22  Lodge            Getting on
        08:22-08:39  Lodge -> Top     Ride in Van, driven by Dube
        08:39-08:41  Top              Getting off
        08:41-08:45  Top              Wait 4 min
        08:45-09:00  Top              Briefing: Run
        09:00-11:00  Top -> Bottom    On the river: Run
        11:00-11:02  Bottom           Getting on
        11:02-11:33  Bottom -> Lodge  Ride in Van, driven by Dube
        11:33-11:35  Lodge            Getting off
        Overnight    Lodge

      Bo
        08:00-08:02  Camp             Getting on
        08:02-08:11  Camp -> Lodge    Ride in Van, driven by Dube
        08:11-08:22  Lodge            Wait 11 min
        08:22-08:39  Lodge -> Top     Ride in Van, driven by Dube
        08:39-08:41  Top              Getting off
        08:41-08:45  Top              Wait 4 min
        08:45-09:00  Top              Briefing: Run
        09:00-11:00  Top -> Bottom    On the river: Run
        11:00-11:02  Bottom           Getting on
        11:02-11:33  Bottom -> Lodge  Ride in Van, driven by Dube
        11:33-11:35  Lodge            Wait 2 min
        11:35-11:44  Lodge -> Camp    Ride in Van, driven by Dube
        11:44-11:46  Camp             Getting off
        Overnight    Camp

      == Vehicles ==

      Van
        07:54-08:00  Base -> Camp     Driven by Dube
        08:00-08:02  Camp             Stays here
        08:02-08:11  Camp -> Lodge    Driven by Dube
        08:11-08:22  Lodge            Stays here
        08:22-08:39  Lodge -> Top     Driven by Dube
        08:39-08:45  Top              Stays here
        08:45-09:11  Top -> Bottom    Driven by Dube
        09:11-11:02  Bottom           Stays here
        11:02-11:33  Bottom -> Lodge  Driven by Dube
        11:33-11:35  Lodge            Stays here
        11:35-11:44  Lodge -> Camp    Driven by Dube
        11:44-11:46  Camp             Stays here
        11:46-11:52  Camp -> Base     Driven by Dube
        Overnight    Base

      == Rafts ==

      Red
        07:54-08:00  Base -> Camp     On Van, driven by Dube
        08:00-08:02  Camp             Stays here
        08:02-08:11  Camp -> Lodge    On Van, driven by Dube
        08:11-08:22  Lodge            Stays here
        08:22-08:39  Lodge -> Top     On Van, driven by Dube
        08:39-09:00  Top              Stays here
        09:00-11:00  Top -> Bottom    On the river: Run
        11:00-11:02  Bottom           Stays here
        11:02-11:33  Bottom -> Lodge  On Van, driven by Dube
        11:33-11:35  Lodge            Stays here
        11:35-11:44  Lodge -> Camp    On Van, driven by Dube
        11:44-11:46  Camp             Stays here
        11:46-11:52  Camp -> Base     On Van, driven by Dube
        Overnight    Base

      """)

    for name in ["Dube", "Bo"] {
      page = run_command("day.json --for {name}").stdout
      expect page.starts_with("{name}\n") and whole.stdout.contains(page)
    }
  })
}

test "a pickup that's already round stays" with scenarios {
  with_file(edited(rounding_to(lodge_pickup, 10), [("17}", "20}")]), () => {
    expect run_command("day.json --for Dube") == printed("""
      Dube
        08:32-08:40  Base -> Lodge    Drive Van
                                      At Base: load Red
        08:40-09:00  Lodge -> Top     Drive Van
                                      At Lodge: pick up Ann
                                      At Top: drop off Ann; unload Red
        09:00-09:26  Top -> Bottom    Drive Van
        09:26-11:00  Bottom           Wait 1 h 34 min
        11:00-11:31  Bottom -> Lodge  Drive Van
                                      At Bottom: load Red; pick up Ann
                                      At Lodge: drop off Ann
        11:31-11:39  Lodge -> Base    Drive Van
                                      At Base: unload Red
        Overnight    Base

      """)
  })
}

const guide_goes_ahead = `
  {
    "round_pickups": 5, "starts": "06:00", "ends": "18:00",
    "stop_minutes": {"people": 3, "raft": 5, "trailer": 10},
    "landings": ["Top", "Bottom"], "places": ["Base"],
    "roads": [
      {"from": "Base", "to": "Top", "minutes": 15},
      {"from": "Base", "to": "Bottom", "minutes": 30}
    ],
    "trailers": [{"name": "Flatbed", "raft_spaces": 1, "start": "Base"}],
    "vehicles": [{"name": "Van", "seats": 5, "tows": ["Flatbed"], "start": "Base"}],
    "rafts": [{"names": ["Red"], "start": "Base"}],
    "staff": [
      {"name": "Dube", "drives": ["Van"], "tows": ["Flatbed"], "start": "Base"},
      {"name": "Gift", "start": "Base"}
    ],
    "guests": [{"names": ["Ann", "Bo"], "start": "Base"}],
    "trips": [{"name": "Run", "from": "Top", "to": "Bottom", "launches": "09:00", "lands": "11:00",
      "people": ["Gift", "Ann", "Bo"], "rafts": ["Red"], "rigging": 45, "briefing": 15, "derigging": 20}]
  }
  `

test "drives with time to spare before a pickup keep their times" with scenarios {
  with_file(guide_goes_ahead, () => {
    expect run_command("day.json --for Dube") == printed("""
      Dube
        07:09-07:27  Base            Loading
        07:27-07:42  Base -> Top     Drive Van + Flatbed
                                     At Base: hitch Flatbed; load Red; pick up Gift
                                     At Top: drop off Gift; unload Red; unhitch Flatbed
        07:42-08:00  Top             Unloading
        08:00-08:15  Top -> Base     Drive Van
        08:15-08:20  Base            Wait 5 min
        08:20-08:23  Base            Loading
        08:23-08:38  Base -> Top     Drive Van
                                     At Base: pick up Ann, Bo
                                     At Top: drop off Ann, Bo
        08:38-08:41  Top             Unloading
        08:41-08:45  Top             Wait 4 min
        08:45-08:55  Top             Loading
        08:55-09:40  Top -> Bottom   Drive Van + Flatbed
                                     At Top: hitch Flatbed
                                     At Bottom: unhitch Flatbed
        09:40-09:50  Bottom          Unloading
        09:50-11:00  Bottom          Wait 1 h 10 min
        11:00-11:03  Bottom          Loading
        11:03-11:33  Bottom -> Base  Drive Van
                                     At Bottom: pick up Ann, Bo
                                     At Base: drop off Ann, Bo
        11:33-11:36  Base            Unloading
        11:36-12:06  Base -> Bottom  Drive Van
        12:06-12:24  Bottom          Loading
        12:24-12:54  Bottom -> Base  Drive Van + Flatbed
                                     At Bottom: hitch Flatbed; load Red; pick up Gift
                                     At Base: drop off Gift; unload Red; unhitch Flatbed
        12:54-13:12  Base            Unloading
        Overnight    Base

      """)
  })
}

test "staff make way for a pickup, but their times aren't rounded" with scenarios {
  with_file(rounding_to(guide_goes_ahead, 30), () => {
    expect run_command("day.json --for Gift") == printed("""
      Gift
        07:09-07:12  Base            Getting on
        07:12-07:27  Base -> Top     Ride in Van, driven by Dube
        07:27-07:30  Top             Getting off
        07:30-08:00  Top             Wait 30 min
        08:00-08:45  Top             Rigging: Run
        08:45-09:00  Top             Briefing: Run
        09:00-11:00  Top -> Bottom   On the river: Run
        11:00-11:20  Bottom          Derigging: Run
        11:20-12:21  Bottom          Wait 1 h 01 min
        12:21-12:24  Bottom          Getting on
        12:24-12:54  Bottom -> Base  Ride in Van, driven by Dube
        12:54-12:57  Base            Getting off
        Overnight    Base

      """)
  })
}

test "rounding to 0 or 61 minutes is a mistake in the file" with scenarios {
  with_file(rounding_to(lodge_pickup, each(0, 61)), () => {
    expect run_command("day.json") == CommandResult {
      exit_code: 2,
      stderr: "shuttles: line 2: \"round_pickups\": must be 1 to 60\n",
    }
  })
}

const rigged_run = `
  {
    "starts": "06:00", "ends": "18:00", "stop_minutes": {"people": 3, "raft": 5, "trailer": 10},
    "landings": ["Top", "Bottom"], "places": ["Base"],
    "roads": [
      {"from": "Base", "to": "Top", "minutes": 15},
      {"from": "Base", "to": "Bottom", "minutes": 30}
    ],
    "trailers": [{"name": "Flatbed", "raft_spaces": 1, "start": "Base"}],
    "vehicles": [{"name": "Van", "seats": 5, "tows": ["Flatbed"], "start": "Base"}],
    "rafts": [{"names": ["Red"], "start": "Base"}],
    "staff": [
      {"name": "Dube", "drives": ["Van"], "tows": ["Flatbed"], "start": "Base"},
      {"name": "Gift", "start": "Base"}
    ],
    "guests": [{"names": ["Ann", "Bo"], "start": "Base"}],
    "trips": [{"name": "Run", "from": "Top", "to": "Bottom", "launches": "09:00", "lands": "11:00",
      "people": ["Gift", "Ann", "Bo"], "rafts": ["Red"], "rigging": 45, "briefing": 15,
      "derigging": 20}]
  }
  `

test "a road that's listed again with another time is a mistake in the file" with scenarios {
  climb = (`"minutes": 30}`, `"minutes": 30}, {"from": "Bottom", "to": "Base", "minutes": 55}`)
  with_file(edited(rigged_run, [climb]), () => {
    expect run_command("day.json") == CommandResult {
      exit_code: 2,
      stderr: "shuttles: the road from Bottom to Base: it's listed twice, with different times. "
        + "List it once, with minutes_back if the way back differs\n",
    }
  })
}

test "a trip with rigging or derigging and no staff is a mistake in the file" with scenarios {
  rigging = (`"rigging": 45`, each(`"rigging": 45`, `"rigging": 0`))
  with_file(edited(rigged_run, [(`["Gift", "Ann"`, `["Ann"`), rigging]), () => {
    expect run_command("day.json") == CommandResult {
      exit_code: 2,
      stderr: "shuttles: Run: its rigging or derigging needs staff among its people\n",
    }
  })
}

test "the summary names the guests on no trip or drive, and a page doesn't" with scenarios {
  source = `
    {
      "starts": "06:00", "ends": "18:00", "landings": ["Top", "Bottom"], "places": ["Base"],
      "roads": [
        {"from": "Base", "to": "Top", "minutes": 15, "minutes_back": 20},
        {"from": "Top", "to": "Base", "minutes": 20, "minutes_back": 15}
      ],
      "vehicles": [{"name": "Van", "seats": 5, "start": "Base", "overnight": "Top"}],
      "staff": [
        {"name": "Dube", "drives": ["Van"], "start": "Base", "overnight": "Top"},
        {"name": "Gift", "start": "Base"}
      ],
      "guests": [
        {"names": ["Di"], "start": "Base", "earliest": "07:00"},
        {"names": ["Ann"], "start": "Base", "overnight": "Bottom", "earliest": "07:00"},
        {"names": ["Bo"], "start": "Base"}
      ],
      "rafts": [{"names": ["Red"], "start": "Top", "overnight": "Bottom"}],
      "trips": [{"name": "Run", "from": "Top", "to": "Bottom", "launches": "09:00", "lands": "11:00",
        "people": ["Ann"], "rafts": ["Red"], "briefing": 10}]
    }
    `
  with_file(source, () => {
    expect run_command("day.json --for Di") == printed("Di\n  All day  Base\n")
    expect run_command("day.json") == printed("""
      1 trip, 1 drive, 15 min of driving.
      Waiting: none for any guest.
      Detours: none for any guest.
      On no trip or drive: Di, Bo.

      == The day ==

      08:35-08:50  Base -> Top: Van, driven by Dube
                   People: Ann
      09:00-11:00  Top -> Bottom: on the river, Run
                   People: Ann
                   Rafts: Red

      == Staff ==

      Dube
        08:35-08:50  Base -> Top  Drive Van
                                  At Base: pick up Ann
                                  At Top: drop off Ann
        Overnight    Top

      Gift
        All day  Base

      == Guests ==

      Di
        All day  Base

      Ann
        08:35-08:50  Base -> Top    Ride in Van, driven by Dube
        08:50-09:00  Top            Briefing: Run
        09:00-11:00  Top -> Bottom  On the river: Run
        Overnight    Bottom

      Bo
        All day  Base

      == Vehicles ==

      Van
        08:35-08:50  Base -> Top  Driven by Dube
        Overnight    Top

      == Rafts ==

      Red
        09:00-11:00  Top -> Bottom  On the river: Run
        Overnight    Bottom

      """)
  })
}

// The van is at Base, and each guest wants to go there from the airport, at the hours given.
fn airport_day(guests: [(Str, Str)]) -> Text {
  groups = guests.map(((name, hours)) => {
    "\{\"names\": [\"{name}\"], \"start\": \"Airport\", \"overnight\": \"Base\", {hours}}"
  })

  """
    \{"starts": "06:00", "ends": "20:00", "landings": [], "places": ["Base", "Airport"], "trips": [],
     "roads": [\{"from": "Base", "to": "Airport", "minutes": 20}],
     "vehicles": [\{"name": "Van", "seats": 9, "start": "Base"}],
     "staff": [\{"name": "Dube", "drives": ["Van"], "start": "Base"}],
     "guests": [{groups.join(", ")}]}
    """
}

test "a transfer isn't held back for a guest who comes hours later" with scenarios {
  hours = each(`"earliest": "08:00", "latest": "16:00"`, `"earliest": "08:00"`)
  with_file(airport_day([("Ann", hours), ("Bo", `"earliest": "17:00"`)]), () => {
    expect run_command("day.json --for Ann") == printed("""
      Ann
        08:00-08:20  Airport -> Base  Ride in Van, driven by Dube
        Overnight    Base

      """)
  })
}

test "a transfer may wait a little to share a ride, and the summary says so" with scenarios {
  source = airport_day([
    ("Ann", `"earliest": "08:00"`),
    ("Bo", `"earliest": "09:00"`),
    ("Cy", `"earliest": "09:08"`),
  ])
  with_file(source, () => {
    expect run_command("day.json") == printed("""
      0 trips, 4 drives, 1 h 20 min of driving.
      Waiting: 1 of 3 guests, at most 8 min each.
      Detours: none for any guest.

      == The day ==

      07:40-08:00  Base -> Airport: Van, driven by Dube
      08:00-08:20  Airport -> Base: Van, driven by Dube
                   People: Ann
      08:20-08:40  Base -> Airport: Van, driven by Dube
      09:08-09:28  Airport -> Base: Van, driven by Dube
                   People: Bo, Cy

      == Staff ==

      Dube
        07:40-08:00  Base -> Airport  Drive Van
        08:00-08:20  Airport -> Base  Drive Van
                                      At Airport: pick up Ann
                                      At Base: drop off Ann
        08:20-08:40  Base -> Airport  Drive Van
        08:40-09:08  Airport          Wait 28 min
        09:08-09:28  Airport -> Base  Drive Van
                                      At Airport: pick up Bo, Cy
                                      At Base: drop off Bo, Cy
        Overnight    Base

      == Guests ==

      Ann
        08:00-08:20  Airport -> Base  Ride in Van, driven by Dube
        Overnight    Base

      Bo
        09:00-09:08  Airport          Wait 8 min
        09:08-09:28  Airport -> Base  Ride in Van, driven by Dube
        Overnight    Base

      Cy
        09:08-09:28  Airport -> Base  Ride in Van, driven by Dube
        Overnight    Base

      == Vehicles ==

      Van
        07:40-08:00  Base -> Airport  Driven by Dube
        08:00-08:20  Airport -> Base  Driven by Dube
        08:20-08:40  Base -> Airport  Driven by Dube
        08:40-09:08  Airport          Stays here
        09:08-09:28  Airport -> Base  Driven by Dube
        Overnight    Base

      """)
  })
}

// The trip is in the afternoon, and Cy can leave the airport before the van can be there.
fn early_flight() -> Text {
  cy = `{"names": ["Cy"], "start": "Airport", "overnight": "Base", "earliest": "06:10"}`
  edited(rigged_run, [
    ("18:00", "20:00"),
    ("09:00", "15:00"),
    ("11:00", "17:00"),
    (`["Base"]`, `["Base", "Airport"]`),
    (`"minutes": 30}`, `"minutes": 30}, {"from": "Base", "to": "Airport", "minutes": 20}`),
    (`"Bo"], "start": "Base"}`, `"Bo"], "start": "Base"}, ` + cy),
  ])
}

test "a transfer waits from their own earliest time until they get on" with scenarios {
  with_file(early_flight(), () => {
    expect run_command("day.json --for Cy") == printed("""
      Cy
        06:10-06:20  Airport          Wait 10 min
        06:20-06:23  Airport          Getting on
        06:23-06:43  Airport -> Base  Ride in Van, driven by Dube
        06:43-06:46  Base             Getting off
        Overnight    Base

      """)
  })
}

test "guests go straight from one trip to the next, though that takes more driving" with scenarios {
  source = `
    {
      "starts": "06:00", "ends": "18:00", "landings": ["Top", "Mid", "Lower", "Bottom"], "places": ["Base"],
      "roads": [
        {"from": "Base", "to": "Mid", "minutes": 45},
        {"from": "Base", "to": "Lower", "minutes": 45},
        {"from": "Mid", "to": "Lower", "minutes": 40}
      ],
      "vehicles": [{"name": "Van", "seats": 9, "raft_spaces": 1, "start": "Mid",
        "overnight": "Lower"}],
      "staff": [
        {"name": "Dube", "drives": ["Van"], "start": "Mid", "overnight": "Lower"},
        {"name": "Gift", "start": "Top", "overnight": "Base", "latest": "12:00"},
        {"name": "Tembo", "start": "Base", "overnight": "Bottom", "earliest": "12:15"}
      ],
      "guests": [{"names": ["Ann", "Bo"], "start": "Top", "overnight": "Bottom"}],
      "rafts": [{"names": ["Red"], "start": "Top", "overnight": "Bottom"}],
      "trips": [
        {"name": "Morning", "from": "Top", "to": "Mid", "launches": "08:00", "lands": "10:00",
         "people": ["Gift", "Ann", "Bo"], "rafts": ["Red"]},
        {"name": "Afternoon", "from": "Lower", "to": "Bottom", "launches": "13:00", "lands": "15:00",
         "people": ["Tembo", "Ann", "Bo"], "rafts": ["Red"]}]
    }
    `
  with_file(source, () => {
    expect run_command("day.json") == printed("""
      2 trips, 3 drives, 2 h 10 min of driving.
      Waiting: none for any guest.
      Detours: none for any guest.

      == The day ==

      08:00-10:00  Top -> Mid: on the river, Morning
                   People: Gift, Ann, Bo
                   Rafts: Red
      10:00-10:40  Mid -> Lower: Van, driven by Dube
                   People: Gift, Ann, Bo
                   Rafts: Red
      10:40-11:25  Lower -> Base: Van, driven by Dube
                   People: Gift
      12:15-13:00  Base -> Lower: Van, driven by Dube
                   People: Tembo
      13:00-15:00  Lower -> Bottom: on the river, Afternoon
                   People: Tembo, Ann, Bo
                   Rafts: Red

      == Staff ==

      Dube
        10:00-10:40  Mid -> Lower   Drive Van
                                    At Mid: load Red; pick up Gift, Ann, Bo
                                    At Lower: drop off Ann, Bo; unload Red
        10:40-11:25  Lower -> Base  Drive Van
                                    At Base: drop off Gift
        11:25-12:15  Base           Wait 50 min
        12:15-13:00  Base -> Lower  Drive Van
                                    At Base: pick up Tembo
                                    At Lower: drop off Tembo
        Overnight    Lower

      Gift
        08:00-10:00  Top -> Mid     On the river: Morning
        10:00-10:40  Mid -> Lower   Ride in Van, driven by Dube
        10:40-11:25  Lower -> Base  Ride in Van, driven by Dube
        Overnight    Base

      Tembo
        12:15-13:00  Base -> Lower    Ride in Van, driven by Dube
        13:00-15:00  Lower -> Bottom  On the river: Afternoon
        Overnight    Bottom

      == Guests ==

      Ann
        08:00-10:00  Top -> Mid       On the river: Morning
        10:00-10:40  Mid -> Lower     Ride in Van, driven by Dube
        10:40-13:00  Lower            Break 2 h 20 min
        13:00-15:00  Lower -> Bottom  On the river: Afternoon
        Overnight    Bottom

      Bo
        08:00-10:00  Top -> Mid       On the river: Morning
        10:00-10:40  Mid -> Lower     Ride in Van, driven by Dube
        10:40-13:00  Lower            Break 2 h 20 min
        13:00-15:00  Lower -> Bottom  On the river: Afternoon
        Overnight    Bottom

      == Vehicles ==

      Van
        10:00-10:40  Mid -> Lower   Driven by Dube
        10:40-11:25  Lower -> Base  Driven by Dube
        11:25-12:15  Base           Stays here
        12:15-13:00  Base -> Lower  Driven by Dube
        Overnight    Lower

      == Rafts ==

      Red
        08:00-10:00  Top -> Mid       On the river: Morning
        10:00-10:40  Mid -> Lower     On Van, driven by Dube
        10:40-13:00  Lower            Stays here
        13:00-15:00  Lower -> Bottom  On the river: Afternoon
        Overnight    Bottom

      """)
  })
}
