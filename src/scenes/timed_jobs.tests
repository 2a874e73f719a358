// The time that stops, rigging, briefings and derigging take.
import server/scenarios { run_command }
import ../main { printed, with_file }
import ../samples { edited }
import ./days { long_rigging, rigged_run }

test "rigging, briefing and derigging have rows of their own, and aren't waiting" with scenarios {
  source = `
    {
      "landings": ["Top", "Middle", "Bottom"], "roads": [],
      "rafts": [{"names": ["Red"], "start": "Top", "overnight": "Bottom"}],
      "staff": [{"name": "Gift", "start": "Top", "overnight": "Bottom"}],
      "guests": [{"names": ["Ann"], "start": "Top", "overnight": "Bottom"}],
      "trips": [
        {"name": "Upper", "from": "Top", "to": "Middle", "launches": "09:00", "lands": "11:00",
          "people": ["Gift", "Ann"], "rafts": ["Red"], "rigging": 30, "briefing": 20, "derigging": 5},
        {"name": "Lower", "from": "Middle", "to": "Bottom", "launches": "12:30", "lands": "14:00",
          "people": ["Gift", "Ann"], "rafts": ["Red"], "briefing": 10, "derigging": 15}
      ]
    }
    `
  with_file(source, () => {
    expect run_command("day.json") == printed("""
      2 trips, 0 drives, 0 min of driving.
      Waiting: none for any guest.
      Detours: none for any guest.

      == The day ==

      09:00-11:00  Top -> Middle: on the river, Upper
                   People: Gift, Ann
                   Rafts: Red
      12:30-14:00  Middle -> Bottom: on the river, Lower
                   People: Gift, Ann
                   Rafts: Red

      == Staff ==

      Gift
        08:10-08:40  Top               Rigging: Upper
        08:40-09:00  Top               Briefing: Upper
        09:00-11:00  Top -> Middle     On the river: Upper
        11:00-11:05  Middle            Derigging: Upper
        11:05-12:20  Middle            Wait 1 h 15 min
        12:20-12:30  Middle            Briefing: Lower
        12:30-14:00  Middle -> Bottom  On the river: Lower
        14:00-14:15  Bottom            Derigging: Lower
        Overnight    Bottom

      == Guests ==

      Ann
        08:40-09:00  Top               Briefing: Upper
        09:00-11:00  Top -> Middle     On the river: Upper
        11:00-12:20  Middle            Break 1 h 20 min
        12:20-12:30  Middle            Briefing: Lower
        12:30-14:00  Middle -> Bottom  On the river: Lower
        Overnight    Bottom

      == Rafts ==

      Red
        09:00-11:00  Top -> Middle     On the river: Upper
        11:00-12:30  Middle            Stays here
        12:30-14:00  Middle -> Bottom  On the river: Lower
        Overnight    Bottom

      """)
  })
}

test "the guide and the raft go ahead, to spare the guests the rigging" with scenarios {
  with_file(long_rigging, () => {
    expect run_command("day.json --for Dube") == printed("""
      Dube
        07:50-08:00  Base -> Top  Drive Van
                                  At Base: load Red; pick up Gift
                                  At Top: drop off Gift; unload Red
        08:00-08:10  Top -> Base  Drive Van
        08:10-08:35  Base         Wait 25 min
        08:35-08:45  Base -> Top  Drive Van
                                  At Base: pick up Ann, Bo
                                  At Top: drop off Ann, Bo
        Overnight    Top

      """)
  })
}

// The day starts just in time for the first loading, and ends with the last unloading.
fn no_minute_to_spare() -> Text {
  edited(rigged_run, [
    (`"starts": "06:00", "ends": "18:00"`, `"starts": "07:34", "ends": "12:08"`),
    (`"minutes": 15}`, `"minutes": 20}, {"from": "Top", "to": "Bottom", "minutes": 25}`),
    (`"rigging": 45`, `"rigging": 25`),
    (`"derigging": 20`, `"derigging": 12`),
    (`"seats": 5`, `"seats": 4`),
    (`"Ann", "Bo"`, `"Ann"`),
  ])
}

test "a day with just enough time for its stops and jobs gets them all" with scenarios {
  with_file(no_minute_to_spare(), () => {
    expect run_command("day.json") == printed("""
      1 trip, 3 drives, 1 h 15 min of driving.
      Waiting: 1 of 1 guest, at most 47 min each.
      Detours: none for any guest.

      == The day ==

      07:52-08:12  Base -> Top: Van + Flatbed, driven by Dube
                   People: Gift, Ann
                   Rafts: Red
      08:20-08:45  Top -> Bottom: Van + Flatbed, driven by Dube
      09:00-11:00  Top -> Bottom: on the river, Run
                   People: Gift, Ann
                   Rafts: Red
      11:20-11:50  Bottom -> Base: Van + Flatbed, driven by Dube
                   People: Gift, Ann
                   Rafts: Red

      == Staff ==

      Dube
        07:34-07:52  Base            Loading
        07:52-08:12  Base -> Top     Drive Van + Flatbed
                                     At Base: hitch Flatbed; load Red; pick up Gift, Ann
                                     At Top: drop off Gift, Ann; unload Red
        08:12-08:20  Top             Unloading
        08:20-08:45  Top -> Bottom   Drive Van + Flatbed
        08:45-11:12  Bottom          Wait 2 h 27 min
        11:12-11:20  Bottom          Loading
        11:20-11:50  Bottom -> Base  Drive Van + Flatbed
                                     At Bottom: load Red; pick up Gift, Ann
                                     At Base: drop off Gift, Ann; unload Red; unhitch Flatbed
        11:50-12:08  Base            Unloading
        Overnight    Base

      Gift
        07:49-07:52  Base            Getting on
        07:52-08:12  Base -> Top     Ride in Van, driven by Dube
        08:12-08:15  Top             Getting off
        08:15-08:20  Top             Wait 5 min
        08:20-08:45  Top             Rigging: Run
        08:45-09:00  Top             Briefing: Run
        09:00-11:00  Top -> Bottom   On the river: Run
        11:00-11:12  Bottom          Derigging: Run
        11:12-11:17  Bottom          Wait 5 min
        11:17-11:20  Bottom          Getting on
        11:20-11:50  Bottom -> Base  Ride in Van, driven by Dube
        11:50-11:53  Base            Getting off
        Overnight    Base

      == Guests ==

      Ann
        07:49-07:52  Base            Getting on
        07:52-08:12  Base -> Top     Ride in Van, driven by Dube
        08:12-08:15  Top             Getting off
        08:15-08:45  Top             Wait 30 min
        08:45-09:00  Top             Briefing: Run
        09:00-11:00  Top -> Bottom   On the river: Run
        11:00-11:17  Bottom          Wait 17 min
        11:17-11:20  Bottom          Getting on
        11:20-11:50  Bottom -> Base  Ride in Van, driven by Dube
        11:50-11:53  Base            Getting off
        Overnight    Base

      == Vehicles ==

      Van
        07:52-08:12  Base -> Top     Driven by Dube
        08:12-08:20  Top             Stays here
        08:20-08:45  Top -> Bottom   Driven by Dube
        08:45-11:20  Bottom          Stays here
        11:20-11:50  Bottom -> Base  Driven by Dube
        Overnight    Base

      == Trailers ==

      Flatbed
        07:52-08:12  Base -> Top     Behind Van, driven by Dube
        08:12-08:20  Top             Stays here
        08:20-08:45  Top -> Bottom   Behind Van, driven by Dube
        08:45-11:20  Bottom          Stays here
        11:20-11:50  Bottom -> Base  Behind Van, driven by Dube
        Overnight    Base

      == Rafts ==

      Red
        07:52-08:12  Base -> Top     On Van + Flatbed, driven by Dube
        08:12-09:00  Top             Stays here
        09:00-11:00  Top -> Bottom   On the river: Run
        11:00-11:20  Bottom          Stays here
        11:20-11:50  Bottom -> Base  On Van + Flatbed, driven by Dube
        Overnight    Base

      """)
  })
}

test "with a minute less, it gets no plan" with scenarios {
  with_file(edited(no_minute_to_spare(), [each(("12:08", "12:07"), ("07:34", "07:35"))]), () => {
    result = run_command("day.json")
    expect result.exit_code == 1 and result.stdout == ""
    expect result.stderr.starts_with("shuttles: no plan was found.")
  })
}

test "guests wait aboard at another's stop, and rafts are off before the briefing" with scenarios {
  source = `
    {
      "stop_minutes": {"people": 3, "raft": 5, "trailer": 10}, "landings": ["Top", "Bottom"],
        "places": ["Hotel", "Lodge"],
      "roads": [
        {"from": "Hotel", "to": "Lodge", "minutes": 10},
        {"from": "Lodge", "to": "Top", "minutes": 20}
      ],
      "vehicles": [{"name": "Van", "seats": 4, "raft_spaces": 2, "start": "Hotel",
        "overnight": "Top"}],
      "rafts": [{"names": ["Red", "Blue"], "start": "Hotel", "overnight": "Bottom"}],
      "staff": [{"name": "Dube", "drives": ["Van"], "start": "Hotel", "overnight": "Top",
        "earliest": "07:40"}],
      "guests": [
        {"names": ["Ann", "Bo"], "start": "Hotel", "overnight": "Bottom"},
        {"names": ["Cy"], "start": "Lodge", "overnight": "Bottom"}
      ],
      "trips": [{"name": "Run", "from": "Top", "to": "Bottom", "launches": "09:00", "lands": "11:00",
        "people": ["Ann", "Bo", "Cy"], "rafts": ["Red", "Blue"], "briefing": 15}]
    }
    `
  with_file(source, () => {
    expect run_command("day.json") == printed("""
      1 trip, 2 drives, 30 min of driving.
      Waiting: 3 of 3 guests, at most 13 min each.
      Detours: none for any guest.

      == The day ==

      07:59-08:09  Hotel -> Lodge: Van, driven by Dube
                   People: Ann, Bo
                   Rafts: Red, Blue
      08:12-08:32  Lodge -> Top: Van, driven by Dube
                   People: Ann, Bo, Cy
                   Rafts: Red, Blue
      09:00-11:00  Top -> Bottom: on the river, Run
                   People: Ann, Bo, Cy
                   Rafts: Red, Blue

      == Staff ==

      Dube
        07:46-07:59  Hotel           Loading
        07:59-08:09  Hotel -> Lodge  Drive Van
                                     At Hotel: load Red, Blue; pick up Ann, Bo
        08:09-08:12  Lodge           Loading
        08:12-08:32  Lodge -> Top    Drive Van
                                     At Lodge: pick up Cy
                                     At Top: drop off Ann, Bo, Cy; unload Red, Blue
        08:32-08:45  Top             Unloading
        Overnight    Top

      == Guests ==

      Ann
        07:56-07:59  Hotel           Getting on
        07:59-08:09  Hotel -> Lodge  Ride in Van, driven by Dube
        08:09-08:12  Lodge           Wait 3 min
        08:12-08:32  Lodge -> Top    Ride in Van, driven by Dube
        08:32-08:35  Top             Getting off
        08:35-08:45  Top             Wait 10 min
        08:45-09:00  Top             Briefing: Run
        09:00-11:00  Top -> Bottom   On the river: Run
        Overnight    Bottom

      Bo
        07:56-07:59  Hotel           Getting on
        07:59-08:09  Hotel -> Lodge  Ride in Van, driven by Dube
        08:09-08:12  Lodge           Wait 3 min
        08:12-08:32  Lodge -> Top    Ride in Van, driven by Dube
        08:32-08:35  Top             Getting off
        08:35-08:45  Top             Wait 10 min
        08:45-09:00  Top             Briefing: Run
        09:00-11:00  Top -> Bottom   On the river: Run
        Overnight    Bottom

      Cy
        08:09-08:12  Lodge          Getting on
        08:12-08:32  Lodge -> Top   Ride in Van, driven by Dube
        08:32-08:35  Top            Getting off
        08:35-08:45  Top            Wait 10 min
        08:45-09:00  Top            Briefing: Run
        09:00-11:00  Top -> Bottom  On the river: Run
        Overnight    Bottom

      == Vehicles ==

      Van
        07:59-08:09  Hotel -> Lodge  Driven by Dube
        08:09-08:12  Lodge           Stays here
        08:12-08:32  Lodge -> Top    Driven by Dube
        Overnight    Top

      == Rafts ==

      Red
        07:59-08:09  Hotel -> Lodge  On Van, driven by Dube
        08:09-08:12  Lodge           Stays here
        08:12-08:32  Lodge -> Top    On Van, driven by Dube
        08:32-09:00  Top             Stays here
        09:00-11:00  Top -> Bottom   On the river: Run
        Overnight    Bottom

      Blue
        07:59-08:09  Hotel -> Lodge  On Van, driven by Dube
        08:09-08:12  Lodge           Stays here
        08:12-08:32  Lodge -> Top    On Van, driven by Dube
        08:32-09:00  Top             Stays here
        09:00-11:00  Top -> Bottom   On the river: Run
        Overnight    Bottom

      """)
  })
}

test "a raft that changes trailers has the time to be unloaded and loaded" with scenarios {
  source = `
    {
      "starts": "08:00", "stop_minutes": {"raft": 5, "trailer": 10}, "landings": ["Top"],
        "places": ["Base", "Gate"],
      "roads": [
        {"from": "Base", "to": "Gate", "minutes": 15},
        {"from": "Gate", "to": "Top", "minutes": 20}
      ],
      "trailers": [
        {"name": "Flatbed", "raft_spaces": 1, "start": "Base", "overnight": "Gate"},
        {"name": "Cage", "raft_spaces": 1, "start": "Gate", "overnight": "Top"}
      ],
      "vehicles": [{"name": "Van", "seats": 2, "tows": ["Flatbed", "Cage"], "start": "Base",
        "overnight": "Top"}],
      "rafts": [{"names": ["Red"], "start": "Base", "overnight": "Top"}],
      "staff": [{"name": "Dube", "drives": ["Van"], "tows": ["Flatbed", "Cage"], "start": "Base",
        "overnight": "Top"}],
      "trips": []
    }
    `
  with_file(source, () => {
    expect run_command("day.json --for Dube") == printed("""
      Dube
        08:00-08:15  Base          Loading
        08:15-08:30  Base -> Gate  Drive Van + Flatbed
                                   At Base: hitch Flatbed; load Red
                                   At Gate: unload Red; unhitch Flatbed
        08:30-08:45  Gate          Unloading
        08:45-09:00  Gate          Loading
        09:00-09:20  Gate -> Top   Drive Van + Cage
                                   At Gate: hitch Cage; load Red
                                   At Top: unload Red; unhitch Cage
        09:20-09:35  Top           Unloading
        Overnight    Top

      """)
  })
}
