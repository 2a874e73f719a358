// Pickups on round times.
import server/scenarios { run_command }
import ../main { printed, with_file }
import ../samples { edited }
import ./days { lodge_pickup, rigged_run, rounding_to, with_fields }

test "a pickup goes back to a round time, with the drive that leads up to it" with scenarios {
  with_file(rounding_to(lodge_pickup, 5), () => {
    expect run_command("day.json --for Dube") == printed("""
      Dube
        08:32-08:40  Base -> Lodge    Drive Van
                                      At Base: load Red
        08:40-08:57  Lodge -> Top     Drive Van
                                      At Lodge: pick up Ann
                                      At Top: drop off Ann; unload Red
        08:57-09:00  Top              Wait 3 min
        09:00-09:26  Top -> Bottom    Drive Van
        09:26-11:00  Bottom           Wait 1 h 34 min
        11:00-11:31  Bottom -> Lodge  Drive Van
                                      At Bottom: load Red; pick up Ann
                                      At Lodge: drop off Ann
        11:31-11:39  Lodge -> Base    Drive Van
                                      At Base: unload Red
        Overnight    Base

      """)
  })
}

test "a pickup that's already round stays" with scenarios {
  with_file(edited(rounding_to(lodge_pickup, 10), [("17}", "20}")]), () => {
    expect run_command("day.json --for Dube") == printed("""
      Dube
        08:32-08:40  Base -> Lodge    Drive Van
                                      At Base: load Red
        08:40-09:00  Lodge -> Top     Drive Van
                                      At Lodge: pick up Ann
                                      At Top: drop off Ann; unload Red
        09:00-09:26  Top -> Bottom    Drive Van
        09:26-11:00  Bottom           Wait 1 h 34 min
        11:00-11:31  Bottom -> Lodge  Drive Van
                                      At Bottom: load Red; pick up Ann
                                      At Lodge: drop off Ann
        11:31-11:39  Lodge -> Base    Drive Van
                                      At Base: unload Red
        Overnight    Base

      """)
  })
}

test "a pickup is when the guest starts getting on" with scenarios {
  source = edited(rounding_to(lodge_pickup, 15), [
    (`"lands"`, `"briefing": 14, "lands"`),
    (`"landings"`, `"stop_minutes": {"people": 3, "raft": 5}, "landings"`),
  ])
  with_file(source, () => {
    expect run_command("day.json --for Ann") == printed("""
      Ann
        08:15-08:18  Lodge            Getting on
        08:18-08:35  Lodge -> Top     Ride in Van, driven by Dube
        08:35-08:38  Top              Getting off
        08:38-08:46  Top              Wait 8 min
        08:46-09:00  Top              Briefing: Run
        09:00-11:00  Top -> Bottom    On the river: Run
        11:00-11:05  Bottom           Wait 5 min
        11:05-11:08  Bottom           Getting on
        11:08-11:39  Bottom -> Lodge  Ride in Van, driven by Dube
        11:39-11:42  Lodge            Getting off
        Overnight    Lodge

      """)
  })
}

test "an earlier pickup is rounded in its turn, and what's left over is waiting" with scenarios {
  set_time_limit(120s)
  source = edited(rounding_to(lodge_pickup, 10), [
    (`["Base", "Lodge"]`, `["Base", "Lodge", "Camp"]`),
    (
      `"Lodge", "minutes": 8}`,
      `"Camp", "minutes": 6}, {"from": "Camp", "to": "Lodge", "minutes": 9}`,
    ),
    (`"start": "Lodge"}`, `"start": "Lodge"}, {"names": ["Bo"], "start": "Camp"}`),
    (`"people": ["Ann"]`, `"people": ["Ann", "Bo"], "briefing": 15`),
    (`"landings"`, `"stop_minutes": {"people": 2}, "landings"`),
  ])
  with_file(source, () => {
    whole = run_command("day.json")
    expect whole == printed("""
      1 trip, 7 drives, 1 h 44 min of driving.
      Waiting: 2 of 2 guests, at most 17 min each.
      Detours: none for any guest.

      == The day ==

      07:54-08:00  Base -> Camp: Van, driven by Dube
                   Rafts: Red
      08:02-08:11  Camp -> Lodge: Van, driven by Dube
                   People: Bo
                   Rafts: Red
      08:22-08:39  Lodge -> Top: Van, driven by Dube
                   People: Ann, Bo
                   Rafts: Red
      08:45-09:11  Top -> Bottom: Van, driven by Dube
      09:00-11:00  Top -> Bottom: on the river, Run
                   People: Ann, Bo
                   Rafts: Red
      11:02-11:33  Bottom -> Lodge: Van, driven by Dube
                   People: Ann, Bo
                   Rafts: Red
      11:35-11:44  Lodge -> Camp: Van, driven by Dube
                   People: Bo
                   Rafts: Red
      11:46-11:52  Camp -> Base: Van, driven by Dube
                   Rafts: Red

      == Staff ==

      Dube
        07:54-08:00  Base -> Camp     Drive Van
                                      At Base: load Red
        08:00-08:02  Camp             Loading
        08:02-08:11  Camp -> Lodge    Drive Van
                                      At Camp: pick up Bo
        08:11-08:20  Lodge            Wait 9 min
        08:20-08:22  Lodge            Loading
        08:22-08:39  Lodge -> Top     Drive Van
                                      At Lodge: pick up Ann
                                      At Top: drop off Ann, Bo; unload Red
        08:39-08:41  Top              Unloading
        08:41-08:45  Top              Wait 4 min
        08:45-09:11  Top -> Bottom    Drive Van
        09:11-11:00  Bottom           Wait 1 h 49 min
        11:00-11:02  Bottom           Loading
        11:02-11:33  Bottom -> Lodge  Drive Van
                                      At Bottom: load Red; pick up Ann, Bo
                                      At Lodge: drop off Ann
        11:33-11:35  Lodge            Unloading
        11:35-11:44  Lodge -> Camp    Drive Van
                                      At Camp: drop off Bo
        11:44-11:46  Camp             Unloading
        11:46-11:52  Camp -> Base     Drive Van
                                      At Base: unload Red
        Overnight    Base

      == Guests ==

      Ann
        08:20-08:22  Lodge            Getting on
        08:22-08:39  Lodge -> Top     Ride in Van, driven by Dube
        08:39-08:41  Top              Getting off
        08:41-08:45  Top              Wait 4 min
        08:45-09:00  Top              Briefing: Run
        09:00-11:00  Top -> Bottom    On the river: Run
        11:00-11:02  Bottom           Getting on
        11:02-11:33  Bottom -> Lodge  Ride in Van, driven by Dube
        11:33-11:35  Lodge            Getting off
        Overnight    Lodge

      Bo
        08:00-08:02  Camp             Getting on
        08:02-08:11  Camp -> Lodge    Ride in Van, driven by Dube
        08:11-08:22  Lodge            Wait 11 min
        08:22-08:39  Lodge -> Top     Ride in Van, driven by Dube
        08:39-08:41  Top              Getting off
        08:41-08:45  Top              Wait 4 min
        08:45-09:00  Top              Briefing: Run
        09:00-11:00  Top -> Bottom    On the river: Run
        11:00-11:02  Bottom           Getting on
        11:02-11:33  Bottom -> Lodge  Ride in Van, driven by Dube
        11:33-11:35  Lodge            Wait 2 min
        11:35-11:44  Lodge -> Camp    Ride in Van, driven by Dube
        11:44-11:46  Camp             Getting off
        Overnight    Camp

      == Vehicles ==

      Van
        07:54-08:00  Base -> Camp     Driven by Dube
        08:00-08:02  Camp             Stays here
        08:02-08:11  Camp -> Lodge    Driven by Dube
        08:11-08:22  Lodge            Stays here
        08:22-08:39  Lodge -> Top     Driven by Dube
        08:39-08:45  Top              Stays here
        08:45-09:11  Top -> Bottom    Driven by Dube
        09:11-11:02  Bottom           Stays here
        11:02-11:33  Bottom -> Lodge  Driven by Dube
        11:33-11:35  Lodge            Stays here
        11:35-11:44  Lodge -> Camp    Driven by Dube
        11:44-11:46  Camp             Stays here
        11:46-11:52  Camp -> Base     Driven by Dube
        Overnight    Base

      == Rafts ==

      Red
        07:54-08:00  Base -> Camp     On Van, driven by Dube
        08:00-08:02  Camp             Stays here
        08:02-08:11  Camp -> Lodge    On Van, driven by Dube
        08:11-08:22  Lodge            Stays here
        08:22-08:39  Lodge -> Top     On Van, driven by Dube
        08:39-09:00  Top              Stays here
        09:00-11:00  Top -> Bottom    On the river: Run
        11:00-11:02  Bottom           Stays here
        11:02-11:33  Bottom -> Lodge  On Van, driven by Dube
        11:33-11:35  Lodge            Stays here
        11:35-11:44  Lodge -> Camp    On Van, driven by Dube
        11:44-11:46  Camp             Stays here
        11:46-11:52  Camp -> Base     On Van, driven by Dube
        Overnight    Base

      """)

    for name in ["Dube", "Bo"] {
      page = run_command("day.json --for {name}").stdout
      expect page.starts_with("{name}\n") and whole.stdout.contains(page)
    }
  })
}

test "drives with time to spare before a pickup keep their times" with scenarios {
  with_file(rounding_to(rigged_run, 5), () => {
    expect run_command("day.json --for Dube") == printed("""
      Dube
        07:09-07:27  Base            Loading
        07:27-07:42  Base -> Top     Drive Van + Flatbed
                                     At Base: hitch Flatbed; load Red; pick up Gift
                                     At Top: drop off Gift; unload Red; unhitch Flatbed
        07:42-08:00  Top             Unloading
        08:00-08:15  Top -> Base     Drive Van
        08:15-08:20  Base            Wait 5 min
        08:20-08:23  Base            Loading
        08:23-08:38  Base -> Top     Drive Van
                                     At Base: pick up Ann, Bo
                                     At Top: drop off Ann, Bo
        08:38-08:41  Top             Unloading
        08:41-08:45  Top             Wait 4 min
        08:45-08:55  Top             Loading
        08:55-09:40  Top -> Bottom   Drive Van + Flatbed
                                     At Top: hitch Flatbed
                                     At Bottom: unhitch Flatbed
        09:40-09:50  Bottom          Unloading
        09:50-11:00  Bottom          Wait 1 h 10 min
        11:00-11:03  Bottom          Loading
        11:03-11:33  Bottom -> Base  Drive Van
                                     At Bottom: pick up Ann, Bo
                                     At Base: drop off Ann, Bo
        11:33-11:36  Base            Unloading
        11:36-12:06  Base -> Bottom  Drive Van
        12:06-12:24  Bottom          Loading
        12:24-12:54  Bottom -> Base  Drive Van + Flatbed
                                     At Bottom: hitch Flatbed; load Red; pick up Gift
                                     At Base: drop off Gift; unload Red; unhitch Flatbed
        12:54-13:12  Base            Unloading
        Overnight    Base

      """)
  })
}

test "staff make way for a pickup, but their times aren't rounded" with scenarios {
  with_file(rounding_to(rigged_run, 30), () => {
    expect run_command("day.json --for Gift") == printed("""
      Gift
        07:09-07:12  Base            Getting on
        07:12-07:27  Base -> Top     Ride in Van, driven by Dube
        07:27-07:30  Top             Getting off
        07:30-08:00  Top             Wait 30 min
        08:00-08:45  Top             Rigging: Run
        08:45-09:00  Top             Briefing: Run
        09:00-11:00  Top -> Bottom   On the river: Run
        11:00-11:20  Bottom          Derigging: Run
        11:20-12:21  Bottom          Wait 1 h 01 min
        12:21-12:24  Bottom          Getting on
        12:24-12:54  Bottom -> Base  Ride in Van, driven by Dube
        12:54-12:57  Base            Getting off
        Overnight    Base

      """)
  })
}

test "a pickup with no room to go back isn't rounded, and a later one still is" with scenarios {
  source = with_fields(rounding_to(lodge_pickup, 15), `
    {
      "roads": [
        {"from": "Base", "to": "Lodge", "minutes": 8},
        {"from": "Lodge", "to": "Top", "minutes": 17}
      ],
      "vehicles": [{"name": "Van", "seats": 2, "start": "Base", "overnight": "Top"}],
      "staff": [{"name": "Dube", "drives": ["Van"], "start": "Base", "overnight": "Top"}],
      "guests": [
        {"names": ["Ann"], "start": "Base", "overnight": "Lodge", "earliest": "07:07"},
        {"names": ["Bo"], "start": "Lodge", "overnight": "Bottom"}
      ],
      "rafts": [{"names": ["Red"], "start": "Top", "overnight": "Bottom"}],
      "trips": [{"name": "Run", "from": "Top", "to": "Bottom", "launches": "09:00", "lands": "11:00",
        "people": ["Bo"], "rafts": ["Red"]}]
    }
    `)
  with_file(source, () => {
    expect run_command("day.json --for Dube") == printed("""
      Dube
        07:07-07:15  Base -> Lodge  Drive Van
                                    At Base: pick up Ann
                                    At Lodge: drop off Ann
        07:15-08:30  Lodge          Wait 1 h 15 min
        08:30-08:47  Lodge -> Top   Drive Van
                                    At Lodge: pick up Bo
                                    At Top: drop off Bo
        Overnight    Top

      """)
  })
}
