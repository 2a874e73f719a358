// Guests who are on no trip, and only have to be driven somewhere.
import server/scenarios { run_command }
import ../main { printed, with_file }
import ../samples { edited }
import ./days { rigged_run }

// The van is at Base, and each guest wants to go there from the airport, at the hours given.
fn airport_day(guests: [(Str, Str)]) -> Text {
  groups = guests.map(((name, hours)) => {
    "\{\"names\": [\"{name}\"], \"start\": \"Airport\", \"overnight\": \"Base\", {hours}}"
  })

  """
    \{"starts": "06:00", "ends": "20:00", "landings": [], "places": ["Base", "Airport"], "trips": [],
     "roads": [\{"from": "Base", "to": "Airport", "minutes": 20}],
     "vehicles": [\{"name": "Van", "seats": 9, "start": "Base"}],
     "staff": [\{"name": "Dube", "drives": ["Van"], "start": "Base"}],
     "guests": [{groups.join(", ")}]}
    """
}

test "a transfer isn't held back for a guest who comes hours later" with scenarios {
  hours = each(`"earliest": "08:00", "latest": "16:00"`, `"earliest": "08:00"`)
  with_file(airport_day([("Ann", hours), ("Bo", `"earliest": "17:00"`)]), () => {
    expect run_command("day.json --for Ann") == printed("""
      Ann
        08:00-08:20  Airport -> Base  Ride in Van, driven by Dube
        Overnight    Base

      """)
  })
}

test "a transfer may wait a little to share a ride, and the summary says so" with scenarios {
  source = airport_day([
    ("Ann", `"earliest": "08:00"`),
    ("Bo", `"earliest": "09:00"`),
    ("Cy", `"earliest": "09:08"`),
  ])
  with_file(source, () => {
    expect run_command("day.json") == printed("""
      0 trips, 4 drives, 1 h 20 min of driving.
      Waiting: 1 of 3 guests, at most 8 min each.
      Detours: none for any guest.

      == The day ==

      07:40-08:00  Base -> Airport: Van, driven by Dube
      08:00-08:20  Airport -> Base: Van, driven by Dube
                   People: Ann
      08:20-08:40  Base -> Airport: Van, driven by Dube
      09:08-09:28  Airport -> Base: Van, driven by Dube
                   People: Bo, Cy

      == Staff ==

      Dube
        07:40-08:00  Base -> Airport  Drive Van
        08:00-08:20  Airport -> Base  Drive Van
                                      At Airport: pick up Ann
                                      At Base: drop off Ann
        08:20-08:40  Base -> Airport  Drive Van
        08:40-09:08  Airport          Wait 28 min
        09:08-09:28  Airport -> Base  Drive Van
                                      At Airport: pick up Bo, Cy
                                      At Base: drop off Bo, Cy
        Overnight    Base

      == Guests ==

      Ann
        08:00-08:20  Airport -> Base  Ride in Van, driven by Dube
        Overnight    Base

      Bo
        09:00-09:08  Airport          Wait 8 min
        09:08-09:28  Airport -> Base  Ride in Van, driven by Dube
        Overnight    Base

      Cy
        09:08-09:28  Airport -> Base  Ride in Van, driven by Dube
        Overnight    Base

      == Vehicles ==

      Van
        07:40-08:00  Base -> Airport  Driven by Dube
        08:00-08:20  Airport -> Base  Driven by Dube
        08:20-08:40  Base -> Airport  Driven by Dube
        08:40-09:08  Airport          Stays here
        09:08-09:28  Airport -> Base  Driven by Dube
        Overnight    Base

      """)
  })
}

test "a transfer waits for the van to come back if it has no seat to spare" with scenarios {
  day = airport_day([("Ann", `"earliest": "08:00"`), ("Bo", `"earliest": "08:10"`)])
  with_file(edited(day, [(`"seats": 9`, `"seats": 2`), ("20:00", "18:00")]), () => {
    expect run_command("day.json") == printed("""
      0 trips, 4 drives, 1 h 20 min of driving.
      Waiting: 1 of 2 guests, at most 30 min each.
      Detours: none for any guest.

      == The day ==

      07:40-08:00  Base -> Airport: Van, driven by Dube
      08:00-08:20  Airport -> Base: Van, driven by Dube
                   People: Ann
      08:20-08:40  Base -> Airport: Van, driven by Dube
      08:40-09:00  Airport -> Base: Van, driven by Dube
                   People: Bo

      == Staff ==

      Dube
        07:40-08:00  Base -> Airport  Drive Van
        08:00-08:20  Airport -> Base  Drive Van
                                      At Airport: pick up Ann
                                      At Base: drop off Ann
        08:20-08:40  Base -> Airport  Drive Van
        08:40-09:00  Airport -> Base  Drive Van
                                      At Airport: pick up Bo
                                      At Base: drop off Bo
        Overnight    Base

      == Guests ==

      Ann
        08:00-08:20  Airport -> Base  Ride in Van, driven by Dube
        Overnight    Base

      Bo
        08:10-08:40  Airport          Wait 30 min
        08:40-09:00  Airport -> Base  Ride in Van, driven by Dube
        Overnight    Base

      == Vehicles ==

      Van
        07:40-08:00  Base -> Airport  Driven by Dube
        08:00-08:20  Airport -> Base  Driven by Dube
        08:20-08:40  Base -> Airport  Driven by Dube
        08:40-09:00  Airport -> Base  Driven by Dube
        Overnight    Base

      """)
  })
}

test "a transfer may take a short detour to share a ride, and the summary says so" with scenarios {
  source = `
    {
      "starts": "06:00", "ends": "18:00", "landings": [], "places": ["Airport", "Lodge", "Camp"],
      "roads": [
        {"from": "Airport", "to": "Lodge", "minutes": 30},
        {"from": "Lodge", "to": "Camp", "minutes": 10},
        {"from": "Airport", "to": "Camp", "minutes": 35}
      ],
      "vehicles": [{"name": "Van", "seats": 4, "start": "Airport", "overnight": "Camp"}],
      "staff": [{"name": "Dube", "drives": ["Van"], "start": "Airport", "overnight": "Camp"}],
      "guests": [
        {"names": ["Ann"], "start": "Airport", "overnight": "Lodge", "earliest": "08:00"},
        {"names": ["Bo"], "start": "Airport", "overnight": "Camp", "earliest": "08:00"}
      ],
      "trips": []
    }
    `
  with_file(source, () => {
    expect run_command("day.json") == printed("""
      0 trips, 2 drives, 40 min of driving.
      Waiting: none for any guest.
      Detours: 1 of 2 guests, at most 5 min each.

      == The day ==

      08:00-08:30  Airport -> Lodge: Van, driven by Dube
                   People: Ann, Bo
      08:30-08:40  Lodge -> Camp: Van, driven by Dube
                   People: Bo

      == Staff ==

      Dube
        08:00-08:30  Airport -> Lodge  Drive Van
                                       At Airport: pick up Ann, Bo
                                       At Lodge: drop off Ann
        08:30-08:40  Lodge -> Camp     Drive Van
                                       At Camp: drop off Bo
        Overnight    Camp

      == Guests ==

      Ann
        08:00-08:30  Airport -> Lodge  Ride in Van, driven by Dube
        Overnight    Lodge

      Bo
        08:00-08:30  Airport -> Lodge  Ride in Van, driven by Dube
        08:30-08:40  Lodge -> Camp     Ride in Van, driven by Dube
        Overnight    Camp

      == Vehicles ==

      Van
        08:00-08:30  Airport -> Lodge  Driven by Dube
        08:30-08:40  Lodge -> Camp     Driven by Dube
        Overnight    Camp

      """)
  })
}

// The trip is in the afternoon, and Cy can leave the airport before the van can be there.
fn early_flight() -> Text {
  cy = `{"names": ["Cy"], "start": "Airport", "overnight": "Base", "earliest": "06:10"}`
  edited(rigged_run, [
    ("18:00", "20:00"),
    ("09:00", "15:00"),
    ("11:00", "17:00"),
    (`["Base"]`, `["Base", "Airport"]`),
    (`"minutes": 30}`, `"minutes": 30}, {"from": "Base", "to": "Airport", "minutes": 20}`),
    (`"Bo"], "start": "Base"}`, `"Bo"], "start": "Base"}, ` + cy),
  ])
}

test "a transfer waits from their own earliest time until they get on" with scenarios {
  with_file(early_flight(), () => {
    expect run_command("day.json --for Cy") == printed("""
      Cy
        06:10-06:20  Airport          Wait 10 min
        06:20-06:23  Airport          Getting on
        06:23-06:43  Airport -> Base  Ride in Van, driven by Dube
        06:43-06:46  Base             Getting off
        Overnight    Base

      """)
  })
}
