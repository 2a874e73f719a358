import ./samples { drive, load, mover, one_trip, one_trip_legs }

fn page(name: Str) -> Text {
  day = load(one_trip)
  write(Plan.checked(day, one_trip_legs(day)), mover(day, name)) catch _ {
    panic("the plan is good")
  }
}

test "a guest's page" {
  expect page("Ann") == """
    Ann
      08:40-09:00  Hotel -> Top     Ride in Truck, driven by Dube
      09:00-12:00  Top -> Bottom    On the river: Morning
      12:00-13:10  Bottom -> Hotel  Ride in Truck, driven by Dube
      Overnight    Hotel

    """
}

test "a driver's page shows the wait" {
  expect page("Dube") == """
    Dube
      08:30-08:40  Base -> Hotel    Drive Truck + Trailer
      08:40-09:00  Hotel -> Top     Drive Truck + Trailer
      09:00-10:20  Top -> Bottom    Drive Truck + Trailer
      10:20-12:00  Bottom           Wait 1 h 40 min
      12:00-13:10  Bottom -> Hotel  Drive Truck + Trailer
      13:10-13:20  Hotel -> Base    Drive Truck + Trailer
      Overnight    Base

    """
}

test "things have pages too" {
  expect page("Red").contains("Base -> Hotel    On Truck + Trailer, driven by Dube\n")
  expect page("Trailer").contains("Base -> Hotel    Behind Truck, driven by Dube\n")
  expect page("Truck").contains("10:20-12:00  Bottom           Stays here\n")
}

test "a driver who leaves a vehicle is told who takes it next" {
  day = load(`
    {"landings": ["Top"], "places": ["Base"], "trips": [],
     "roads": [{"from": "Base", "to": "Top", "minutes": 10}],
     "vehicles": [{"name": "Van", "seats": 2, "start": "Base"}],
     "staff": [{"name": "Dube", "drives": ["Van"], "start": "Base", "overnight": "Top"},
       {"name": "Gift", "drives": ["Van"], "start": "Top", "overnight": "Base"},
       {"name": "Mutale", "start": "Base"}]}
    `)
  plan = Plan.checked(day, [
    drive(day, "08:00 Base 08:10 Top", "Van Dube"),
    drive(day, "09:00 Top 09:10 Base", "Van Gift"),
  ])
  expect write(plan, mover(day, "Dube")).contains("Leave Van here, for Gift at 09:00\n")
  expect not write(plan, mover(day, "Gift")).contains("Leave")
  expect write(plan, mover(day, "Mutale")) == "Mutale\n  All day  Base\n"
}

test "a driver is told when someone else needs the vehicle, even if it comes back to them" {
  day = load(`
    {"landings": ["Top"], "places": ["Base"], "trips": [],
     "roads": [{"from": "Base", "to": "Top", "minutes": 10}],
     "vehicles": [{"name": "Van", "seats": 2, "start": "Base"}],
     "staff": [{"name": "Dube", "drives": ["Van"], "start": "Base"},
       {"name": "Gift", "drives": ["Van"], "start": "Top"}]}
    `)
  plan = Plan.checked(day, [
    drive(day, "08:00 Base 08:10 Top", "Van Dube"),
    drive(day, "09:00 Top 09:10 Base", "Van Gift"),
    drive(day, "09:10 Base 09:20 Top", "Van Gift"),
    drive(day, "10:00 Top 10:10 Base", "Van Dube"),
  ])
  expect write(plan, mover(day, "Dube")) == """
    Dube
      08:00-08:10  Base -> Top  Drive Van
                                Leave Van here, for Gift at 09:00
      08:10-10:00  Top          Wait 1 h 50 min
      10:00-10:10  Top -> Base  Drive Van
      Overnight    Base

    """
}
