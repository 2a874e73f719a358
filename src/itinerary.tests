import ./day { StopMinutes }
import ./samples { drive, load, mover, one_trip, one_trip_legs }

fn page(name: Str) -> Text {
  day = load(one_trip)
  write(Plan.checked(day, one_trip_legs(day)), mover(day, name)) catch _ {
    panic("the plan is good")
  }
}

test "a guest's page" {
  expect page("Ann") == """
    Ann
      08:40-09:00  Hotel -> Top     Ride in Truck, driven by Dube
      09:00-12:00  Top -> Bottom    On the river: Morning
      12:00-13:10  Bottom -> Hotel  Ride in Truck, driven by Dube
      Overnight    Hotel

    """
}

test "a driver's page shows the wait, and what gets on and off" {
  expect page("Dube") == """
    Dube
      08:30-08:40  Base -> Hotel    Drive Truck + Trailer
                                    At Base: hitch Trailer; load Red, Blue; pick up Gift
      08:40-09:00  Hotel -> Top     Drive Truck + Trailer
                                    At Hotel: pick up Ann, Bo
                                    At Top: drop off Gift, Ann, Bo; unload Red, Blue
      09:00-10:20  Top -> Bottom    Drive Truck + Trailer
      10:20-12:00  Bottom           Wait 1 h 40 min
      12:00-13:10  Bottom -> Hotel  Drive Truck + Trailer
                                    At Bottom: load Red, Blue; pick up Gift, Ann, Bo
                                    At Hotel: drop off Ann, Bo
      13:10-13:20  Hotel -> Base    Drive Truck + Trailer
                                    At Base: drop off Gift; unload Red, Blue; unhitch Trailer
      Overnight    Base

    """
}

test "things have pages too" {
  expect page("Red").contains("Base -> Hotel    On Truck + Trailer, driven by Dube\n")
  expect page("Trailer").contains("Base -> Hotel    Behind Truck, driven by Dube\n")
  expect page("Truck").contains("10:20-12:00  Bottom           Stays here\n")
}

test "a driver who leaves a vehicle is told who takes it next" {
  day = load(`
    {"landings": ["Top"], "places": ["Base"], "trips": [],
     "roads": [{"from": "Base", "to": "Top", "minutes": 10}],
     "vehicles": [{"name": "Van", "seats": 2, "start": "Base"}],
     "staff": [{"name": "Dube", "drives": ["Van"], "start": "Base", "overnight": "Top"},
       {"name": "Gift", "drives": ["Van"], "start": "Top", "overnight": "Base"},
       {"name": "Mutale", "start": "Base"}]}
    `)
  plan = Plan.checked(day, [
    drive(day, "08:00 Base 08:10 Top", "Van Dube"),
    drive(day, "09:00 Top 09:10 Base", "Van Gift"),
  ])
  expect write(plan, mover(day, "Dube")).contains("Leave Van here, for Gift at 09:00\n")
  expect not write(plan, mover(day, "Gift")).contains("Leave")
  expect write(plan, mover(day, "Mutale")) == "Mutale\n  All day  Base\n"
}

test "a driver is told when someone else needs the vehicle, even if it comes back to them" {
  day = load(`
    {"landings": ["Top"], "places": ["Base"], "trips": [],
     "roads": [{"from": "Base", "to": "Top", "minutes": 10}],
     "vehicles": [{"name": "Van", "seats": 2, "start": "Base"}],
     "staff": [{"name": "Dube", "drives": ["Van"], "start": "Base"},
       {"name": "Gift", "drives": ["Van"], "start": "Top"}]}
    `)
  plan = Plan.checked(day, [
    drive(day, "08:00 Base 08:10 Top", "Van Dube"),
    drive(day, "09:00 Top 09:10 Base", "Van Gift"),
    drive(day, "09:10 Base 09:20 Top", "Van Gift"),
    drive(day, "10:00 Top 10:10 Base", "Van Dube"),
  ])
  expect write(plan, mover(day, "Dube")) == """
    Dube
      08:00-08:10  Base -> Top  Drive Van
                                Leave Van here, for Gift at 09:00
      08:10-10:00  Top          Wait 1 h 50 min
      10:00-10:10  Top -> Base  Drive Van
      Overnight    Base

    """
}

// Everyone ends where they start, so a test can send them there and back in any way.
const there_and_back = `
  {"landings": ["Top"], "places": ["Base"], "trips": [],
   "roads": [{"from": "Base", "to": "Top", "minutes": 10}],
   "trailers": [{"name": "Flatbed", "raft_spaces": 1, "start": "Base"}],
   "vehicles": [{"name": "Van", "seats": 3, "raft_spaces": 1, "tows": ["Flatbed"], "start": "Base"},
     {"name": "Jeep", "seats": 3, "raft_spaces": 1, "start": "Base"}],
   "rafts": [{"names": ["Red"], "start": "Base"}],
   "staff": [{"name": "Dube", "drives": ["Van", "Jeep"], "tows": ["Flatbed"], "start": "Base"},
     {"name": "Gift", "drives": ["Van", "Jeep"], "tows": ["Flatbed"], "start": "Base"}],
   "guests": [{"names": ["Ann"], "start": "Base"}]}
  `

test "a change of driver takes nobody off, not even the old driver" {
  day = load(there_and_back)
  plan = Plan.checked(day, [
    drive(day, "08:00 Base 08:10 Top", "Van Dube Ann Gift Red Flatbed"),
    drive(day, "08:10 Top 08:20 Base", "Van Gift Ann Dube Red Flatbed"),
  ])
  expect write(plan, mover(day, "Dube")) == """
    Dube
      08:00-08:10  Base -> Top  Drive Van + Flatbed
                                At Base: hitch Flatbed; load Red; pick up Gift, Ann
      08:10-08:20  Top -> Base  Ride in Van, driven by Gift
      Overnight    Base

    """
  expect write(plan, mover(day, "Gift")) == """
    Gift
      08:00-08:10  Base -> Top  Ride in Van, driven by Dube
      08:10-08:20  Top -> Base  Drive Van + Flatbed
                                Already aboard: Dube, Ann, Red
                                At Base: drop off Dube, Ann; unload Red; unhitch Flatbed
      Overnight    Base

    """
}

test "whoever goes elsewhere between a vehicle's drives gets off, and its driver takes over anew" {
  day = load(there_and_back)
  plan = Plan.checked(day, [
    drive(day, "08:00 Base 08:10 Top", "Van Dube Ann Red"),
    drive(day, "08:00 Base 08:10 Top", "Jeep Gift"),
    drive(day, "08:10 Top 08:20 Base", "Jeep Gift Dube Ann"),
    drive(day, "08:20 Base 08:30 Top", "Jeep Gift Dube Ann"),
    drive(day, "08:30 Top 08:40 Base", "Van Dube Ann Red"),
    drive(day, "08:30 Top 08:40 Base", "Jeep Gift"),
  ])
  expect write(plan, mover(day, "Dube")) == """
    Dube
      08:00-08:10  Base -> Top  Drive Van
                                At Base: load Red; pick up Ann
                                At Top: drop off Ann
                                Leave Van here, for you at 08:30
      08:10-08:20  Top -> Base  Ride in Jeep, driven by Gift
      08:20-08:30  Base -> Top  Ride in Jeep, driven by Gift
      08:30-08:40  Top -> Base  Drive Van
                                Already aboard: Red
                                At Top: pick up Ann
                                At Base: drop off Ann; unload Red
      Overnight    Base

    """
}

test "a raft is unloaded and loaded again when the trailer is left, though the van has a space" {
  day = load(there_and_back, [(`"name": "Flatbed"`, `"name": "Flatbed", "overnight": "Top"`)])
  plan = Plan.checked(day, [
    drive(day, "08:00 Base 08:10 Top", "Van Dube Red Flatbed"),
    drive(day, "08:10 Top 08:20 Base", "Van Dube Red"),
  ])
  expect write(plan, mover(day, "Dube")) == """
    Dube
      08:00-08:10  Base -> Top  Drive Van + Flatbed
                                At Base: hitch Flatbed; load Red
                                At Top: unload Red; unhitch Flatbed
      08:10-08:20  Top -> Base  Drive Van
                                At Top: load Red
                                At Base: unload Red
      Overnight    Base

    """
}

test "a raft stays aboard when a trailer is hitched" {
  day = load(there_and_back, [
    (
      `"Flatbed", "raft_spaces": 1, "start"`,
      `"Flatbed", "raft_spaces": 1, "start": "Top", "overnight"`,
    ),
  ])
  plan = Plan.checked(day, [
    drive(day, "08:00 Base 08:10 Top", "Van Dube Red"),
    drive(day, "08:10 Top 08:20 Base", "Van Dube Red Flatbed"),
  ])
  expect write(plan, mover(day, "Dube")) == """
    Dube
      08:00-08:10  Base -> Top  Drive Van
                                At Base: load Red
      08:10-08:20  Top -> Base  Drive Van + Flatbed
                                At Top: hitch Flatbed
                                At Base: unload Red; unhitch Flatbed
      Overnight    Base

    """
}

test "a raft comes off a trailer that another vehicle borrows in between" {
  day = load(there_and_back, [(`"name": "Jeep"`, `"name": "Jeep", "tows": ["Flatbed"]`)])
  plan = Plan.checked(day, [
    drive(day, "08:00 Base 08:10 Top", "Van Dube Red Flatbed"),
    drive(day, "08:00 Base 08:10 Top", "Jeep Gift"),
    drive(day, "08:10 Top 08:20 Base", "Jeep Gift Flatbed"),
    drive(day, "08:20 Base 08:30 Top", "Jeep Gift Flatbed"),
    drive(day, "08:30 Top 08:40 Base", "Van Dube Red Flatbed"),
    drive(day, "08:30 Top 08:40 Base", "Jeep Gift"),
  ])
  text = write(plan, mover(day, "Dube"))
  expect text.contains("At Top: unload Red; unhitch Flatbed\n")
  expect text.contains("At Top: hitch Flatbed; load Red\n")
}

test "a stop holds its own drive's driver, and a passenger only to get on or off" {
  day = Day {
    ..load(there_and_back),
    stop_minutes: StopMinutes { people: 3, raft: 5, trailer: 10 },
  }

  plan = Plan.checked(day, [
    drive(day, "08:00 Base 08:10 Top", "Van Dube Gift Red"),
    drive(day, "08:10 Top 08:20 Base", "Van Gift Dube Red"),
    drive(day, "08:40 Base 08:50 Top", "Van Gift Dube Ann Red Flatbed"),
    drive(day, "08:50 Top 09:00 Base", "Van Gift Dube Ann Red Flatbed"),
  ])
  expect write(plan, mover(day, "Dube")) == """
    Dube
      07:52-08:00  Base         Loading
      08:00-08:10  Base -> Top  Drive Van
                                At Base: load Red; pick up Gift
      08:10-08:20  Top -> Base  Ride in Van, driven by Gift
      08:20-08:40  Base         Wait 20 min
      08:40-08:50  Base -> Top  Ride in Van, driven by Gift
      08:50-09:00  Top -> Base  Ride in Van, driven by Gift
      09:00-09:03  Base         Getting off
      Overnight    Base

    """
  expect write(plan, mover(day, "Gift")) == """
    Gift
      07:57-08:00  Base         Getting on
      08:00-08:10  Base -> Top  Ride in Van, driven by Dube
      08:10-08:20  Top -> Base  Drive Van
                                Already aboard: Dube, Red
      08:20-08:27  Base         Wait 7 min
      08:27-08:40  Base         Loading
      08:40-08:50  Base -> Top  Drive Van + Flatbed
                                At Base: hitch Flatbed; pick up Ann
      08:50-09:00  Top -> Base  Drive Van + Flatbed
                                At Base: drop off Dube, Ann; unload Red; unhitch Flatbed
      09:00-09:18  Base         Unloading
      Overnight    Base

    """
  expect write(plan, mover(day, "Van")).contains("08:20-08:40  Base         Stays here\n")
}

test "unloading follows the note on leaving a vehicle, which says when it next moves" {
  day = Day { ..load(there_and_back), stop_minutes: StopMinutes { raft: 5 } }
  plan = Plan.checked(day, [
    drive(day, "08:00 Base 08:10 Top", "Van Dube Red"),
    drive(day, "08:00 Base 08:10 Top", "Jeep Gift"),
    drive(day, "08:20 Top 08:30 Base", "Jeep Dube Red"),
    drive(day, "08:15 Top 08:25 Base", "Van Gift"),
  ])
  expect write(plan, mover(day, "Dube")) == """
    Dube
      07:55-08:00  Base         Loading
      08:00-08:10  Base -> Top  Drive Van
                                At Base: load Red
                                At Top: unload Red
                                Leave Van here, for Gift at 08:15
      08:10-08:15  Top          Unloading
      08:15-08:20  Top          Loading
      08:20-08:30  Top -> Base  Drive Jeep
                                At Top: load Red
                                At Base: unload Red
      08:30-08:35  Base         Unloading
      Overnight    Base

    """
}
