import ./samples { drive, load, mover, on_the_river, one_trip, one_trip_legs }

test "the report has a summary, each leg and each page" {
  day = load(one_trip)
  text = write(Plan.checked(day, one_trip_legs(day)))
  expect text.starts_with("""
    1 trip, 5 drives, 3 h 10 min of driving.
    Waiting: none for any guest.
    Detours: none for any guest.

    == The day ==

    08:30-08:40  Base -> Hotel: Truck + Trailer, driven by Dube
                 People: Gift
                 Rafts: Red, Blue
    08:40-09:00  Hotel -> Top: Truck + Trailer, driven by Dube
                 People: Gift, Ann, Bo
                 Rafts: Red, Blue
    09:00-12:00  Top -> Bottom: on the river, Morning
    """)
  expect day.movers.all(each => text.count("\n{each.name}\n") == 1)
}

test "waits and detours are counted apart" {
  day = load(one_trip)
  var legs = one_trip_legs(day)
  legs.truncate(4)
  legs.extend([
    drive(day, "12:15 Bottom 13:15 Base", "Truck Dube Trailer Red Blue Gift Ann Bo"),
    drive(day, "13:15 Base 13:25 Hotel", "Truck Dube Ann Bo"),
    drive(day, "13:25 Hotel 13:45 Top", "Truck Dube Bo"),
    drive(day, "13:50 Top 14:10 Hotel", "Truck Dube Bo"),
    drive(day, "14:10 Hotel 14:20 Base", "Truck Dube"),
  ])

  plan = Plan.checked(day, legs)
  expect delay_of(plan, mover(day, "Ann")) == Delay { waiting: 15, detours: 0 }
  expect delay_of(plan, mover(day, "Bo")) == Delay { waiting: 20, detours: 40 }
  expect summary(plan).ends_with(
    "Waiting: 2 of 2 guests, at most 20 min each.\nDetours: 1 of 2 guests, at most 40 min each.\n"
  )
}

test "a guest waits before their first trip and after their last, and has breaks in between" {
  day = load(`
    {"landings": ["Top", "Middle", "Bottom"], "places": ["Gate"],
     "roads": [{"from": "Gate", "to": "Top", "minutes": 10},
       {"from": "Gate", "to": "Bottom", "minutes": 10}],
     "vehicles": [{"name": "Van", "seats": 2, "start": "Gate"}],
     "rafts": [{"names": ["Red", "Blue"], "start": "Top", "overnight": "Bottom"}],
     "staff": [{"name": "Dube", "drives": ["Van"], "start": "Gate"}],
     "guests": [{"names": ["Ann"], "start": "Gate"}],
     "trips": [
       {"name": "Late", "from": "Top", "to": "Bottom", "launches": "14:00", "lands": "15:00",
        "people": ["Ann"], "rafts": ["Blue"]},
       {"name": "Early", "from": "Top", "to": "Middle", "launches": "09:00", "lands": "10:00",
        "people": ["Ann"], "rafts": ["Red"]},
       {"name": "Noon", "from": "Middle", "to": "Bottom", "launches": "11:00", "lands": "12:00",
        "people": ["Ann"], "rafts": ["Red"]}]}
    `)
  plan = Plan.checked(day, [
    drive(day, "08:45 Gate 08:55 Top", "Van Dube Ann"),
    on_the_river(day, 1),
    drive(day, "11:00 Top 11:20 Bottom", "Van Dube"),
    on_the_river(day, 2),
    drive(day, "12:00 Bottom 12:10 Gate", "Van Dube Ann"),
    drive(day, "13:47 Gate 14:00 Top", "Van Dube Ann"),
    on_the_river(day, 0),
    drive(day, "14:00 Top 14:20 Bottom", "Van Dube"),
    drive(day, "15:15 Bottom 15:25 Gate", "Van Dube Ann"),
  ])
  expect itinerary.write(plan, mover(day, "Ann")) == """
    Ann
      08:45-08:55  Gate -> Top       Ride in Van, driven by Dube
      08:55-09:00  Top               Wait 5 min
      09:00-10:00  Top -> Middle     On the river: Early
      10:00-11:00  Middle            Break 1 h 00 min
      11:00-12:00  Middle -> Bottom  On the river: Noon
      12:00-12:10  Bottom -> Gate    Ride in Van, driven by Dube
      12:10-13:47  Gate              Break 1 h 37 min
      13:47-14:00  Gate -> Top       Ride in Van, driven by Dube
      14:00-15:00  Top -> Bottom     On the river: Late
      15:00-15:15  Bottom            Wait 15 min
      15:15-15:25  Bottom -> Gate    Ride in Van, driven by Dube
      Overnight    Gate

    """
  expect summary(plan).ends_with(
    "Waiting: 1 of 1 guest, at most 20 min each.\nDetours: 1 of 1 guest, at most 3 min each.\n"
  )
}
