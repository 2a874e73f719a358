import ./samples { drive, load, mover, one_trip, one_trip_legs }

test "the report has a summary, each leg and each page" {
  day = load(one_trip)
  text = write(Plan.checked(day, one_trip_legs(day)))
  expect text.starts_with("""
    1 trip, 5 drives, 3 h 10 min of driving.
    Waiting: none for any guest.
    Detours: none for any guest.

    == The day ==

    08:30-08:40  Base -> Hotel: Truck + Trailer, driven by Dube
                 People: Gift
                 Rafts: Red, Blue
    08:40-09:00  Hotel -> Top: Truck + Trailer, driven by Dube
                 People: Gift, Ann, Bo
                 Rafts: Red, Blue
    09:00-12:00  Top -> Bottom: on the river, Morning
    """)
  expect day.movers.all(each => text.count("\n{each.name}\n") == 1)
}

test "waits and detours are counted apart" {
  day = load(one_trip)
  var legs = one_trip_legs(day)
  legs.truncate(4)
  legs.extend([
    drive(day, "12:15 Bottom 13:15 Base", "Truck Dube Trailer Red Blue Gift Ann Bo"),
    drive(day, "13:15 Base 13:25 Hotel", "Truck Dube Ann Bo"),
    drive(day, "13:25 Hotel 13:45 Top", "Truck Dube Bo"),
    drive(day, "13:50 Top 14:10 Hotel", "Truck Dube Bo"),
    drive(day, "14:10 Hotel 14:20 Base", "Truck Dube"),
  ])

  plan = Plan.checked(day, legs)
  expect delay_of(plan, mover(day, "Ann")) == Delay { waiting: 15, detours: 0 }
  expect delay_of(plan, mover(day, "Bo")) == Delay { waiting: 20, detours: 40 }
  expect summary(plan).ends_with(
    "Waiting: 2 of 2 guests, at most 20 min each.\nDetours: 1 of 2 guests, at most 40 min each.\n"
  )
}
