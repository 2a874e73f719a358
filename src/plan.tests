import ./day { StopMinutes }
import ./samples { drive, edited, load, on_the_river, one_trip, one_trip_legs }

// Checks the good plan against a day in which `before` has become `after`.
fn check_other_day(before: Str, after: Str) {
  day = load(one_trip, [(before, after)])
  _ = Plan.checked(day, one_trip_legs(day))
}

// Checks the good plan with another drive in place of one of its own.
fn check_other_drive(at: Int, route: Str, aboard: Str) {
  day = load(one_trip, [
    (`"vehicles": [`, `"vehicles": [{"name": "Van", "seats": 9, "start": "Base"}, `),
  ])
  var legs = one_trip_legs(day)
  legs[at] = drive(day, route, aboard)
  _ = Plan.checked(day, legs)
}

test "a plan that fills every seat and space, with no minute to spare, passes" {
  expect check_other_day(`"06:00", "ends": "20:00"`, `"08:30", "ends": "13:20"`) succeeds
}

test "the driver has to be aboard, and licensed for the vehicle and the trailer" {
  expect check_other_day(`"drives": ["Truck"], `, "") fails :unqualified_driver(0)
  expect check_other_day(`["Truck"], "tows": ["Trailer"]`, `["Truck"]`) fails :unqualified_driver(0)
  expect check_other_drive(1, "08:40 Hotel 09:00 Top", "Truck Ann Dube") fails :unqualified_driver(
    1
  )
  expect check_other_drive(3, "09:00 Top 10:20 Bottom", "Truck Dube Van") fails :unqualified_driver(
    3
  )

  day = load(one_trip)
  var legs = one_trip_legs(day)
  legs[3].aboard.remove(1)
  expect Plan.checked(day, legs) fails :unqualified_driver(3)
}

test "seats and spaces can't be exceeded, and a trailer needs a vehicle that tows it" {
  expect check_other_day(`"seats": 4`, `"seats": 3`) fails :overloaded(1)
  expect check_other_day(`"raft_spaces": 2`, `"raft_spaces": 1`) fails :overloaded(0)
  expect check_other_day(`4, "tows": ["Trailer"]`, "4") fails :overloaded(0)
  expect check_other_drive(0, "08:30 Base 08:40 Hotel", "Truck Dube Red") fails :overloaded(0)
}

test "a drive needs a road, and the time that it takes" {
  expect check_other_day(`"minutes": 20`, `"minutes": 21`) fails :too_quick(1)
  expect check_other_drive(3, "09:00 Top 11:00 Middle", "Truck Dube") fails :too_quick(3)
}

test "each trip runs as it's stated" {
  expect check_other_day("09:00", "09:01") fails :not_the_trip(2)

  day = load(one_trip)
  var legs = one_trip_legs(day)
  legs.remove(2)
  expect Plan.checked(day, legs) fails :trip_left_out(0)
}

test "a trail can't jump, overlap, run outside its hours or end in the wrong place" {
  // The movers are the trailer, the van, the truck and so on.
  expect check_other_drive(3, "09:00 Top 10:20 Bottom", "Truck Dube") fails :broken_trail(0)
  expect check_other_drive(3, "09:00 Base 10:20 Bottom", "Truck Dube Trailer") fails :broken_trail(
    0
  )
  expect check_other_drive(3, "08:59 Top 10:20 Bottom", "Truck Dube Trailer") fails :broken_trail(0)
  expect check_other_day("06:00", "08:31") fails :broken_trail(0)
  expect check_other_day("20:00", "13:19") fails :broken_trail(0)
  expect check_other_day(
    `"start": "Hotel"`,
    `"start": "Hotel", "overnight": "Base"`,
  ) fails :broken_trail(6)
}

test "rigging, briefing and derigging get their full time" {
  // The movers are the trailer, the truck, two rafts, Dube, Gift and the guests.
  expect check_other_day(`"lands"`, `"rigging": 1, "lands"`) fails :rushed(2)
  expect check_other_day(`"lands"`, `"briefing": 1, "lands"`) fails :rushed(2)
  expect check_other_day(`"lands"`, `"derigging": 1, "lands"`) fails :rushed(2)
}

test "they lie within the hours of those that they need, and of nobody else" {
  source = `
    {"starts": "08:10", "ends": "11:05", "landings": ["Top", "Bottom"], "roads": [],
     "rafts": [{"names": ["Red"], "start": "Top", "overnight": "Bottom"}],
     "staff": [{"name": "Gift", "start": "Top", "overnight": "Bottom",
       "earliest": "08:10", "latest": "11:05"}],
     "guests": [{"names": ["Ann"], "start": "Top", "overnight": "Bottom",
       "earliest": "08:40", "latest": "11:00"}],
     "trips": [{"name": "Run", "from": "Top", "to": "Bottom", "launches": "09:00", "lands": "11:00",
       "people": ["Gift", "Ann"], "rafts": ["Red"], "rigging": 30, "briefing": 20, "derigging": 5}]}
    `
  legs = [on_the_river(load(source), 0)]
  expect Plan.checked(load(source), legs) succeeds
  expect Plan.checked(load(source, [("08:10", "08:11")]), legs) fails :rushed(0)
  expect Plan.checked(load(source, [("11:05", "11:04")]), legs) fails :rushed(0)
  expect Plan.checked(load(source, [("08:40", "08:41")]), legs) fails :rushed(2)
}

// Checks the good plan's drives with just the time that their stops need, on a day with some edits.
// Drive `early` leaves a minute sooner.
fn check_stops(edits: [(Str, Str)], early: Int? = none) {
  stop_minutes = StopMinutes { people: 3, raft: 5, trailer: 10 }
  day = Day {
    ..load(edited(one_trip, [("06:00", "07:51"), ("20:00", "13:59")]), edits),
    stop_minutes,
  }

  var legs = one_trip_legs(day)
  for at, departs in [494, 507, 540, 540, 733, 806] {
    (leg, minutes) = (legs[at], legs[at].arrives - legs[at].departs)
    time = departs - Int(early == at)
    legs[at] = Leg { ..leg, departs: time, arrives: time + minutes }
  }

  _ = Plan.checked(day, legs)
}

test "every loading and unloading gets its full time" {
  expect check_stops([]) succeeds
  expect check_stops([], early: each(0, 1, 3, 4, 5)) fails :rushed(_)
  expect check_stops([("13:59", "13:58")]) fails :rushed(0)
}

test "a passenger is only needed for the people's minutes, and a driver for all of them" {
  gift = `"name": "Gift"`
  expect check_stops([(gift, gift + `, "earliest": "08:11", "latest": "13:39"`)]) succeeds
  expect check_stops([(gift, gift + `, "earliest": "08:12"`)]) fails :rushed(5)
  expect check_stops([(gift, gift + `, "latest": "13:38"`)]) fails :rushed(5)

  dube = `"name": "Dube"`
  expect check_stops([(dube, dube + `, "earliest": "07:52"`)]) fails :rushed(4)
  expect check_stops([(dube, dube + `, "latest": "13:58"`)]) fails :rushed(4)
}
