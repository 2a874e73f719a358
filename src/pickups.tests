import ./clock
import ./day { Day }
import ./samples { drive, load, on_the_river }

// The van collects Bo and then Ann for a trip. Afterwards it collects Cy, who only wants a lift.
const three_pickups = `
  {
    "starts": "06:00", "landings": ["Top", "Bottom"], "places": ["Base", "Camp", "Lodge", "Inn"],
    "roads": [
      {"from": "Base", "to": "Camp", "minutes": 6}, {"from": "Camp", "to": "Lodge", "minutes": 9},
      {"from": "Lodge", "to": "Top", "minutes": 17}, {"from": "Top", "to": "Inn", "minutes": 12},
      {"from": "Inn", "to": "Bottom", "minutes": 14}
    ],
    "vehicles": [{"name": "Van", "seats": 5, "start": "Base", "overnight": "Bottom"}],
    "staff": [{"name": "Dube", "drives": ["Van"], "start": "Base", "overnight": "Bottom"}],
    "rafts": [{"names": ["Red"], "start": "Top", "overnight": "Bottom"}],
    "guests": [
      {"names": ["Ann"], "start": "Lodge", "overnight": "Bottom"},
      {"names": ["Bo"], "start": "Camp", "overnight": "Bottom"},
      {"names": ["Cy"], "start": "Inn", "overnight": "Bottom"}
    ],
    "trips": [{"name": "Run", "from": "Top", "to": "Bottom", "launches": "09:00", "lands": "11:00",
      "people": ["Ann", "Bo"], "rafts": ["Red"]}]
  }
  `

fn departures(plan: Plan) -> Text { plan.legs.map(leg => clock.format(leg.departs)).join(" ") }

fn three_rounded(round_pickups: Int, edits: [(Str, Str)] = []) -> Text {
  day = Day { ..load(three_pickups, edits), round_pickups }
  departures(rounded(Plan.checked(day, [
    drive(day, "08:28 Base 08:34 Camp", "Van Dube"),
    drive(day, "08:34 Camp 08:43 Lodge", "Van Dube Bo"),
    drive(day, "08:43 Lodge 09:00 Top", "Van Dube Bo Ann"),
    on_the_river(day, 0),
    drive(day, "09:00 Top 09:12 Inn", "Van Dube"),
    drive(day, "09:12 Inn 09:26 Bottom", "Van Dube Cy"),
  ])))
}

fn not_before(name: Str, time: Str) -> Text { "\"{name}\"], \"earliest\": \"{time}\"" }

test "with 1, nothing moves" {
  expect three_rounded(1) == "08:28 08:34 08:43 09:00 09:00 09:12"
}

test "a pickup that's pushed back goes to a round time in its turn, and the legs stay in order" {
  expect three_rounded(5) == "08:24 08:30 08:40 08:58 09:00 09:10"
  expect three_rounded(15) == "08:09 08:15 08:30 08:48 09:00 09:00"
  expect three_rounded(60) == "06:54 07:00 08:00 08:48 09:00 09:00"
}

test "round times are counted from midnight, and not from the hour" {
  expect three_rounded(7) == "08:11 08:17 08:31 08:54 09:00 09:06"
}

test "a guest isn't picked up before their hours, and the others are still rounded" {
  expect three_rounded(5, [(`"Cy"]`, not_before("Cy", "09:10"))])
    == "08:24 08:30 08:40 08:58 09:00 09:10"
  expect three_rounded(5, [(`"Cy"]`, not_before("Cy", "09:11"))])
    == "08:24 08:30 08:40 09:00 09:00 09:12"
}

test "no driver or vehicle starts before their hours" {
  name = each(`"name": "Dube"`, `"name": "Van"`)
  expect three_rounded(5, [(name, name + `, "earliest": "08:24"`)])
    == "08:24 08:30 08:40 08:58 09:00 09:10"
  expect three_rounded(5, [(name, name + `, "earliest": "08:28"`)])
    == "08:28 08:34 08:43 09:00 09:00 09:12"
}

test "a pickup that can't be round still makes way for one that can" {
  expect three_rounded(5, [("06:00", "08:25")]) == "08:25 08:31 08:40 08:58 09:00 09:10"
}

test "no pickup is pushed off a round time for a later one" {
  // Bo can be collected at 08:30, but not at 08:15, as a round time for Ann or Cy would need.
  expect three_rounded(15, [("06:00", "08:10")]) == "08:24 08:30 08:43 09:00 09:00 09:12"
}

// Dube guides a trip. Then he takes its guest home, and collects Bo there.
const after_a_trip = `
  {
    "round_pickups": 10, "landings": ["Top", "Bottom"], "places": ["Lodge", "Base"],
    "roads": [{"from": "Bottom", "to": "Lodge", "minutes": 12}, {"from": "Lodge", "to": "Base", "minutes": 8}],
    "vehicles": [{"name": "Van", "seats": 5, "start": "Bottom", "overnight": "Base"}],
    "staff": [{"name": "Dube", "drives": ["Van"], "start": "Top", "overnight": "Base"}],
    "rafts": [{"names": ["Red"], "start": "Top", "overnight": "Bottom"}],
    "guests": [{"names": ["Ann"], "start": "Top", "overnight": "Lodge"},
      {"names": ["Bo"], "start": "Lodge", "overnight": "Base"}],
    "trips": [{"name": "Run", "from": "Top", "to": "Bottom", "launches": "09:03", "lands": "10:50",
      "people": ["Dube", "Ann"], "rafts": ["Red"]}]
  }
  `

fn rounded_after_trip(edits: [(Str, Str)]) -> Text {
  day = load(after_a_trip, edits)
  departures(rounded(Plan.checked(day, [
    on_the_river(day, 0),
    drive(day, "11:03 Bottom 11:15 Lodge", "Van Dube Ann"),
    drive(day, "11:15 Lodge 11:23 Base", "Van Dube Bo"),
  ])))
}

test "a ride home makes way for a pickup, but neither it nor a launch is rounded" {
  expect rounded_after_trip([]) == "09:03 10:58 11:10"
}

test "nobody is called away from a trip or its derigging" {
  expect rounded_after_trip([("10:50", "10:58")]) == "09:03 10:58 11:10"
  expect rounded_after_trip([("10:50", "10:59")]) == "09:03 11:03 11:15"
  expect rounded_after_trip([(`"lands"`, `"derigging": 8, "lands"`)]) == "09:03 10:58 11:10"
  expect rounded_after_trip([(`"lands"`, `"derigging": 9, "lands"`)]) == "09:03 11:03 11:15"
}

test "nothing leaves before midnight" {
  day = load(`
    {"round_pickups": 5, "landings": [], "places": ["Base", "Lodge"], "trips": [],
     "roads": [{"from": "Base", "to": "Lodge", "minutes": 3}],
     "vehicles": [{"name": "Van", "seats": 2, "start": "Base"}],
     "staff": [{"name": "Dube", "drives": ["Van"], "start": "Base"}],
     "guests": [{"names": ["Ann"], "start": "Lodge", "overnight": "Base"}]}
    `)
  plan = Plan.checked(day, [
    drive(day, "00:00 Base 00:03 Lodge", "Van Dube"),
    drive(day, "00:03 Lodge 00:06 Base", "Van Dube Ann"),
  ])

  expect departures(rounded(plan)) == "00:00 00:03"
}
