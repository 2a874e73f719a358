import ./samples { draft_of, drive, load, one_trip, one_trip_legs }

test "guests are fetched just in time, and taken home at once" {
  problem = Problem(load(one_trip))
  by_hand = one_trip_legs(problem.day)
  draft = draft_of(by_hand)
  expect legs(problem, draft).map(leg => leg.departs) == [510, 520, 540, 540, 720, 790]

  // Each guest is out for 270 minutes. The five drives have 6, 8, 3, 8 and 6 aboard.
  expect cost(problem, draft, Survey(problem, draft))
    == 2 * 270 * 40 + 10 * 16 + 20 * 18 + 80 * 13 + 70 * 18 + 10 * 16
}

test "changing vehicles has a price" {
  van = `"vehicles": [{"name": "Van", "seats": 4, "tows": ["Trailer"], "start": "Base"}, `
  problem = Problem(load(one_trip, [(`"vehicles": [`, van)]))
  direct = draft_of(one_trip_legs(problem.day))
  var changing = copy direct
  changing.moves[0] = draft_of([
    drive(problem.day, "08:30 Base 08:40 Hotel", "Van Dube Trailer Red Blue Gift"),
  ]).moves[0]

  // Two staff, two rafts and the trailer change at the hotel.
  expect cost(problem, changing, Survey(problem, changing))
    == cost(problem, direct, Survey(problem, direct)) + 2 * 20 + 2 * 50 + 50
}

// The van has to drop the late trip's guests at 10:00 and meet the early trip's at 10:00 too.
const clash = `
  {
    "landings": ["Top", "Bottom"], "places": ["Base"],
    "roads": [{"from": "Base", "to": "Top", "minutes": 10}, {"from": "Top", "to": "Bottom", "minutes": 30}],
    "vehicles": [{"name": "Van", "seats": 9, "start": "Base"}],
    "rafts": [{"names": ["Red", "Blue"], "start": "Top", "overnight": "Bottom"}],
    "staff": [{"name": "Dube", "drives": ["Van"], "start": "Base"}],
    "guests": [{"names": [EARLY], "start": "Top", "overnight": "Base"},
      {"names": [LATE], "start": "Base", "overnight": "Bottom"}],
    "trips": [
      {"name": "Early", "from": "Top", "to": "Bottom", "launches": "08:00", "lands": "10:00", "people": [EARLY], "rafts": ["Red"]},
      {"name": "Late", "from": "Top", "to": "Bottom", "launches": "10:00", "lands": "12:00", "people": [LATE], "rafts": ["Blue"]}]
  }
  `

// Returns when the van leaves with the late trip's guests, and with the early trip's.
fn van_times(early: [Str], late: [Str]) -> (Int, Int) {
  day = load(clash, [
    ("EARLY", `"` + early.join(`", "`) + `"`),
    ("LATE", `"` + late.join(`", "`) + `"`),
  ])
  problem = Problem(day)
  var draft = Draft(problem)
  drives = draft_of([
    drive(day, "00:00 Base 00:10 Top", "Van Dube " + late.join(" ")),
    drive(day, "00:00 Top 00:30 Bottom", "Van Dube"),
    drive(day, "00:00 Bottom 00:40 Base", "Van Dube " + early.join(" ")),
  ])

  draft.moves.insert(1, drives.moves[0])
  draft.moves.extend(drives.moves[1..])
  times = departures(problem, draft, Survey(problem, draft))
  (times[1], times[4])
}

test "when one group has to wait, it's the smaller one" {
  expect van_times(["Ann"], ["Bo", "Cy"]) == (590, 630)
  expect van_times(["Ann", "Bo"], ["Cy"]) == (560, 600)
}
