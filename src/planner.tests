import ./clock
import ./plan { trail }
import ./samples { all_afloat, load, mover, one_trip, place }

// Returns when someone is picked up and when they're dropped off.
fn time_out(plan: Plan, name: Str) -> Text {
  legs = trail(plan.legs, mover(plan.day, name))
  "{clock.format(legs[0].departs)}-{clock.format(legs[legs.size - 1].arrives)}"
}

fn driving_minutes(plan: Plan) -> Int {
  plan.legs.filter(leg => leg.way is :road(_)).sum(leg => leg.arrives - leg.departs)
}

test "one truck fetches the guests, drives round and brings everyone home" {
  plan = plan_day(load(one_trip), 300)
  expect time_out(plan, "Ann") == "08:40-13:10"
  expect driving_minutes(plan) == 10 + 20 + 80 + 70 + 10
}

test "when every driver is on the river, a truck is left at the finish" {
  plan = plan_day(load(all_afloat), 1000)
  expect time_out(plan, "Ann") == "08:40-12:40"

  bottom = place(plan.day, "Bottom")
  expect ["Truck", "Van"].any(name => {
    legs = trail(plan.legs, mover(plan.day, name))
    legs.any(leg => leg.from == bottom and leg.departs == 720)
      and not legs.any(leg => 540 <= leg.departs < 720)
  })
}

test "a small trailer goes twice, and the guests don't wait for that" {
  plan = plan_day(load(one_trip, [(`"raft_spaces": 2`, `"raft_spaces": 1`)]), 1000)
  expect time_out(plan, "Ann") == "08:40-13:10"
}

test "guides and rafts go ahead to rig, and are fetched after the guests" {
  timed = (`"lands"`, `"rigging": 60, "briefing": 15, "derigging": 150, "lands"`)
  plan = plan_day(load(one_trip, [timed]), 1000)
  expect time_out(plan, "Ann") == "08:25-13:10"
  expect time_out(plan, "Gift") == "07:15-15:30"
}

test "a day with nothing to move needs no drives" {
  expect plan_day(load(`{"landings": [], "roads": [], "trips": []}`), 10).legs.is_empty()
}

test "an impossible day is explained" {
  expect plan_day(load(one_trip, [("06:00", "08:31")]), 10) fails :impossible(_)

  // The only driver is on the river, so the truck stays at the top.
  afloat = load(one_trip, [(`["Gift", "Ann"`, `["Dube", "Gift", "Ann"`)])
  expect plan_day(afloat, 100) fails :not_found(_)
}

// The van can't both drop the late trip's guests at 10:00 and meet the early trip's at 10:00.
const two_hotels = `
  {
    "landings": ["Top", "Bottom"], "places": ["Base", "Hotel", "Lodge"],
    "roads": [
      {"from": "Base", "to": "Top", "minutes": 10}, {"from": "Top", "to": "Bottom", "minutes": 30},
      {"from": "Bottom", "to": "Hotel", "minutes": 10}, {"from": "Hotel", "to": "Lodge", "minutes": 5}
    ],
    "vehicles": [{"name": "Van", "seats": 9, "start": "Base"}],
    "rafts": [{"names": ["Red", "Blue"], "start": "Top", "overnight": "Bottom"}],
    "staff": [{"name": "Dube", "drives": ["Van"], "start": "Base"}],
    "guests": [
      {"names": ["Ann", "Bo"], "start": "Top", "overnight": "Hotel"},
      {"names": ["Cy", "Dev"], "start": "Top", "overnight": "Lodge"},
      {"names": ["Xin", "Yara", "Zoe"], "start": "Base", "overnight": "Bottom"}
    ],
    "trips": [
      {"name": "Early", "from": "Top", "to": "Bottom", "launches": "08:00", "lands": "10:00",
       "people": ["Ann", "Bo", "Cy", "Dev"], "rafts": ["Red"]},
      {"name": "Late", "from": "Top", "to": "Bottom", "launches": "10:00", "lands": "12:00",
       "people": ["Xin", "Yara", "Zoe"], "rafts": ["Blue"]}
    ]
  }
  `

test "four guests don't wait to spare three, though they're bound for two hotels" {
  plan = plan_day(load(two_hotels), 1000)
  expect ["Ann", "Cy", "Zoe"].map(name => time_out(plan, name))
    == ["08:00-10:10", "08:00-10:15", "09:20-12:00"]
}

test "a trip's guests aren't held at the landing for one transfer" {
  day = load(`
    {"landings": ["Top", "Bottom"], "places": ["Base"],
     "roads": [{"from": "Base", "to": "Bottom", "minutes": 30}],
     "vehicles": [{"name": "Van", "seats": 9, "start": "Base"}],
     "staff": [{"name": "Dube", "drives": ["Van"], "start": "Base"}],
     "rafts": [{"names": ["Red"], "start": "Top", "overnight": "Bottom"}],
     "guests": [{"names": ["Ann", "Bo", "Cy", "Di", "Ed"], "start": "Top", "overnight": "Base"},
       {"names": ["Zoe"], "start": "Bottom", "overnight": "Base", "earliest": "11:20"}],
     "trips": [{"name": "Run", "from": "Top", "to": "Bottom", "launches": "09:00", "lands": "11:00",
       "people": ["Ann", "Bo", "Cy", "Di", "Ed"], "rafts": ["Red"]}]}
    `)
  plan = plan_day(day, 1000)
  expect ["Ann", "Zoe"].map(name => time_out(plan, name)) == ["09:00-11:30", "12:00-12:30"]
}

// Runs twenty searches, and counts those that close every gap.
fn finished_searches(day: Day, rounds: Int) -> Int {
  problem = Problem(day)
  List
    .filled_by(20, index => run_search(problem, rounds, index))
    .count(each => each.gaps.is_empty())
}

test "a trailer is towed along where there's no time to unhitch it" {
  // Red has to be on the van's first drive and Blue on its last, and it fetches Ann in between.
  day = load(`
    {"starts": "08:00", "ends": "10:00", "stop_minutes": {"trailer": 40},
     "landings": ["Top"], "places": ["Base", "Lodge"], "trips": [],
     "roads": [{"from": "Base", "to": "Top", "minutes": 10}, {"from": "Top", "to": "Lodge", "minutes": 10}],
     "trailers": [{"name": "Flatbed", "raft_spaces": 1, "start": "Base"}],
     "vehicles": [{"name": "Van", "seats": 2, "tows": ["Flatbed"], "start": "Base"}],
     "staff": [{"name": "Dube", "drives": ["Van"], "tows": ["Flatbed"], "start": "Base"}],
     "rafts": [{"names": ["Red"], "start": "Base", "overnight": "Top", "latest": "08:50"},
       {"names": ["Blue"], "start": "Top", "overnight": "Base", "earliest": "09:10"}],
     "guests": [{"names": ["Ann"], "start": "Lodge", "overnight": "Top"}]}
    `)
  expect finished_searches(day, 20) == 20
}

test "a search that's going round in circles starts afresh" {
  // Only Gift can drive and get home, and she has just time to take the raft and the people apart.
  day = load(`
    {"starts": "03:00", "ends": "11:23", "stop_minutes": {"people": 15, "raft": 30},
     "landings": ["Top", "Middle", "Bottom"], "places": ["Base"],
     "roads": [{"from": "Base", "to": "Top", "minutes": 10}, {"from": "Top", "to": "Middle", "minutes": 21}],
     "vehicles": [{"name": "Jeep", "seats": 3, "raft_spaces": 1, "start": "Base"},
       {"name": "Van", "seats": 4, "raft_spaces": 1, "start": "Top"}],
     "staff": [{"name": "Boyd", "start": "Top", "overnight": "Bottom"},
       {"name": "Gift", "drives": ["Jeep", "Van"], "start": "Top", "overnight": "Middle"},
       {"name": "Dube", "drives": ["Van"], "start": "Base"}],
     "rafts": [{"names": ["Red"], "start": "Top", "overnight": "Bottom"},
       {"names": ["Blue"], "start": "Top", "overnight": "Middle"}],
     "guests": [{"names": ["Ann", "Bo"], "start": "Top", "overnight": "Bottom"}],
     "trips": [
       {"name": "Lower", "from": "Middle", "to": "Bottom", "launches": "06:59", "lands": "08:51",
        "people": ["Boyd", "Ann", "Bo"], "rafts": ["Red"], "rigging": 45, "briefing": 15},
       {"name": "Upper", "from": "Top", "to": "Middle", "launches": "07:00", "lands": "11:23",
        "people": ["Gift"], "rafts": ["Blue"], "rigging": 30, "briefing": 10}]}
    `)
  expect finished_searches(day, 1000) == 20
}
