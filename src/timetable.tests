import random { Rng }
import ./clock
import ./day { Day, Mover, StopMinutes, Trip, TripId, Vehicle }
import ./itinerary
import ./plan { Crew, Plan, trail }
import ./repair
import ./roads { PlaceId, Road, RoadMap }
import ./ruin
import ./samples { draft_of, drive, load, one_trip, one_trip_legs }
import ./schedule

test "guests are fetched just in time, and taken home at once" {
  problem = Problem(load(one_trip))
  by_hand = one_trip_legs(problem.day)
  draft = draft_of(by_hand)
  expect legs(problem, draft).map(leg => leg.departs) == [510, 520, 540, 540, 720, 790]

  // Each guest is out for 270 minutes. The five drives have 6, 8, 3, 8 and 6 aboard.
  expect cost(problem, draft, Survey(problem, draft))
    == 2 * 270 * 40 + 10 * 16 + 20 * 18 + 80 * 13 + 70 * 18 + 10 * 16
}

test "changing vehicles has a price" {
  van = `"vehicles": [{"name": "Van", "seats": 4, "tows": ["Trailer"], "start": "Base"}, `
  problem = Problem(load(one_trip, [(`"vehicles": [`, van)]))
  direct = draft_of(one_trip_legs(problem.day))
  var changing = copy direct
  changing.moves[0] = draft_of([
    drive(problem.day, "08:30 Base 08:40 Hotel", "Van Dube Trailer Red Blue Gift"),
  ]).moves[0]

  // Two staff, two rafts and the trailer change at the hotel.
  expect cost(problem, changing, Survey(problem, changing))
    == cost(problem, direct, Survey(problem, direct)) + 2 * 20 + 2 * 50 + 50
}

// The van has to drop the late trip's guests at 10:00 and meet the early trip's at 10:00 too.
const clash = `
  {
    "landings": ["Top", "Bottom"], "places": ["Base"],
    "roads": [{"from": "Base", "to": "Top", "minutes": 10}, {"from": "Top", "to": "Bottom", "minutes": 30}],
    "vehicles": [{"name": "Van", "seats": 9, "start": "Base"}],
    "rafts": [{"names": ["Red", "Blue"], "start": "Top", "overnight": "Bottom"}],
    "staff": [{"name": "Dube", "drives": ["Van"], "start": "Base"}],
    "guests": [{"names": [EARLY], "start": "Top", "overnight": "Base"},
      {"names": [LATE], "start": "Base", "overnight": "Bottom"}],
    "trips": [
      {"name": "Early", "from": "Top", "to": "Bottom", "launches": "08:00", "lands": "10:00", "people": [EARLY], "rafts": ["Red"]},
      {"name": "Late", "from": "Top", "to": "Bottom", "launches": "10:00", "lands": "12:00", "people": [LATE], "rafts": ["Blue"]}]
  }
  `

// Returns when the van leaves with the late trip's guests, and with the early trip's.
fn van_times(early: [Str], late: [Str]) -> (Int, Int) {
  day = load(clash, [
    ("EARLY", `"` + early.join(`", "`) + `"`),
    ("LATE", `"` + late.join(`", "`) + `"`),
  ])
  problem = Problem(day)
  var draft = Draft(problem)
  drives = draft_of([
    drive(day, "00:00 Base 00:10 Top", "Van Dube " + late.join(" ")),
    drive(day, "00:00 Top 00:30 Bottom", "Van Dube"),
    drive(day, "00:00 Bottom 00:40 Base", "Van Dube " + early.join(" ")),
  ])

  draft.moves.insert(1, drives.moves[0])
  draft.moves.extend(drives.moves[1..])
  times = departures(problem, draft, Survey(problem, draft))
  (times[1], times[4])
}

test "when one group has to wait, it's the smaller one" {
  expect van_times(["Ann"], ["Bo", "Cy"]) == (590, 630)
  expect van_times(["Ann", "Bo"], ["Cy"]) == (560, 600)
}

// A made-up day has some drives between two banks, each with a truck and a driver of its own. They
// are tied together by the parties that ride on them, and to the clock by those parties' trips.
const drive_count = 6
const source = PlaceId(0)
const west = PlaceId(1)
const east = PlaceId(2)
const mouth = PlaceId(3)

// Each of a trip's jobs takes `job_minutes`.
data Sketch { day: Day, job_minutes: Int, legs: List<Leg> = [] }

fn Sketch.add_mover(edit self, take role: Role, start: PlaceId, overnight: PlaceId) -> MoverId {
  @day.movers.push(Mover { name: "", role, start, overnight, earliest: 300, latest: 1200 })
  MoverId(@day.movers.size - 1)
}

fn Sketch.add_drive(edit self, from: PlaceId, to: PlaceId, departs: Int) {
  vehicle = @add_mover(:vehicle(Vehicle { seats: 99, raft_spaces: 0, tows: [] }), from, to)
  driver = @add_mover(:staff([vehicle]), from, to)
  way = plan.Way.road(Crew { vehicle, driver, trailer: none })
  @legs.push(Leg { from, to, departs, arrives: departs + 10, way, aboard: [vehicle, driver] })
}

fn Sketch.add_trip(edit self, from: PlaceId, to: PlaceId, launches: Int, aboard: [MoverId]) {
  (way, lands) = (plan.Way.river(TripId(@day.trips.size)), launches + 60)
  (rigging, briefing, derigging) = (@job_minutes, @job_minutes, @job_minutes)
  @day.trips.push(Trip {
    name: "",
    from,
    to,
    launches,
    lands,
    aboard,
    rigging,
    briefing,
    derigging,
  })

  @legs.push(Leg { from, to, departs: launches, arrives: lands, way, aboard })
}

// A party takes some of the drives. It may come to them from a trip, and may go on to one.
fn Sketch.add_party(edit self, edit rng: Rng) {
  var taken: List<Int> = [rng.below(drive_count)]
  for at in taken[0] + 1..drive_count {
    if @legs[taken[taken.size - 1]].to == @legs[at].from and rng.chance(0.5) { taken.push(at) }
  }

  (first, last) = (@legs[taken[0]], @legs[taken[taken.size - 1]])
  start = if rng.chance(0.5) { source } else { first.from }
  overnight = if rng.chance(0.5) { mouth } else { last.to }
  role: Role = if rng.chance(0.3) { :staff([]) } else { :guest }
  var people = List<MoverId>()
  for _ in 0..rng.between(1, 5) { people.push(@add_mover(role, start, overnight)) }
  for at in taken { @legs[at].aboard.extend(people) }

  // About a third of the parties have an earliest time of their own.
  for id in people { @day.movers[id].has_own_earliest = Int(people[0]) % 3 == 0 }
  margin = 2 * @job_minutes + @day.stop_minutes.people
  if start == source {
    @add_trip(source, first.from, first.departs - margin - rng.between(60, 150), people)
  }

  if overnight == mouth {
    @add_trip(last.to, mouth, last.arrives + margin + rng.between(0, 90), people)
  }
}

// Returns a day, and legs that keep its rules at some leisurely times.
fn made_up_day(seed: Int, is_timed: Bool) -> Sketch {
  roads = [Road { from: west, to: east, minutes: 10 }, Road { from: east, to: west, minutes: 10 }]
  map = RoadMap(["Source", "West", "East", "Mouth"], roads)
  day = Day { map, movers: [], trips: [], stop_minutes: StopMinutes { people: 2 * Int(is_timed) } }
  var sketch = Sketch { day, job_minutes: 7 * Int(is_timed) }, rng = random.new(seed)
  for at in 0..drive_count {
    (from, to) = if rng.chance(0.5) { (west, east) } else { (east, west) }
    sketch.add_drive(from, to, 600 + 15 * at)
  }

  for _ in 0..rng.between(0, 12) { sketch.add_party(edit rng) }
  sketch.legs.sort_by(leg => leg.departs)
  sketch
}

// The minutes that all the guests are out, then those of the staff, and then how late things leave.
fn burden(plan: Plan) -> (Int, Int, Int) {
  var guests = 0, staff = 0
  for id: MoverId, mover in plan.day.movers {
    times = schedule.steps(plan, id).map(step => step.busy)
    is_transfer = mover.role is :guest and mover.start != source and mover.overnight != mouth
    since: Int = if is_transfer and mover.has_own_earliest { mover.earliest } else { times[0].from }
    minutes = times[times.size - 1].until - since
    if mover.role is :guest { guests += minutes }
    if mover.role is :staff(_) { staff += minutes }
  }

  (guests, staff, plan.legs.sum(leg => leg.departs))
}

// Moves each drive whose bit is set in `chosen`.
fn shifted(timed: [Leg], chosen: Int, minutes: Int) -> List<Leg> {
  var moved = copy timed, bits = chosen
  for edit leg in moved {
    if leg.way is :river(_) { continue }
    if bits % 2 == 1 {
      (leg.departs, leg.arrives) = (leg.departs + minutes, leg.arrives + minutes)
    }

    bits /= 2
  }

  moved
}

// Every rule on times is a least gap between two of them. So if any timetable is better, one is
// that differs by just a minute, in one direction, on some set of drives.
test "no other times for the same drives would be kinder to the guests, or else to the staff" {
  sketch = made_up_day(each(0..300), is_timed: each(false, true))
  timed = legs(Problem(sketch.day), draft_of(sketch.legs))
  least = burden(Plan.checked(sketch.day, timed))
  for chosen in 1..(1 << drive_count) {
    for minutes in [-1, 1] {
      other = Plan.checked(sketch.day, shifted(timed, chosen, minutes)) catch :broken_trail(_)
          | :rushed(_) {
        continue
      }

      expect least < burden(other)
    }
  }
}

// There's a guest of each kind. Ann takes three trips, and is driven from the second to the third.
// Bo takes one, Cy is a transfer with an earliest time, and Di is one without.
const all_kinds = `
  {
    "starts": "05:00", "stop_minutes": {"people": 0}, "landings": ["Top", "Mid", "Lower", "Bottom"],
    "places": ["Base"],
    "roads": [{"from": "Base", "to": "Top", "minutes": 10}, {"from": "Base", "to": "Mid", "minutes": 20},
      {"from": "Base", "to": "Lower", "minutes": 25}, {"from": "Top", "to": "Lower", "minutes": 30},
      {"from": "Base", "to": "Bottom", "minutes": 35}],
    "vehicles": [{"name": "Van", "seats": 5, "raft_spaces": 1, "start": "Base"},
      {"name": "Jeep", "seats": 3, "start": "Base"}],
    "staff": [{"name": "Dube", "drives": ["Van"], "start": "Base"},
      {"name": "Gift", "drives": ["Jeep"], "start": "Base"}],
    "rafts": [{"names": ["Red"], "start": "Top", "overnight": "Bottom"}],
    "guests": [{"names": ["Ann", "Bo"], "start": "Base", "earliest": "06:00"},
      {"names": ["Cy"], "start": "Base", "overnight": "Top", "earliest": "11:10"},
      {"names": ["Di"], "start": "Lower", "overnight": "Mid"}],
    "trips": [
      {"name": "First", "from": "Top", "to": "Mid", "launches": "08:00", "lands": "09:00",
       "people": ["Ann"], "rafts": ["Red"], "briefing": 15},
      {"name": "Second", "from": "Mid", "to": "Lower", "launches": "10:00", "lands": "11:00",
       "people": ["Ann", "Bo"], "rafts": ["Red"]},
      {"name": "Third", "from": "Top", "to": "Bottom", "launches": "15:00", "lands": "17:00",
       "people": ["Ann"], "rafts": ["Red"], "briefing": 10}]
  }
  `

// The minutes of all the rows on a page, apart from its breaks.
fn minutes_shown(page: Str) -> Int {
  page.lines().filter(row => not row.contains("Break")).sum(row => {
    (from, some(until)) = row.trim().cut(' ').0.cut('-') else return 0
    (clock.parse(until) else panic("not a time")) - (clock.parse(from) else panic("not a time"))
  })
}

// What NOTES.md says that a plan costs, in tenths of a minute of driving.
fn price(plan: Plan) -> Int {
  var total = 0
  for leg in plan.legs {
    if leg.way is :road(_) {
      total += (leg.arrives - leg.departs) * (10 + leg.aboard.size)
    }
  }

  for id: MoverId, mover in plan.day.movers {
    if mover.role is :guest { total += 40 * minutes_shown(itinerary.write(plan, id)) }
    own = trail(plan.legs, id)
    for at in 1..own.size {
      (:road(first), :road(second)) = (own[at - 1].way, own[at].way) else continue
      if first.vehicle == second.vehicle { continue }
      total += if mover.role is :guest { 120 } else if mover.role is :staff(_) { 20 } else { 50 }
    }
  }

  total
}

test "every row on a guest's page counts against a plan, except for a break" {
  people = each(0, 4)
  problem = Problem(load(all_kinds, [(`"people": 0`, "\"people\": {people}")]))
  var finished = 0
  for seed in 0..100 {
    var draft = Draft(problem), rng = random.new(seed)
    var survey = Survey(problem, draft)
    for _ in 0..10 {
      ruin.ruin(problem, edit draft, edit survey, edit rng)
      if not survey.is_on_time() { break }
      repair.close_gaps(problem, edit draft, edit survey, edit rng)
      if not survey.gaps.is_empty() { continue }
      expect cost(problem, draft, survey) == price(Plan.checked(problem.day, legs(problem, draft)))
      finished += 1
    }
  }

  expect finished >= 300
}
