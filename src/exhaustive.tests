// Compares the planner with trying everything, on days that are small enough for that. The model is
// written from the rules, and calls none of the program's code.
import random
import ./clock
import ./plan { trail }
import ./planner
import ./samples { load, mover }

// Time passes in ticks of ten minutes. The one trip goes from Top to Bottom, and takes two.
const places: List<Text> = ["Top", "Bottom", "Base"]
const top = 0
const bottom = 1
const base = 2

// The movers, by number. Only the first truck can tow, and only the second may have a roof rack.
const trucks = [0, 1]
const staff = [2, 3]
const guest = 4
const raft = 5
const trailer = 6

data Tiny {
  ticks: [Int; 3],  // The length of the road opposite each place, in the triangle.
  seats: [Int; 2],
  has_rack: Bool,
  drives: [[Bool; 2]; 2],  // By member of staff, and then by truck.
  tows: [Bool; 2],
  afloat: List<Int>,
  homes: [Int; 7],
  launch: Int,
  end: Int,
}

fn tiny_day(seed: Int) -> Tiny {
  var rng = random.new(seed)
  var homes = [base; 7]
  homes[rng.below(7)] = rng.below(3)
  launch = rng.between(2, 4)
  Tiny {
    ticks: [rng.between(1, 2), rng.between(1, 2), rng.between(1, 2)],
    seats: [rng.between(2, 3), rng.between(2, 3)],
    has_rack: rng.chance(0.6),
    drives: [[true, rng.chance(0.6)], [rng.chance(0.6), true]],
    tows: [true, rng.chance(0.5)],
    afloat: if rng.chance(0.6) { [2, 3, guest, raft] } else { [rng.between(2, 3), guest, raft] },
    homes,
    launch,
    end: launch + 2 + rng.between(2, 5),
  }
}

fn Tiny.road(self, from: Int, to: Int) -> Int {
  if from == to { 0 } else { @ticks[3 - from - to] }
}

// Where each mover is or is heading, and when it gets there. `left_at` is when the guest set out.
data World { place: [Int; 7], free_at: [Int; 7], left_at: Int? = none }

fn World.is_at(self, id: Int, place: Int, now: Int) -> Bool {
  @place[id] == place and @free_at[id] <= now
}

fn World.moved(self, ids: [Int], to: Int, now: Int, arrives: Int) -> World {
  var next = copy self
  for id in ids { (next.place[id], next.free_at[id]) = (to, arrives) }
  if ids.has(guest) { next.left_at = @left_at else now }
  next
}

// Every load that a truck could leave with.
fn Tiny.loads(self, world: World, truck: Int, now: Int) -> List<List<Int>> {
  var loads: List<List<Int>> = [[truck]]
  for id in [2, 3, guest, raft, trailer] {
    if world.is_at(id, world.place[truck], now) { loads.append(loads.map(load => load + [id])) }
  }

  loads.filter(load => {
    is_towing = load.has(trailer)
    staff.any(id => load.has(id) and @drives[id - 2][truck] and (@tows[id - 2] or not is_towing))
      and load.count(id => 2 <= id <= guest) <= @seats[truck]
      and (truck == 0 or not is_towing)
      and (not load.has(raft) or is_towing or (truck == 1 and @has_rack))
  })
}

// Only there to keep the number of worlds down: can everyone still keep their next appointment?
fn Tiny.has_hope(self, world: World, now: Int) -> Bool {
  for id in 0..7 {
    (to, due) = if now < @launch and @afloat.has(id) { (top, @launch) } else { (@homes[id], @end) }
    if max(world.free_at[id], now) + @road(world.place[id], to) > due { return false }
  }

  true
}

// Returns the fewest minutes that the guest can be out, or none if there's no plan.
fn shortest_outing(day: Tiny) -> Int? {
  var worlds = Set.of([World { place: day.homes, free_at: [0; 7] }])
  for now in 0..day.end {
    if now == day.launch {
      ready = worlds.keys().filter(world => day.afloat.all(id => world.is_at(id, top, now)))
      worlds = Set.of(ready.map(world => world.moved(day.afloat, bottom, now, now + 2)))
    }

    for truck in trucks {
      for world in worlds.keys() {
        if world.free_at[truck] > now { continue }
        for load in day.loads(world, truck, now) {
          for to in 0..3 {
            ticks = day.road(world.place[truck], to)
            next = world.moved(load, to, now, now + ticks)
            if ticks > 0 and day.has_hope(next, now) { worlds.add(next) }
          }
        }
      }
    }

    // Forget when each mover but the guest became free, so that like worlds merge.
    worlds = Set.of(worlds.keys().map(world => {
      var merged = copy world
      for id in 0..7 {
        if id != guest { merged.free_at[id] = max(merged.free_at[id], now + 1) }
      }

      merged
    }))
  }

  worlds.keys()
    .filter(world => world.place == day.homes and world.free_at.all(time => time <= day.end))
    .map(world => 10 * (world.free_at[guest] - (world.left_at else panic("the guest had a trip"))))
    .min()
}

const names: List<Text> = ["Truck", "Van", "Dube", "Gift", "Ann", "Red", "Trailer"]

fn listed(ids: [Int]) -> Text { "[" + ids.map(id => "\"{names[id]}\"").join(", ") + "]" }

fn Tiny.entry(self, id: Int, fields: Str) -> Text {
  "\{{fields}, \"start\": \"{places[@homes[id]]}\"}"
}

fn Tiny.as_json(self) -> Text {
  roads = [(top, bottom), (top, base), (bottom, base)].map(
    ((
      from,
      to,
    )) => "\{\"from\": \"{places[from]}\", \"to\": \"{places[to]}\", \"minutes\": {10 * @road(from, to)}}"
  )
  vehicles = trucks.map(
    id => @entry(
      id,
      "\"name\": \"{names[id]}\", \"seats\": {@seats[id]}, "
        + if id == 0 { `"tows": ["Trailer"]` } else { "\"raft_spaces\": {Int(@has_rack)}" },
    )
  )
  members = staff.map(
    id => @entry(
      id,
      "\"name\": \"{names[id]}\", \"drives\": {listed(trucks.filter(truck => @drives[id - 2][truck]))}"
        + if @tows[id - 2] { `, "tows": ["Trailer"]` } else { "" },
    )
  )
  """
    \{"ends": "{clock.format(10 * @end)}", "landings": ["Top", "Bottom"], "places": ["Base"],
     "roads": [{roads.join(", ")}], "vehicles": [{vehicles.join(", ")}], "staff": [{members.join(", ")}],
     "trailers": [{@entry(trailer, `"name": "Trailer", "raft_spaces": 1`)}],
     "rafts": [{@entry(raft, `"names": ["Red"]`)}], "guests": [{@entry(guest, `"names": ["Ann"]`)}],
     "trips": [\{"name": "Trip", "from": "Top", "to": "Bottom", "rafts": ["Red"],
       "people": {listed(@afloat.filter(id => id != raft))},
       "launches": "{clock.format(10 * @launch)}", "lands": "{clock.format(10 * @launch + 20)}"}]}
    """
}

fn planned_outing(tiny: Tiny) -> Int? {
  day = load(tiny.as_json())
  plan = planner.plan_day(day, planner.rounds_for(day, planner.usual_effort)) catch _ {
    return none
  }

  legs = trail(plan.legs, mover(plan.day, "Ann"))
  legs[legs.size - 1].arrives - legs[0].departs
}

test "a tiny day gets a plan if it has one, and its guest loses no more time than need be" {
  set_time_limit(300s)
  var possible = 0
  for seed in 0..60 {
    day = tiny_day(seed)
    best = shortest_outing(day)
    expect (seed, planned_outing(day)) == (seed, best)
    possible += Int(best is not none)
  }

  // Both kinds of day were tried.
  expect 15 <= possible <= 50
}
