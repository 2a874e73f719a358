// Compares the planner with trying everything, on days that are small enough for that. The model is
// written from the rules, and calls none of the program's code.
import random
import ./clock
import ./planner
import ./samples { load, mover }
import ./schedule

// Time passes in ticks of ten minutes. The one trip goes from Top to Bottom, and takes two.
const places: List<Text> = ["Top", "Bottom", "Base"]
const top = 0
const bottom = 1
const base = 2

// The movers, by number. Only the first truck can tow, and only the second may have a roof rack.
const trucks = [0, 1]
const staff = [2, 3]
const guest = 4
const raft = 5
const trailer = 6

data Tiny {
  ticks: [Int; 3],  // The length of the road opposite each place, in the triangle.
  seats: [Int; 2],
  has_rack: Bool,
  drives: [[Bool; 2]; 2],  // By member of staff, and then by truck.
  tows: [Bool; 2],
  afloat: List<Int>,
  homes: [Int; 7],
  launch: Int,
  end: Int,
  takes: Takes = Takes {},
}

// The ticks that each job takes.
data Takes {
  people: Int = 0,
  raft: Int = 0,
  trailer: Int = 0,
  rigging: Int = 0,
  briefing: Int = 0,
  derigging: Int = 0,
}

fn tiny_day(seed: Int) -> Tiny {
  var rng = random.new(seed)
  var homes = [base; 7]
  homes[rng.below(7)] = rng.below(3)
  launch = rng.between(2, 4)
  Tiny {
    ticks: [rng.between(1, 2), rng.between(1, 2), rng.between(1, 2)],
    seats: [rng.between(2, 3), rng.between(2, 3)],
    has_rack: rng.chance(0.6),
    drives: [[true, rng.chance(0.6)], [rng.chance(0.6), true]],
    tows: [true, rng.chance(0.5)],
    afloat: if rng.chance(0.6) { [2, 3, guest, raft] } else { [rng.between(2, 3), guest, raft] },
    homes,
    launch,
    end: launch + 2 + rng.between(2, 5),
  }
}

// Gives some of the jobs a tick each, and the day about as much more time as they need.
fn timed_tiny_day(seed: Int) -> Tiny {
  var rng = random.stream(seed, 1)
  ticks = List.filled_by(6, _ => Int(rng.chance(0.4)))
  takes = Takes {
    people: ticks[0],
    raft: ticks[1],
    trailer: ticks[2],
    rigging: ticks[3],
    briefing: ticks[4],
    derigging: ticks[5],
  }

  (day, stops) = (tiny_day(seed), 2 * (takes.people + takes.raft) + takes.trailer)
  delay = stops + takes.rigging + takes.briefing
  Tiny { ..day, takes, launch: day.launch + delay, end: day.end + delay + takes.derigging + stops }
}

fn Tiny.due(self, id: Int) -> Int {
  @launch - @takes.briefing - if id == guest { 0 } else { @takes.rigging }
}

fn Tiny.road(self, from: Int, to: Int) -> Int {
  if from == to { 0 } else { @ticks[3 - from - to] }
}

// Where each mover is or is heading, and when it's free there. `kept_on` is the truck that it has
// stayed aboard, and `left_at` is when the guest was first needed.
data World { place: [Int; 7], free_at: [Int; 7], kept_on: [Int?; 7], left_at: Int? = none }

// Returns false if the mover isn't at `from` in time.
fn World.move(edit self, id: Int, from: Int, to: Int, needed_at: Int, free_at: Int) -> Bool {
  if @place[id] != from or @free_at[id] > needed_at { return false }
  (@place[id], @free_at[id]) = (to, free_at)
  if id == guest { @left_at = @left_at else needed_at }
  true
}

fn Tiny.launched(self, world: World) -> World? {
  var next = copy world
  for id in @afloat {
    free_at = @launch + 2 + if id == guest { 0 } else { @takes.derigging }
    if world.kept_on[id] is not none or not next.move(id, top, bottom, @due(id), free_at) {
      return none
    }
  }

  next
}

// `load` is all that moves, and `staying` is those of it who don't get off at the end.
data Run { truck: Int, driver: Int, load: List<Int>, staying: List<Int> }

fn subsets(ids: [Int]) -> List<List<Int>> {
  var found: List<List<Int>> = [[]]
  for id in ids { found.append(found.map(subset => subset + [id])) }
  found
}

// Every way that a truck could leave.
fn Tiny.runs(self, world: World, truck: Int, now: Int) -> List<Run> {
  others = [2, 3, guest, raft, trailer]
  kept = others.filter(id => world.kept_on[id] == truck)
  free = others.filter(
    id => world.place[id] == world.place[truck]
      and world.free_at[id] <= now
      and world.kept_on[id] is none
  )
  var found = List<Run>()
  for boarding in subsets(free) {
    load = [truck] + kept + boarding
    is_towing = load.has(trailer)
    fits = load.count(id => 2 <= id <= guest) <= @seats[truck]
      and (truck == 0 or not is_towing)
      and (not load.has(raft) or is_towing or (truck == 1 and @has_rack))
    if not fits { continue }
    for driver in staff {
      if not (load.has(driver)
          and @drives[driver - 2][truck]
          and (@tows[driver - 2] or not is_towing)) {
        continue
      }

      for staying in subsets(load.filter(id => @gains_by_staying(id))) {
        if staying.has(raft) and is_towing and not staying.has(trailer) { continue }
        found.push(Run { truck, driver, load, staying })
      }
    }
  }

  found
}

fn Tiny.gains_by_staying(self, id: Int) -> Bool {
  if id == trailer { return @takes.trailer + @takes.raft > 0 }
  if id == raft { @takes.raft > 0 } else { id >= 2 and @takes.people > 0 }
}

// The ticks that one mover gives to a stop at which `moved` get on, or off.
fn Tiny.share(self, run: Run, id: Int, moved: [Int]) -> Int {
  passengers = moved.filter(each => 2 <= each <= guest and each != run.driver)
  if 2 <= id <= guest and id != run.driver { return @takes.people * Int(moved.has(id)) }
  @takes.people * Int(not passengers.is_empty())
    + @takes.raft * Int(moved.has(raft))
    + @takes.trailer * Int(moved.has(trailer))
}

fn Tiny.driven(self, world: World, run: Run, to: Int, now: Int) -> World? {
  from = world.place[run.truck]
  if to == from { return none }
  on = run.load.filter(id => world.kept_on[id] is none)
  off = run.load.filter(id => not run.staying.has(id))
  var next = copy world
  for id in run.load {
    free_at = now + @road(from, to) + @share(run, id, off)
    if not next.move(id, from, to, now - @share(run, id, on), free_at) { return none }
    next.kept_on[id] = if run.staying.has(id) { some(run.truck) } else { none }
  }

  next
}

// Only there to keep the number of worlds down: can everyone still keep their next appointment?
fn Tiny.has_hope(self, world: World, now: Int) -> Bool {
  for id in 0..7 {
    (to, due) = if now < @launch and @afloat.has(id) { (top, @due(id)) } else { (@homes[id], @end) }
    leaves = if world.place[id] == to { world.free_at[id] } else { max(world.free_at[id], now) }
    if leaves + @road(world.place[id], to) > due { return false }
  }

  true
}

// Leaves out each world that's no better for anyone than another with everything in the same place.
fn unbeaten(worlds: [World]) -> Set<World> {
  var kept = Set<World>()
  for _, alike in worlds.group_by(world => (world.place, world.kept_on)) {
    var best = List<World>()
    for world in alike {
      if best.any(other => other.is_as_good_as(world)) { continue }
      best.retain(other => not world.is_as_good_as(other))
      best.push(world)
    }

    kept.extend(best)
  }

  kept
}

fn World.is_as_good_as(self, other: World) -> Bool {
  for id in 0..7 {
    if @free_at[id] > other.free_at[id] { return false }
  }

  @left_at is none or (@left_at is some(mine) and other.left_at is some(theirs) and mine >= theirs)
}

// Returns the fewest minutes that the guest can be out, or none if there's no plan.
fn shortest_outing(day: Tiny) -> Int? {
  takes = day.takes
  longest_notice = max(takes.people + takes.raft + takes.trailer, takes.rigging + takes.briefing)
  var worlds = Set.of([World { place: day.homes, free_at: [0; 7], kept_on: [none; 7] }])
  for now in 0..day.end {
    if now == day.launch {
      worlds = Set.of(worlds.keys().filter_map(world => day.launched(world)))
    }

    for truck in trucks {
      for world in worlds.keys() {
        if world.free_at[truck] > now { continue }
        for run in day.runs(world, truck, now) {
          for to in 0..3 {
            if day.driven(world, run, to, now) is some(next) and day.has_hope(next, now) {
              worlds.add(next)
            }
          }
        }
      }
    }

    // Forget how long ago each mover but the guest became free, so that like worlds merge.
    worlds = unbeaten(worlds.keys().map(world => {
      var merged = copy world
      for id in 0..7 {
        if id != guest {
          merged.free_at[id] = max(merged.free_at[id], now + 1 - longest_notice)
        }
      }

      merged
    }))
  }

  worlds.keys()
    .filter(world => world.place == day.homes and world.free_at.all(time => time <= day.end))
    .filter(world => world.kept_on.all(truck => truck is none))
    .map(world => 10 * (world.free_at[guest] - (world.left_at else panic("the guest had a trip"))))
    .min()
}

const names: List<Text> = ["Truck", "Van", "Dube", "Gift", "Ann", "Red", "Trailer"]

fn listed(ids: [Int]) -> Text { "[" + ids.map(id => "\"{names[id]}\"").join(", ") + "]" }

fn Tiny.entry(self, id: Int, fields: Str) -> Text {
  "\{{fields}, \"start\": \"{places[@homes[id]]}\"}"
}

fn Tiny.as_json(self) -> Text {
  roads = [(top, bottom), (top, base), (bottom, base)].map(
    ((
      from,
      to,
    )) => "\{\"from\": \"{places[from]}\", \"to\": \"{places[to]}\", \"minutes\": {10 * @road(from, to)}}"
  )
  vehicles = trucks.map(
    id => @entry(
      id,
      "\"name\": \"{names[id]}\", \"seats\": {@seats[id]}, "
        + if id == 0 { `"tows": ["Trailer"]` } else { "\"raft_spaces\": {Int(@has_rack)}" },
    )
  )
  members = staff.map(
    id => @entry(
      id,
      "\"name\": \"{names[id]}\", \"drives\": {listed(trucks.filter(truck => @drives[id - 2][truck]))}"
        + if @tows[id - 2] { `, "tows": ["Trailer"]` } else { "" },
    )
  )
  """
    \{"ends": "{clock.format(10 * @end)}", "landings": ["Top", "Bottom"], "places": ["Base"],
     "stop_minutes": \{"people": {10 * @takes.people}, "raft": {10 * @takes.raft},
       "trailer": {10 * @takes.trailer}},
     "roads": [{roads.join(", ")}], "vehicles": [{vehicles.join(", ")}], "staff": [{members.join(", ")}],
     "trailers": [{@entry(trailer, `"name": "Trailer", "raft_spaces": 1`)}],
     "rafts": [{@entry(raft, `"names": ["Red"]`)}], "guests": [{@entry(guest, `"names": ["Ann"]`)}],
     "trips": [\{"name": "Trip", "from": "Top", "to": "Bottom", "rafts": ["Red"],
       "people": {listed(@afloat.filter(id => id != raft))},
       "rigging": {10 * @takes.rigging}, "briefing": {10 * @takes.briefing},
       "derigging": {10 * @takes.derigging},
       "launches": "{clock.format(10 * @launch)}", "lands": "{clock.format(10 * @launch + 20)}"}]}
    """
}

fn planned_outing(tiny: Tiny) -> Int? {
  day = load(tiny.as_json())
  plan = planner.plan_day(day, planner.rounds_for(day, planner.usual_effort)) catch _ {
    return none
  }

  times = schedule.steps(plan, mover(plan.day, "Ann")).map(step => step.busy)
  times[times.size - 1].until - times[0].from
}

test "a tiny day gets a plan if it has one, and its guest loses no more time than need be" {
  set_time_limit(300s)
  var possible = 0
  for seed in 0..60 {
    day = tiny_day(seed)
    best = shortest_outing(day)
    expect (seed, planned_outing(day)) == (seed, best)
    possible += Int(best is not none)
  }

  // Both kinds of day were tried.
  expect 15 <= possible <= 50
}

test "so does a tiny day whose stops and jobs take time, with a few exceptions" {
  set_time_limit(600s)
  var possible = 0, differences = List<(Int, Int?, Int?)>()
  for seed in 0..36 {
    day = timed_tiny_day(seed)
    (planned, best) = (planned_outing(day), shortest_outing(day))
    if planned != best { differences.push((seed, planned, best)) }
    possible += Int(best is not none)
  }

  // On the first three, the guest waits ten minutes to save more drives. The model ignores driving,
  // but a plan is judged by it too. The last is a real miss, which a far higher effort finds: its
  // plan drives the guest there and back for nothing, so that she's already aboard at a later stop.
  expect differences == [
    (11, some(90), some(80)),
    (13, some(70), some(60)),
    (31, some(50), some(40)),
    (32, none, some(80)),
  ]
  expect 10 <= possible <= 26
}
