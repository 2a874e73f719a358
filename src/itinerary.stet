// One mover's day, written out for whoever has to follow it.
import unicode
import ./busy { Busy }
import ./clock { Minute }
import ./day { Day, MoverId }
import ./loading
import ./plan { Crew, Leg, Plan, trail }

pub fn write(plan: Plan, id: MoverId) -> Text {
  (day, legs) = (plan.day, trail(plan.legs, id))
  mover = day.movers[id]
  times = times_shown(plan, id)
  var rows = List<List<Text>>()
  for at, leg in legs {
    (since, until) = (idle_since(day, id, times, at), times[at].from)
    if since < until {
      action = match mover.role {
        :guest if is_between_trips(legs, at) => "Break {duration(until - since)}"
        :guest | :staff(_) => "Wait {duration(until - since)}"
        :raft | :vehicle(_) | :trailer(_) => "Stays here"
      }

      rows.push([period(since, until), day.place_name(leg.from), action])
    }

    rows.extend(jobs_before(day, leg, id, times[at].from))
    rows.push([period(leg.departs, leg.arrives), route(day, leg), activity(day, leg, id)])
    for note in loading_notes(plan, leg, id) { rows.push(["", "", note]) }
    if handover(plan, leg, id, legs.get(at + 1)) is some(note) { rows.push(["", "", note]) }
    rows.extend(jobs_after(day, leg, id, times[at].until))
  }

  rows.push([
    if legs.is_empty() { "All day" } else { "Overnight" },
    day.place_name(mover.overnight),
  ])
  "{mover.name}\n{indented(unicode.format_table(rows, []))}"
}

// Returns the time that each leg of a mover's trail takes up on its page. A thing's page only shows
// when it moves.
pub fn times_shown(plan: Plan, id: MoverId) -> List<Busy> {
  var times = List<Busy>()
  for at, leg in plan.legs {
    if not leg.aboard.has(id) { continue }
    times.push(
      if plan.day.movers[id].is_person() {
        busy.on_leg(plan.day, plan.legs, at, id)
      } else {
        Busy { from: leg.departs, until: leg.arrives }
      }
    )
  }

  times
}

// Returns when the pause before a mover's leg begins. It lasts until `times[at].from`, and may be
// empty.
pub fn idle_since(day: Day, id: MoverId, times: [Busy], at: Int) -> Int {
  if at > 0 { times[at - 1].until } else { day.waits_from(id) else times[0].from }
}

// Says whether the stop just before `legs[at]` comes after one mover's first trip and before their
// last. For a guest, that's a break and not a wait.
pub fn is_between_trips(legs: [Leg], at: Int) -> Bool {
  legs[..at].any(leg => leg.way is :river(_)) and legs[at..].any(leg => leg.way is :river(_))
}

// The rows from when someone is needed for a leg until it leaves.
fn jobs_before(day: Day, leg: Leg, id: MoverId, needed_at: Minute) -> List<List<Text>> {
  place = day.place_name(leg.from)
  match leg.way {
    :river(trip_id) => {
      trip = day.trips[trip_id]
      briefed_at = trip.launches - trip.briefing
      job(needed_at, briefed_at, place, "Rigging: {trip.name}")
        + job(max(needed_at, briefed_at), leg.departs, place, "Briefing: {trip.name}")
    }
    :road(crew) =>
      job(needed_at, leg.departs, place, if id == crew.driver { "Loading" } else { "Getting on" })
  }
}

// The rows from when a leg arrives until someone is free.
fn jobs_after(day: Day, leg: Leg, id: MoverId, free_at: Minute) -> List<List<Text>> {
  label = match leg.way {
    :river(trip) => "Derigging: {day.trips[trip].name}"
    :road(crew) => if id == crew.driver { "Unloading" } else { "Getting off" }
  }

  job(leg.arrives, free_at, day.place_name(leg.to), label)
}

// Returns a list of one row, or an empty list if the job takes no time.
fn job(from: Minute, until: Minute, place: Str, label: Str) -> List<List<Text>> {
  if from < until { [[period(from, until), "{place}", "{label}"]] } else { [] }
}

fn activity(day: Day, leg: Leg, id: MoverId) -> Text {
  crew = match leg.way {
    :river(trip) => return "On the river: {day.trips[trip].name}"
    :road(crew) => crew
  }

  if id == crew.driver { return "Drive {outfit_name(day, crew)}" }
  driver = day.movers[crew.driver].name
  vehicle = day.movers[crew.vehicle].name
  match day.movers[id].role {
    :guest | :staff(_) => "Ride in {vehicle}, driven by {driver}"
    :raft => "On {outfit_name(day, crew)}, driven by {driver}"
    :vehicle(_) => "Driven by {driver}"
    :trailer(_) => "Behind {vehicle}, driven by {driver}"
  }
}

// Tells a driver who and what is aboard when they take over, and gets on and off at each end.
fn loading_notes(plan: Plan, leg: Leg, id: MoverId) -> List<Text> {
  :road(crew) = leg.way else return []
  if crew.driver != id { return [] }
  day = plan.day
  at = plan.legs.find(leg) else panic("an itinerary's legs are the plan's")
  load = loading.of_drive(day, plan.legs, at, crew)
  aboard = names_of(day, load.already_aboard, id)
  (on, off) = (names_of(day, load.getting_on, id), names_of(day, load.getting_off, id))

  var notes = List<Text>()
  if load.is_takeover {
    notes.extend(labeled("Already aboard:", aboard.people + aboard.rafts))
  }

  at_start =
    labeled("hitch", on.trailers) + labeled("load", on.rafts) + labeled("pick up", on.people)
  at_end = labeled("drop off", off.people)
    + labeled("unload", off.rafts)
    + labeled("unhitch", off.trailers)
  notes.extend(labeled("At {day.place_name(leg.from)}:", at_start, separator: "; "))
  notes.extend(labeled("At {day.place_name(leg.to)}:", at_end, separator: "; "))
  notes
}

data Names { people: List<Text> = [], rafts: List<Text> = [], trailers: List<Text> = [] }

// Leaves out the driver, whose page this is for.
fn names_of(day: Day, ids: [MoverId], driver: MoverId) -> Names {
  var names = Names {}
  for id in ids {
    mover = day.movers[id]
    match mover.role {
      :guest | :staff(_) => if id != driver { names.people.push(mover.name) }
      :raft => names.rafts.push(mover.name)
      :trailer(_) => names.trailers.push(mover.name)
      :vehicle(_) => panic("no vehicle carries another")
    }
  }

  names
}

// Returns a list of one phrase, or an empty list if there's nothing to list.
fn labeled(label: Str, items: [Text], separator: Str = ", ") -> List<Text> {
  if items.is_empty() { [] } else { ["{label} {items.join(separator)}"] }
}

// Tells a driver who won't be on the vehicle's next drive who will need its keys.
fn handover(plan: Plan, leg: Leg, id: MoverId, next_leg: Leg?) -> Text? {
  :road(crew) = leg.way else return none
  if crew.driver != id { return none }
  next_drive =
    try plan.legs.first_where(each => each.departs >= leg.arrives and each.aboard.has(crew.vehicle))
  if next_leg == next_drive { return none }
  :road(next_crew) = next_drive.way else panic("a vehicle isn't on a trip")
  taker = if next_crew.driver == id { "you" } else { plan.day.movers[next_crew.driver].name }
  "Leave {plan.day.movers[crew.vehicle].name} here, for {taker} at {clock.format(next_drive.departs)}"
}

pub fn outfit_name(day: Day, crew: Crew) -> Text {
  vehicle = day.movers[crew.vehicle].name
  if crew.trailer is some(trailer) { "{vehicle} + {day.movers[trailer].name}" } else { vehicle }
}

pub fn route(day: Day, leg: Leg) -> Text {
  "{day.place_name(leg.from)} -> {day.place_name(leg.to)}"
}

pub fn period(from: Minute, to: Minute) -> Text { "{clock.format(from)}-{clock.format(to)}" }

pub fn duration(minutes: Int) -> Text {
  if minutes < 60 { "{minutes} min" } else { "{minutes / 60} h {(minutes % 60).zero_pad(2)} min" }
}

fn indented(text: Str) -> Text { text.lines().map(line => "  {line}\n").join("") }
