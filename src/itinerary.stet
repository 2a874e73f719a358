// One mover's day, written out for whoever has to follow it.
import unicode
import ./clock { Minute }
import ./day { Day, MoverId }
import ./loading
import ./plan { Crew, Leg, Plan }
import ./schedule { Pause }

pub fn write(plan: Plan, id: MoverId) -> Text {
  (day, steps) = (plan.day, schedule.steps(plan, id))
  mover = day.movers[id]
  var rows = List<List<Text>>()
  for step in steps {
    leg = step.leg
    if step.pause is some(pause) {
      rows.push([period(pause.from, pause.until), day.place_name(leg.from), pause_label(pause)])
    }

    rows.extend(jobs_before(day, leg, id, step.busy.from))
    rows.push([period(leg.departs, leg.arrives), route(day, leg), activity(day, leg, id)])
    if leg.way is :road(crew) and crew.driver == id {
      for note in loading_notes(plan, step.position, crew) { rows.push(["", "", note]) }
      if leave_note(plan, step.position, crew) is some(note) { rows.push(["", "", note]) }
    }

    rows.extend(jobs_after(day, leg, id, step.busy.until))
  }

  rows.push([
    if steps.is_empty() { "All day" } else { "Overnight" },
    day.place_name(mover.overnight),
  ])
  "{mover.name}\n{indented(unicode.format_table(rows, []))}"
}

fn pause_label(pause: Pause) -> Text {
  match pause.kind {
    :waiting => "Wait {duration(pause.minutes())}"
    :on_break => "Break {duration(pause.minutes())}"
    :parked => "Stays here"
  }
}

// The rows from when someone is needed for a leg until it leaves.
fn jobs_before(day: Day, leg: Leg, id: MoverId, needed_at: Minute) -> List<List<Text>> {
  place = day.place_name(leg.from)
  match leg.way {
    :river(trip_id) => {
      trip = day.trips[trip_id]
      briefed_at = trip.launches - trip.briefing
      job(needed_at, briefed_at, place, "Rigging: {trip.name}")
        + job(max(needed_at, briefed_at), leg.departs, place, "Briefing: {trip.name}")
    }
    :road(crew) =>
      job(needed_at, leg.departs, place, if id == crew.driver { "Loading" } else { "Getting on" })
  }
}

// The rows from when a leg arrives until someone is free.
fn jobs_after(day: Day, leg: Leg, id: MoverId, free_at: Minute) -> List<List<Text>> {
  label = match leg.way {
    :river(trip) => "Derigging: {day.trips[trip].name}"
    :road(crew) => if id == crew.driver { "Unloading" } else { "Getting off" }
  }

  job(leg.arrives, free_at, day.place_name(leg.to), label)
}

// Returns a list of one row, or an empty list if the job takes no time.
fn job(from: Minute, until: Minute, place: Str, label: Str) -> List<List<Text>> {
  if from < until { [[period(from, until), "{place}", "{label}"]] } else { [] }
}

fn activity(day: Day, leg: Leg, id: MoverId) -> Text {
  crew = match leg.way {
    :river(trip) => return "On the river: {day.trips[trip].name}"
    :road(crew) => crew
  }

  if id == crew.driver { return "Drive {outfit_name(day, crew)}" }
  driver = day.movers[crew.driver].name
  vehicle = day.movers[crew.vehicle].name
  match day.movers[id].role {
    :guest | :staff(_) => "Ride in {vehicle}, driven by {driver}"
    :raft => "On {outfit_name(day, crew)}, driven by {driver}"
    :vehicle(_) => "Driven by {driver}"
    :trailer(_) => "Behind {vehicle}, driven by {driver}"
  }
}

// Tells a driver who and what is aboard when they take over, and gets on and off at each end.
fn loading_notes(plan: Plan, position: Int, crew: Crew) -> List<Text> {
  (day, leg) = (plan.day, plan.legs[position])
  load = loading.of_drive(day, plan.legs, position, crew)
  aboard = names_of(day, load.already_aboard, crew.driver)
  on = names_of(day, load.getting_on, crew.driver)
  off = names_of(day, load.getting_off, crew.driver)

  var notes = List<Text>()
  if load.is_takeover {
    notes.extend(labeled("Already aboard:", aboard.people + aboard.rafts))
  }

  at_start =
    labeled("hitch", on.trailers) + labeled("load", on.rafts) + labeled("pick up", on.people)
  at_end = labeled("drop off", off.people)
    + labeled("unload", off.rafts)
    + labeled("unhitch", off.trailers)
  notes.extend(labeled("At {day.place_name(leg.from)}:", at_start, separator: "; "))
  notes.extend(labeled("At {day.place_name(leg.to)}:", at_end, separator: "; "))
  notes
}

data Names { people: List<Text> = [], rafts: List<Text> = [], trailers: List<Text> = [] }

// Leaves out the driver, whose page this is for.
fn names_of(day: Day, ids: [MoverId], driver: MoverId) -> Names {
  var names = Names {}
  for id in ids {
    mover = day.movers[id]
    match mover.role {
      :guest | :staff(_) => if id != driver { names.people.push(mover.name) }
      :raft => names.rafts.push(mover.name)
      :trailer(_) => names.trailers.push(mover.name)
      :vehicle(_) => panic("no vehicle carries another")
    }
  }

  names
}

// Returns a list of one phrase, or an empty list if there's nothing to list.
fn labeled(label: Str, items: [Text], separator: Str = ", ") -> List<Text> {
  if items.is_empty() { [] } else { ["{label} {items.join(separator)}"] }
}

// Tells a driver who parts from a vehicle who will need its keys, and when. That may be the same
// driver, back from somewhere else.
fn leave_note(plan: Plan, position: Int, crew: Crew) -> Text? {
  next_drive = plan.legs[try loading.left_for(plan.legs, position, crew)]
  :road(next_crew) = next_drive.way else panic("a vehicle isn't on a trip")
  day = plan.day
  taker = if next_crew.driver == crew.driver { "you" } else { day.movers[next_crew.driver].name }
  "Leave {day.movers[crew.vehicle].name} here, for {taker} at {clock.format(next_drive.departs)}"
}

pub fn outfit_name(day: Day, crew: Crew) -> Text {
  vehicle = day.movers[crew.vehicle].name
  if crew.trailer is some(trailer) { "{vehicle} + {day.movers[trailer].name}" } else { vehicle }
}

pub fn route(day: Day, leg: Leg) -> Text {
  "{day.place_name(leg.from)} -> {day.place_name(leg.to)}"
}

pub fn period(from: Minute, to: Minute) -> Text { "{clock.format(from)}-{clock.format(to)}" }

pub fn duration(minutes: Int) -> Text {
  if minutes < 60 { "{minutes} min" } else { "{minutes / 60} h {(minutes % 60).zero_pad(2)} min" }
}

fn indented(text: Str) -> Text { text.lines().map(line => "  {line}\n").join("") }
