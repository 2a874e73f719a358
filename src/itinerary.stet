// One mover's day, written out for whoever has to follow it.
import unicode
import ./clock { Minute }
import ./day { Day, MoverId }
import ./plan { Leg, Plan, Rig, trail }

pub fn write(plan: Plan, id: MoverId) -> Text {
  (day, legs) = (plan.day, trail(plan.legs, id))
  mover = day.movers[id]
  var rows = List<List<Text>>()
  for at, leg in legs {
    if at > 0 and legs[at - 1].arrives < leg.departs {
      since = legs[at - 1].arrives
      action = if mover.is_person() { "Wait {duration(leg.departs - since)}" } else { "Stays here" }
      rows.push([period(since, leg.departs), day.place_name(leg.from), action])
    }

    rows.push([period(leg.departs, leg.arrives), route(day, leg), activity(day, leg, id)])
    if handover(plan, leg, id, legs.get(at + 1)) is some(note) { rows.push(["", "", note]) }
  }

  rows.push([
    if legs.is_empty() { "All day" } else { "Overnight" },
    day.place_name(mover.overnight),
  ])
  "{mover.name}\n{indented(unicode.format_table(rows, []))}"
}

fn activity(day: Day, leg: Leg, id: MoverId) -> Text {
  rig = match leg.way {
    :river(trip) => return "On the river: {day.trips[trip].name}"
    :road(rig) => rig
  }

  if id == rig.driver { return "Drive {rig_name(day, rig)}" }
  driver = day.movers[rig.driver].name
  vehicle = day.movers[rig.vehicle].name
  match day.movers[id].role {
    :guest | :staff(_) => "Ride in {vehicle}, driven by {driver}"
    :raft => "On {rig_name(day, rig)}, driven by {driver}"
    :vehicle(_) => "Driven by {driver}"
    :trailer(_) => "Behind {vehicle}, driven by {driver}"
  }
}

// Tells a driver who won't be on the vehicle's next drive who will need its keys.
fn handover(plan: Plan, leg: Leg, id: MoverId, next_leg: Leg?) -> Text? {
  :road(rig) = leg.way else return none
  if rig.driver != id { return none }
  next_drive =
    try plan.legs.first_where(each => each.departs >= leg.arrives and each.aboard.has(rig.vehicle))
  if next_leg == next_drive { return none }
  :road(next_rig) = next_drive.way else panic("a vehicle isn't on a trip")
  taker = if next_rig.driver == id { "you" } else { plan.day.movers[next_rig.driver].name }
  "Leave {plan.day.movers[rig.vehicle].name} here, for {taker} at {clock.format(next_drive.departs)}"
}

pub fn rig_name(day: Day, rig: Rig) -> Text {
  vehicle = day.movers[rig.vehicle].name
  if rig.trailer is some(trailer) { "{vehicle} + {day.movers[trailer].name}" } else { vehicle }
}

pub fn route(day: Day, leg: Leg) -> Text {
  "{day.place_name(leg.from)} -> {day.place_name(leg.to)}"
}

pub fn period(from: Minute, to: Minute) -> Text { "{clock.format(from)}-{clock.format(to)}" }

pub fn duration(minutes: Int) -> Text {
  if minutes < 60 { "{minutes} min" } else { "{minutes / 60} h {(minutes % 60).zero_pad(2)} min" }
}

fn indented(text: Str) -> Text { text.lines().map(line => "  {line}\n").join("") }
