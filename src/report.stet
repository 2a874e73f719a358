// The whole plan, as the office reads it: a summary, the day's legs, and then every itinerary.
import ./day { Day, MoverId, Role }
import ./itinerary { duration, outfit_name, period, route }
import ./plan { Leg, Plan, trail }
import ./schedule

pub fn write(plan: Plan) -> Text {
  var sections: List<Text> = [summary(plan)]
  if not plan.legs.is_empty() {
    sections.push("== The day ==\n\n" + plan.legs.map(leg => describe(plan.day, leg)).join(""))
  }

  for heading in ["Staff", "Guests", "Vehicles", "Trailers", "Rafts"] {
    var pages = List<Text>()
    for id: MoverId, mover in plan.day.movers {
      if heading_of(mover.role) == heading { pages.push(itinerary.write(plan, id)) }
    }

    if not pages.is_empty() { sections.push("== {heading} ==\n\n" + pages.join("\n")) }
  }

  sections.join("\n")
}

table heading_of(role: Role) -> Str {
  :staff(_)   => "Staff"
  :guest      => "Guests"
  :vehicle(_) => "Vehicles"
  :trailer(_) => "Trailers"
  :raft       => "Rafts"
}

fn summary(plan: Plan) -> Text {
  drives = plan.legs.filter(leg => leg.way is :road(_))
  driving = duration(drives.sum(leg => leg.arrives - leg.departs))
  var delays = List<Delay>(), left_out = List<Text>()
  for id: MoverId, mover in plan.day.movers {
    if mover.role is not :guest { continue }
    delays.push(delay_of(plan, id))
    if trail(plan.legs, id).is_empty() { left_out.push(mover.name) }
  }

  "{plan.day.trips.size.with_noun("trip")}, {drives.size.with_noun("drive")}, {driving} of driving.\n"
    + tally("Waiting", delays.map(delay => delay.waiting))
    + tally("Detours", delays.map(delay => delay.detours))
    + if left_out.is_empty() { "" } else { "On no trip or drive: {left_out.join(", ")}.\n" }
}

fn tally(label: Str, minutes: [Int]) -> Text {
  affected = minutes.count(each => each > 0)
  if minutes.max() is some(worst) and worst > 0 {
    "{label}: {affected} of {minutes.size.with_noun("guest")}, at most {duration(worst)} each.\n"
  } else {
    "{label}: none for any guest.\n"
  }
}

// The minutes that a guest spends idle before a leg, apart from breaks, and on the road beyond
// the quickest routes.
pub data Delay { waiting: Int = 0, detours: Int = 0 }

pub fn delay_of(plan: Plan, id: MoverId) -> Delay {
  steps = schedule.steps(plan, id)
  var delay = Delay {}
  for step in steps {
    if step.pause is some(pause) and pause.kind is :waiting { delay.waiting += pause.minutes() }
  }

  legs = steps.map(step => step.leg)
  for drives in legs.split_where(leg => leg.way is :river(_)) {
    if drives.is_empty() { continue }
    quickest = plan.day.map.minutes(drives[0].from, drives[drives.size - 1].to)
      else panic("the drives themselves are a route")
    delay.detours += drives.sum(leg => leg.arrives - leg.departs) - quickest
  }

  delay
}

fn describe(day: Day, leg: Leg) -> Text {
  (title, driver) = match leg.way {
    :road(crew) =>
      ("{outfit_name(day, crew)}, driven by {day.movers[crew.driver].name}", some(crew.driver))
    :river(trip) => ("on the river, {day.trips[trip].name}", none)
  }

  aboard = leg.aboard.sorted()
  people = aboard.filter(id => day.movers[id].is_person() and driver != id)
  rafts = aboard.filter(id => day.movers[id].role is :raft)
  "{period(leg.departs, leg.arrives)}  {route(day, leg)}: {title}\n"
    + roll_call(day, "People", people)
    + roll_call(day, "Rafts", rafts)
}

fn roll_call(day: Day, label: Str, ids: [MoverId]) -> Text {
  if ids.is_empty() { return "" }
  "             {label}: {ids.map(id => day.movers[id].name).join(", ")}\n"
}
