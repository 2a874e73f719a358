// How long a leg keeps someone or something busy, counting the jobs before and after it.
import ./day { Day, MoverId }
import ./loading { gets_off, gets_on }
import ./plan { Crew, Leg }
import ./rules

// In minutes since midnight. Until a plan is checked, these may lie outside the day.
pub data Busy { from: Int, until: Int }

pub fn on_leg(day: Day, legs: [Leg], at: Int, id: MoverId) -> Busy {
  require 0 <= at < legs.size, legs[at].aboard.has(id)
  require if legs[at].way is :road(crew) { legs[at].aboard.has(crew.vehicle) }
  claim result.from == rules.busy_from(day, legs, at, id)
  claim result.until == rules.busy_until(day, legs, at, id)

  leg = legs[at]
  match leg.way {
    :river(trip) => {
      role = day.movers[id].role
      Busy { from: day.trips[trip].due_at(role), until: day.trips[trip].free_at(role) }
    }
    :road(crew) if is_passenger(day, crew, id) => Busy {
      from: leg.departs
        - if gets_on(day, legs, at, crew, id) { day.stop_minutes.people } else { 0 },
      until: leg.arrives
        + if gets_off(day, legs, at, crew, id) { day.stop_minutes.people } else { 0 },
    }
    :road(crew) => Busy {
      from: leg.departs - loading_minutes(day, legs, at, crew),
      until: leg.arrives + unloading_minutes(day, legs, at, crew),
    }
  }
}

// All else that's on a drive is held for the whole of its loading and its unloading.
fn is_passenger(day: Day, crew: Crew, id: MoverId) -> Bool {
  day.movers[id].is_person() and id != crew.driver
}

fn loading_minutes(day: Day, legs: [Leg], at: Int, crew: Crew) -> Int {
  require 0 <= at < legs.size, legs[at].aboard.has(crew.vehicle)
  claim result == rules.stop_length(day, crew, rules.getting_on(day, legs, at, crew))

  moved = legs[at].aboard.filter(id => gets_on(day, legs, at, crew, id))
  prove moved == rules.getting_on(day, legs, at, crew)
  stop_length(day, crew, moved)
}

fn unloading_minutes(day: Day, legs: [Leg], at: Int, crew: Crew) -> Int {
  require 0 <= at < legs.size, legs[at].aboard.has(crew.vehicle)
  claim result == rules.stop_length(day, crew, rules.getting_off(day, legs, at, crew))

  moved = legs[at].aboard.filter(id => gets_off(day, legs, at, crew, id))
  prove moved == rules.getting_off(day, legs, at, crew)
  stop_length(day, crew, moved)
}

// Returns how long it takes for these movers to get on, or to get off.
fn stop_length(day: Day, crew: Crew, moved: [MoverId]) -> Int {
  claim result == rules.stop_length(day, crew, moved)

  each_takes = day.stop_minutes
  var minutes = each_takes.raft * moved.count(id => day.movers[id].role is :raft)
  if moved.any(id => is_passenger(day, crew, id)) { minutes += each_takes.people }
  if crew.trailer is some(trailer) and moved.has(trailer) { minutes += each_takes.trailer }
  minutes
}
