// How long a leg keeps someone or something busy, counting the jobs before and after it.
import ./day { Day, MoverId }
import ./loading { gets_off, gets_on }
import ./plan { Leg, Rig }
import ./rules

// In minutes since midnight. Until a plan is checked, these may lie outside the day.
pub data Busy { from: Int, until: Int }

pub fn on_leg(day: Day, legs: [Leg], at: Int, id: MoverId) -> Busy {
  require 0 <= at < legs.size, legs[at].aboard.has(id)
  require if legs[at].way is :road(rig) { legs[at].aboard.has(rig.vehicle) }
  claim result.from == rules.busy_from(day, legs, at, id)
  claim result.until == rules.busy_until(day, legs, at, id)

  leg = legs[at]
  match leg.way {
    :river(trip) => {
      role = day.movers[id].role
      Busy { from: day.trips[trip].due_at(role), until: day.trips[trip].free_at(role) }
    }
    :road(rig) if is_passenger(day, rig, id) => Busy {
      from: leg.departs - if gets_on(day, legs, at, rig, id) { day.stop_minutes.people } else { 0 },
      until: leg.arrives
        + if gets_off(day, legs, at, rig, id) { day.stop_minutes.people } else { 0 },
    }
    :road(rig) => Busy {
      from: leg.departs - loading_minutes(day, legs, at, rig),
      until: leg.arrives + unloading_minutes(day, legs, at, rig),
    }
  }
}

// All else that's on a drive is held for the whole of its loading and its unloading.
fn is_passenger(day: Day, rig: Rig, id: MoverId) -> Bool {
  day.movers[id].is_person() and id != rig.driver
}

fn loading_minutes(day: Day, legs: [Leg], at: Int, rig: Rig) -> Int {
  require 0 <= at < legs.size, legs[at].aboard.has(rig.vehicle)
  claim result == rules.stop_length(day, rig, rules.getting_on(day, legs, at, rig))

  moved = legs[at].aboard.filter(id => gets_on(day, legs, at, rig, id))
  prove moved == rules.getting_on(day, legs, at, rig)
  stop_length(day, rig, moved)
}

fn unloading_minutes(day: Day, legs: [Leg], at: Int, rig: Rig) -> Int {
  require 0 <= at < legs.size, legs[at].aboard.has(rig.vehicle)
  claim result == rules.stop_length(day, rig, rules.getting_off(day, legs, at, rig))

  moved = legs[at].aboard.filter(id => gets_off(day, legs, at, rig, id))
  prove moved == rules.getting_off(day, legs, at, rig)
  stop_length(day, rig, moved)
}

// Returns how long it takes for these movers to get on, or to get off.
fn stop_length(day: Day, rig: Rig, moved: [MoverId]) -> Int {
  claim result == rules.stop_length(day, rig, moved)

  each_takes = day.stop_minutes
  var minutes = each_takes.raft * moved.count(id => day.movers[id].role is :raft)
  if moved.any(id => is_passenger(day, rig, id)) { minutes += each_takes.people }
  if rig.trailer is some(trailer) and moved.has(trailer) { minutes += each_takes.trailer }
  minutes
}
