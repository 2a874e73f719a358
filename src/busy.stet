// How long a leg keeps someone or something busy, counting the jobs before and after it.
import ./day { Day, MoverId }
import ./plan { Leg }
import ./rules

// In minutes since midnight. Until a plan is checked, these may lie outside the day.
pub data Busy { from: Int, until: Int }

pub fn on_leg(day: Day, legs: [Leg], at: Int, id: MoverId) -> Busy {
  require 0 <= at < legs.size
  claim result.from == rules.busy_from(day, legs, at, id)
  claim result.until == rules.busy_until(day, legs, at, id)

  leg = legs[at]
  match leg.way {
    :river(trip) => {
      role = day.movers[id].role
      Busy { from: day.trips[trip].due_at(role), until: day.trips[trip].free_at(role) }
    }
    :road(_) => Busy { from: leg.departs, until: leg.arrives }
  }
}
