// Who and what gets on and off a vehicle at each of its drives.
import ./day { MoverId }
import ./plan { Leg, Rig }
import ./rules { has_stayed, will_stay }

// Each list is in the order of the day's movers. It can hold the driver and the trailer.
pub data Loading {
  already_aboard: List<MoverId>,  // These stayed aboard from the vehicle's last drive.
  getting_on: List<MoverId>,
  getting_off: List<MoverId>,
  is_takeover: Bool,  // The driver's own last leg wasn't driving the vehicle's last drive.
}

// `legs[at]` is the drive, and `rig` is its rig.
pub fn of_drive(legs: [Leg], at: Int, rig: Rig) -> Loading {
  require 0 <= at < legs.size, legs[at].way == :road(rig), legs[at].aboard.has(rig.vehicle)

  claim every id: MoverId {
    result.already_aboard.has(id) == (id != rig.vehicle and has_stayed(legs, rig.vehicle, id, at))
  }

  claim every id: MoverId {
    result.getting_on.has(id)
      == (legs[at].aboard.has(id)
        and id != rig.vehicle
        and not has_stayed(legs, rig.vehicle, id, at))
  }

  claim every id: MoverId {
    result.getting_off.has(id)
      == (legs[at].aboard.has(id)
        and id != rig.vehicle
        and not will_stay(legs, rig.vehicle, id, at))
  }

  (before, after) = (last_leg(legs, at, rig.vehicle), next_leg(legs, at, rig.vehicle))
  carried = legs[at].aboard.sorted().filter(id => id != rig.vehicle)
  prove every id: MoverId {
    carried.has(id) == (legs[at].aboard.has(id) and id != rig.vehicle)
  }

  drives_on = before is some(last)
    and last_leg(legs, at, rig.driver) == last
    and legs[last].way is :road(last_rig)
    and last_rig.driver == rig.driver

  Loading {
    already_aboard: carried.filter(id => before is not none and last_leg(legs, at, id) == before),
    getting_on: carried.filter(id => before is none or last_leg(legs, at, id) != before),
    getting_off: carried.filter(id => after is none or next_leg(legs, at, id) != after),
    is_takeover: not drives_on,
  }
}

// Returns the position of the mover's last leg before `legs[at]`.
fn last_leg(legs: [Leg], at: Int, mover: MoverId) -> Int? {
  require 0 <= at < legs.size
  claim if result is some(last) { 0 <= last < at and legs[last].aboard.has(mover) }
  claim every other in (result else -1) + 1..at { not legs[other].aboard.has(mover) }

  legs[..at].find_last_where(leg => leg.aboard.has(mover))
}

// Returns the position of the mover's first leg after `legs[at]`.
fn next_leg(legs: [Leg], at: Int, mover: MoverId) -> Int? {
  require 0 <= at < legs.size
  claim if result is some(next) { at < next < legs.size and legs[next].aboard.has(mover) }
  claim every other in at + 1..(result else legs.size) { not legs[other].aboard.has(mover) }

  at + 1 + try legs[at + 1..].find_where(leg => leg.aboard.has(mover))
}
