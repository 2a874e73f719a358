// Who and what gets on and off a vehicle at each of its drives.
import ./day { MoverId }
import ./plan { Leg }

// Each list is in the order of the day's movers. It can hold the driver and the trailer.
pub data Loading {
  already_aboard: List<MoverId>,  // These stayed aboard from the vehicle's last drive.
  getting_on: List<MoverId>,
  getting_off: List<MoverId>,
  is_takeover: Bool,  // The driver's own last leg wasn't driving the vehicle's last drive.
}

// `legs[at]` has to be a drive. Something stays aboard from one of a vehicle's drives to its next
// if those are also its own two legs in a row.
pub fn of_drive(legs: [Leg], at: Int) -> Loading {
  :road(rig) = legs[at].way else panic("only a drive is loaded")
  (before, after) = (last_leg(legs, at, rig.vehicle), next_leg(legs, at, rig.vehicle))
  carried = legs[at].aboard.sorted().filter(id => id != rig.vehicle)
  drives_on = before is some(last)
    and last_leg(legs, at, rig.driver) == last
    and legs[last].way is :road(last_rig)
    and last_rig.driver == rig.driver

  Loading {
    already_aboard: carried.filter(id => before is not none and last_leg(legs, at, id) == before),
    getting_on: carried.filter(id => before is none or last_leg(legs, at, id) != before),
    getting_off: carried.filter(id => after is none or next_leg(legs, at, id) != after),
    is_takeover: not drives_on,
  }
}

// Returns the position of the mover's last leg before `legs[at]`.
fn last_leg(legs: [Leg], at: Int, mover: MoverId) -> Int? {
  legs[..at].find_last_where(leg => leg.aboard.has(mover))
}

// Returns the position of the mover's first leg after `legs[at]`.
fn next_leg(legs: [Leg], at: Int, mover: MoverId) -> Int? {
  at + 1 + try legs[at + 1..].find_where(leg => leg.aboard.has(mover))
}
