// Who and what gets on and off a vehicle at each of its drives.
import ./day { Day, MoverId }
import ./plan { Crew, Leg }
import ./rules { has_stayed, will_stay }

// Each list is in the order of the day's movers. It can hold the driver and the trailer.
pub data Loading {
  already_aboard: List<MoverId>,  // These stayed aboard from the vehicle's last drive.
  getting_on: List<MoverId>,
  getting_off: List<MoverId>,
  is_takeover: Bool,  // The driver's own last leg wasn't driving the vehicle's last drive.
}

// `legs[at]` is the drive, and `crew` is its crew.
pub fn of_drive(day: Day, legs: [Leg], at: Int, crew: Crew) -> Loading {
  require 0 <= at < legs.size, legs[at].way == :road(crew), legs[at].aboard.has(crew.vehicle)

  claim every id: MoverId {
    result.already_aboard.has(id)
      == (id != crew.vehicle and has_stayed(day, legs, crew.vehicle, id, at))
  }

  claim every id: MoverId {
    result.getting_on.has(id)
      == (legs[at].aboard.has(id)
        and id != crew.vehicle
        and not has_stayed(day, legs, crew.vehicle, id, at))
  }

  claim every id: MoverId {
    result.getting_off.has(id)
      == (legs[at].aboard.has(id)
        and id != crew.vehicle
        and not will_stay(day, legs, crew.vehicle, id, at))
  }

  carried = legs[at].aboard.sorted().filter(id => id != crew.vehicle)
  prove every id: MoverId {
    carried.has(id) == (legs[at].aboard.has(id) and id != crew.vehicle)
  }

  already_aboard = carried.filter(id => not gets_on(day, legs, at, crew, id))
  prove every id: MoverId {
    already_aboard.has(id) == (carried.has(id) and has_stayed(day, legs, crew.vehicle, id, at))
  }

  drives_on = last_leg(legs, at, crew.vehicle) is some(last)
    and last_leg(legs, at, crew.driver) == last
    and legs[last].way is :road(last_crew)
    and last_crew.driver == crew.driver

  Loading {
    already_aboard,
    getting_on: carried.filter(id => gets_on(day, legs, at, crew, id)),
    getting_off: carried.filter(id => gets_off(day, legs, at, crew, id)),
    is_takeover: not drives_on,
  }
}

// Returns the position of the vehicle's next drive after `legs[at]`, unless it has none or that's
// its driver's own next leg too.
pub fn left_for(legs: [Leg], at: Int, crew: Crew) -> Int? {
  require 0 <= at < legs.size

  next = try next_leg(legs, at, crew.vehicle)
  if goes_on(legs, crew.driver, at, next) { none } else { next }
}

// Says whether a mover on the drive `legs[at]` has to get on before it.
pub fn gets_on(day: Day, legs: [Leg], at: Int, crew: Crew, id: MoverId) -> Bool {
  require 0 <= at < legs.size, legs[at].aboard.has(crew.vehicle)
  claim result == not has_stayed(day, legs, crew.vehicle, id, at)

  last = last_leg(legs, at, crew.vehicle) else return true
  not stays_on(day, legs, id, last, at)
}

// Says whether a mover on the drive `legs[at]` has to get off after it.
pub fn gets_off(day: Day, legs: [Leg], at: Int, crew: Crew, id: MoverId) -> Bool {
  require 0 <= at < legs.size, legs[at].aboard.has(crew.vehicle)
  claim result == not will_stay(day, legs, crew.vehicle, id, at)

  next = next_leg(legs, at, crew.vehicle) else return true
  not stays_on(day, legs, id, at, next)
}

// `first` and `second` are one of a vehicle's drives and its next. A plan doesn't say which rafts
// are on the trailer, so all of them come off when it does.
fn stays_on(day: Day, legs: [Leg], id: MoverId, first: Int, second: Int) -> Bool {
  require 0 <= first < second < legs.size

  if day.movers.get(Int(id))?.role is some(:raft)
      and legs[first].way is :road(crew)
      and crew.trailer is some(trailer)
      and not goes_on(legs, trailer, first, second) {
    return false
  }

  goes_on(legs, id, first, second)
}

fn goes_on(legs: [Leg], id: MoverId, first: Int, second: Int) -> Bool {
  require 0 <= first < second < legs.size
  claim result == rules.are_in_a_row(legs, id, first, second)

  legs[first].aboard.has(id) and next_leg(legs, first, id) == second
}

// Returns the position of the mover's last leg before `legs[at]`.
fn last_leg(legs: [Leg], at: Int, mover: MoverId) -> Int? {
  require 0 <= at < legs.size
  claim if result is some(last) { 0 <= last < at and legs[last].aboard.has(mover) }
  claim every other in (result else -1) + 1..at { not legs[other].aboard.has(mover) }

  legs[..at].find_last_where(leg => leg.aboard.has(mover))
}

// Returns the position of the mover's first leg after `legs[at]`.
fn next_leg(legs: [Leg], at: Int, mover: MoverId) -> Int? {
  require 0 <= at < legs.size
  claim if result is some(next) { at < next < legs.size and legs[next].aboard.has(mover) }
  claim every other in at + 1..(result else legs.size) { not legs[other].aboard.has(mover) }

  at + 1 + try legs[at + 1..].find_where(leg => leg.aboard.has(mover))
}
