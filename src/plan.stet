// What a plan is, and the rules that it has to keep. Nothing here knows how plans are found.
import ./busy
import ./clock { Minute }
import ./day { Day, MoverId, TripId }
import ./roads { PlaceId }
import ./rules

// One drive, or one trip on the river.
pub data Leg {
  from: PlaceId,
  to: PlaceId,
  departs: Minute,
  arrives: Minute,
  way: Way,
  aboard: List<MoverId>,  // All that moves, including the vehicle, its driver and its trailer.
}

pub type Way = road(Crew) | river(TripId)

// What makes one drive: its vehicle, its driver, and any trailer that it tows.
pub data Crew { vehicle: MoverId, driver: MoverId, trailer: MoverId? }

// A day with legs that have passed the check. Only `Plan.checked` can make one.
pub type Plan { pub readonly day: Day, pub readonly legs: List<Leg> }
  claim rules.all_kept(@day, @legs)

// Each case holds a position in the legs, the trips or the movers.
pub type BrokenRule =
  | unqualified_driver(Int)
  | overloaded(Int)
  | too_quick(Int)
  | not_the_trip(Int)
  | trip_left_out(Int)
  | broken_trail(Int)
  | rushed(Int)

// Each mover's legs have to be listed in the order that it takes them.
pub fn Plan.checked(take day: Day, take legs: List<Leg>) -> Plan {
  claim succeeds == rules.all_kept(old day, old legs)
  claim if succeeds { result.day == old day and result.legs == old legs }

  for at, leg in legs {
    match leg.way {
      :road(crew) => {
        if not has_qualified_driver(day, leg, crew) { fail BrokenRule.unqualified_driver(at) }
        if not has_room(day, leg, crew) { fail BrokenRule.overloaded(at) }
        if not has_time(day, leg) { fail BrokenRule.too_quick(at) }
      }
      :river(trip) => if not is_trip(day, leg, trip) { fail BrokenRule.not_the_trip(at) }
    }
  }

  for id: TripId, _ in day.trips {
    if not legs.any(leg => leg.way == :river(id)) { fail BrokenRule.trip_left_out(Int(id)) }
  }

  for id: MoverId, _ in day.movers {
    if not is_unbroken(day, legs, id) { fail BrokenRule.broken_trail(Int(id)) }
  }

  for id: MoverId, _ in day.movers {
    if not is_unhurried(day, legs, id) { fail BrokenRule.rushed(Int(id)) }
  }

  Plan { day, legs }
}

// Returns the legs that one mover is on.
pub fn trail(legs: [Leg], mover: MoverId) -> List<Leg> {
  claim every leg in result { legs.has(leg) and leg.aboard.has(mover) }
  claim every leg in legs {
    if leg.aboard.has(mover) { result.has(leg) }
  }

  // They keep their order, and none is repeated.
  claim result == rules.legs_of(legs, Int(mover))

  legs.filter(leg => leg.aboard.has(mover))
}

fn has_qualified_driver(day: Day, leg: Leg, crew: Crew) -> Bool {
  claim result == rules.is_driven(day, leg, crew)

  :staff(licenses) = day.movers[crew.driver].role else return false
  leg.aboard.has(crew.driver)
    and leg.aboard.has(crew.vehicle)
    and licenses.has(crew.vehicle)
    and leg.aboard.all(id => match day.movers[id].role {
      :vehicle(_) => id == crew.vehicle
      :trailer(_) => crew.trailer == id and licenses.has(id)
      :guest | :staff(_) | :raft => true
    })
}

fn has_room(day: Day, leg: Leg, crew: Crew) -> Bool {
  claim result == rules.fits(day, leg, crew)

  :vehicle(vehicle) = day.movers[crew.vehicle].role else return false
  var spaces = Int(vehicle.raft_spaces)
  if crew.trailer is some(trailer) {
    :trailer(trailer_spaces) = day.movers[trailer].role else return false
    if not (leg.aboard.has(trailer) and vehicle.tows.has(trailer)) { return false }
    spaces += trailer_spaces
  }

  leg.aboard.count(id => day.movers[id].is_person()) <= vehicle.seats
    and leg.aboard.count(id => day.movers[id].role is :raft) <= spaces
}

fn has_time(day: Day, leg: Leg) -> Bool {
  claim result == rules.takes_its_time(day, leg)

  day.map.minutes(leg.from, leg.to) is some(minutes)
    and leg.departs < leg.arrives
    and leg.arrives - leg.departs >= minutes
}

fn is_trip(day: Day, leg: Leg, id: TripId) -> Bool {
  claim result == rules.is_as_booked(day, leg, id)

  trip = day.trips[id]
  (leg.from, leg.to, leg.departs, leg.arrives) == (trip.from, trip.to, trip.launches, trip.lands)
    and leg.aboard == trip.aboard
    and leg.aboard.all(each => day.movers[each].role is :guest | :staff(_) | :raft)
}

fn is_unbroken(day: Day, legs: [Leg], id: MoverId) -> Bool {
  proved require Int(id) < day.movers.size
  claim result == rules.has_unbroken_trail(day, legs, Int(id))

  mover = day.movers[id]
  var place = mover.start, time = mover.earliest
  for at, leg in legs {
    invariant place == rules.whereabouts(day, legs[..at], Int(id)).place
    invariant time == rules.whereabouts(day, legs[..at], Int(id)).since

    if not leg.aboard.has(id) { continue }
    if leg.from != place or leg.departs < time { return false }
    (place, time) = (leg.to, leg.arrives)
  }

  place == mover.overnight and time <= mover.latest
}

fn is_unhurried(day: Day, legs: [Leg], id: MoverId) -> Bool {
  proved require Int(id) < day.movers.size
  claim result == rules.has_full_time(day, legs, id)

  mover = day.movers[id]
  var free_at: Int = mover.earliest
  for at, leg in legs {
    invariant mover.earliest <= free_at
    invariant every done in 0..at {
      if legs[done].aboard.has(id) {
        rules.busy_until(day, legs, done, id) <= free_at and rules.has_time_for(day, legs, done, id)
      }
    }

    invariant free_at == mover.earliest or any done in 0..at {
      legs[done].aboard.has(id) and rules.busy_until(day, legs, done, id) == free_at
    }

    if not leg.aboard.has(id) { continue }
    time = busy.on_leg(day, legs, at, id)
    if time.from < free_at or time.until > mover.latest { return false }
    free_at = max(free_at, time.until)
  }

  true
}
