// The rules in NOTES.md, stated for the prover. None of this runs. plan.stet has the check that
// does, and is proved to agree with it, so keep the two apart.
import ./day { Day, MoverId, Role, Trip, TripId }
import ./plan { Crew, Leg }
import ./roads { PlaceId, can_drive }

pub spec fn all_kept(day: Day, legs: [Leg]) -> Bool {
  (every leg in legs { is_allowed(day, leg) })
    and (every trip in 0..day.trips.size { is_run(legs, trip) })
    and (every mover in 0..day.movers.size { has_unbroken_trail(day, legs, mover) })
    and (every id: MoverId { has_full_time(day, legs, id) })
}

pub spec fn has_a_plan(day: Day) -> Bool {
  any legs: List<Leg> { all_kept(day, legs) }
}

pub spec fn is_allowed(day: Day, leg: Leg) -> Bool {
  match leg.way {
    :road(crew) => is_driven(day, leg, crew) and fits(day, leg, crew) and takes_its_time(day, leg)
    :river(trip) => is_as_booked(day, leg, trip)
  }
}

pub spec fn role(day: Day, id: MoverId) -> Role? { day.movers.get(Int(id))?.role }

// The driver is aboard, and is licensed for each vehicle and trailer that moves. Those are the
// crew's.
pub spec fn is_driven(day: Day, leg: Leg, crew: Crew) -> Bool {
  role(day, crew.driver) is some(:staff(licenses))
    and leg.aboard.has(crew.driver)
    and leg.aboard.has(crew.vehicle)
    and licenses.has(crew.vehicle)
    and every id in leg.aboard {
      (if role(day, id) is some(:vehicle(_)) { id == crew.vehicle })
        and (if role(day, id) is some(:trailer(_)) { crew.trailer == id and licenses.has(id) })
    }
}

pub spec fn fits(day: Day, leg: Leg, crew: Crew) -> Bool {
  some(:vehicle(vehicle)) = role(day, crew.vehicle) else return false
  people = leg.aboard.count(id => role(day, id) is some(:guest | :staff(_)))
  rafts = leg.aboard.count(id => role(day, id) is some(:raft))
  people <= vehicle.seats and match crew.trailer {
    none => rafts <= vehicle.raft_spaces
    some(trailer) => role(day, trailer) is some(:trailer(spaces))
      and leg.aboard.has(trailer)
      and vehicle.tows.has(trailer)
      and rafts <= vehicle.raft_spaces + spaces
  }
}

// Some drive that keeps the rules on drivers, seats and spaces has this mover aboard.
pub spec fn can_go_by_road(day: Day, id: MoverId) -> Bool {
  Int(id) < day.movers.size and any leg: Leg {
    leg.way is :road(crew)
      and is_driven(day, leg, crew)
      and fits(day, leg, crew)
      and leg.aboard.has(id)
  }
}

pub spec fn takes_its_time(day: Day, leg: Leg) -> Bool {
  leg.departs < leg.arrives
    and can_drive(day.map.roads, Int(leg.from), Int(leg.to), leg.arrives - leg.departs)
}

// A Trip's own type says that it goes downstream. Only people and rafts float.
pub spec fn is_as_booked(day: Day, leg: Leg, id: TripId) -> Bool {
  day.trips.get(Int(id)) is some(trip)
    and leg.from == trip.from
    and leg.departs == trip.launches
    and leg.to == trip.to
    and leg.arrives == trip.lands
    and leg.aboard == trip.aboard
    and every each in leg.aboard { role(day, each) is some(:guest | :staff(_) | :raft) }
}

pub spec fn is_run(legs: [Leg], trip: Int) -> Bool {
  any leg in legs { leg.way is :river(id) and Int(id) == trip }
}

pub spec fn carries(leg: Leg, mover: Int) -> Bool {
  any id in leg.aboard { Int(id) == mover }
}

// The legs that carry a mover, in the order that they're listed.
pub spec fn legs_of(legs: [Leg], mover: Int) -> [Leg] {
  last = legs.last() else return []
  earlier = legs_of(legs[..legs.size - 1], mover)
  if carries(last, mover) { earlier + [last] } else { earlier }
}

// Where a mover is once these legs are over, and since when.
pub spec data Whereabouts { place: PlaceId, since: Int }

pub spec fn whereabouts(day: Day, legs: [Leg], mover: Int) -> Whereabouts {
  require 0 <= mover < day.movers.size

  last = legs.last()
    else return Whereabouts { place: day.movers[mover].start, since: day.movers[mover].earliest }
  if carries(last, mover) { return Whereabouts { place: last.to, since: last.arrives } }
  whereabouts(day, legs[..legs.size - 1], mover)
}

pub spec fn is_there(found: Whereabouts, place: PlaceId, time: Int) -> Bool {
  found.place == place and found.since <= time
}

// The mover is there for each of its legs, and at its overnight place by the end of its day.
pub spec fn has_unbroken_trail(day: Day, legs: [Leg], mover: Int) -> Bool {
  require 0 <= mover < day.movers.size

  is_there(whereabouts(day, legs, mover), day.movers[mover].overnight, day.movers[mover].latest)
    and every at in 0..legs.size {
      if carries(legs[at], mover) {
        is_there(whereabouts(day, legs[..at], mover), legs[at].from, legs[at].departs)
      }
    }
}

// The mover is on both of these legs, and on none between them.
pub spec fn are_in_a_row(legs: [Leg], mover: MoverId, first: Int, second: Int) -> Bool {
  0 <= first < second < legs.size
    and legs[first].aboard.has(mover)
    and legs[second].aboard.has(mover)
    and every between in first + 1..second { not legs[between].aboard.has(mover) }
}

// These are one of the vehicle's drives and its next, and also the mover's own two legs in a row.
// For a raft, the same has to be true of any trailer on the first of them.
pub spec fn stays_aboard(
  day: Day,
  legs: [Leg],
  vehicle: MoverId,
  mover: MoverId,
  first: Int,
  second: Int,
) -> Bool {
  are_in_a_row(legs, vehicle, first, second)
    and are_in_a_row(legs, mover, first, second)
    and if role(day, mover) is some(:raft)
        and legs[first].way is :road(crew)
        and crew.trailer is some(trailer) {
          are_in_a_row(legs, trailer, first, second)
        }
}

pub spec fn has_stayed(day: Day, legs: [Leg], vehicle: MoverId, mover: MoverId, at: Int) -> Bool {
  any last in 0..at { stays_aboard(day, legs, vehicle, mover, last, at) }
}

pub spec fn will_stay(day: Day, legs: [Leg], vehicle: MoverId, mover: MoverId, at: Int) -> Bool {
  any next in at + 1..legs.size { stays_aboard(day, legs, vehicle, mover, at, next) }
}

pub spec fn has_full_time(day: Day, legs: [Leg], id: MoverId) -> Bool {
  every at in 0..legs.size {
    if legs[at].aboard.has(id) { has_time_for(day, legs, at, id) }
  }
}

// All that `legs[at]` asks of the mover lies within its hours, and after all that it did before.
pub spec fn has_time_for(day: Day, legs: [Leg], at: Int, id: MoverId) -> Bool {
  require 0 <= at < legs.size

  mover = day.movers.get(Int(id)) else return true
  mover.earliest <= busy_from(day, legs, at, id)
    and busy_until(day, legs, at, id) <= mover.latest
    and every earlier in 0..at {
      if legs[earlier].aboard.has(id) {
        busy_until(day, legs, earlier, id) <= busy_from(day, legs, at, id)
      }
    }
}

// When a mover on `legs[at]` is first needed for it.
pub spec fn busy_from(day: Day, legs: [Leg], at: Int, id: MoverId) -> Int {
  require 0 <= at < legs.size

  match legs[at].way {
    :river(trip) => if day.trips.get(Int(trip)) is some(booked) {
      due_for(day, booked, id)
    } else {
      0
    }
    :road(crew) => legs[at].departs - share_of_stop(day, crew, id, getting_on(day, legs, at, crew))
  }
}

// When it's free again.
pub spec fn busy_until(day: Day, legs: [Leg], at: Int, id: MoverId) -> Int {
  require 0 <= at < legs.size

  match legs[at].way {
    :river(trip) => if day.trips.get(Int(trip)) is some(booked) {
      free_after(day, booked, id)
    } else {
      0
    }
    :road(crew) => legs[at].arrives + share_of_stop(day, crew, id, getting_off(day, legs, at, crew))
  }
}

pub spec fn getting_on(day: Day, legs: [Leg], at: Int, crew: Crew) -> [MoverId] {
  require 0 <= at < legs.size

  legs[at].aboard.filter(id => not has_stayed(day, legs, crew.vehicle, id, at))
}

pub spec fn getting_off(day: Day, legs: [Leg], at: Int, crew: Crew) -> [MoverId] {
  require 0 <= at < legs.size

  legs[at].aboard.filter(id => not will_stay(day, legs, crew.vehicle, id, at))
}

// The minutes that one mover on a drive gives to a stop at which `moved` get on, or get off.
pub spec fn share_of_stop(day: Day, crew: Crew, id: MoverId, moved: [MoverId]) -> Int {
  if not is_passenger(day, crew, id) { return stop_length(day, crew, moved) }
  if moved.has(id) { day.stop_minutes.people } else { 0 }
}

pub spec fn stop_length(day: Day, crew: Crew, moved: [MoverId]) -> Int {
  has_people = moved.any(each => is_passenger(day, crew, each))
  has_trailer = crew.trailer is some(trailer) and moved.has(trailer)
  day.stop_minutes.raft * moved.count(each => role(day, each) is some(:raft))
    + (if has_people { day.stop_minutes.people } else { 0 })
    + (if has_trailer { day.stop_minutes.trailer } else { 0 })
}

pub spec fn is_passenger(day: Day, crew: Crew, id: MoverId) -> Bool {
  role(day, id) is some(:guest | :staff(_)) and id != crew.driver
}

// Guests have no part in the rigging or the derigging.
pub spec fn due_for(day: Day, trip: Trip, id: MoverId) -> Int {
  briefed_at = trip.launches - trip.briefing
  if role(day, id) is some(:guest) { briefed_at } else { briefed_at - trip.rigging }
}

pub spec fn free_after(day: Day, trip: Trip, id: MoverId) -> Int {
  if role(day, id) is some(:guest) { trip.lands } else { trip.lands + trip.derigging }
}
