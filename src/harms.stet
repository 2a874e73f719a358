// What must never happen to the people who follow a plan, put from their side. These are proved of
// every Plan, and would fail if the rules had a hole in them.
import ./day { Day, MoverId, TripId }
import ./loading
import ./plan { Crew, Leg, Plan, trail }
import ./rules { are_in_a_row, carries, legs_of, role, whereabouts }

// Whatever leg a vehicle is on, somebody who may drive it was standing beside it when it left.
pub proof fn no_vehicle_drives_itself(plan: Plan, at: Int, vehicle: MoverId) {
  require 0 <= at < plan.legs.size, plan.legs[at].aboard.has(vehicle)
  require role(plan.day, vehicle) is some(:vehicle(_))

  claim plan.legs[at].way is :road(crew)
    and role(plan.day, crew.driver) is some(:staff(licenses))
    and licenses.has(vehicle)
    and rules.is_there(
      whereabouts(plan.day, plan.legs[..at], Int(crew.driver)),
      whereabouts(plan.day, plan.legs[..at], Int(vehicle)).place,
      plan.legs[at].departs,
    )
}

// Everyone and everything that's booked on a trip is at its landing by the time it launches.
pub proof fn nobody_misses_a_trip(plan: Plan, trip: Int, mover: MoverId) {
  require 0 <= trip < plan.day.trips.size, plan.day.trips[trip].aboard.has(mover)
  require Int(mover) < plan.day.movers.size

  claim any at in 0..plan.legs.size {
    plan.legs[at].aboard.has(mover)
      and rules.is_there(
        whereabouts(plan.day, plan.legs[..at], Int(mover)),
        plan.day.trips[trip].from,
        plan.day.trips[trip].launches,
      )
  }
}

// Nobody and nothing is on two legs at once.
pub proof fn nobody_is_in_two_places(plan: Plan, mover: Int, first: Int, second: Int) {
  require 0 <= mover < plan.day.movers.size, 0 <= first < second < plan.legs.size
  require carries(plan.legs[first], mover), carries(plan.legs[second], mover)

  claim plan.legs[first].arrives <= plan.legs[second].departs

  time_never_runs_back(plan.day, plan.legs, mover, first, second)
}

proof fn time_never_runs_back(day: Day, legs: [Leg], mover: Int, first: Int, done: Int) {
  require 0 <= mover < day.movers.size, 0 <= first < done <= legs.size
  require rules.all_kept(day, legs), carries(legs[first], mover)

  claim legs[first].arrives <= whereabouts(day, legs[..done], mover).since

  if first < done - 1 { time_never_runs_back(day, legs, mover, first, done - 1) }
}

// Someone who follows just the legs of their own itinerary, from the top, sets out from their
// start, can catch each leg from the one above it, and gets home in time. Each leg takes time, so
// none is listed twice.
pub proof fn an_itinerary_can_be_followed(plan: Plan, id: MoverId) {
  require Int(id) < plan.day.movers.size

  spec mover = plan.day.movers[id]
  spec steps = trail(plan.legs, id)
  claim every step in steps { step.departs < step.arrives }
  claim every at in 1..steps.size {
    steps[at - 1].to == steps[at].from and steps[at - 1].arrives <= steps[at].departs
  }

  claim if steps.is_empty() {
    mover.start == mover.overnight
  } else {
    steps[0].from == mover.start
      and steps[0].departs >= mover.earliest
      and steps[steps.size - 1].to == mover.overnight
      and steps[steps.size - 1].arrives <= mover.latest
  }

  legs_join_up(plan.day, plan.legs, Int(id), plan.legs.size)
}

proof fn legs_join_up(day: Day, legs: [Leg], mover: Int, done: Int) {
  require 0 <= mover < day.movers.size, 0 <= done <= legs.size
  require rules.has_unbroken_trail(day, legs, mover)

  spec steps = legs_of(legs[..done], mover)
  spec found = whereabouts(day, legs[..done], mover)
  claim every at in 1..steps.size {
    steps[at - 1].to == steps[at].from and steps[at - 1].arrives <= steps[at].departs
  }

  claim if steps.size == 0 {
    found.place == day.movers[mover].start and found.since == day.movers[mover].earliest
  } else {
    steps[0].from == day.movers[mover].start
      and steps[0].departs >= day.movers[mover].earliest
      and steps[steps.size - 1].to == found.place
      and steps[steps.size - 1].arrives == found.since
  }

  if done > 0 { legs_join_up(day, legs, mover, done - 1) }
}

// Take off what one drive lists as getting off, and put on what the vehicle's next lists as getting
// on. That next drive then has just its own load, and nobody was to be collected who was aboard.
pub proof fn nothing_is_left_behind_or_carried_off(
  plan: Plan,
  vehicle: MoverId,
  first: Int,
  second: Int,
  id: MoverId,
) {
  require role(plan.day, vehicle) is some(:vehicle(_)), id != vehicle
  require are_in_a_row(plan.legs, vehicle, first, second)

  claim plan.legs[first].way is :road(first_crew)
    and plan.legs[second].way is :road(second_crew)
    and {
      before = loading.of_drive(plan.day, plan.legs, first, first_crew)
      after = loading.of_drive(plan.day, plan.legs, second, second_crew)
      is_left_aboard = plan.legs[first].aboard.has(id) and not before.getting_off.has(id)
      plan.legs[second].aboard.has(id) == (is_left_aboard or after.getting_on.has(id))
        and not (is_left_aboard and after.getting_on.has(id))
        and after.already_aboard.has(id) == is_left_aboard
    }
}

// All that's on a vehicle's first drive is listed as getting on, and all on its last as getting
// off.
pub proof fn a_vehicle_starts_and_ends_empty(plan: Plan, at: Int, crew: Crew, id: MoverId) {
  require 0 <= at < plan.legs.size, plan.legs[at].way == :road(crew)
  require plan.legs[at].aboard.has(id), id != crew.vehicle

  claim loading.of_drive(plan.day, plan.legs, at, crew).getting_on.has(id)
    or any earlier in 0..at { plan.legs[earlier].aboard.has(crew.vehicle) }
  claim loading.of_drive(plan.day, plan.legs, at, crew).getting_off.has(id)
    or any later in at + 1..plan.legs.size { plan.legs[later].aboard.has(crew.vehicle) }
}

// No raft is left on a trailer that's unhitched.
pub proof fn no_raft_is_left_on_a_trailer(
  plan: Plan,
  at: Int,
  crew: Crew,
  trailer: MoverId,
  raft: MoverId,
) {
  require 0 <= at < plan.legs.size, plan.legs[at].way == :road(crew), crew.trailer == trailer
  require plan.legs[at].aboard.has(raft), role(plan.day, raft) is some(:raft)

  claim if loading.of_drive(plan.day, plan.legs, at, crew).getting_off.has(trailer) {
    loading.of_drive(plan.day, plan.legs, at, crew).getting_off.has(raft)
  }
}

// Nobody is on the road, or on another trip, at any time from their briefing to their landing. For
// staff and rafts, that runs from the rigging to the end of the derigging.
pub proof fn nobody_is_called_away_from_a_trip(
  plan: Plan,
  at: Int,
  other: Int,
  trip: TripId,
  id: MoverId,
) {
  require 0 <= at < plan.legs.size, 0 <= other < plan.legs.size, other != at
  require plan.legs[at].way == :river(trip), Int(id) < plan.day.movers.size
  require plan.legs[at].aboard.has(id), plan.legs[other].aboard.has(id)

  claim plan.day.trips.get(Int(trip)) is some(booked) and {
    leg = plan.legs[other]
    briefed_at = booked.launches - booked.briefing
    (leg.arrives <= briefed_at or booked.lands <= leg.departs)
      and (plan.day.movers[id].role is :guest
        or leg.arrives <= briefed_at - booked.rigging
        or booked.lands + booked.derigging <= leg.departs)
  }
}

// A vehicle stands still for long enough to do all that its drivers are told to do between two of
// its drives, one job after another.
pub proof fn no_vehicle_leaves_half_loaded(plan: Plan, vehicle: MoverId, first: Int, second: Int) {
  require role(plan.day, vehicle) is some(:vehicle(_)),
    are_in_a_row(plan.legs, vehicle, first, second)

  claim plan.legs[first].way is :road(first_crew)
    and plan.legs[second].way is :road(second_crew)
    and plan.legs[second].departs - plan.legs[first].arrives
      >= rules.stop_length(
        plan.day,
        first_crew,
        rules.getting_off(plan.day, plan.legs, first, first_crew),
      )
        + rules.stop_length(
          plan.day,
          second_crew,
          rules.getting_on(plan.day, plan.legs, second, second_crew),
        )
}
