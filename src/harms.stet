// What must never happen to the people who follow a plan, put from their side. These are proved of
// every Plan, and would fail if the rules had a hole in them.
import ./day { Day, MoverId }
import ./plan { Leg, Plan }
import ./rules { carries, role, whereabouts }

// Whatever leg a vehicle is on, somebody who may drive it was standing beside it when it left.
pub proof fn no_vehicle_drives_itself(plan: Plan, at: Int, vehicle: MoverId) {
  require 0 <= at < plan.legs.size, plan.legs[at].aboard.has(vehicle)
  require role(plan.day, vehicle) is some(:vehicle(_))

  claim plan.legs[at].way is :road(rig)
    and role(plan.day, rig.driver) is some(:staff(licenses))
    and licenses.has(vehicle)
    and rules.is_there(
      whereabouts(plan.day, plan.legs[..at], Int(rig.driver)),
      whereabouts(plan.day, plan.legs[..at], Int(vehicle)).place,
      plan.legs[at].departs,
    )
}

// Everyone and everything that's booked on a trip is at its landing by the time it launches.
pub proof fn nobody_misses_a_trip(plan: Plan, trip: Int, mover: MoverId) {
  require 0 <= trip < plan.day.trips.size, plan.day.trips[trip].aboard.has(mover)
  require Int(mover) < plan.day.movers.size

  claim any at in 0..plan.legs.size {
    plan.legs[at].aboard.has(mover)
      and rules.is_there(
        whereabouts(plan.day, plan.legs[..at], Int(mover)),
        plan.day.trips[trip].from,
        plan.day.trips[trip].launches,
      )
  }
}

// Nobody and nothing is on two legs at once.
pub proof fn nobody_is_in_two_places(plan: Plan, mover: Int, first: Int, second: Int) {
  require 0 <= mover < plan.day.movers.size, 0 <= first < second < plan.legs.size
  require carries(plan.legs[first], mover), carries(plan.legs[second], mover)

  claim plan.legs[first].arrives <= plan.legs[second].departs

  time_never_runs_back(plan.day, plan.legs, mover, first, second)
}

proof fn time_never_runs_back(day: Day, legs: [Leg], mover: Int, first: Int, done: Int) {
  require 0 <= mover < day.movers.size, 0 <= first < done <= legs.size
  require rules.all_kept(day, legs), carries(legs[first], mover)

  claim legs[first].arrives <= whereabouts(day, legs[..done], mover).since

  if first < done - 1 { time_never_runs_back(day, legs, mover, first, done - 1) }
}
