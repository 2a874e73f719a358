// Puts guests' pickups on round times, once a plan has been timed. Legs are given by their
// positions, and a leg's *advance* is how many minutes earlier it leaves.
import ./busy
import ./day { MoverId }
import ./plan { Leg, Plan }

// Moves each pickup back to the last round time, and what leads up to it by no more than is needed.
// A pickup isn't rounded if that would break a rule, or push an earlier one off a round time.
pub fn rounded(take plan: Plan) -> Plan {
  claim result.day == old plan.day
  claim if old plan.day.round_pickups == 1 { result.legs == old plan.legs }

  // Only the times change, and with them the order of the list.
  claim any moved: List<Leg> {
    is_permutation(result.legs, moved) and are_same_but_no_later(moved, old plan.legs)
  }

  if plan.day.round_pickups == 1 { return plan }

  var legs = List<Leg>()
  for at, minutes in advances(plan) {
    invariant are_same_but_no_later(legs, plan.legs[..at])

    leg = plan.legs[at]
    legs.push(Leg { ..leg, departs: leg.departs - minutes, arrives: leg.arrives - minutes })
  }

  legs.sort_by(leg => leg.departs)
  Plan.checked(plan.day, legs) catch _ { panic("rounding the pickups broke a rule") }
}

spec fn are_same_but_no_later(moved: [Leg], legs: [Leg]) -> Bool {
  moved.size == legs.size and every at, leg in legs {
    moved[at].from == leg.from
      and moved[at].to == leg.to
      and moved[at].way == leg.way
      and moved[at].aboard == leg.aboard
      and moved[at].departs <= leg.departs
      and moved[at].arrives - moved[at].departs == leg.arrives - leg.departs
  }
}

// Works back from the end of the day, so that each leg makes way for those that it leads up to.
fn advances(plan: Plan) -> List<Int> {
  claim result.size == plan.legs.size
  claim every minutes in result { minutes >= 0 }

  (day, legs) = (plan.day, plan.legs)
  greatest = greatest_advances(plan)
  var found = List.filled(legs.size, 0)
  var needed_at = SideTable<MoverId, Int>.filled_by(day.movers, mover => mover.latest)
  for at, leg in reverse legs {
    var minutes = 0
    for id in leg.aboard {
      minutes = max(minutes, busy.on_leg(day, legs, at, id).until - needed_at[id])
    }

    if pickup(plan, at) is some(time) {
      to_round_time = minutes + (time - minutes) % day.round_pickups
      if to_round_time <= greatest[at] { minutes = to_round_time }
    }

    for id in leg.aboard {
      needed_at[id] = busy.on_leg(day, legs, at, id).from - minutes
    }

    found[at] = minutes
  }

  found
}

// Returns how far each leg could advance. No trip moves, nobody starts before their hours, and a
// pickup that can be round has to be.
fn greatest_advances(plan: Plan) -> List<Int> {
  (day, legs) = (plan.day, plan.legs)
  var found = List<Int>()
  var free_at = SideTable<MoverId, Int>.filled_by(day.movers, mover => mover.earliest)
  for at, leg in legs {
    var minutes: Int = if leg.way is :road(_) { leg.departs } else { 0 }
    for id in leg.aboard {
      minutes = min(minutes, busy.on_leg(day, legs, at, id).from - free_at[id])
    }

    if pickup(plan, at) is some(time) {
      first_round_time = (time - minutes).round_up(day.round_pickups)
      if first_round_time <= time { minutes = time - first_round_time }
    }

    for id in leg.aboard { free_at[id] = busy.on_leg(day, legs, at, id).until - minutes }
    found.push(minutes)
  }

  found
}

// If a leg is a drive and some guest's first, returns when they're needed for it. That's the same
// for all such guests.
fn pickup(plan: Plan, at: Int) -> Int? {
  if plan.legs[at].way is :river(_) { return none }
  guest = try plan.legs[at].aboard.first_where(id => {
    plan.day.movers[id].role is :guest and not plan.legs[..at].any(leg => leg.aboard.has(id))
  })

  busy.on_leg(plan.day, plan.legs, at, guest).from
}
