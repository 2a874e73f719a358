// Why a day that has a plan has no obstacle. In any plan a mover's trips don't overlap, counting
// their jobs, and it gets from each to the next by drives alone, which add up to a route.
part of obstacles

spec fn covers(outfits: [Outfit], day: Day, id: MoverId) -> Bool {
  if rules.can_go_by_road(day, id) {
    any outfit in outfits { fleet.has_room_for(outfit, day, id) }
  }
}

spec fn is_apart(day: Day, id: MoverId, one: Trip, other: Trip) -> Bool {
  free_after(day, one, id) <= due_for(day, other, id)
    or free_after(day, other, id) <= due_for(day, one, id)
}

spec fn are_apart(day: Day, id: MoverId, trips: [Trip]) -> Bool {
  every second in 0..trips.size {
    every first in 0..second { is_apart(day, id, trips[first], trips[second]) }
  }
}

// The mover's trips lie within its hours, and no two of them overlap.
spec fn has_clear_diary(day: Day, id: MoverId) -> Bool {
  day.movers.get(Int(id)) is some(mover)
    and mover.earliest <= mover.latest
    and (every trip in day.trips {
      if trip.aboard.has(id) {
        mover.earliest <= due_for(day, trip, id) and free_after(day, trip, id) <= mover.latest
      }
    })
    and every second in 0..day.trips.size {
      every first in 0..second {
        if day.trips[first].aboard.has(id) and day.trips[second].aboard.has(id) {
          is_apart(day, id, day.trips[first], day.trips[second])
        }
      }
    }
}

spec fn is_set_down(day: Day, id: MoverId, place: PlaceId, time: Int) -> Bool {
  (day.movers.get(Int(id)) is some(mover) and mover.start == place and mover.earliest == time)
    or any trip in day.trips {
      trip.aboard.has(id) and trip.to == place and free_after(day, trip, id) == time
    }
}

spec fn is_due(day: Day, id: MoverId, place: PlaceId, time: Int) -> Bool {
  (day.movers.get(Int(id)) is some(mover) and mover.overnight == place and mover.latest == time)
    or any trip in day.trips {
      trip.aboard.has(id) and trip.from == place and due_for(day, trip, id) == time
    }
}

spec fn is_ashore(day: Day, id: MoverId, from: Int, until: Int) -> Bool {
  every trip in day.trips {
    if trip.aboard.has(id) {
      free_after(day, trip, id) <= from or until <= due_for(day, trip, id)
    }
  }
}

// The journey leads from one of the mover's appointments to the next.
spec fn is_needed(day: Day, id: MoverId, journey: Journey) -> Bool {
  is_set_down(day, id, journey.from, journey.free_at)
    and is_due(day, id, journey.to, journey.due_at)
    and journey.free_at <= journey.due_at
    and is_ashore(day, id, journey.free_at, journey.due_at)
}

spec fn can_get(day: Day, id: MoverId, from: PlaceId, to: PlaceId, minutes: Int) -> Bool {
  can_drive(day.map.roads, Int(from), Int(to), minutes)
    and (from == to or rules.can_go_by_road(day, id))
}

spec fn is_possible(day: Day, id: MoverId, journey: Journey) -> Bool {
  can_get(day, id, journey.from, journey.to, journey.due_at - journey.free_at)
}

proof fn what_a_plan_shows(day: Day, id: MoverId) {
  require Int(id) < day.movers.size
  claim if has_a_plan(day) { has_clear_diary(day, id) }
  claim every journey: Journey {
    if has_a_plan(day) and is_needed(day, id, journey) { is_possible(day, id, journey) }
  } by {
    prove every legs: List<Leg> {
      if rules.all_kept(day, legs) { is_possible(day, id, journey) }
    } by {
      journey_is_made(day, legs, id, journey)
    }
  }

  prove every legs: List<Leg> {
    if rules.all_kept(day, legs) { has_clear_diary(day, id) }
  } by {
    diary_is_clear(day, legs, id)
  }
}

// The position of the leg that runs a trip.
spec fn leg_of(day: Day, legs: [Leg], trip: Int) -> Int {
  opaque

  require 0 <= trip < day.trips.size, rules.all_kept(day, legs)
  claim 0 <= result < legs.size
    and legs[result].way is :river(id)
    and Int(id) == trip
    and rules.is_as_booked(day, legs[result], id)

  legs.find_where(leg => leg.way is :river(id) and Int(id) == trip) else 0
}

// A leg keeps its movers busy for at least as long as it moves.
proof fn busy_while_moving(day: Day, legs: [Leg], id: MoverId, at: Int) {
  require 0 <= at < legs.size, rules.all_kept(day, legs)
  claim busy_from(day, legs, at, id) <= legs[at].departs < legs[at].arrives
  claim legs[at].arrives <= busy_until(day, legs, at, id)
}

proof fn diary_is_clear(day: Day, legs: [Leg], id: MoverId) {
  require Int(id) < day.movers.size, rules.all_kept(day, legs)
  claim has_clear_diary(day, id)

  prove rules.has_full_time(day, legs, id)

  time_moves_on(day, legs, Int(id), legs.size)
}

proof fn time_moves_on(day: Day, legs: [Leg], mover: Int, done: Int) {
  require 0 <= mover < day.movers.size, 0 <= done <= legs.size, rules.all_kept(day, legs)
  claim day.movers[mover].earliest <= whereabouts(day, legs[..done], mover).since

  if done > 0 { time_moves_on(day, legs, mover, done - 1) }
}

proof fn journey_is_made(day: Day, legs: [Leg], id: MoverId, journey: Journey) {
  require Int(id) < day.movers.size, rules.all_kept(day, legs), is_needed(day, id, journey)
  claim is_possible(day, id, journey)

  landed = day.trips.find_where(
    trip => trip.aboard.has(id)
      and trip.to == journey.from
      and free_after(day, trip, id) == journey.free_at
  )
  launching = day.trips.find_where(
    trip => trip.aboard.has(id)
      and trip.from == journey.to
      and due_for(day, trip, id) == journey.due_at
  )
  first = if landed is some(trip) { leg_of(day, legs, trip) + 1 } else { 0 }
  done = if launching is some(trip) { leg_of(day, legs, trip) } else { legs.size }

  // So the journey spans legs[first..done]. Those can't be the wrong way round, since the mover is
  // free before it's due.
  prove rules.has_full_time(day, legs, id)
  if first > 0 { busy_while_moving(day, legs, id, first - 1) }
  if done < legs.size { busy_while_moving(day, legs, id, done) }
  prove first <= done

  // The legs in between lie inside the journey, when the mover is ashore, so none can be a trip.
  prove every at in first..done {
    is_driven_within(legs[at], id, journey.free_at, journey.due_at)
  } by {
    busy_while_moving(day, legs, id, at)
  }

  drives_add_up(day, legs, id, first, done, journey.free_at, journey.due_at)
}

spec fn is_driven_within(leg: Leg, id: MoverId, since: Int, until: Int) -> Bool {
  if leg.aboard.has(id) {
    leg.way is :road(_) and since <= leg.departs and leg.arrives <= until
  }
}

proof fn drives_add_up(
  day: Day,
  legs: [Leg],
  id: MoverId,
  first: Int,
  done: Int,
  since: Int,
  until: Int,
) {
  require Int(id) < day.movers.size, 0 <= first <= done <= legs.size, rules.all_kept(day, legs)
  require since <= until, every at in first..done { is_driven_within(legs[at], id, since, until) }

  spec start = whereabouts(day, legs[..first], Int(id))
  spec finish = whereabouts(day, legs[..done], Int(id))
  claim can_get(day, id, start.place, finish.place, until - since)

  decreases done

  if first == done { return }
  leg = legs[done - 1]
  if not carries(leg, Int(id)) {
    drives_add_up(day, legs, id, first, done - 1, since, until)
    return
  }

  prove rules.has_full_time(day, legs, id)

  drives_add_up(day, legs, id, first, done - 1, since, leg.departs)
  roads.routes_join(
    day.map.roads,
    Int(start.place),
    Int(leg.from),
    Int(leg.to),
    leg.departs - since,
    leg.arrives - leg.departs,
  )
  roads.more_time_will_do(
    day.map.roads,
    Int(start.place),
    Int(leg.to),
    leg.arrives - since,
    until - since,
  )
}
