// Finds plain reasons why a day can't work, however the vehicles are used. A day that has none may
// still be impossible, but everyone in it has time to get from each appointment to the next.
import ./clock { Minute }
import ./day { Day, Mover, MoverId, Trip }
import ./fleet { Outfit }
import ./plan { Leg }
import ./roads { PlaceId, can_drive }
import ./rules { busy_from, busy_until, carries, due_for, free_after, has_a_plan, whereabouts }

part proofs/obstacles

// Returns at most one sentence for each mover.
pub fn find(day: Day) -> List<Text> {
  claim if has_a_plan(day) { result.is_empty() }

  outfits = fleet.outfits(day)
  var found = List<Text>()
  for id: MoverId, _ in day.movers {
    if first_obstacle(day, outfits, id) is some(sentence) { found.push(sentence) }
  }

  found
}

// A way by road that a mover can't avoid. If it's already in the right place, from equals to.
data Journey { from: PlaceId, free_at: Minute, to: PlaceId, due_at: Minute, purpose: Text }

fn journeys(day: Day, id: MoverId) -> List<Journey> {
  proved require Int(id) < day.movers.size
  claim if has_clear_diary(day, id) {
    every journey in result { is_needed(day, id, journey) }
  }

  mover = day.movers[id]
  booked = day.trips.filter(each => each.aboard.has(id)).sorted_by(each => each.launches)
  prove if has_clear_diary(day, id) { are_apart(day, id, booked) }
  prove every trip in booked { day.trips.has(trip) and trip.aboard.has(id) }

  var found = List<Journey>(), from = mover.start, free_at = mover.earliest
  for at, trip in booked {
    invariant if has_clear_diary(day, id) {
      every journey in found { is_needed(day, id, journey) }
    }

    invariant if at == 0 {
      from == mover.start and free_at == mover.earliest
    } else {
      from == booked[at - 1].to and free_at == free_after(day, booked[at - 1], id)
    }

    due_at = trip.due_at(mover.role)
    found.push(Journey { from, free_at, to: trip.from, due_at, purpose: trip.name })
    (from, free_at) = (trip.to, trip.free_at(mover.role))
  }

  found
    + [Journey { from, free_at, to: mover.overnight, due_at: mover.latest, purpose: "the night" }]
}

fn first_obstacle(day: Day, outfits: [Outfit], id: MoverId) -> Text? {
  proved require Int(id) < day.movers.size and covers(outfits, day, id)
  claim if has_a_plan(day) { result is none }

  proof what_a_plan_shows(day, id)
  mover = day.movers[id]
  for journey in journeys(day, id) {
    reason = obstacle(day, outfits, id, journey) else continue
    return "{mover.name} must be at {day.place_name(journey.to)} by {clock.format(journey.due_at)} for {journey.purpose}, but {reason}."
  }

  none
}

fn obstacle(day: Day, outfits: [Outfit], id: MoverId, journey: Journey) -> Text? {
  proved require covers(outfits, day, id)
  claim if is_possible(day, id, journey) { result is none }

  (from, free_at) = (day.place_name(journey.from), clock.format(journey.free_at))
  if journey.free_at > journey.due_at { return "isn't free until {free_at}" }
  if journey.from == journey.to { return none }

  minutes = day.map.minutes(journey.from, journey.to) else return "no road leads there from {from}"
  if journey.free_at + minutes > journey.due_at {
    return "can't leave {from} until {free_at}, and the drive takes {minutes} min"
  }

  if outfits.any(outfit => outfit.can_carry(day, id)) { return none }
  lack_of_transport(day.movers[id])
}

fn lack_of_transport(mover: Mover) -> Text {
  match mover.role {
    :guest | :staff(_) => "no vehicle with a driver has a seat to spare"
    :raft => "no vehicle with a driver can carry a raft"
    :vehicle(_) => "nobody may drive it"
    :trailer(_) => "no vehicle with a driver may tow it"
  }
}
