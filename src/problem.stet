// A day, along with the facts about it that the search looks up all the time.
import ./clock { day_minutes }
import ./day { Day, MoverId, StopMinutes }
import ./fleet { Outfit }
import ./plan { Crew }
import ./roads { PlaceId }
import ./window { Window }

// The search treats a missing road as one that takes longer than the whole day.
const no_road = 2 * day_minutes

pub data Problem {
  day: Day,
  outfits: List<Outfit>,
  hours: SideTable<MoverId, Window>,  // When each mover leaves its start and ends its day.
  has_stops: Bool,                    // Getting on and off takes time.
  has_allowances: Bool,               // Something takes time apart from driving and the river.
}

pub fn Problem.new(take day: Day) -> Problem {
  var hours = SideTable<MoverId, Window>.new()
  for id: MoverId, _ in day.movers { hours.push(hours_of(day, id)) }
  has_stops = day.stop_minutes != StopMinutes {}
  has_allowances =
    has_stops or day.trips.any(trip => trip.rigging + trip.briefing + trip.derigging > 0)
  Problem { outfits: fleet.outfits(day), hours, has_stops, has_allowances, day }
}

pub fn Problem.minutes(self, from: PlaceId, to: PlaceId) -> Int {
  @day.map.minutes(from, to) else no_road
}

pub fn Problem.outfit_of(self, crew: Crew) -> read Outfit {
  @outfits.first_where(outfit => outfit.vehicle == crew.vehicle and outfit.trailer == crew.trailer)
    else panic("every drive is made with one of the outfits")
}

// A guest would like to be driven straight to their first trip, and straight home from their last.
// One who is waiting for a transfer would like to be driven there at once.
fn hours_of(day: Day, id: MoverId) -> Window {
  mover = day.movers[id]
  var hours = Window.between(mover.earliest, mover.latest)
  if mover.role is not :guest { return hours }

  if day.waits_from(id) is some(ready)
      and day.map.minutes(mover.start, mover.overnight) is some(minutes) {
    hours.wanted_by = ready + ride(day, minutes)
  }

  trips = day.trips.filter(trip => trip.aboard.has(id))
  if trips.min_by(trip => trip.launches) is some(first)
      and day.map.minutes(mover.start, first.from) is some(minutes) {
    hours.wanted_from = first.due_at(mover.role) - ride(day, minutes)
  }

  if trips.max_by(trip => trip.lands) is some(last)
      and day.map.minutes(last.to, mover.overnight) is some(minutes) {
    hours.wanted_by = last.free_at(mover.role) + ride(day, minutes)
  }

  hours
}

// What a direct drive of some minutes takes a passenger, with getting on and off.
fn ride(day: Day, minutes: Int) -> Int {
  if minutes == 0 { 0 } else { minutes + 2 * day.stop_minutes.people }
}
