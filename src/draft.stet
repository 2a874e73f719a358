// An unfinished plan. It has an order but no times, and its trails may have gaps. Each of its
// drives is already within the rules on drivers, seats and spaces.
import ./day { MoverId, TripId }
import ./plan { Way }
import ./problem { Problem }
import ./roads { PlaceId }

pub data Draft { moves: List<Move> }

// A leg that hasn't been given its time yet.
pub data Move { from: PlaceId, to: PlaceId, minutes: Int, way: Way, aboard: List<MoverId> }

// Returns the draft that has the trips and no drives.
pub fn Draft.new(problem: Problem) -> Draft {
  var trips = List<(Int, Move)>()
  for id: TripId, trip in problem.day.trips {
    minutes = trip.lands - trip.launches
    trips.push(
      (
        trip.launches,
        Move { from: trip.from, to: trip.to, minutes, way: :river(id), aboard: trip.aboard },
      )
    )
  }

  trips.sort_by(trip => trip.0)
  Draft { moves: trips.map(trip => trip.1) }
}
