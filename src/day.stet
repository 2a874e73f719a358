// The day that has to be planned: who and what there is, and which trips run.
import ./clock { Minute }
import ./roads { PlaceId, RoadMap }

pub data Day {
  map: RoadMap,  // The landings come first, from upstream to downstream.
  movers: List<Mover>,
  trips: List<Trip>,
}

pub type MoverId = index of Day.movers
pub type TripId = index of Day.trips

// Anyone or anything that has a trail through the day.
pub data Mover {
  name: Text,
  role: Role,
  start: PlaceId,
  overnight: PlaceId,
  earliest: Minute,  // It can't leave its start before this,
  latest: Minute,    // and has to be at its overnight place by this.
}

pub type Role =
  | guest
  | staff(licenses: List<MoverId>)  // The vehicles and trailers that they may drive and tow.
  | raft
  | vehicle(Vehicle)
  | trailer(raft_spaces: u32)

pub data Vehicle {
  seats: u32,  // The driver takes one of these.
  raft_spaces: u32,
  tows: List<MoverId>,
}

pub data Trip {
  name: Text,
  from: PlaceId,
  to: PlaceId,
  launches: Minute,
  lands: Minute,
  aboard: List<MoverId>,  // Its people and rafts.
} where from < to, launches < lands

pub fn Mover.is_person(self) -> Bool { @role is :guest | :staff(_) }

pub fn Day.place_name(self, place: PlaceId) -> Str { @map.names[place] }
