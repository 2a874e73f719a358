// The day that has to be planned: who and what there is, and which trips run.
import ./clock { Minute, day_minutes }
import ./roads { PlaceId, RoadMap }

pub data Day {
  map: RoadMap,  // The landings come first, from upstream to downstream.
  movers: List<Mover>,
  trips: List<Trip>,
  stop_minutes: StopMinutes = StopMinutes {},
  round_pickups: RoundMinutes = 1,
}

// A time is round if it's a multiple of this. With 1, every time is.
pub type RoundMinutes = Int where 1 <= it <= 60

// What it takes, at one end of a drive, for all its passengers to get on or off, for each raft to
// be loaded or unloaded, and for a trailer to be hitched or unhitched.
pub data StopMinutes { people: Allowance = 0, raft: Allowance = 0, trailer: Allowance = 0 }

pub type MoverId = index of Day.movers
pub type TripId = index of Day.trips

// Anyone or anything that has a trail through the day.
pub data Mover {
  name: Text,
  role: Role,
  start: PlaceId,
  overnight: PlaceId,
  earliest: Minute,                // It can't leave its start before this,
  latest: Minute,                  // and has to be at its overnight place by this.
  has_own_earliest: Bool = false,  // Otherwise `earliest` is when the day starts.
}

pub type Role =
  | guest
  | staff(licenses: List<MoverId>)  // The vehicles and trailers that they may drive and tow.
  | raft
  | vehicle(Vehicle)
  | trailer(raft_spaces: u32)

pub data Vehicle {
  seats: u32,  // The driver takes one of these.
  raft_spaces: u32,
  tows: List<MoverId>,
}

pub data Trip {
  name: Text,
  from: PlaceId,
  to: PlaceId,
  launches: Minute,
  lands: Minute,
  aboard: List<MoverId>,  // Its people and rafts.
  rigging: Allowance = 0,
  briefing: Allowance = 0,
  derigging: Allowance = 0,
}
  where from < to,
    launches < lands,
    rigging + briefing <= launches,
    lands + derigging <= day_minutes

// The minutes that are allowed for a job.
pub type Allowance = Int where 0 <= it <= day_minutes

// When someone or something on the trip has to be at its first landing.
pub fn Trip.due_at(self, role: Role) -> Minute {
  @launches - @briefing - if role is :guest { 0 } else { @rigging }
}

// When it can leave the last landing.
pub fn Trip.free_at(self, role: Role) -> Minute {
  if role is :guest { @lands } else { @lands + @derigging }
}

pub fn Mover.is_person(self) -> Bool { @role is :guest | :staff(_) }

// A guest who is on no trip waits for their first drive from their own earliest time, if they have
// one. Everyone else's day begins when they're first needed.
pub fn Day.waits_from(self, id: MoverId) -> Minute? {
  mover = @movers[id]
  if mover.role is not :guest or not mover.has_own_earliest { return none }
  if @trips.any(trip => trip.aboard.has(id)) { none } else { mover.earliest }
}

pub fn Day.place_name(self, place: PlaceId) -> Str { @map.names[place] }
