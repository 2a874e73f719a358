// The ways that a day's vehicles, trailers and drivers can be put together.
import ./day { Day, MoverId }

// A vehicle, alone or with one trailer, that somebody may drive.
pub data Outfit {
  vehicle: MoverId,
  trailer: MoverId?,
  seats: Int,
  raft_spaces: Int,
  drivers: List<MoverId>,
}

pub fn outfits(day: Day) -> List<Outfit> {
  var found = List<Outfit>()
  for id: MoverId, mover in day.movers {
    :vehicle(vehicle) = mover.role else continue
    alone = Outfit {
      vehicle: id,
      trailer: none,
      seats: vehicle.seats,
      raft_spaces: vehicle.raft_spaces,
      drivers: licensed_for(day, [id]),
    }

    found.push(alone)
    for trailer in vehicle.tows {
      :trailer(spaces) = day.movers[trailer].role else panic("a vehicle only tows trailers")
      drivers = licensed_for(day, [id, trailer])
      found.push(Outfit { ..alone, trailer, raft_spaces: alone.raft_spaces + spaces, drivers })
    }
  }

  found.retain(outfit => not outfit.drivers.is_empty())
  found
}

fn licensed_for(day: Day, needed: [MoverId]) -> List<MoverId> {
  var drivers = List<MoverId>()
  for id: MoverId, mover in day.movers {
    if mover.role is :staff(licenses) and needed.all(each => licenses.has(each)) {
      drivers.push(id)
    }
  }

  drivers
}

pub fn Outfit.can_carry(self, day: Day, mover: MoverId) -> Bool {
  match day.movers[mover].role {
    :guest | :staff(_) => @seats > 1 or @drivers.has(mover)
    :raft => @raft_spaces > 0
    :vehicle(_) => @vehicle == mover
    :trailer(_) => @trailer == mover
  }
}
