// The ways that a day's vehicles, trailers and drivers can be put together.
import ./day { Day, MoverId }
import ./plan { Crew, Leg }
import ./rules { role }

part proofs/fleet

// A vehicle, alone or with one trailer, that somebody may drive. With one of those drivers, it
// makes a Crew.
pub data Outfit {
  vehicle: MoverId,
  trailer: MoverId?,
  seats: Int,
  raft_spaces: Int,
  drivers: List<MoverId>,
}

pub fn outfits(day: Day) -> List<Outfit> {
  // Whoever can be on some drive within the rules can be carried by one of these.
  claim every id: MoverId {
    if rules.can_go_by_road(day, id) {
      any outfit in result { has_room_for(outfit, day, id) }
    }
  }

  var found = List<Outfit>()
  for id: MoverId, mover in day.movers {
    invariant every crew: Crew {
      if Int(crew.vehicle) < Int(id) and is_licensed(day, crew) { is_listed(found, day, crew) }
    }

    :vehicle(vehicle) = mover.role else continue
    alone = Outfit {
      vehicle: id,
      trailer: none,
      seats: vehicle.seats,
      raft_spaces: vehicle.raft_spaces,
      drivers: licensed_for(day, [id]),
    }

    found.push(alone)
    for at, trailer in vehicle.tows {
      invariant every crew: Crew {
        is_done = Int(crew.vehicle) < Int(id)
          or (crew.vehicle == id
            and if crew.trailer is some(towed) { vehicle.tows[..at].has(towed) })
        if is_done and is_licensed(day, crew) { is_listed(found, day, crew) }
      }

      :trailer(spaces) = day.movers[trailer].role else panic("a vehicle only tows trailers")
      drivers = licensed_for(day, [id, trailer])
      found.push(Outfit { ..alone, trailer, raft_spaces: alone.raft_spaces + spaces, drivers })
    }
  }

  found.retain(outfit => not outfit.drivers.is_empty())
  found
}

fn licensed_for(day: Day, needed: [MoverId]) -> List<MoverId> {
  claim every id: MoverId { result.has(id) == holds_licenses(day, id, needed) }

  var drivers = List<MoverId>()
  for id: MoverId, mover in day.movers {
    if mover.role is :staff(licenses) and needed.all(each => licenses.has(each)) {
      drivers.push(id)
    }
  }

  drivers
}

pub fn Outfit.can_carry(self, day: Day, mover: MoverId) -> Bool {
  claim result == has_room_for(self, day, mover)

  match day.movers[mover].role {
    :guest | :staff(_) => @seats > 1 or @drivers.has(mover)
    :raft => @raft_spaces > 0
    :vehicle(_) => @vehicle == mover
    :trailer(_) => @trailer == mover
  }
}

pub spec fn has_room_for(outfit: Outfit, day: Day, mover: MoverId) -> Bool {
  match role(day, mover) {
    some(:guest | :staff(_)) => outfit.seats > 1 or outfit.drivers.has(mover)
    some(:raft) => outfit.raft_spaces > 0
    some(:vehicle(_)) => outfit.vehicle == mover
    some(:trailer(_)) => outfit.trailer == mover
    none => false
  }
}
