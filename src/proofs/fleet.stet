// Why the outfits leave out no drive that the rules allow.
part of fleet

spec fn holds_licenses(day: Day, id: MoverId, needed: [MoverId]) -> Bool {
  role(day, id) is some(:staff(licenses)) and every each in needed { licenses.has(each) }
}

spec fn is_licensed(day: Day, rig: Rig) -> Bool {
  role(day, rig.driver) is some(:staff(licenses))
    and role(day, rig.vehicle) is some(:vehicle(vehicle))
    and licenses.has(rig.vehicle)
    and if rig.trailer is some(trailer) { licenses.has(trailer) and vehicle.tows.has(trailer) }
}

spec fn spaces_on(day: Day, trailer: MoverId?) -> Int {
  if trailer is some(id) and role(day, id) is some(:trailer(spaces)) { spaces } else { 0 }
}

spec fn describes(outfit: Outfit, day: Day, rig: Rig) -> Bool {
  role(day, rig.vehicle) is some(:vehicle(vehicle))
    and outfit.vehicle == rig.vehicle
    and outfit.trailer == rig.trailer
    and outfit.drivers.has(rig.driver)
    and outfit.seats == vehicle.seats
    and outfit.raft_spaces == vehicle.raft_spaces + spaces_on(day, rig.trailer)
}

spec fn is_listed(found: [Outfit], day: Day, rig: Rig) -> Bool {
  any outfit in found { describes(outfit, day, rig) }
}

proof fn carries_everyone(found: [Outfit], day: Day) {
  require every rig: Rig {
    if is_licensed(day, rig) { is_listed(found, day, rig) }
  }

  claim every id: MoverId {
    if rules.can_go_by_road(day, id) {
      any outfit in found { has_room_for(outfit, day, id) }
    }
  } by {
    prove every leg: Leg {
      if leg.way is :road(rig)
          and rules.is_driven(day, leg, rig)
          and rules.fits(day, leg, rig)
          and leg.aboard.has(id) {
        any outfit in found { has_room_for(outfit, day, id) }
      }
    } by {
      if leg.way is :road(rig) { carries_its_load(found, day, leg, rig, id) }
    }
  }
}

proof fn carries_its_load(found: [Outfit], day: Day, leg: Leg, rig: Rig, id: MoverId) {
  require rules.is_driven(day, leg, rig), rules.fits(day, leg, rig), leg.aboard.has(id)
  require Int(id) < day.movers.size, if is_licensed(day, rig) { is_listed(found, day, rig) }
  claim any outfit in found { has_room_for(outfit, day, id) }

  prove is_licensed(day, rig)

  if id != rig.driver and role(day, id) is some(:guest | :staff(_)) {
    two_people(day, leg.aboard, id, rig.driver)
  }
}

proof fn two_people(day: Day, aboard: [MoverId], one: MoverId, other: MoverId) {
  require one != other, aboard.has(one), aboard.has(other)
  require role(day, one) is some(:guest | :staff(_)), role(day, other) is some(:guest | :staff(_))
  claim aboard.count(id => role(day, id) is some(:guest | :staff(_))) >= 2
}
