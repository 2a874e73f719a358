// Why the outfits leave out no drive that the rules allow.
part of fleet

spec fn holds_licenses(day: Day, id: MoverId, needed: [MoverId]) -> Bool {
  role(day, id) is some(:staff(licenses)) and every each in needed { licenses.has(each) }
}

spec fn is_licensed(day: Day, rig: Rig) -> Bool {
  role(day, rig.driver) is some(:staff(licenses))
    and role(day, rig.vehicle) is some(:vehicle(vehicle))
    and licenses.has(rig.vehicle)
    and if rig.trailer is some(trailer) { licenses.has(trailer) and vehicle.tows.has(trailer) }
}

spec fn spaces_on(day: Day, trailer: MoverId?) -> Int {
  if trailer is some(id) and role(day, id) is some(:trailer(spaces)) { spaces } else { 0 }
}

spec fn describes(outfit: Outfit, day: Day, rig: Rig) -> Bool {
  role(day, rig.vehicle) is some(:vehicle(vehicle))
    and outfit.vehicle == rig.vehicle
    and outfit.trailer == rig.trailer
    and outfit.drivers.has(rig.driver)
    and outfit.seats == vehicle.seats
    and outfit.raft_spaces == vehicle.raft_spaces + spaces_on(day, rig.trailer)
}

spec fn is_listed(found: [Outfit], day: Day, rig: Rig) -> Bool {
  any outfit in found { describes(outfit, day, rig) }
}
