// Why the outfits leave out no drive that the rules allow.
part of fleet

spec fn holds_licenses(day: Day, id: MoverId, needed: [MoverId]) -> Bool {
  role(day, id) is some(:staff(licenses)) and every each in needed { licenses.has(each) }
}

spec fn is_licensed(day: Day, crew: Crew) -> Bool {
  role(day, crew.driver) is some(:staff(licenses))
    and role(day, crew.vehicle) is some(:vehicle(vehicle))
    and licenses.has(crew.vehicle)
    and if crew.trailer is some(trailer) { licenses.has(trailer) and vehicle.tows.has(trailer) }
}

spec fn spaces_on(day: Day, trailer: MoverId?) -> Int {
  if trailer is some(id) and role(day, id) is some(:trailer(spaces)) { spaces } else { 0 }
}

spec fn describes(outfit: Outfit, day: Day, crew: Crew) -> Bool {
  role(day, crew.vehicle) is some(:vehicle(vehicle))
    and outfit.vehicle == crew.vehicle
    and outfit.trailer == crew.trailer
    and outfit.drivers.has(crew.driver)
    and outfit.seats == vehicle.seats
    and outfit.raft_spaces == vehicle.raft_spaces + spaces_on(day, crew.trailer)
}

spec fn is_listed(found: [Outfit], day: Day, crew: Crew) -> Bool {
  any outfit in found { describes(outfit, day, crew) }
}
