// Finds the drives that could close one gap, whether they're in the draft or would be new.
part of repair

// A drive, and where it stands in the draft's order.
data Slot { position: Int, from: PlaceId, to: PlaceId, minutes: Int }

// Puts `riders` of the party on a drive that's then made with `crew`.
data Choice { mover: MoverId, slot: Slot, is_new: Bool, crew: Crew, riders: Int, cost: Int }

// Looks for the best way to close one gap.
type Chooser {
  problem: read Problem,
  draft: read Draft,
  survey: read Survey,
  taste: Taste,
  placed: [MoverId],   // The vehicles that this run has driven to where they're needed.
  too_slow: [Choice],  // These have been tried on this draft, and their stops didn't fit.
  gap: Stay,
  party_size: Int,
  best: Choice? = none,
}

fn Chooser.role(self) -> read Role { @problem.day.movers[@gap.mover].role }

fn Chooser.consider_joining(edit self, edit rng: Rng) {
  for position in @gap.after + 1..@gap.before {
    move = @draft.moves[position]
    :road(crew) = move.way else continue
    if not @brings_closer(move) { continue }
    slot = Slot { position, from: move.from, to: move.to, minutes: move.minutes }
    window = @survey.departures[position]
    var offer =
      Offer { window, old_strain: window.strain() }.and_also(@offer(@gap.mover, slot, edit rng))
    if not offer.window.is_open() { continue }
    if @strain_cost(offer) > 0 and @counts_every_guest(move.aboard) {
      offer.cost += @others_strain_cost(offer, move.aboard)
    }

    @weigh(slot, false, crew, @room(@problem.outfit_of(crew), move.aboard), offer)
    if crew.trailer is not none or @role() is not :raft | :trailer(_) { continue }

    // Hitching a trailer may make room.
    for outfit in @problem.outfits {
      if outfit.vehicle != crew.vehicle { continue }
      trailer = outfit.trailer else continue
      driver = move.aboard.first_where(id => outfit.drivers.has(id)) else continue
      towing = offer.and_also(@helper_offer(trailer, slot, edit rng))
      @weigh(slot, false, Crew { ..crew, driver, trailer }, @room(outfit, move.aboard), towing)
    }
  }
}

fn Chooser.brings_closer(self, move: Move) -> Bool {
  move.from == @gap.from
    or move.to == @gap.to
    or @problem.minutes(@gap.from, move.from) + @problem.minutes(move.to, @gap.to)
      < @problem.minutes(@gap.from, @gap.to)
}

const positions_tried = 10

fn Chooser.consider_new_drives(edit self, edit rng: Rng) {
  // Now and then the drive covers just part of the gap, so that a load can change vehicles.
  var from = @gap.from, to = @gap.to
  via = PlaceId(rng.below(@problem.day.map.names.size))
  if via != from and via != to and rng.chance(0.05) {
    if rng.chance(0.5) { from = via } else { to = via }
  }

  minutes = @problem.minutes(from, to)
  count = @gap.before - @gap.after
  tries = min(count, positions_tried)
  for part in 0..tries {
    position = @gap.after + 1 + rng.between(part * count / tries, (part + 1) * count / tries - 1)
    @consider_new_drive(Slot { position, from, to, minutes }, edit rng)
  }
}

fn Chooser.consider_new_drive(edit self, slot: Slot, edit rng: Rng) {
  var load = @offer(@gap.mover, slot, edit rng)
  if not load.window.is_open() { return }
  load.cost += slot.minutes * timetable.driving_minute

  var offers = SideTable<MoverId, Offer>.new()
  for id: MoverId, mover in @problem.day.movers {
    offers.push(
      if mover.role is :guest | :raft { free_offer } else { @helper_offer(id, slot, edit rng) }
    )
  }

  for outfit in @problem.outfits {
    if not outfit.can_carry(@problem.day, @gap.mover) { continue }
    var hauling = load.and_also(offers[outfit.vehicle])
    if outfit.trailer is some(trailer) {
      if @role() is not :raft | :trailer(_)
          and not @saves_unhitching(outfit.vehicle, trailer, slot) {
        continue
      }

      hauling = hauling.and_also(offers[trailer])
    }

    if not hauling.window.is_open() { continue }
    for driver in outfit.drivers {
      crew = Crew { vehicle: outfit.vehicle, driver, trailer: outfit.trailer }
      riders = if driver == @gap.mover { 1 } else { @room(outfit, [driver]) }
      @weigh(slot, true, crew, riders, hauling.and_also(offers[driver]))
    }
  }
}

// A trailer that's on the vehicle already may be quicker to take along than to leave.
fn Chooser.saves_unhitching(self, vehicle: MoverId, trailer: MoverId, slot: Slot) -> Bool {
  if @problem.day.stop_minutes.trailer == 0 { return false }
  last = @survey.stay_at(vehicle, slot.position).after
  last >= 0 and @survey.stay_at(trailer, slot.position).after == last
}

// Returns how many of the party's kind an outfit can take, beside those aboard.
fn Chooser.room(self, outfit: Outfit, aboard: [MoverId]) -> Int {
  match @role() {
    :guest | :staff(_) => outfit.seats - aboard.count(id => @problem.day.movers[id].is_person())
    :raft => outfit.raft_spaces - aboard.count(id => @problem.day.movers[id].role is :raft)
    :vehicle(_) | :trailer(_) => Int(outfit.can_carry(@problem.day, @gap.mover))
  }
}

fn Chooser.weigh(edit self, slot: Slot, is_new: Bool, crew: Crew, room: Int, offer: Offer) {
  if room == 0 or not offer.window.is_open() or not @beats_best(offer.cost) { return }
  riders = min(room, @party_size)
  cost = @cost_of(offer, riders)
  if not @beats_best(cost) { return }
  choice = Choice { mover: @gap.mover, slot, is_new, crew, riders, cost }
  if @problem.has_stops { @weigh_with_stops(choice, offer) } else { @best = choice }
}

fn Chooser.beats_best(self, cost: Int) -> Bool {
  if @best is some(best) { cost < best.cost } else { true }
}
