// Closes the gaps in a draft, one at a time. A gap is closed by joining a drive that's there, or by
// adding one. A new drive takes a vehicle and a driver out of their way, which opens gaps for them,
// and closing those is how trucks come to be left at landings and their drivers fetched.
import random { Rng }
import ./day { MoverId, Role }
import ./draft { Draft, Move }
import ./fleet { Outfit }
import ./plan { Crew }
import ./problem { Problem }
import ./roads { PlaceId }
import ./stop { Stop }
import ./survey { Stay, Survey }
import ./timetable
import ./window { Window, all_day }

// Works until no gap can be closed, or until it seems to be going round in circles. With
// `max_moves`, only a finished draft of that size is of use, so it stops as soon as it can't get
// one. The survey has to be the draft's, and still is afterward. A draft that's on time stays so.
pub fn close_gaps(
  problem: Problem,
  edit draft: Draft,
  edit survey: Survey,
  edit rng: Rng,
  max_moves: Int? = none,
) {
  taste = Taste.random(edit rng)
  var stuck = List<MoverId>(), placed = List<MoverId>(), too_slow = List<Choice>()
  for _ in 0..10 + 3 * survey.gaps.size {
    gap = next_gap(problem, survey, stuck, taste, edit rng) else return
    party = party_of(problem, draft, survey, gap)
    var chooser = Chooser {
      problem,
      draft,
      survey,
      taste,
      placed,
      too_slow,
      gap,
      party_size: party.size,
    }

    chooser.consider_joining(edit rng)
    chooser.consider_new_drives(edit rng)
    choice = chooser.best else {
      if max_moves is not none { return }
      stuck.extend(party)
      continue
    }

    if choice.is_new and max_moves is some(limit) and draft.moves.size >= limit { return }

    if not try_choice(problem, edit draft, edit survey, choice, party) {
      too_slow.push(choice)
      continue
    }

    too_slow.clear()
    if gap.mover == choice.crew.vehicle { placed.push_unique(gap.mover) }
  }
}

// How one run of repairs weighs its choices. Each run draws its own, so that runs differ.
data Taste {
  per_gap: Int,    // What any gap costs, in minutes, on top of its length.
  staff_gap: Int,  // These are costs for each minute.
  vehicle_gap: Int,
  trailer_gap: Int,
  load_gap: Int,
  strain: Int,
  undoing: Int,  // What it costs to take a vehicle away from where it was just placed.
  noise: Int,
  disorder: Int,  // How far gaps may be taken out of their usual order.
}

fn Taste.random(edit rng: Rng) -> Taste {
  Taste {
    per_gap: rng.between(5, 40),
    staff_gap: rng.between(1, 10),
    vehicle_gap: rng.between(6, 14),
    trailer_gap: rng.between(2, 10),
    load_gap: rng.between(8, 24),
    strain: rng.between(0, 3 * timetable.guest_minute),
    undoing: rng.between(0, 2000),
    noise: 1 << rng.between(1, 7),
    disorder: rng.between(5, 60),
  }
}

fn Taste.gap_minute(self, role: Role) -> Int {
  match role {
    :guest | :raft => @load_gap
    :staff(_) => @staff_gap
    :vehicle(_) => @vehicle_gap
    :trailer(_) => @trailer_gap
  }
}

// Empty drives come last, since the loaded ones decide where they have to go.
table turn(role: Role) -> Int {
  :raft       => 0
  :guest      => 2
  :staff(_)   => 10
  :trailer(_) => 12
  :vehicle(_) => 16
}

fn next_gap(
  problem: Problem,
  survey: Survey,
  stuck: [MoverId],
  taste: Taste,
  edit rng: Rng,
) -> Stay? {
  var best: Stay? = none, best_turn = Int.max_value()
  for gap in survey.gaps {
    its_turn = 16 * turn(problem.day.movers[gap.mover].role) + rng.below(16 * taste.disorder)
    if its_turn < best_turn and not stuck.has(gap.mover) { (best, best_turn) = (gap, its_turn) }
  }

  best
}

// Guests, or rafts, that have just the same gap are moved together as far as there's room.
fn party_of(problem: Problem, draft: Draft, survey: Survey, gap: Stay) -> List<MoverId> {
  role = problem.day.movers[gap.mover].role
  if role is not :guest | :raft { return [gap.mover] }
  free_time = survey.free_time(problem, draft, gap)
  survey.gaps.filter_map(other => {
    is_alike = Stay { ..other, mover: gap.mover } == gap
      and problem.day.movers[other.mover].role == role
      and survey.free_time(problem, draft, other) == free_time
    if is_alike { other.mover } else { none }
  })
}

// A drive, and where it stands in the draft's order.
data Slot { position: Int, from: PlaceId, to: PlaceId, minutes: Int }

// Puts `riders` of the party on a drive that's then made with `crew`.
data Choice { mover: MoverId, slot: Slot, is_new: Bool, crew: Crew, riders: Int, cost: Int }

// A choice can lengthen the stops of other drives, which the chooser doesn't see. If that leaves
// too little time, this takes the choice back and returns false.
fn try_choice(
  problem: Problem,
  edit draft: Draft,
  edit survey: Survey,
  choice: Choice,
  party: [MoverId],
) -> Bool {
  position = choice.slot.position
  joined: Move? = if problem.has_stops and not choice.is_new { draft.moves[position] } else { none }
  apply(edit draft, choice, party)
  survey.update(problem, draft)
  if not problem.has_stops or survey.is_on_time() { return true }

  if joined is some(move) { draft.moves[position] = move } else { draft.moves.remove(position) }
  survey.update(problem, draft)
  false
}

fn apply(edit draft: Draft, choice: Choice, party: [MoverId]) {
  (slot, crew) = (choice.slot, choice.crew)
  if choice.is_new {
    move = Move {
      from: slot.from,
      to: slot.to,
      minutes: slot.minutes,
      way: :road(crew),
      aboard: [crew.vehicle, crew.driver],
    }

    draft.moves.insert(slot.position, move)
  }

  edit drive = draft.moves[slot.position]
  drive.way = :road(crew)
  if crew.trailer is some(trailer) { drive.aboard.push_unique(trailer) }
  for id in party[..choice.riders] { drive.aboard.push_unique(id) }
}

// What it takes for some movers to be on a drive: when it could leave, what that does to their
// gaps, and how much strain they were under already.
data Offer { window: Window, cost: Int = 0, old_strain: Int = 0 }

const free_offer = Offer { window: all_day }

fn Offer.and_also(self, other: Offer) -> Offer {
  Offer {
    window: @window.overlap(other.window),
    cost: @cost + other.cost,
    old_strain: max(@old_strain, other.old_strain),
  }
}

// Looks for the best way to close one gap.
type Chooser {
  problem: read Problem,
  draft: read Draft,
  survey: read Survey,
  taste: Taste,
  placed: [MoverId],   // The vehicles that this run has driven to where they're needed.
  too_slow: [Choice],  // These have been tried on this draft, and their stops didn't fit.
  gap: Stay,
  party_size: Int,
  best: Choice? = none,
}

fn Chooser.consider_joining(edit self, edit rng: Rng) {
  for position in @gap.after + 1..@gap.before {
    move = @draft.moves[position]
    :road(crew) = move.way else continue
    if not @brings_closer(move) { continue }
    slot = Slot { position, from: move.from, to: move.to, minutes: move.minutes }
    window = @survey.departures[position]
    var offer =
      Offer { window, old_strain: window.strain() }.and_also(@offer(@gap.mover, slot, edit rng))
    if not offer.window.is_open() { continue }
    offer.cost += @cost_of_sharing(offer, move.aboard)

    @weigh(slot, false, crew, @room(@problem.outfit_of(crew), move.aboard), offer)
    if crew.trailer is not none or @role() is not :raft | :trailer(_) { continue }

    // Hitching a trailer may make room.
    for outfit in @problem.outfits {
      if outfit.vehicle != crew.vehicle { continue }
      trailer = outfit.trailer else continue
      driver = move.aboard.first_where(id => outfit.drivers.has(id)) else continue
      towing = offer.and_also(@helper_offer(trailer, slot, edit rng))
      @weigh(slot, false, Crew { ..crew, driver, trailer }, @room(outfit, move.aboard), towing)
    }
  }
}

// Strain is priced as if it fell on one guest, but sharing a ride may hold up a whole vanload. This
// prices it for the others too. It's only for rides with a waiting transfer, since days without one
// have to keep the plans that they've always had.
fn Chooser.cost_of_sharing(self, offer: Offer, aboard: [MoverId]) -> Int {
  (day, each_costs) = (@problem.day, @strain_cost(offer))
  if each_costs == 0 { return 0 }
  if day.waits_from(@gap.mover) is none and aboard.all(id => day.waits_from(id) is none) {
    return 0
  }

  guests = aboard.count(id => day.movers[id].role is :guest)
    + if @role() is :guest { @party_size } else { 0 }
  each_costs * (guests - 1)
}

fn Chooser.brings_closer(self, move: Move) -> Bool {
  move.from == @gap.from
    or move.to == @gap.to
    or @problem.minutes(@gap.from, move.from) + @problem.minutes(move.to, @gap.to)
      < @problem.minutes(@gap.from, @gap.to)
}

const positions_tried = 10

fn Chooser.consider_new_drives(edit self, edit rng: Rng) {
  // Now and then the drive covers just part of the gap, so that a load can change vehicles.
  var from = @gap.from, to = @gap.to
  via = PlaceId(rng.below(@problem.day.map.names.size))
  if via != from and via != to and rng.chance(0.05) {
    if rng.chance(0.5) { from = via } else { to = via }
  }

  minutes = @problem.minutes(from, to)
  count = @gap.before - @gap.after
  tries = min(count, positions_tried)
  for part in 0..tries {
    position = @gap.after + 1 + rng.between(part * count / tries, (part + 1) * count / tries - 1)
    @consider_new_drive(Slot { position, from, to, minutes }, edit rng)
  }
}

fn Chooser.consider_new_drive(edit self, slot: Slot, edit rng: Rng) {
  var load = @offer(@gap.mover, slot, edit rng)
  if not load.window.is_open() { return }
  load.cost += slot.minutes * timetable.driving_minute

  var offers = SideTable<MoverId, Offer>.new()
  for id: MoverId, mover in @problem.day.movers {
    offers.push(
      if mover.role is :guest | :raft { free_offer } else { @helper_offer(id, slot, edit rng) }
    )
  }

  for outfit in @problem.outfits {
    if not outfit.can_carry(@problem.day, @gap.mover) { continue }
    var hauling = load.and_also(offers[outfit.vehicle])
    if outfit.trailer is some(trailer) {
      if @role() is not :raft | :trailer(_)
          and not @saves_unhitching(outfit.vehicle, trailer, slot) {
        continue
      }

      hauling = hauling.and_also(offers[trailer])
    }

    if not hauling.window.is_open() { continue }
    for driver in outfit.drivers {
      crew = Crew { vehicle: outfit.vehicle, driver, trailer: outfit.trailer }
      riders = if driver == @gap.mover { 1 } else { @room(outfit, [driver]) }
      @weigh(slot, true, crew, riders, hauling.and_also(offers[driver]))
    }
  }
}

// A trailer that's on the vehicle already may be quicker to take along than to leave.
fn Chooser.saves_unhitching(self, vehicle: MoverId, trailer: MoverId, slot: Slot) -> Bool {
  if @problem.day.stop_minutes.trailer == 0 { return false }
  last = @survey.stay_at(vehicle, slot.position).after
  last >= 0 and @survey.stay_at(trailer, slot.position).after == last
}

fn Chooser.weigh(edit self, slot: Slot, is_new: Bool, crew: Crew, room: Int, offer: Offer) {
  if room == 0 or not offer.window.is_open() or not @beats_best(offer.cost) { return }
  riders = min(room, @party_size)
  cost = @cost_of(offer, riders)
  if not @beats_best(cost) { return }
  choice = Choice { mover: @gap.mover, slot, is_new, crew, riders, cost }
  if @problem.has_stops { @weigh_with_stops(choice, offer) } else { @best = choice }
}

// This is never less than the offer's own cost.
fn Chooser.cost_of(self, offer: Offer, riders: Int) -> Int {
  left_behind = 2 * @gap_cost(@role(), @gap.from, @gap.to) * (@party_size - riders) / @party_size
  offer.cost + left_behind + @strain_cost(offer)
}

fn Chooser.strain_cost(self, offer: Offer) -> Int {
  @taste.strain * max(offer.window.strain() - offer.old_strain, 0)
}

fn Chooser.beats_best(self, cost: Int) -> Bool {
  if @best is some(best) { cost < best.cost } else { true }
}

// Fewer rafts take less time to load, so there may be time for just some of them.
fn Chooser.weigh_with_stops(edit self, choice: Choice, offer: Offer) {
  fewest = if @role() is :raft { 1 } else { choice.riders }
  for riders in reverse fewest..choice.riders + 1 {
    if not @beats_best(@cost_of(offer, riders)) { return }
    fewer = Choice { ..choice, riders }
    if @too_slow.any(tried => Choice { ..tried, cost: fewer.cost } == fewer) { continue }
    window = offer.window.overlap(@window_with_stops(fewer))
    cost = @cost_of(Offer { ..offer, window }, riders)
    if window.is_open() and @beats_best(cost) { @best = Choice { ..fewer, cost } }
  }
}

// Returns when the drive could leave, with the loading and unloading that a choice gives it.
fn Chooser.window_with_stops(self, choice: Choice) -> Window {
  (slot, crew, each_takes) = (choice.slot, choice.crew, @problem.day.stop_minutes)
  aboard: [MoverId] = if choice.is_new { [] } else { @draft.moves[slot.position].aboard }
  var loading = Stop {}, unloading = Stop {}, window = all_day
  if not choice.is_new {
    stops = @survey.stops[slot.position]
    (loading, unloading) = (stops.departure, stops.arrival)
  }

  drives = @stay_around(crew.vehicle, choice)
  new_trailer = if crew.trailer is some(id) and id != @gap.mover and not aboard.has(id) {
    some(id)
  } else {
    none
  }

  for newcomer in [some(@gap.mover), new_trailer] {
    id = newcomer else continue
    if id == crew.driver { continue }
    (stay, mover) = (@stay_around(id, choice), @problem.day.movers[id])
    count = if id == @gap.mover { choice.riders } else { 1 }
    gets_on = stay.from == slot.from and (stay.after < 0 or stay.after != drives.after)
    gets_off =
      stay.to == slot.to and (stay.before == @draft.moves.size or stay.before != drives.before)
    if gets_on { loading.add(each_takes, mover.role, count) }
    if gets_off { unloading.add(each_takes, mover.role, count) }
    if mover.is_person() {
      window = @leaving_time(stay, slot)
        .narrowed(Int(gets_on) * each_takes.people, Int(gets_off) * each_takes.people)
    }
  }

  var held = all_day
  for member in [some(crew.vehicle), some(crew.driver), crew.trailer] {
    if member is some(id) {
      held = held.overlap(@leaving_time(@stay_around(id, choice), slot))
    }
  }

  if @role() is :raft { held = held.overlap(@leaving_time(@gap, slot)) }
  for id in aboard {
    if @problem.day.movers[id].role is :raft {
      held = held.overlap(@leaving_time(@stay_around(id, choice), slot))
    }
  }

  window.overlap(held.narrowed(loading.minutes(), unloading.minutes()))
}

// Returns the stay that a mover would have, if it weren't on a choice's drive.
fn Chooser.stay_around(self, id: MoverId, choice: Choice) -> Stay {
  stay = @survey.stay_at(id, choice.slot.position)
  if choice.is_new or stay.before != choice.slot.position { return stay }
  next = @survey.stay_at(id, choice.slot.position + 1)
  Stay { ..stay, before: next.before, to: next.to, needed: next.needed }
}

// Returns when a drive could leave, for a mover to make it during one of its stays.
fn Chooser.leaving_time(self, stay: Stay, slot: Slot) -> Window {
  @survey.free_time(@problem, @draft, stay).narrowed(
    @problem.minutes(stay.from, slot.from),
    slot.minutes + @problem.minutes(slot.to, stay.to),
  )
}

// Returns how many of the party's kind an outfit can take, beside those aboard.
fn Chooser.room(self, outfit: Outfit, aboard: [MoverId]) -> Int {
  match @role() {
    :guest | :staff(_) => outfit.seats - aboard.count(id => @problem.day.movers[id].is_person())
    :raft => outfit.raft_spaces - aboard.count(id => @problem.day.movers[id].role is :raft)
    :vehicle(_) | :trailer(_) => Int(outfit.can_carry(@problem.day, @gap.mover))
  }
}

// The gap's own mover may be the vehicle, the trailer or the driver, and is only counted once.
fn Chooser.helper_offer(self, id: MoverId, slot: Slot, edit rng: Rng) -> Offer {
  if id == @gap.mover { free_offer } else { @offer(id, slot, edit rng) }
}

fn Chooser.offer(self, id: MoverId, slot: Slot, edit rng: Rng) -> Offer {
  stay = @survey.stay_at(id, slot.position)
  free_time = @survey.free_time(@problem, @draft, stay)
  role = @problem.day.movers[id].role

  // The cheapest way to fetch a driver who has left a truck is always to drive that truck back.
  is_undoing = stay.from == stay.to and id != @gap.mover and @placed.has(id)
  Offer {
    window: free_time.narrowed(
      @problem.minutes(stay.from, slot.from),
      slot.minutes + @problem.minutes(slot.to, stay.to),
    ),
    cost: @gap_cost(role, stay.from, slot.from)
      + @gap_cost(role, slot.to, stay.to)
      - @gap_cost(role, stay.from, stay.to)
      + rng.between(-@taste.noise, @taste.noise)
      + Int(is_undoing) * @taste.undoing,
    old_strain: free_time.narrowed(0, @problem.minutes(stay.from, stay.to)).strain(),
  }
}

// Guesses what it will cost to close a gap.
fn Chooser.gap_cost(self, role: Role, from: PlaceId, to: PlaceId) -> Int {
  if from == to {
    0
  } else {
    @taste.gap_minute(role) * (@taste.per_gap + @problem.minutes(from, to))
  }
}

fn Chooser.role(self) -> read Role { @problem.day.movers[@gap.mover].role }
