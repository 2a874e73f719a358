// Closes the gaps in a draft, one at a time. A gap is closed by joining a drive that's there, or by
// adding one. A new drive takes a vehicle and a driver out of their way, which opens gaps for them,
// and closing those is how trucks come to be left at landings and their drivers fetched.
import random { Rng }
import ./day { MoverId, Role }
import ./draft { Draft, Move }
import ./fleet { Outfit }
import ./plan { Rig }
import ./problem { Problem }
import ./roads { PlaceId }
import ./survey { Stay, Survey }
import ./timetable
import ./window { Window }

// Works until no gap can be closed, or until it seems to be going round in circles. With
// `max_moves`, only a finished draft of that size is of use, so it stops as soon as it can't get
// one. The survey has to be the draft's, and still is afterward.
pub fn close_gaps(
  problem: Problem,
  edit draft: Draft,
  edit survey: Survey,
  edit rng: Rng,
  max_moves: Int? = none,
) {
  taste = Taste.random(edit rng)
  var stuck = List<MoverId>(), placed = List<MoverId>()
  for _ in 0..10 + 3 * survey.gaps.size {
    gap = next_gap(problem, survey, stuck, taste, edit rng) else return
    party = party_of(problem, draft, survey, gap)
    var chooser = Chooser { problem, draft, survey, taste, placed, gap, party_size: party.size }
    chooser.consider_joining(edit rng)
    chooser.consider_new_drives(edit rng)
    choice = chooser.best else {
      if max_moves is not none { return }
      stuck.extend(party)
      continue
    }

    if choice.is_new and max_moves is some(limit) and draft.moves.size >= limit { return }

    if gap.mover == choice.rig.vehicle { placed.push_unique(gap.mover) }
    apply(edit draft, choice, party)
    survey.update(problem, draft)
  }
}

// How one run of repairs weighs its choices. Each run draws its own, so that runs differ.
data Taste {
  per_gap: Int,    // What any gap costs, in minutes, on top of its length.
  staff_gap: Int,  // These are costs for each minute.
  vehicle_gap: Int,
  trailer_gap: Int,
  load_gap: Int,
  strain: Int,
  undoing: Int,  // What it costs to take a vehicle away from where it was just placed.
  noise: Int,
  disorder: Int,  // How far gaps may be taken out of their usual order.
}

fn Taste.random(edit rng: Rng) -> Taste {
  Taste {
    per_gap: rng.between(5, 40),
    staff_gap: rng.between(1, 10),
    vehicle_gap: rng.between(6, 14),
    trailer_gap: rng.between(2, 10),
    load_gap: rng.between(8, 24),
    strain: rng.between(0, 3 * timetable.guest_minute),
    undoing: rng.between(0, 2000),
    noise: 1 << rng.between(1, 7),
    disorder: rng.between(5, 60),
  }
}

fn Taste.gap_minute(self, role: Role) -> Int {
  match role {
    :guest | :raft => @load_gap
    :staff(_) => @staff_gap
    :vehicle(_) => @vehicle_gap
    :trailer(_) => @trailer_gap
  }
}

// Empty drives come last, since the loaded ones decide where they have to go.
table turn(role: Role) -> Int {
  :raft       => 0
  :guest      => 2
  :staff(_)   => 10
  :trailer(_) => 12
  :vehicle(_) => 16
}

fn next_gap(
  problem: Problem,
  survey: Survey,
  stuck: [MoverId],
  taste: Taste,
  edit rng: Rng,
) -> Stay? {
  var best: Stay? = none, best_turn = Int.max_value()
  for gap in survey.gaps {
    its_turn = 16 * turn(problem.day.movers[gap.mover].role) + rng.below(16 * taste.disorder)
    if its_turn < best_turn and not stuck.has(gap.mover) { (best, best_turn) = (gap, its_turn) }
  }

  best
}

// Guests, or rafts, that have just the same gap are moved together as far as there's room.
fn party_of(problem: Problem, draft: Draft, survey: Survey, gap: Stay) -> List<MoverId> {
  role = problem.day.movers[gap.mover].role
  if role is not :guest | :raft { return [gap.mover] }
  free_time = survey.free_time(problem, draft, gap)
  survey.gaps.filter_map(other => {
    is_alike = Stay { ..other, mover: gap.mover } == gap
      and problem.day.movers[other.mover].role == role
      and survey.free_time(problem, draft, other) == free_time
    if is_alike { other.mover } else { none }
  })
}

// A drive, and where it stands in the draft's order.
data Slot { position: Int, from: PlaceId, to: PlaceId, minutes: Int }

// Puts `riders` of the party on a drive that's then made with `rig`.
data Choice { slot: Slot, is_new: Bool, rig: Rig, riders: Int, cost: Int }

fn apply(edit draft: Draft, choice: Choice, party: [MoverId]) {
  (slot, rig) = (choice.slot, choice.rig)
  if choice.is_new {
    move = Move {
      from: slot.from,
      to: slot.to,
      minutes: slot.minutes,
      way: :road(rig),
      aboard: [rig.vehicle, rig.driver],
    }

    draft.moves.insert(slot.position, move)
  }

  edit drive = draft.moves[slot.position]
  drive.way = :road(rig)
  if rig.trailer is some(trailer) { drive.aboard.push_unique(trailer) }
  for id in party[..choice.riders] { drive.aboard.push_unique(id) }
}

// What it takes for some movers to be on a drive: when it could leave, what that does to their
// gaps, and how much strain they were under already.
data Offer { window: Window, cost: Int = 0, old_strain: Int = 0 }

const free_offer = Offer { window: Window.between(0, 24 * 60) }

fn Offer.and_also(self, other: Offer) -> Offer {
  Offer {
    window: @window.overlap(other.window),
    cost: @cost + other.cost,
    old_strain: max(@old_strain, other.old_strain),
  }
}

// Looks for the best way to close one gap.
type Chooser {
  problem: read Problem,
  draft: read Draft,
  survey: read Survey,
  taste: Taste,
  placed: [MoverId],  // The vehicles that this run has driven to where they're needed.
  gap: Stay,
  party_size: Int,
  best: Choice? = none,
}

fn Chooser.consider_joining(edit self, edit rng: Rng) {
  for position in @gap.after + 1..@gap.before {
    move = @draft.moves[position]
    :road(rig) = move.way else continue
    if not @brings_closer(move) { continue }
    slot = Slot { position, from: move.from, to: move.to, minutes: move.minutes }
    window = @survey.departures[position]
    offer =
      Offer { window, old_strain: window.strain() }.and_also(@offer(@gap.mover, slot, edit rng))
    if not offer.window.is_open() { continue }

    @weigh(slot, false, rig, @room(@problem.outfit_of(rig), move.aboard), offer)
    if rig.trailer is not none or @role() is not :raft | :trailer(_) { continue }

    // Hitching a trailer may make room.
    for outfit in @problem.outfits {
      if outfit.vehicle != rig.vehicle { continue }
      trailer = outfit.trailer else continue
      driver = move.aboard.first_where(id => outfit.drivers.has(id)) else continue
      towing = offer.and_also(@helper_offer(trailer, slot, edit rng))
      @weigh(slot, false, Rig { ..rig, driver, trailer }, @room(outfit, move.aboard), towing)
    }
  }
}

fn Chooser.brings_closer(self, move: Move) -> Bool {
  move.from == @gap.from
    or move.to == @gap.to
    or @problem.minutes(@gap.from, move.from) + @problem.minutes(move.to, @gap.to)
      < @problem.minutes(@gap.from, @gap.to)
}

const positions_tried = 10

fn Chooser.consider_new_drives(edit self, edit rng: Rng) {
  // Now and then the drive covers just part of the gap, so that a load can change vehicles.
  var from = @gap.from, to = @gap.to
  via = PlaceId(rng.below(@problem.day.map.names.size))
  if via != from and via != to and rng.chance(0.05) {
    if rng.chance(0.5) { from = via } else { to = via }
  }

  minutes = @problem.minutes(from, to)
  count = @gap.before - @gap.after
  tries = min(count, positions_tried)
  for part in 0..tries {
    position = @gap.after + 1 + rng.between(part * count / tries, (part + 1) * count / tries - 1)
    @consider_new_drive(Slot { position, from, to, minutes }, edit rng)
  }
}

fn Chooser.consider_new_drive(edit self, slot: Slot, edit rng: Rng) {
  var load = @offer(@gap.mover, slot, edit rng)
  if not load.window.is_open() { return }
  load.cost += slot.minutes * timetable.driving_minute

  var offers = SideTable<MoverId, Offer>.new()
  for id: MoverId, mover in @problem.day.movers {
    offers.push(
      if mover.role is :guest | :raft { free_offer } else { @helper_offer(id, slot, edit rng) }
    )
  }

  for outfit in @problem.outfits {
    if not outfit.can_carry(@problem.day, @gap.mover) { continue }
    var hauling = load.and_also(offers[outfit.vehicle])
    if outfit.trailer is some(trailer) {
      if @role() is not :raft | :trailer(_) { continue }
      hauling = hauling.and_also(offers[trailer])
    }

    if not hauling.window.is_open() { continue }
    for driver in outfit.drivers {
      rig = Rig { vehicle: outfit.vehicle, driver, trailer: outfit.trailer }
      riders = if driver == @gap.mover { 1 } else { @room(outfit, [driver]) }
      @weigh(slot, true, rig, riders, hauling.and_also(offers[driver]))
    }
  }
}

fn Chooser.weigh(edit self, slot: Slot, is_new: Bool, rig: Rig, room: Int, offer: Offer) {
  if room == 0 or not offer.window.is_open() { return }
  riders = min(room, @party_size)
  left_behind = 2 * @gap_cost(@role(), @gap.from, @gap.to) * (@party_size - riders) / @party_size
  strain = @taste.strain * max(offer.window.strain() - offer.old_strain, 0)
  cost = offer.cost + left_behind + strain
  if @best is some(best) and best.cost <= cost { return }
  @best = Choice { slot, is_new, rig, riders, cost }
}

// Returns how many of the party's kind an outfit can take, beside those aboard.
fn Chooser.room(self, outfit: Outfit, aboard: [MoverId]) -> Int {
  match @role() {
    :guest | :staff(_) => outfit.seats - aboard.count(id => @problem.day.movers[id].is_person())
    :raft => outfit.raft_spaces - aboard.count(id => @problem.day.movers[id].role is :raft)
    :vehicle(_) | :trailer(_) => Int(outfit.can_carry(@problem.day, @gap.mover))
  }
}

// The gap's own mover may be the vehicle, the trailer or the driver, and is only counted once.
fn Chooser.helper_offer(self, id: MoverId, slot: Slot, edit rng: Rng) -> Offer {
  if id == @gap.mover { free_offer } else { @offer(id, slot, edit rng) }
}

fn Chooser.offer(self, id: MoverId, slot: Slot, edit rng: Rng) -> Offer {
  stay = @survey.stay_at(id, slot.position)
  free_time = @survey.free_time(@problem, @draft, stay)
  role = @problem.day.movers[id].role

  // The cheapest way to fetch a driver who has left a truck is always to drive that truck back.
  is_undoing = stay.from == stay.to and id != @gap.mover and @placed.has(id)
  Offer {
    window: free_time.narrowed(
      @problem.minutes(stay.from, slot.from),
      slot.minutes + @problem.minutes(slot.to, stay.to),
    ),
    cost: @gap_cost(role, stay.from, slot.from)
      + @gap_cost(role, slot.to, stay.to)
      - @gap_cost(role, stay.from, stay.to)
      + rng.between(-@taste.noise, @taste.noise)
      + Int(is_undoing) * @taste.undoing,
    old_strain: free_time.narrowed(0, @problem.minutes(stay.from, stay.to)).strain(),
  }
}

// Guesses what it will cost to close a gap.
fn Chooser.gap_cost(self, role: Role, from: PlaceId, to: PlaceId) -> Int {
  if from == to {
    0
  } else {
    @taste.gap_minute(role) * (@taste.per_gap + @problem.minutes(from, to))
  }
}

fn Chooser.role(self) -> read Role { @problem.day.movers[@gap.mover].role }
