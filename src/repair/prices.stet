// What a choice costs. These are guesses that steer a repair, and `timetable.cost` judges its
// result.
part of repair

// What it takes for some movers to be on a drive: when it could leave, what that does to their
// gaps, and how much strain they were under already.
data Offer { window: Window, cost: Int = 0, old_strain: Int = 0 }

const free_offer = Offer { window: all_day }

fn Offer.and_also(self, other: Offer) -> Offer {
  Offer {
    window: @window.overlap(other.window),
    cost: @cost + other.cost,
    old_strain: max(@old_strain, other.old_strain),
  }
}

fn Chooser.offer(self, id: MoverId, slot: Slot, edit rng: Rng) -> Offer {
  stay = @survey.stay_at(id, slot.position)
  free_time = @free_time(stay)
  role = @problem.day.movers[id].role

  // The cheapest way to fetch a driver who has left a truck is always to drive that truck back.
  is_undoing = stay.from == stay.to and id != @gap.mover and @placed.has(id)
  Offer {
    window: @leaving_time(stay, free_time, slot),
    cost: @gap_cost(role, stay.from, slot.from)
      + @gap_cost(role, slot.to, stay.to)
      - @gap_cost(role, stay.from, stay.to)
      + rng.between(-@taste.noise, @taste.noise)
      + Int(is_undoing) * @taste.undoing,
    old_strain: free_time.narrowed(0, @problem.minutes(stay.from, stay.to)).strain(),
  }
}

// The gap's own mover may be the vehicle, the trailer or the driver, and is only counted once.
fn Chooser.helper_offer(self, id: MoverId, slot: Slot, edit rng: Rng) -> Offer {
  if id == @gap.mover { free_offer } else { @offer(id, slot, edit rng) }
}

fn Chooser.free_time(self, stay: Stay) -> Window { @survey.free_time(@problem, @draft, stay) }

// Returns when a drive could leave, for a mover to make it in the free time of one of its stays.
fn Chooser.leaving_time(self, stay: Stay, free_time: Window, slot: Slot) -> Window {
  free_time.narrowed(
    @problem.minutes(stay.from, slot.from),
    slot.minutes + @problem.minutes(slot.to, stay.to),
  )
}

// Guesses what it will cost to close a gap.
fn Chooser.gap_cost(self, role: Role, from: PlaceId, to: PlaceId) -> Int {
  if from == to {
    0
  } else {
    @taste.gap_minute(role) * (@taste.per_gap + @problem.minutes(from, to))
  }
}

// This is never less than the offer's own cost.
fn Chooser.cost_of(self, offer: Offer, riders: Int) -> Int {
  left_behind = 2 * @gap_cost(@role(), @gap.from, @gap.to) * (@party_size - riders) / @party_size
  offer.cost + left_behind + @strain_cost(offer)
}

// Prices the minutes that a choice makes some guest lose. Every choice pays this once, however many
// guests it holds up.
fn Chooser.strain_cost(self, offer: Offer) -> Int {
  @taste.strain * max(offer.window.strain() - offer.old_strain, 0)
}

// Joining a drive pays for its strain once for each guest, if one of them is a transfer who is
// waiting from their own earliest time. That keeps a vanload from being held up for one guest.
//
// If this were always true, joining would cost more wherever it holds up a trip's guests, and less
// where no guest is aboard. That breaks no rule, but most days with several trips would get other
// plans, and test/same_plans.py would fail. Nobody has measured which are better.
fn Chooser.counts_every_guest(self, aboard: [MoverId]) -> Bool {
  day = @problem.day
  day.waits_from(@gap.mover) is not none or aboard.any(id => day.waits_from(id) is not none)
}

// The strain on all the guests but the one that `strain_cost` counts.
fn Chooser.others_strain_cost(self, offer: Offer, aboard: [MoverId]) -> Int {
  guests = aboard.count(id => @problem.day.movers[id].role is :guest)
    + if @role() is :guest { @party_size } else { 0 }
  @strain_cost(offer) * (guests - 1)
}
