// Whether a choice leaves time for its drive's loading and unloading. Only a day with
// `stop_minutes` needs this.
part of repair

// Fewer rafts take less time to load, so there may be time for just some of them.
fn Chooser.weigh_with_stops(edit self, choice: Choice, offer: Offer) {
  fewest = if @role() is :raft { 1 } else { choice.riders }
  for riders in reverse fewest..choice.riders + 1 {
    if not @beats_best(@cost_of(offer, riders)) { return }
    fewer = Choice { ..choice, riders }
    if @too_slow.any(tried => Choice { ..tried, cost: fewer.cost } == fewer) { continue }
    window = offer.window.overlap(@window_with_stops(fewer))
    cost = @cost_of(Offer { ..offer, window }, riders)
    if window.is_open() and @beats_best(cost) { @best = Choice { ..fewer, cost } }
  }
}

// Returns when the drive could leave, with the loading and unloading that a choice gives it.
fn Chooser.window_with_stops(self, choice: Choice) -> Window {
  (slot, crew, each_takes) = (choice.slot, choice.crew, @problem.day.stop_minutes)
  aboard: [MoverId] = if choice.is_new { [] } else { @draft.moves[slot.position].aboard }
  var loading = Stop {}, unloading = Stop {}, window = all_day
  if not choice.is_new {
    stops = @survey.stops[slot.position]
    (loading, unloading) = (stops.departure, stops.arrival)
  }

  drives = @stay_around(crew.vehicle, choice)
  new_trailer = if crew.trailer is some(id) and id != @gap.mover and not aboard.has(id) {
    some(id)
  } else {
    none
  }

  for newcomer in [some(@gap.mover), new_trailer] {
    id = newcomer else continue
    if id == crew.driver { continue }
    (stay, mover) = (@stay_around(id, choice), @problem.day.movers[id])
    count = if id == @gap.mover { choice.riders } else { 1 }
    gets_on = stay.from == slot.from and (stay.after < 0 or stay.after != drives.after)
    gets_off =
      stay.to == slot.to and (stay.before == @draft.moves.size or stay.before != drives.before)
    if gets_on { loading.add(each_takes, mover.role, count) }
    if gets_off { unloading.add(each_takes, mover.role, count) }
    if mover.is_person() {
      window = @leaving_time(stay, slot)
        .narrowed(Int(gets_on) * each_takes.people, Int(gets_off) * each_takes.people)
    }
  }

  var held = all_day
  for member in [some(crew.vehicle), some(crew.driver), crew.trailer] {
    if member is some(id) {
      held = held.overlap(@leaving_time(@stay_around(id, choice), slot))
    }
  }

  if @role() is :raft { held = held.overlap(@leaving_time(@gap, slot)) }
  for id in aboard {
    if @problem.day.movers[id].role is :raft {
      held = held.overlap(@leaving_time(@stay_around(id, choice), slot))
    }
  }

  window.overlap(held.narrowed(loading.minutes(), unloading.minutes()))
}

// Returns the stay that a mover would have, if it weren't on a choice's drive.
fn Chooser.stay_around(self, id: MoverId, choice: Choice) -> Stay {
  stay = @survey.stay_at(id, choice.slot.position)
  if choice.is_new or stay.before != choice.slot.position { return stay }
  next = @survey.stay_at(id, choice.slot.position + 1)
  Stay { ..stay, before: next.before, to: next.to, needed: next.needed }
}
