// Whether a choice leaves time for its drive's loading and unloading. Only a day with
// `stop_minutes` needs this.
part of repair

// Fewer rafts take less time to load, so there may be time for just some of them.
fn Chooser.weigh_with_stops(edit self, choice: Choice, offer: Offer) {
  fewest = if @role() is :raft { 1 } else { choice.riders }
  for riders in reverse fewest..choice.riders + 1 {
    if not @beats_best(@cost_of(offer, riders)) { return }
    fewer = Choice { ..choice, riders }
    if @too_slow.any(tried => Choice { ..tried, cost: fewer.cost } == fewer) { continue }
    window = offer.window.overlap(@window_with_stops(fewer))
    cost = @cost_of(Offer { ..offer, window }, riders)
    if window.is_open() and @beats_best(cost) { @best = Choice { ..fewer, cost } }
  }
}

// Returns when the drive could leave, with the loading and unloading that a choice gives it.
// Its crew and rafts need time for the whole of each stop, and a passenger just for their own part.
fn Chooser.window_with_stops(self, choice: Choice) -> Window {
  riders_stops = @stops_added(@gap.mover, choice.riders, choice)
  window = @other_stops(choice).and_also(riders_stops).narrow(@crew_and_rafts_window(choice))
  if @role() is not :guest | :staff(_) or @gap.mover == choice.crew.driver { return window }
  window.overlap(riders_stops.narrow(@leaving_time_for(@gap.mover, choice)))
}

// The stops that a choice's drive has without its riders. The choice may hitch a trailer for them.
fn Chooser.other_stops(self, choice: Choice) -> Stops {
  stops = if choice.is_new { Stops {} } else { @survey.stops[choice.slot.position] }
  trailer = choice.crew.trailer else return stops
  if trailer == @gap.mover or @already_aboard(choice).has(trailer) { return stops }
  stops.and_also(@stops_added(trailer, 1, choice))
}

// What it takes for `count` movers like `id` to get on and off a choice's drive. They needn't at an
// end where they ride on with the vehicle, and aren't yet counted at one where they have a gap.
fn Chooser.stops_added(self, id: MoverId, count: Int, choice: Choice) -> Stops {
  var stops = Stops {}
  if id == choice.crew.driver { return stops }
  (stay, vehicles_stay) = (@stay_around(id, choice), @stay_around(choice.crew.vehicle, choice))
  (each_takes, role) = (@problem.day.stop_minutes, @problem.day.movers[id].role)
  rides_in = stay.after >= 0 and stay.after == vehicles_stay.after
  rides_on = stay.before < @draft.moves.size and stay.before == vehicles_stay.before
  if stay.from == choice.slot.from and not rides_in { stops.departure.add(each_takes, role, count) }
  if stay.to == choice.slot.to and not rides_on { stops.arrival.add(each_takes, role, count) }
  stops
}

// Returns when they could all leave, if the drive's stops took no time.
fn Chooser.crew_and_rafts_window(self, choice: Choice) -> Window {
  var window = all_day
  for member in [some(choice.crew.vehicle), some(choice.crew.driver), choice.crew.trailer] {
    if member is some(id) { window = window.overlap(@leaving_time_for(id, choice)) }
  }

  for id in @already_aboard(choice) {
    if @problem.day.movers[id].role is :raft {
      window = window.overlap(@leaving_time_for(id, choice))
    }
  }

  if @role() is not :raft { return window }
  window.overlap(@leaving_time(@gap, @free_time(@gap), choice.slot))
}

fn Chooser.already_aboard(self, choice: Choice) -> [MoverId] {
  if choice.is_new { [] } else { @draft.moves[choice.slot.position].aboard }
}

fn Chooser.leaving_time_for(self, id: MoverId, choice: Choice) -> Window {
  stay = @stay_around(id, choice)
  @leaving_time(stay, @free_time(stay), choice.slot)
}

// Returns the stay that a mover would have, if it weren't on a choice's drive.
fn Chooser.stay_around(self, id: MoverId, choice: Choice) -> Stay {
  stay = @survey.stay_at(id, choice.slot.position)
  if choice.is_new or stay.before != choice.slot.position { return stay }
  next = @survey.stay_at(id, choice.slot.position + 1)
  Stay { ..stay, before: next.before, to: next.to, needed: next.needed }
}
