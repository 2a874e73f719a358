// One mover's day, leg by leg, with the pauses between. Its page and the summary both read this.
import ./busy { Busy }
import ./day { MoverId }
import ./plan { Leg, Plan, trail }
import ./rules

pub data Step {
  leg: Leg,
  position: Int,  // Where the leg is in the plan's list.
  busy: Busy,     // For a person this takes in the leg's jobs. A thing is only busy while it moves.
  pause: Pause?,  // It ends as `busy` begins.
}

pub data Pause { from: Int, until: Int, kind: PauseKind }

// Only a guest has breaks, and only a thing is parked.
pub type PauseKind = waiting | on_break | parked

pub fn Pause.minutes(self) -> Int { @until - @from }

pub fn steps(plan: Plan, id: MoverId) -> List<Step> {
  // They're just the mover's legs, in order and once each.
  claim result.map(step => step.leg) == trail(plan.legs, id)
  claim every step in result { plan.legs.get(step.position) == step.leg }

  var found = List<Step>(), free_at: Int? = plan.day.waits_from(id)
  for position, leg in plan.legs {
    invariant found.map(step => step.leg) == rules.legs_of(plan.legs[..position], Int(id))

    if not leg.aboard.has(id) { continue }
    time = busy_time(plan, position, id)
    pause: Pause? = if free_at is some(from) and from < time.from {
      Pause { from, until: time.from, kind: pause_kind(plan, position, id) }
    } else {
      none
    }

    found.push(Step { leg, position, busy: time, pause })
    free_at = time.until
  }

  found
}

fn busy_time(plan: Plan, position: Int, id: MoverId) -> Busy {
  if plan.day.movers[id].is_person() { return busy.on_leg(plan.day, plan.legs, position, id) }
  Busy { from: plan.legs[position].departs, until: plan.legs[position].arrives }
}

// A guest's pause before a leg is a break if it comes after their first trip and before their last.
fn pause_kind(plan: Plan, position: Int, id: MoverId) -> PauseKind {
  match plan.day.movers[id].role {
    :guest if has_trip(plan.legs[..position], id) and has_trip(plan.legs[position..], id) =>
      :on_break
    :guest | :staff(_) => :waiting
    :raft | :vehicle(_) | :trailer(_) => :parked
  }
}

fn has_trip(legs: [Leg], id: MoverId) -> Bool {
  legs.any(leg => leg.way is :river(_) and leg.aboard.has(id))
}
