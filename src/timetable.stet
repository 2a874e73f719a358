// Gives each move of a draft its time, and says what the result costs.
import ./day { MoverId, Role }
import ./draft { Draft }
import ./plan { Leg }
import ./problem { Problem }
import ./survey { Stay, Survey }
import ./tug

// What a minute costs. Being carried costs a little, so that nobody goes along for no reason.
pub const guest_minute = 40
pub const driving_minute = 10
pub const carried_minute = 1

// What it costs to change vehicles partway through a journey. Without this, a plan would reload
// every raft to save a minute.
table change_cost(role: Role) -> Int {
  :guest      => 3 * guest_minute
  :staff(_)   => 2 * driving_minute
  :raft       => 5 * driving_minute
  :trailer(_) => 5 * driving_minute
  :vehicle(_) => 0
}

// Returns a departure for each move. The times keep the guests out for as few minutes as they can,
// in all. Within that they do the same for the staff, and then each drive leaves as soon as it can.
pub fn departures(problem: Problem, draft: Draft, survey: Survey) -> List<Int> {
  require survey.is_on_time()

  // Everyone would like their first move to be late, and their last to be early. But a guest who is
  // already waiting gains nothing by a late start.
  var pulls = List.filled(draft.moves.size, 0)
  for id: MoverId, mover in problem.day.movers {
    if not mover.is_person() { continue }
    (first, last) = survey.first_and_last_moves(id) else continue

    // One guest outweighs all of the staff.
    weight = if mover.role is :guest { problem.day.movers.size } else { 1 }
    if problem.day.waits_from(id) is none { pulls[first] += weight }
    pulls[last] -= weight
  }

  tug.settle(survey.departures, survey.links, pulls)
}

// A guest's cost runs from when they begin to wait, or are first needed, to when they're last free,
// less their breaks. Their trips are the same in every plan, so only their rides and waits make one
// plan cost them more than another.
pub fn cost(problem: Problem, draft: Draft, survey: Survey) -> Int {
  times = departures(problem, draft, survey)
  var total = 0
  for id: MoverId, mover in problem.day.movers {
    total += change_cost(mover.role) * survey.stays[id].count(stay => is_change(draft, stay))
    if mover.role is :guest and survey.first_and_last_moves(id) is some((first, last)) {
      stays = survey.stays[id]
      free_at = times[last] + draft.moves[last].minutes + stays[stays.size - 1].held
      out_from: Int = problem.day.waits_from(id) else (times[first] - stays[0].needed)
      total += guest_minute * (free_at - out_from - break_minutes(problem, draft, stays, times))
    }
  }

  for move in draft.moves {
    if move.way is :road(_) {
      total += move.minutes * (driving_minute + carried_minute * move.aboard.size)
    }
  }

  total
}

// The time that a guest is idle between their first trip and their last. A direct drive across a
// gap is no part of it.
fn break_minutes(problem: Problem, draft: Draft, stays: [Stay], times: [Int]) -> Int {
  first = stays.find_where(stay => is_trip(draft, stay.after)) else return 0
  last = stays.find_last_where(stay => is_trip(draft, stay.before))
    else panic("a stay ends at that trip")
  stays[first..last + 1].sum(stay => {
    free_at = times[stay.after] + draft.moves[stay.after].minutes + stay.held
    times[stay.before] - stay.needed - free_at - problem.minutes(stay.from, stay.to)
  })
}

fn is_trip(draft: Draft, position: Int) -> Bool {
  draft.moves.get(position)?.way is some(:river(_))
}

fn is_change(draft: Draft, stay: Stay) -> Bool {
  draft.moves.get(stay.after)?.way is some(:road(first))
    and draft.moves.get(stay.before)?.way is some(:road(second))
    and first.vehicle != second.vehicle
}

// Returns the draft's moves with their times, in order of departure.
pub fn legs(problem: Problem, draft: Draft) -> List<Leg> {
  var timed = List<Leg>()
  for position, departs in departures(problem, draft, Survey(problem, draft)) {
    move = draft.moves[position]
    timed.push(Leg {
      from: move.from,
      to: move.to,
      departs,
      arrives: departs + move.minutes,
      way: move.way,
      aboard: move.aboard,
    })
  }

  timed.sort_by(leg => leg.departs)
  timed
}
