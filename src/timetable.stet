// Gives each move of a draft its time, and says what the result costs.
import ./day { MoverId, Role }
import ./draft { Draft }
import ./plan { Leg }
import ./problem { Problem }
import ./survey { Stay, Survey }

// What a minute costs. Being carried costs a little, so that nobody goes along for no reason.
pub const guest_minute = 40
pub const driving_minute = 10
pub const carried_minute = 1

// What it costs to change vehicles partway through a journey. Without this, a plan would reload
// every raft to save a minute.
table change_cost(role: Role) -> Int {
  :guest      => 3 * guest_minute
  :staff(_)   => 2 * driving_minute
  :raft       => 5 * driving_minute
  :trailer(_) => 5 * driving_minute
  :vehicle(_) => 0
}

// Returns a departure for each move. Guests are fetched as late as they can be, and taken home as
// early. Where those pull against each other, the drive with more guests has its way. Then the
// staff's days are kept short in the same manner, and any other drive leaves as soon as it can.
pub fn departures(problem: Problem, draft: Draft, survey: Survey) -> List<Int> {
  require survey.is_on_time()

  pulls = pulls_on(problem, draft, survey)
  var order = List.filled_by(pulls.size, position => position)
  order.sort_by(position => (-pulls[position].guests.abs(), -pulls[position].staff.abs()))

  var earliest = survey.departures.map(window => window.earliest)
  var latest = survey.departures.map(window => window.latest)
  for position in order {
    pull = pulls[position]
    toward_late = if pull.guests != 0 { pull.guests } else { pull.staff }
    if toward_late == 0 or earliest[position] == latest[position] { continue }
    if toward_late > 0 {
      earliest[position] = latest[position]
      for link in survey.links {
        earliest[link.later] = max(earliest[link.later], earliest[link.earlier] + link.minutes)
      }
    } else {
      latest[position] = earliest[position]
      for link in reverse survey.links {
        latest[link.earlier] = min(latest[link.earlier], latest[link.later] - link.minutes)
      }
    }
  }

  earliest
}

// How many people's days begin with a move, less the number whose days end with it.
data Pull { guests: Int = 0, staff: Int = 0 }

fn pulls_on(problem: Problem, draft: Draft, survey: Survey) -> List<Pull> {
  var pulls = List.filled(draft.moves.size, Pull {})
  for id: MoverId, mover in problem.day.movers {
    if not mover.is_person() { continue }
    (first, last) = survey.first_and_last_moves(id) else continue
    if mover.role is :guest {
      pulls[first].guests += 1
      pulls[last].guests -= 1
    } else {
      pulls[first].staff += 1
      pulls[last].staff -= 1
    }
  }

  pulls
}

// A guest's cost runs from their first departure to their last arrival. Their time on the river is
// the same in every plan, so only waits and detours make one plan cost them more than another.
pub fn cost(problem: Problem, draft: Draft, survey: Survey) -> Int {
  times = departures(problem, draft, survey)
  var total = 0
  for id: MoverId, mover in problem.day.movers {
    total += change_cost(mover.role) * survey.stays[id].count(stay => is_change(draft, stay))
    if mover.role is :guest and survey.first_and_last_moves(id) is some((first, last)) {
      total += guest_minute * (times[last] + draft.moves[last].minutes - times[first])
    }
  }

  for move in draft.moves {
    if move.way is :road(_) {
      total += move.minutes * (driving_minute + carried_minute * move.aboard.size)
    }
  }

  total
}

fn is_change(draft: Draft, stay: Stay) -> Bool {
  draft.moves.get(stay.after)?.way is some(:road(first))
    and draft.moves.get(stay.before)?.way is some(:road(second))
    and first.vehicle != second.vehicle
}

// Returns the draft's moves with their times, in order of departure.
pub fn legs(problem: Problem, draft: Draft) -> List<Leg> {
  var timed = List<Leg>()
  for position, departs in departures(problem, draft, Survey(problem, draft)) {
    move = draft.moves[position]
    timed.push(Leg {
      from: move.from,
      to: move.to,
      departs,
      arrives: departs + move.minutes,
      way: move.way,
      aboard: move.aboard,
    })
  }

  timed.sort_by(leg => leg.departs)
  timed
}
