// Takes part of a draft apart at random, so that it can be repaired in another way.
import random { Rng }
import ./day { MoverId }
import ./draft { Draft, Move }
import ./plan { Crew }
import ./problem { Problem }
import ./survey { Survey }

// The survey has to be the draft's, and still is afterward. A draft that was on time stays so,
// unless its stops grow longer: someone who rode straight through may now have to get off and on.
pub fn ruin(problem: Problem, edit draft: Draft, edit survey: Survey, edit rng: Rng) {
  focus = choose_focus(draft, survey, edit rng)
  var canceled = List.filled(draft.moves.size, false)

  // An occasional large ruin lets the search out of a plan that no small change improves.
  most_runs = if rng.chance(0.1) { 20 } else { 4 }
  for _ in 0..rng.between(1, most_runs) {
    position = drive_near(draft, focus, edit rng) else continue
    mover = rng.choice(draft.moves[position].aboard) else continue
    run = run_of_drives(draft, survey, mover, position, edit rng)
    if rng.chance(0.6) {
      for each in run { canceled[each] = true }
    } else {
      for each in run {
        if not take_off(problem, edit draft.moves[each], mover) { canceled[each] = true }
      }
    }
  }

  remove_moves(edit draft, canceled)
  survey.update(problem, draft)
  if rng.chance(0.85) { release_passengers(problem, edit draft, edit survey) }
  if rng.chance(0.7) { cancel_loose_ends(problem, edit draft, edit survey) }
  reorder(problem, edit draft, edit survey, edit rng)
}

// Returns a position in the draft. It's usually in a gap, if there is one.
fn choose_focus(draft: Draft, survey: Survey, edit rng: Rng) -> Int {
  if rng.choice(survey.gaps) is some(gap) and rng.chance(0.7) {
    return rng.between(gap.after, gap.before)
  }

  rng.between(0, draft.moves.size)
}

// The nearest of a few random drives.
fn drive_near(draft: Draft, focus: Int, edit rng: Rng) -> Int? {
  if draft.moves.is_empty() { return none }
  List
    .filled_by(8, _ => rng.below(draft.moves.size))
    .filter(position => draft.moves[position].way is :road(_))
    .min_by(position => (position - focus).abs())
}

// Returns the positions of some drives that a mover takes one after another, around `position`.
fn run_of_drives(
  draft: Draft,
  survey: Survey,
  mover: MoverId,
  position: Int,
  edit rng: Rng,
) -> List<Int> {
  trail = survey.stays[mover][1..].map(stay => stay.after)
  middle = trail.find(position) else panic("the mover is on that drive")
  reach = 1 << rng.below(4)
  trail[max(middle - rng.below(reach), 0)..min(middle + 1 + rng.below(reach), trail.size)].filter(
    each => draft.moves[each].way is :road(_)
  )
}

// Takes a mover off a drive, along with the other guests or rafts if it's one of those. Returns
// false if the drive can't go without it.
pub fn take_off(problem: Problem, edit drive: Move, mover: MoverId) -> Bool {
  :road(crew) = drive.way else panic("nobody is taken off a trip")
  role = problem.day.movers[mover].role
  match role {
    :vehicle(_) => return false
    :guest | :raft => drive.aboard.retain(id => problem.day.movers[id].role != role)
    :trailer(_) => {
      drive.way = :road(Crew { ..crew, trailer: none })
      drive.aboard.retain(id => id != mover and problem.day.movers[id].role is not :raft)
    }
    :staff(_) => {
      if crew.driver == mover {
        drivers = problem.outfit_of(crew).drivers
        driver = drive.aboard.first_where(id => id != mover and drivers.has(id)) else return false
        drive.way = :road(Crew { ..crew, driver })
      }

      drive.aboard.retain(id => id != mover)
    }
  }

  true
}

// Takes each passenger or raft that has a gap off the rest of that journey, so that it's free to go
// another way.
fn release_passengers(problem: Problem, edit draft: Draft, edit survey: Survey) {
  for gap in survey.gaps {
    if problem.day.movers[gap.mover].role is :vehicle(_) | :trailer(_) { continue }
    stays = survey.stays[gap.mover]
    for stay in stays {
      if stay.before >= gap.before and not drop_passenger(edit draft, stay.before, gap.mover) {
        break
      }
    }

    for stay in reverse stays {
      if stay.after <= gap.after and not drop_passenger(edit draft, stay.after, gap.mover) { break }
    }
  }

  survey.update(problem, draft)
}

// Returns false at the end of a journey, which is a trip, an end of the day or a turn at the wheel.
fn drop_passenger(edit draft: Draft, position: Int, mover: MoverId) -> Bool {
  edit move = draft.moves.get(position) else return false
  if move.way is :road(crew) and crew.driver != mover {
    move.aboard.retain(id => id != mover)
    return true
  }

  false
}

// Cancels the drives with no guests or rafts that are next to a gap in their vehicle's trail. They
// were only there for the sake of a drive that has gone.
fn cancel_loose_ends(problem: Problem, edit draft: Draft, edit survey: Survey) {
  var canceled = List.filled(draft.moves.size, false)
  for gap in survey.gaps {
    if problem.day.movers[gap.mover].role is not :vehicle(_) { continue }
    for position in [gap.after, gap.before] {
      move = draft.moves.get(position) else continue
      canceled[position] = not move.aboard.any(id => problem.day.movers[id].role is :guest | :raft)
    }
  }

  remove_moves(edit draft, canceled)
  survey.update(problem, draft)
}

fn remove_moves(edit draft: Draft, canceled: [Bool]) {
  for position in reverse 0..canceled.size {
    if canceled[position] { draft.moves.remove(position) }
  }
}

// Sorts the moves by a random timetable. No trail changes, but a new drive can then go between
// moves that the old order kept apart.
fn reorder(problem: Problem, edit draft: Draft, edit survey: Survey, edit rng: Rng) {
  var times = survey.departures.map(window => {
    (low, high) =
      (min(window.wanted_from, window.wanted_by), max(window.wanted_from, window.wanted_by))
    rng.between(low, high)
  })

  for link in survey.links {
    times[link.later] = max(times[link.later], times[link.earlier] + 1)
  }

  var timed = List<(Int, Move)>()
  for position, move in take replace(edit draft.moves, []) { timed.push((times[position], move)) }
  timed.sort_by(each => each.0)
  for (_, move) in take timed { draft.moves.push(move) }
  survey.update(problem, draft)
}
