// Closes the gaps in a draft, one at a time. A gap is closed by joining a drive that's there, or by
// adding one. A new drive takes a vehicle and a driver out of their way, which opens gaps for them,
// and closing those is how trucks come to be left at landings and their drivers fetched.
//
// This file chooses the next gap and changes the draft. Its parts find the best way to close it.
import random { Rng }
import ./day { MoverId, Role }
import ./draft { Draft, Move }
import ./fleet { Outfit }
import ./plan { Crew }
import ./problem { Problem }
import ./roads { PlaceId }
import ./stop { Stops }
import ./survey { Stay, Survey }
import ./timetable
import ./window { Window, all_day }

part repair/taste, repair/chooser, repair/prices, repair/stops

// Works until no gap can be closed, or until it seems to be going round in circles. With
// `max_moves`, only a finished draft of that size is of use, so it stops as soon as it can't get
// one. The survey has to be the draft's, and still is afterward. A draft that's on time stays so.
pub fn close_gaps(
  problem: Problem,
  edit draft: Draft,
  edit survey: Survey,
  edit rng: Rng,
  max_moves: Int? = none,
) {
  taste = Taste.random(edit rng)
  var stuck = List<MoverId>(), placed = List<MoverId>(), too_slow = List<Choice>()
  for _ in 0..10 + 3 * survey.gaps.size {
    gap = next_gap(problem, survey, stuck, taste, edit rng) else return
    party = party_of(problem, draft, survey, gap)
    var chooser = Chooser {
      problem,
      draft,
      survey,
      taste,
      placed,
      too_slow,
      gap,
      party_size: party.size,
    }

    chooser.consider_joining(edit rng)
    chooser.consider_new_drives(edit rng)
    choice = chooser.best else {
      if max_moves is not none { return }
      stuck.extend(party)
      continue
    }

    if choice.is_new and max_moves is some(limit) and draft.moves.size >= limit { return }

    if not try_choice(problem, edit draft, edit survey, choice, party) {
      too_slow.push(choice)
      continue
    }

    too_slow.clear()
    if gap.mover == choice.crew.vehicle { placed.push_unique(gap.mover) }
  }
}

// Empty drives come last, since the loaded ones decide where they have to go.
table turn(role: Role) -> Int {
  :raft       => 0
  :guest      => 2
  :staff(_)   => 10
  :trailer(_) => 12
  :vehicle(_) => 16
}

fn next_gap(
  problem: Problem,
  survey: Survey,
  stuck: [MoverId],
  taste: Taste,
  edit rng: Rng,
) -> Stay? {
  var best: Stay? = none, best_turn = Int.max_value()
  for gap in survey.gaps {
    its_turn = 16 * turn(problem.day.movers[gap.mover].role) + rng.below(16 * taste.disorder)
    if its_turn < best_turn and not stuck.has(gap.mover) { (best, best_turn) = (gap, its_turn) }
  }

  best
}

// Guests, or rafts, that have just the same gap are moved together as far as there's room.
fn party_of(problem: Problem, draft: Draft, survey: Survey, gap: Stay) -> List<MoverId> {
  role = problem.day.movers[gap.mover].role
  if role is not :guest | :raft { return [gap.mover] }
  free_time = survey.free_time(problem, draft, gap)
  survey.gaps.filter_map(other => {
    is_alike = Stay { ..other, mover: gap.mover } == gap
      and problem.day.movers[other.mover].role == role
      and survey.free_time(problem, draft, other) == free_time
    if is_alike { other.mover } else { none }
  })
}

// A choice can lengthen the stops of other drives, which the chooser doesn't see. If that leaves
// too little time, this takes the choice back and returns false.
fn try_choice(
  problem: Problem,
  edit draft: Draft,
  edit survey: Survey,
  choice: Choice,
  party: [MoverId],
) -> Bool {
  position = choice.slot.position
  joined: Move? = if problem.has_stops and not choice.is_new { draft.moves[position] } else { none }
  apply(edit draft, choice, party)
  survey.update(problem, draft)
  if not problem.has_stops or survey.is_on_time() { return true }

  if joined is some(move) { draft.moves[position] = move } else { draft.moves.remove(position) }
  survey.update(problem, draft)
  false
}

fn apply(edit draft: Draft, choice: Choice, party: [MoverId]) {
  (slot, crew) = (choice.slot, choice.crew)
  if choice.is_new {
    move = Move {
      from: slot.from,
      to: slot.to,
      minutes: slot.minutes,
      way: :road(crew),
      aboard: [crew.vehicle, crew.driver],
    }

    draft.moves.insert(slot.position, move)
  }

  edit drive = draft.moves[slot.position]
  drive.way = :road(crew)
  if crew.trailer is some(trailer) { drive.aboard.push_unique(trailer) }
  for id in party[..choice.riders] { drive.aboard.push_unique(id) }
}
