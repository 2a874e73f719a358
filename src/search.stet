// Looks for a good draft by ruining and repairing one over and over. It first works to close every
// gap, and then to lower the cost, by simulated annealing.
import random { Rng }
import ./day { MoverId }
import ./draft { Draft }
import ./problem { Problem }
import ./repair
import ./ruin
import ./survey { Stay, Survey }
import ./timetable

pub data Outcome { draft: Draft, gaps: List<Stay>, cost: Int }

pub fn Outcome.rank(self) -> (Int, Int) { (@gaps.size, @cost) }

// How much worse a draft may be and still be kept, at the first round and at the last.
const first_temperature = 10000.0
const last_temperature = 100.0

// A repair that needs more extra drives than this is hardly ever an improvement.
const spare_moves = 10

// A search that can't close its last gap fills up with drives that go round in circles. So it may
// start afresh after this many rounds for each trip, and again each time that the count has
// doubled.
const first_patience = 10

// A search only starts afresh on a day whose stops, rigging, briefings or derigging take time.
//
// If this were always true, it would only change the searches that still have a gap when their
// patience runs out. That breaks no rule, but a few days would get other plans, and
// test/same_plans.py would fail. Nobody has measured which are better.
fn may_start_afresh(problem: Problem) -> Bool { problem.has_allowances }

// Returns the best draft that it saw. The day must have no obstacles.
pub fn search(problem: Problem, rounds: Int, edit rng: Rng) -> Outcome {
  start = Draft(problem)
  var survey = Survey(problem, start)
  var current = outcome_of(problem, start, survey), best = copy current

  // A mover's gaps weigh more the longer that they last, until the search gives up something else.
  var weights = SideTable<MoverId, Int>.filled(problem.day.movers, 1)
  var patience = first_patience * (problem.day.trips.size + 1)
  for round in 0..rounds {
    if may_start_afresh(problem) and round == patience and not current.gaps.is_empty() {
      current = outcome_of(problem, start, Survey(problem, start))
      patience *= 2
    }

    var draft = copy current.draft
    survey.update(problem, draft)
    ruin.ruin(problem, edit draft, edit survey, edit rng)
    if not survey.is_on_time() { continue }
    max_moves = if current.gaps.is_empty() {
      some(current.draft.moves.size + spare_moves)
    } else {
      none
    }

    repair.close_gaps(problem, edit draft, edit survey, edit rng, max_moves)

    for gap in current.gaps { weights[gap.mover] += 1 }
    new_weight = survey.gaps.sum(gap => weights[gap.mover])
    old_weight = current.gaps.sum(gap => weights[gap.mover])
    if new_weight > old_weight { continue }

    candidate = outcome_of(problem, draft, survey)
    if candidate.rank() < best.rank() { best = candidate }
    if new_weight < old_weight
        or is_worth_keeping(candidate.cost - current.cost, F64(round) / F64(rounds), edit rng) {
      current = candidate
    }
  }

  best
}

fn outcome_of(problem: Problem, take draft: Draft, survey: Survey) -> Outcome {
  Outcome { cost: timetable.cost(problem, draft, survey), gaps: survey.gaps, draft }
}

fn is_worth_keeping(extra_cost: Int, progress: F64, edit rng: Rng) -> Bool {
  temperature = first_temperature * (last_temperature / first_temperature).pow(progress)
  F64(extra_cost) <= -temperature * (1.0 - rng.float()).ln()
}
