// Plans a day: rules out the impossible, searches, checks what the search found, and rounds its
// pickups.
import parallel
import random
import ./day { Day }
import ./obstacles
import ./pickups
import ./plan { Plan }
import ./problem { Problem }
import ./rules
import ./search { Outcome }
import ./survey { Stay }
import ./timetable

// Each case holds sentences for the user.
pub type NoPlan =
  | impossible(obstacles: List<Text>)
  | not_found(stranded: List<Text>)  // There may still be a plan that the search missed.

// The number is fixed, so that a day gets the same plan on any machine.
const searches = 4

pub const usual_effort = 10

// A busier day has more parts to get right.
pub fn rounds_for(day: Day, effort: u32) -> Int { Int(effort) * 300 * (day.trips.size + 1) }

// Each search takes `rounds` rounds.
pub fn plan_day(take day: Day, rounds: Int) -> Plan {
  claim if succeeds { result.day == old day }

  // A day is only called impossible if no legs at all would keep the rules.
  claim if fails NoPlan.impossible(_) { not rules.has_a_plan(old day) }

  found = obstacles.find(day)
  if not found.is_empty() { fail NoPlan.impossible(found) }

  problem = Problem(day)
  outcomes = parallel.filled_by(searches, index => run_search(problem, rounds, index))
  best = outcomes.min_by(outcome => outcome.rank()) else panic("there's at least one search")
  if not best.gaps.is_empty() {
    fail NoPlan.not_found(best.gaps.map(gap => describe_gap(problem.day, gap)))
  }

  timed = Plan.checked(problem.day, timetable.legs(problem, best.draft)) catch _ {
    panic("the search made a plan that breaks a rule")
  }

  pickups.rounded(timed)
}

fn run_search(problem: Problem, rounds: Int, index: Int) -> Outcome {
  var rng = random.stream(0, index)
  search.search(problem, rounds, edit rng)
}

fn describe_gap(day: Day, gap: Stay) -> Text {
  "{day.movers[gap.mover].name} has no way from {day.place_name(gap.from)} to {day.place_name(gap.to)}."
}
