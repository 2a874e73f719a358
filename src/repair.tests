import ./plan { Plan }
import ./samples { all_afloat, load, one_trip }

// Even an unfinished draft is on time, and breaks no rule but the one on trails. It breaks that one
// only if it has a gap.
pub fn expect_no_fault_but_gaps(problem: Problem, draft: Draft, survey: Survey) {
  expect survey.is_on_time()
  legs = timetable.legs(problem, draft)
  if survey.gaps.is_empty() {
    expect not Plan.checked(problem.day, legs).legs.is_empty()
  } else {
    expect Plan.checked(problem.day, legs) fails :broken_trail(_)
  }
}

// Repairs the bare trips with each of several seeds, and counts the runs that close every gap.
fn finished_runs(source: Str, runs: Int) -> Int {
  problem = Problem(load(source))
  var finished = 0
  for seed in 0..runs {
    var draft = Draft(problem), rng = random.new(seed)
    var survey = Survey(problem, draft)
    close_gaps(problem, edit draft, edit survey, edit rng)
    expect_no_fault_but_gaps(problem, draft, survey)
    finished += Int(survey.gaps.is_empty())
  }

  finished
}

test "an easy day is usually finished in one run" { expect finished_runs(one_trip, 100) >= 50 }

test "some runs find a shuttle" { expect finished_runs(all_afloat, 300) >= 5 }

test "a run stops at its limit on moves" (seed: u32) {
  problem = Problem(load(one_trip))
  var draft = Draft(problem), rng = random.new(seed)
  var survey = Survey(problem, draft)
  close_gaps(problem, edit draft, edit survey, edit rng, max_moves: 3)
  expect draft.moves.size <= 3 and not survey.gaps.is_empty()
}
