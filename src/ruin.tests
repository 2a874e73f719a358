import ./repair
import ./samples { all_afloat, draft_of, load, mover, one_trip, one_trip_legs }

test "a drive outlives its driver only if another aboard may take the wheel" {
  for may_tow in [false, true] {
    licenses = if may_tow {
      `"drives": ["Truck"], "tows": ["Trailer"]`
    } else {
      `"drives": ["Truck"]`
    }

    problem = Problem(load(one_trip, [(`"name": "Gift"`, `"name": "Gift", ` + licenses)]))
    var drive = copy draft_of(one_trip_legs(problem.day)).moves[0]
    expect take_off(problem, edit drive, mover(problem.day, "Dube")) == may_tow
    expect (drive.way is :road(crew) and crew.driver == mover(problem.day, "Gift")) == may_tow
  }
}

test "rafts come off with their trailer" {
  problem = Problem(load(one_trip))
  var drive = copy draft_of(one_trip_legs(problem.day)).moves[0]
  expect take_off(problem, edit drive, mover(problem.day, "Trailer"))
  expect drive.aboard == ["Truck", "Dube", "Gift"].map(name => mover(problem.day, name))
}

test "ruin and repair break no rule but the one on trails" (seed: u32) {
  problem = Problem(load(each(one_trip, all_afloat)))
  var draft = Draft(problem), rng = random.new(seed)
  var survey = Survey(problem, draft)
  for step in 0..12 {
    if step % 2 == 0 {
      repair.close_gaps(problem, edit draft, edit survey, edit rng)
    } else {
      ruin(problem, edit draft, edit survey, edit rng)
    }

    expect survey == Survey(problem, draft)
    repair.expect_no_fault_but_gaps(problem, draft, survey)
  }
}
