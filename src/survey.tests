import ./samples { draft_of, load, mover, one_trip, one_trip_legs, place }

test "at first, everyone on a trip has a gap before it and after it" {
  problem = Problem(load(one_trip))
  survey = Survey(problem, Draft(problem))
  expect survey.gaps.map(gap => problem.day.movers[gap.mover].name).join(" ")
    == "Red Red Blue Blue Gift Gift Ann Ann Bo Bo"

  // Ann is free from 06:00 to the launch, but would like to stay at the hotel until 08:40.
  stay = survey.stay_at(mover(problem.day, "Ann"), 0)
  expect (stay.from, stay.to) == (place(problem.day, "Hotel"), place(problem.day, "Top"))
  expect survey.free_time(problem, Draft(problem), stay)
    == Window { earliest: 360, latest: 540, wanted_from: 520, wanted_by: 540 }
}

test "a finished draft has no gaps, and each drive has a window" {
  problem = Problem(load(one_trip))
  survey = Survey(problem, draft_of(one_trip_legs(problem.day)))
  expect survey.gaps.is_empty() and survey.is_on_time()
  expect survey.departures.map(window => (window.earliest, window.latest))
    == [(360, 510), (370, 520), (540, 540), (390, 1040), (720, 1120), (790, 1190)]

  // The truck can't leave the put-in before 09:00, or after 10:40, without a guest losing time.
  expect (survey.departures[3].wanted_from, survey.departures[3].wanted_by) == (540, 640)
}

test "time is kept for a drive across a gap" {
  problem = Problem(load(one_trip))
  var draft = draft_of(one_trip_legs(problem.day))
  draft.moves.remove(3)
  survey = Survey(problem, draft)
  expect survey.gaps.size == 3 and survey.departures[3].earliest == 720

  short_trip = Problem(load(one_trip, [("06:00", "08:30"), ("12:00", "09:30"), ("20:00", "11:39")]))
  expect not Survey(short_trip, draft).is_on_time()
}
