import ./day { Day, StopMinutes }
import ./samples { draft_of, drive, load, mover, one_trip, one_trip_legs, place }

test "at first, everyone on a trip has a gap before it and after it" {
  problem = Problem(load(one_trip))
  survey = Survey(problem, Draft(problem))
  expect survey.gaps.map(gap => problem.day.movers[gap.mover].name).join(" ")
    == "Red Red Blue Blue Gift Gift Ann Ann Bo Bo"

  // Ann is free from 06:00 to the launch, but would like to stay at the hotel until 08:40.
  stay = survey.stay_at(mover(problem.day, "Ann"), 0)
  expect (stay.from, stay.to) == (place(problem.day, "Hotel"), place(problem.day, "Top"))
  expect survey.free_time(problem, Draft(problem), stay)
    == Window { earliest: 360, latest: 540, wanted_from: 520, wanted_by: 540 }
}

test "a finished draft has no gaps, and each drive has a window" {
  problem = Problem(load(one_trip))
  survey = Survey(problem, draft_of(one_trip_legs(problem.day)))
  expect survey.gaps.is_empty() and survey.is_on_time()
  expect survey.departures.map(window => (window.earliest, window.latest))
    == [(360, 510), (370, 520), (540, 540), (390, 1040), (720, 1120), (790, 1190)]

  // The truck can't leave the put-in before 09:00, or after 10:40, without a guest losing time.
  expect (survey.departures[3].wanted_from, survey.departures[3].wanted_by) == (540, 640)
}

test "time is kept for a drive across a gap" {
  problem = Problem(load(one_trip))
  var draft = draft_of(one_trip_legs(problem.day))
  draft.moves.remove(3)
  survey = Survey(problem, draft)
  expect survey.gaps.size == 3 and survey.departures[3].earliest == 720

  short_trip = Problem(load(one_trip, [("06:00", "08:30"), ("12:00", "09:30"), ("20:00", "11:39")]))
  expect not Survey(short_trip, draft).is_on_time()
}

fn with_stops() -> Problem {
  Problem(Day { ..load(one_trip), stop_minutes: StopMinutes { people: 3, raft: 5, trailer: 10 } })
}

test "each drive's window allows for its stops" {
  problem = with_stops()
  survey = Survey(problem, draft_of(one_trip_legs(problem.day)))
  expect survey.stops.map(stops => stops.departure.minutes()) == [23, 3, 0, 0, 13, 0]
  expect survey.stops.map(stops => stops.arrival.minutes()) == [0, 13, 0, 0, 3, 23]
  expect survey.departures.map(window => (window.earliest, window.latest))
    == [(383, 494), (396, 507), (540, 540), (429, 1001), (733, 1094), (806, 1167)]
}

test "a trailer with a gap isn't unhitched yet, but one that stays behind is" {
  problem = with_stops()
  var legs = one_trip_legs(problem.day)
  towing = replace(edit legs[3], drive(problem.day, "09:00 Top 09:20 Hotel", "Truck Dube"))
  expect Survey(problem, draft_of(legs)).stops[1].arrival.minutes() == 13

  legs.insert(4, drive(problem.day, "09:20 Hotel 09:40 Top", "Truck Dube"))
  legs.insert(5, towing)
  survey = Survey(problem, draft_of(legs))
  expect (survey.stops[1].arrival.minutes(), survey.stops[5].departure.minutes()) == (23, 10)
}
