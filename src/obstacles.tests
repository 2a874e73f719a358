import ./samples { load, one_trip }

fn first_with(edits: [(Str, Str)]) -> Text { find(load(one_trip, edits)).first() else "none" }

test "a day with just enough time has no obstacle" {
  expect first_with([("06:00", "08:30"), ("20:00", "13:00")]).starts_with("Ann must be at Hotel")
  expect first_with([("06:00", "08:30"), ("20:00", "13:10")]) == "none"
}

test "the roads are too slow, or missing" {
  expect first_with([("06:00", "08:31")])
    == "Red must be at Top by 09:00 for Morning, but can't leave Base until 08:31, and the drive takes 30 min."
  expect first_with([(`"from": "Top"`, `"from": "Middle"`)])
    == "Red must be at Middle by 09:00 for Morning, but no road leads there from Base."
}

test "two trips need the same guide at once, in whichever order they're listed" {
  second = `"trips": [{"name": "Noon", "from": "Top", "to": "Bottom", "launches": "11:00", "lands": "14:00", "people": ["Gift"], "rafts": ["Red"]}, `
  expect find(load(one_trip, [(`"trips": [`, second)])) == [
    "Red must be at Top by 11:00 for Noon, but isn't free until 12:00.",
    "Gift must be at Top by 11:00 for Noon, but isn't free until 12:00.",
  ]
}

test "nothing can carry someone or something that has to move" {
  no_towing = (`["Truck"], "tows": ["Trailer"]`, `["Truck"]`)
  expect first_with([no_towing]).ends_with("no vehicle with a driver can carry a raft.")
  expect first_with([no_towing, (`"raft_spaces": 2`, `"raft_spaces": 2, "overnight": "Top"`)])
    == "Trailer must be at Top by 20:00 for the night, but no vehicle with a driver may tow it."
  expect first_with([(`"seats": 4`, `"seats": 1`)]).ends_with("has a seat to spare.")
  expect first_with([
    (`"drives": ["Truck"], `, ""),
    (`"seats": 4`, `"seats": 4, "overnight": "Top"`),
  ]) == "Truck must be at Top by 20:00 for the night, but nobody may drive it."
}

test "staff and rafts are due for the rigging, and guests for the briefing" {
  timed = (`"lands"`, `"rigging": 40, "briefing": 20, "lands"`)
  expect first_with([timed, ("06:00", "07:30")]) == "none"
  expect first_with([timed, ("06:00", "07:31")])
    == "Red must be at Top by 08:00 for Morning, but can't leave Base until 07:31, and the drive takes 30 min."

  expect first_with([timed, (`"start": "Hotel"`, `"start": "Hotel", "earliest": "08:20"`)])
    == "none"
  expect first_with([timed, (`"start": "Hotel"`, `"start": "Hotel", "earliest": "08:21"`)])
    == "Ann must be at Top by 08:40 for Morning, but can't leave Hotel until 08:21, and the drive takes 20 min."
}

test "staff and rafts are free after the derigging, and guests at once" {
  timed = (`"lands"`, `"derigging": 30, "lands"`)
  guests_home = (`"start": "Hotel"`, `"start": "Hotel", "latest": "13:10"`)
  expect first_with([timed, guests_home, ("20:00", "13:30")]) == "none"
  expect first_with([timed, guests_home, ("20:00", "13:29")])
    == "Red must be at Base by 13:29 for the night, but can't leave Bottom until 12:30, and the drive takes 60 min."
}
