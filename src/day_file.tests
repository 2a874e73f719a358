import ./samples { edited, load, mover, one_trip, place }

test "a day is read with its defaults" {
  day = load(one_trip, [(`"start": "Hotel"`, `"start": " hotel", "latest": "18:30"`)])
  (base, hotel, bottom) = (place(day, "Base"), place(day, "Hotel"), place(day, "Bottom"))
  expect day.movers[mover(day, "Bo")] == Mover {
    name: "Bo",
    role: :guest,
    start: hotel,
    overnight: hotel,
    earliest: 360,
    latest: 1110,
  }

  expect day.movers[mover(day, "Dube")].role == :staff([mover(day, "Truck"), mover(day, "Trailer")])
  expect day.movers[mover(day, "Gift")].role == :staff([])
  expect day.map.minutes(base, bottom) == 50 and day.map.minutes(bottom, base) == 60
  expect day.map.minutes(hotel, base) == 10
  expect day.trips[0].aboard == ["Gift", "Ann", "Bo", "Red", "Blue"].map(name => mover(day, name))
}

fn complaint(before: Str, after: Str) -> Text {
  _ = read(edited(one_trip, [(before, after)])) catch e { return e.message }
  "accepted"
}

test "a trip goes downstream, from landing to landing, and takes time" {
  expect complaint(`"Top", "Middle", "Bottom"`, `"Bottom", "Top"`)
    == "Morning: Bottom isn't downstream of Top"
  expect complaint(`"from": "Top"`, `"from": "Bottom"`)
    == "Morning: Bottom isn't downstream of Bottom"
  expect complaint(`"Bottom", "launches"`, `"Base", "launches"`) == "Morning: Base isn't a landing"
  expect complaint("12:00", "09:00") == "Morning: it has to land after it launches"
}

test "each name stands for one thing, of the right kind" {
  expect complaint(`"Red", "Blue"], "start"`, `"Red", "ANN"], "start"`)
    == `the name "Ann" is used twice`
  expect complaint(`["Base", "Hotel"]`, `["Base", "top"]`) == `two places are named "top"`
  expect complaint(`"start": "Hotel"`, `"start": "Inn"`) == `Ann: there's no place named "Inn"`
  expect complaint(`["Truck"]`, `["Trailer"]`) == `Dube: there's no vehicle named "Trailer"`
  expect complaint(`["Gift", "Ann"`, `["Red", "Ann"`) == `Morning: there's no person named "Red"`
  expect complaint(`["Gift", "Ann"`, `["Ann", "Ann"`) == "Morning: Ann is listed twice"
  expect complaint(`"to": "Hotel"`, `"to": "Base"`)
    == "the road from Base to Base: it has to join two different places"
}

test "a wrong value or field is refused" {
  expect complaint("09:00", "9am") == `Morning: "9am" isn't a time from 00:00 to 24:00`
  expect complaint("20:00", "05:00") == "the day ends before it starts"
  expect complaint("20:00", "8pm") == `ends: "8pm" isn't a time from 00:00 to 24:00`
  expect complaint(`"seats": 4`, `"seats": 0`)
    == `line 11: "vehicles[0].seats": must be at least 1, for the driver`
  expect complaint(`"minutes": 10`, `"minutes": 0`)
    == `line 6: "roads[0].minutes": must be 1 to 1440`
  expect complaint(`"start": "Hotel"`, `"start": "Hotel", "overnite": "Base"`)
    == `"guests[0]": line 17: the name at column 57 isn't allowed here`
  expect complaint(`"Dube"`, `" "`) == `line 14: "staff[0].name": can't be blank`
  expect complaint(`"Dube"`, `"Du\u001bbe"`)
    == `line 14: "staff[0].name": can't have control characters`
}

test "a damaged file is read or refused, without a panic" (position: u16, new_byte: u8?) {
  var source = copy one_trip.bytes
  at = Int(position) % source.size
  if new_byte is some(byte) { source[at] = byte } else { source.truncate(at) }
  _ = read(source) catch e {
    expect not e.message.is_empty()
    return
  }
}
