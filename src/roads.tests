type Place = Int where 0 <= it < 4

fn map_of(roads: [(Place, Place, RoadMinutes)]) -> RoadMap {
  RoadMap(["a", "b", "c", "d"], roads.map(((from, to, minutes)) => Road {
    from: PlaceId(from),
    to: PlaceId(to),
    minutes,
  }))
}

// Tries every route of at most `hops` roads.
fn slow_minutes(roads: [(Place, Place, RoadMinutes)], from: Place, to: Place, hops: Int) -> Int? {
  if from == to { return 0 }
  if hops == 0 { return none }
  var totals = List<Int>()
  for (start, end, minutes) in roads {
    if start == from and slow_minutes(roads, end, to, hops - 1) is some(rest) {
      totals.push(minutes + rest)
    }
  }

  totals.min()
}

test "two short roads beat one long one, and a place may have no road" {
  map = map_of([(0, 2, 60), (0, 1, 10), (1, 2, 15)])
  expect map.minutes(PlaceId(0), PlaceId(2)) == 25
  expect map.minutes(PlaceId(0), PlaceId(3)) is none
  expect map.minutes(PlaceId(3), PlaceId(3)) == 0
}

test "the quickest route is the best of all routes" (roads: List<(Place, Place, RoadMinutes)>) {
  map = map_of(roads)
  for from in 0..4 {
    for to in 0..4 {
      expect map.minutes(PlaceId(from), PlaceId(to)) == slow_minutes(roads, from, to, 3)
    }
  }
}
