// The places on the map, and the quickest drive between any two of them.

pub type PlaceId = index of RoadMap.names

// A road has to be driven within one day.
pub type RoadMinutes = Int where 1 <= it <= 24 * 60

// One direction of a road.
pub data Road { from: PlaceId, to: PlaceId, minutes: RoadMinutes }

pub type RoadMap {
  pub readonly names: List<Text>,
  quickest: List<Int?>,  // One row for each starting place.
}

pub fn RoadMap.new(take names: List<Text>, roads: [Road]) -> RoadMap {
  count = names.size
  var quickest = List<Int?>.filled(count * count, none)
  for place in 0..count { quickest[place * count + place] = 0 }
  for road in roads {
    shorten(edit quickest[Int(road.from) * count + Int(road.to)], road.minutes)
  }

  // This is the Floyd-Warshall algorithm.
  for via in 0..count {
    for from in 0..count {
      first_part = quickest[from * count + via] else continue
      for to in 0..count {
        second_part = quickest[via * count + to] else continue
        shorten(edit quickest[from * count + to], first_part + second_part)
      }
    }
  }

  RoadMap { names, quickest }
}

fn shorten(edit best: Int?, minutes: Int) { best = min(best else minutes, minutes) }

// Returns how long the quickest route takes, or none if no roads join the two places.
pub fn RoadMap.minutes(self, from: PlaceId, to: PlaceId) -> Int? {
  @quickest[Int(from) * @names.size + Int(to)]
}
