// The places on the map, and the quickest drive between any two of them.
import ./clock { day_minutes }

part proofs/roads

pub type PlaceId = index of RoadMap.names

// A road has to be driven within one day.
pub type RoadMinutes = Int where 1 <= it <= day_minutes

// One direction of a road.
pub data Road { from: PlaceId, to: PlaceId, minutes: RoadMinutes }

// Some chain of roads, which may be empty, leads from one place to the other within this time.
pub spec fn can_drive(roads: [Road], from: Int, to: Int, minutes: Int) -> Bool {
  decreases minutes

  minutes >= 0
    and (from == to or any last in roads {
      Int(last.to) == to
        and last.minutes <= minutes
        and can_drive(roads, from, Int(last.from), minutes - last.minutes)
    })
}

pub type RoadMap {
  pub readonly names: List<Text>,
  pub readonly roads: ProofOnly<List<Road>>,
  quickest: Chart,
}
  claim @quickest.places == @names.size
  claim is_drivable(@quickest, @roads) and has_roads(@quickest, @roads)
  claim has_shortcuts(@quickest, @names.size)

pub fn RoadMap.new(take names: List<Text>, roads: [Road]) -> RoadMap {
  require roads.all(road => Int(road.from) < names.size and Int(road.to) < names.size)
  claim result.names == old names and result.roads == roads

  // This is the Floyd-Warshall algorithm.
  var quickest = Chart.of_roads(names.size, roads)
  for via in 0..names.size {
    // Each pass takes in the shortcuts through one more place, and keeps the earlier ones.
    invariant has_shortcuts(quickest, via)

    spec before = quickest
    quickest.go_through(via)
    proof stays_drivable(before, quickest, roads, via)
    proof gains_shortcuts(before, quickest, roads, via)
  }

  RoadMap { names, roads: proof_only(roads), quickest }
}

// Returns how long the quickest route takes, or none if no roads join the two places.
pub fn RoadMap.minutes(self, from: PlaceId, to: PlaceId) -> Int? {
  require Int(from) < @names.size, Int(to) < @names.size
  claim every allowed: Int {
    can_drive(@roads, Int(from), Int(to), allowed) == (result is some(least) and least <= allowed)
  }

  proof is_exact(@quickest, @roads, Int(from), Int(to))
  @quickest.get(Int(from), Int(to))
}

// The best time known from each place to each other, with one row for each starting place.
type Chart { places: Size, cells: List<Int?> }
  claim @cells.size == @places * @places

fn Chart.of_roads(places: Size, roads: [Road]) -> Chart {
  proved require every road in roads { Int(road.from) < places and Int(road.to) < places }
  claim result.places == places and is_drivable(result, roads) and has_roads(result, roads)

  var chart = Chart { places, cells: List<Int?>.filled(places * places, none) }
  for place in 0..places { chart.shorten(place, place, 0) }

  for road in roads { chart.shorten(Int(road.from), Int(road.to), road.minutes) }

  chart
}

// Shortens each drive that's quicker by way of one place.
fn Chart.go_through(edit self, via: Int) {
  proved require 0 <= via < @places and cell(self, via, via) == 0
  claim goes_through(old self, self, via)

  for from in 0..@places {
    first_part = @get(from, via) else continue
    for to in 0..@places {
      invariant is_done_up_to(old self, self, via, from, to)

      second_part = @get(via, to) else continue
      @shorten(from, to, first_part + second_part)
    }
  }
}

fn Chart.get(self, from: Int, to: Int) -> Int? {
  proved require 0 <= from < @places and 0 <= to < @places
  claim result == cell(self, from, to)

  @cells[from * @places + to]
}

fn Chart.shorten(edit self, from: Int, to: Int, minutes: Int) {
  proved require 0 <= from < @places and 0 <= to < @places
  claim @places == old @places
  claim every row in 0..@places {
    every column in 0..@places {
      cell(self, row, column)
        == if row == from and column == to {
          some(min(cell(old self, from, to) else minutes, minutes))
        } else {
          cell(old self, row, column)
        }
    }
  }

  edit best = @cells[from * @places + to]
  best = min(best else minutes, minutes)
}
