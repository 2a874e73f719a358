// Why a RoadMap's chart holds just the quickest drives.
part of roads

spec fn cell(chart: Chart, from: Int, to: Int) -> Int? {
  opaque

  chart.cells.get(from * chart.places + to) else none
}

spec fn is_within(time: Int?, limit: Int) -> Bool { time is some(minutes) and minutes <= limit }

// Each time on the chart is enough for some route.
spec fn is_drivable(chart: Chart, roads: [Road]) -> Bool {
  every from in 0..chart.places {
    every to in 0..chart.places {
      if cell(chart, from, to) is some(minutes) {
        minutes >= 0 and can_drive(roads, from, to, minutes)
      }
    }
  }
}

// Staying put takes no time, and no single road beats the chart.
spec fn has_roads(chart: Chart, roads: [Road]) -> Bool {
  (every place in 0..chart.places { cell(chart, place, place) == 0 }) and every road in roads {
    Int(road.from) < chart.places
      and Int(road.to) < chart.places
      and is_within(cell(chart, Int(road.from), Int(road.to)), road.minutes)
  }
}

spec fn is_no_shortcut(chart: Chart, from: Int, via: Int, to: Int) -> Bool {
  if cell(chart, from, via) is some(first) and cell(chart, via, to) is some(second) {
    is_within(cell(chart, from, to), first + second)
  }
}

// Nothing is gained by going through one of the first `count` places.
spec fn has_shortcuts(chart: Chart, count: Int) -> Bool {
  every via in 0..count {
    every from in 0..chart.places {
      every to in 0..chart.places { is_no_shortcut(chart, from, via, to) }
    }
  }
}

// `time` is the better of the chart's own time and the one through `via`.
spec fn is_better(chart: Chart, from: Int, via: Int, to: Int, time: Int?) -> Bool {
  if cell(chart, from, via) is some(first) and cell(chart, via, to) is some(second) {
    time is some(minutes)
      and minutes == min(cell(chart, from, to) else (first + second), first + second)
  } else {
    time == cell(chart, from, to)
  }
}

spec fn is_done_up_to(before: Chart, after: Chart, via: Int, row: Int, column: Int) -> Bool {
  after.places == before.places and every from in 0..before.places {
    every to in 0..before.places {
      if from < row or (from == row and to < column) {
        is_better(before, from, via, to, cell(after, from, to))
      } else {
        cell(after, from, to) == cell(before, from, to)
      }
    }
  }
}

spec fn goes_through(before: Chart, after: Chart, via: Int) -> Bool {
  is_done_up_to(before, after, via, before.places, 0)
}

pub proof fn more_time_will_do(roads: [Road], from: Int, to: Int, minutes: Int, more: Int) {
  require can_drive(roads, from, to, minutes), minutes <= more
  claim can_drive(roads, from, to, more)
  decreases minutes

  prove every last in roads {
    if last.minutes <= minutes and can_drive(roads, from, Int(last.from), minutes - last.minutes) {
      can_drive(roads, from, Int(last.from), more - last.minutes)
    }
  } by {
    more_time_will_do(roads, from, Int(last.from), minutes - last.minutes, more - last.minutes)
  }
}

pub proof fn routes_join(roads: [Road], from: Int, via: Int, to: Int, first: Int, second: Int) {
  require can_drive(roads, from, via, first), can_drive(roads, via, to, second)
  claim can_drive(roads, from, to, first + second)
  decreases second

  more_time_will_do(roads, from, via, first, first + second)
  prove every last in roads {
    if last.minutes <= second and can_drive(roads, via, Int(last.from), second - last.minutes) {
      can_drive(roads, from, Int(last.from), first + second - last.minutes)
    }
  } by {
    routes_join(roads, from, via, Int(last.from), first, second - last.minutes)
  }
}

proof fn stays_drivable(before: Chart, after: Chart, roads: [Road], via: Int) {
  require 0 <= via < before.places, goes_through(before, after, via), is_drivable(before, roads)
  claim is_drivable(after, roads)

  prove every from in 0..before.places {
    every to in 0..before.places {
      if cell(before, from, via) is some(first) and cell(before, via, to) is some(second) {
        can_drive(roads, from, to, first + second)
      }
    }
  } by {
    if cell(before, from, via) is some(first) and cell(before, via, to) is some(second) {
      routes_join(roads, from, via, to, first, second)
    }
  }
}

proof fn gains_shortcuts(before: Chart, after: Chart, roads: [Road], via: Int) {
  require 0 <= via < before.places, goes_through(before, after, via)
  require is_drivable(before, roads), has_roads(before, roads), has_shortcuts(before, via)
  claim has_roads(after, roads)
  claim has_shortcuts(after, via + 1)
}

proof fn no_route_is_quicker(chart: Chart, roads: [Road], from: Int, to: Int, minutes: Int) {
  require 0 <= from < chart.places, has_roads(chart, roads), has_shortcuts(chart, chart.places)
  require can_drive(roads, from, to, minutes)
  claim 0 <= to < chart.places and is_within(cell(chart, from, to), minutes)
  decreases minutes

  prove every last in roads {
    if last.minutes <= minutes and can_drive(roads, from, Int(last.from), minutes - last.minutes) {
      is_within(cell(chart, from, Int(last.to)), minutes)
    }
  } by {
    no_route_is_quicker(chart, roads, from, Int(last.from), minutes - last.minutes)
  }
}

proof fn is_exact(chart: Chart, roads: [Road], from: Int, to: Int) {
  require 0 <= from < chart.places, 0 <= to < chart.places
  require is_drivable(chart, roads), has_roads(chart, roads), has_shortcuts(chart, chart.places)
  claim every allowed: Int {
    can_drive(roads, from, to, allowed) == is_within(cell(chart, from, to), allowed)
  } by {
    if can_drive(roads, from, to, allowed) { no_route_is_quicker(chart, roads, from, to, allowed) }
    if cell(chart, from, to) is some(least) and least <= allowed {
      more_time_will_do(roads, from, to, least, allowed)
    }
  }
}
