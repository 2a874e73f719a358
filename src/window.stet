// When something can happen, in minutes since midnight.
import ./clock { day_minutes }

// Outside `earliest..=latest` a rule breaks. Outside `wanted_from..=wanted_by` a guest loses time.
// Either range may be empty.
pub data Window { earliest: Int, latest: Int, wanted_from: Int, wanted_by: Int }

pub fn Window.between(earliest: Int, latest: Int) -> Window {
  Window { earliest, latest, wanted_from: earliest, wanted_by: latest }
}

pub const all_day = Window.between(0, day_minutes)

// Opens when `first` does, and closes when `last` does.
pub fn Window.spanning(first: Window, last: Window) -> Window {
  Window { ..first, latest: last.latest, wanted_by: last.wanted_by }
}

pub fn Window.is_open(self) -> Bool { @earliest <= @latest }

// The minutes that some guest loses even at the best time.
pub fn Window.strain(self) -> Int { max(@wanted_from - @wanted_by, 0) }

pub fn Window.overlap(self, other: Window) -> Window {
  Window {
    earliest: max(@earliest, other.earliest),
    latest: min(@latest, other.latest),
    wanted_from: max(@wanted_from, other.wanted_from),
    wanted_by: min(@wanted_by, other.wanted_by),
  }
}

// Takes some minutes off each end.
pub fn Window.narrowed(self, at_start: Int, at_end: Int) -> Window {
  Window {
    earliest: @earliest + at_start,
    latest: @latest - at_end,
    wanted_from: @wanted_from + at_start,
    wanted_by: @wanted_by - at_end,
  }
}
