// The search's own count of what happens at one end of a drive. It's quicker than the one that a
// finished plan is checked by, and shares nothing with it.
import ./day { Role, StopMinutes }
import ./window { Window }

// The minutes that go on people, and on rafts and the trailer.
pub data Stop { people: Int = 0, things: Int = 0 }

pub fn Stop.minutes(self) -> Int { @people + @things }

// Counts in some movers who get on, or off. A driver mustn't be counted.
pub fn Stop.add(edit self, each_takes: StopMinutes, role: Role, count: Int = 1) {
  match role {
    :guest | :staff(_) => @people = each_takes.people
    :raft => @things += count * each_takes.raft
    :trailer(_) => @things += each_takes.trailer
    :vehicle(_) => {}
  }
}

// All who get on or off at one stop do so in the same minutes.
fn Stop.and_also(self, other: Stop) -> Stop {
  Stop { people: max(@people, other.people), things: @things + other.things }
}

pub type End = departure | arrival

// A drive's loading and its unloading.
pub data Stops { departure: Stop = Stop {}, arrival: Stop = Stop {} }

pub fn Stops.at(self, end: End) -> edit Stop {
  match end {
    :departure => @departure
    :arrival => @arrival
  }
}

pub fn Stops.and_also(self, other: Stops) -> Stops {
  Stops {
    departure: @departure.and_also(other.departure),
    arrival: @arrival.and_also(other.arrival),
  }
}

// Takes a window in which a drive could leave if its stops took no time, and makes room for them.
pub fn Stops.narrow(self, window: Window) -> Window {
  window.narrowed(@departure.minutes(), @arrival.minutes())
}
