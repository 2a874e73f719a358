// Works out what follows from a draft's order: where each mover is between its moves, where its
// trail has a gap, and when each move can leave.
import ./day { Day, MoverId }
import ./draft { Draft, Move }
import ./problem { Problem }
import ./roads { PlaceId }
import ./stop { End, Stops }
import ./window { Window, all_day }

// The time that a mover has between two of its moves, which are given by their positions. It's a
// *gap* if the first leaves the mover at one place and the second needs it at another. Time is
// kept free for a direct drive across each gap.
pub data Stay {
  mover: MoverId,
  after: Int,   // This is -1 at the start of the day,
  before: Int,  // and this is the number of moves at its end.
  from: PlaceId,
  to: PlaceId,

  // These are only worked out if the day has allowances, and aren't in the copies in `Survey.gaps`.
  is_set_down: Bool = false,  // The mover is sure to be off any vehicle.
  held: Int = 0,              // The first move keeps the mover busy for this long after it arrives,
  needed: Int = 0,            // and the second needs it this long before it leaves.
}

// Returns the position of the move whose arrival begins a stay, or whose departure ends it.
fn Stay.move_with(self, end: End) -> Int {
  if end is :arrival { @after } else { @before }
}

// Move `later` leaves at least `minutes` after move `earlier` does.
pub data Link { earlier: Int, later: Int, minutes: Int }

pub type Survey {
  pub readonly stays: SideTable<MoverId, List<Stay>>,  // In order. Each mover has at least one.
  pub readonly gaps: List<Stay> = [],
  pub readonly links: List<Link> = [],         // In order of `later`.
  pub readonly departures: List<Window> = [],  // One for each move.
  first_links: List<Int> = [],                 // Where the links to each move begin.

  pub readonly stops: List<Stops> = [],  // One for each move, if the day has allowances.
}

pub fn Survey.new(problem: Problem, draft: Draft) -> Survey {
  var survey = Survey { stays: SideTable.filled(problem.day.movers, List<Stay>()) }
  survey.update(problem, draft)
  survey
}

// Surveys another draft of the same problem, and reuses this one's memory.
pub fn Survey.update(edit self, problem: Problem, draft: Draft) {
  @follow_trails(problem, draft.moves)
  if problem.has_allowances {
    @count_stops(problem, draft.moves)
    @hold_movers(problem, draft.moves)
  }

  @find_departures(problem, draft.moves)
}

// Says whether there's time for every move, and for a drive across every gap.
pub fn Survey.is_on_time(self) -> Bool { @departures.all(window => window.is_open()) }

// Returns the stay that a mover is in just before move `position`.
pub fn Survey.stay_at(self, mover: MoverId, position: Int) -> Stay {
  @stays[mover].first_where(stay => position <= stay.before) else panic("a stay ends the day")
}

// Returns their positions, or none for a mover that has no moves.
pub fn Survey.first_and_last_moves(self, mover: MoverId) -> (Int, Int)? {
  stays = @stays[mover]
  if stays.size == 1 { none } else { (stays[0].before, stays[stays.size - 1].after) }
}

// Returns the window from when a stay's mover can be free to when it's needed.
pub fn Survey.free_time(self, problem: Problem, draft: Draft, stay: Stay) -> Window {
  hours = problem.hours[stay.mover]
  opening = if stay.after < 0 {
    hours
  } else {
    @departures[stay.after].narrowed(draft.moves[stay.after].minutes, 0)
  }

  closing = if stay.before == draft.moves.size { hours } else { @departures[stay.before] }
  Window.spanning(opening, closing).narrowed(stay.held, stay.needed)
}

fn Survey.follow_trails(edit self, problem: Problem, moves: [Move]) {
  @gaps.clear()
  @links.clear()
  @first_links.clear()
  for id: MoverId, mover in problem.day.movers {
    @stays[id].clear()
    @stays[id].push(Stay {
      mover: id,
      after: -1,
      before: moves.size,
      from: mover.start,
      to: mover.overnight,
    })
  }

  for position, move in moves {
    @first_links.push(@links.size)
    for id in move.aboard {
      edit stays = @stays[id]
      edit open = stays[stays.size - 1]
      (last_move, left_at, overnight) = (open.after, open.from, open.to)
      (open.before, open.to) = (position, move.from)
      stays.push(Stay {
        mover: id,
        after: position,
        before: moves.size,
        from: move.to,
        to: overnight,
      })

      // Those who travel together share a link.
      if last_move < 0
          or (@links.last() is some(link)
            and link.earlier == last_move
            and link.later == position) {
        continue
      }

      minutes = moves[last_move].minutes + problem.minutes(left_at, move.from)
      @links.push(Link { earlier: last_move, later: position, minutes })
    }
  }

  for stays in @stays.items {
    for stay in stays {
      if stay.from != stay.to { @gaps.push(stay) }
    }
  }
}

// Says whether a mover is sure to be off any vehicle during a stay. One with a gap may yet be given
// the vehicle's next drive, so it gets the benefit of the doubt. Otherwise a plan that has just
// enough time could seem late while it's half built.
fn Survey.is_surely_off(self, problem: Problem, moves: [Move], stay: Stay) -> Bool {
  if stay.from != stay.to { return false }
  if stay.before == moves.size { return true }
  some(:road(crew)) = moves.get(stay.after)?.way else return true
  if @stay_at(crew.vehicle, stay.after + 1).before != stay.before { return true }
  problem.day.movers[stay.mover].role is :raft
    and crew.trailer is some(trailer)
    and @is_surely_off(problem, moves, @stay_at(trailer, stay.after + 1))
}

// Whoever is set down gets off the drive before their stay, and on to the one after it.
fn Survey.count_stops(edit self, problem: Problem, moves: [Move]) {
  @stops.clear()
  @stops.grow_to(moves.size, Stops {})
  for id: MoverId, mover in problem.day.movers {
    if mover.role is :vehicle(_) { continue }
    for at in 0..@stays[id].size {
      stay = @stays[id][at]
      if not @is_surely_off(problem, moves, stay) { continue }
      @stays[id][at].is_set_down = true
      @count_in(problem.day, moves, stay, :arrival)
      @count_in(problem.day, moves, stay, :departure)
    }
  }
}

fn Survey.count_in(edit self, day: Day, moves: [Move], stay: Stay, end: End) {
  position = stay.move_with(end)
  if moves.get(position)?.way is some(:road(crew)) and crew.driver != stay.mover {
    @stops[position].at(end).add(day.stop_minutes, day.movers[stay.mover].role)
  }
}

// Sets every stay's `held` and `needed`, and lengthens its link to match.
fn Survey.hold_movers(edit self, problem: Problem, moves: [Move]) {
  for id: MoverId, _ in problem.day.movers {
    for edit stay in @stays[id] {
      stay.held = minutes_held(problem.day, moves, @stops, stay, :arrival)
      stay.needed = minutes_held(problem.day, moves, @stops, stay, :departure)
      if stay.held + stay.needed > 0 and stay.after >= 0 and stay.before < moves.size {
        lengthen_link(edit @links[@first_links[stay.before]..], problem, moves, stay)
      }
    }
  }
}

// What holds whom, at one end of a stay. A trip holds each for their own jobs. A drive holds a
// passenger only to get on or off, and its crew and its rafts for the whole of the stop.
fn minutes_held(day: Day, moves: [Move], stops: [Stops], stay: Stay, end: End) -> Int {
  (position, mover) = (stay.move_with(end), day.movers[stay.mover])
  move = moves.get(position) else return 0
  match move.way {
    :river(id) => match end {
      :departure => day.trips[id].launches - day.trips[id].due_at(mover.role)
      :arrival => day.trips[id].free_at(mover.role) - day.trips[id].lands
    }
    :road(crew) if mover.is_person() and stay.mover != crew.driver => if stay.is_set_down {
      day.stop_minutes.people
    } else {
      0
    }
    :road(_) => stops[position].at(end).minutes()
  }
}

// `links` begins with those to the move that ends the stay.
fn lengthen_link(edit links: [Link], problem: Problem, moves: [Move], stay: Stay) {
  edit link = links.first_where(each => each.earlier == stay.after)
    else panic("a stay between two moves has a link")
  crossing = problem.minutes(stay.from, stay.to)
  link.minutes = max(link.minutes, moves[stay.after].minutes + stay.held + crossing + stay.needed)
}

fn Survey.find_departures(edit self, problem: Problem, moves: [Move]) {
  @departures.clear()
  for move in moves {
    @departures.push(match move.way {
      :river(id) => Window.between(problem.day.trips[id].launches, problem.day.trips[id].launches)
      :road(_) => all_day
    })
  }

  for id: MoverId, _ in problem.day.movers {
    stays = @stays[id]
    if stays.size == 1 { continue }
    (first, last) = (stays[0], stays[stays.size - 1])
    hours = problem.hours[id].narrowed(
      problem.minutes(first.from, first.to) + first.needed,
      moves[last.after].minutes + last.held + problem.minutes(last.from, last.to),
    )

    postpone(edit @departures[first.before], moves[first.before], hours)
    hasten(edit @departures[last.after], moves[last.after], hours)
  }

  for link in @links {
    bound = @departures[link.earlier].narrowed(link.minutes, 0)
    postpone(edit @departures[link.later], moves[link.later], bound)
  }

  for link in reverse @links {
    bound = @departures[link.later].narrowed(0, link.minutes)
    hasten(edit @departures[link.earlier], moves[link.earlier], bound)
  }
}

// These two narrow one end of a move's window. A trip leaves on time whatever the guests would
// like, so their wishes stop there.
fn postpone(edit departure: Window, move: Move, bound: Window) {
  departure.earliest = max(departure.earliest, bound.earliest)
  if move.way is :road(_) {
    departure.wanted_from = max(departure.wanted_from, bound.wanted_from)
  }
}

fn hasten(edit departure: Window, move: Move, bound: Window) {
  departure.latest = min(departure.latest, bound.latest)
  if move.way is :road(_) {
    departure.wanted_by = min(departure.wanted_by, bound.wanted_by)
  }
}
