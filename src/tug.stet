// Settles a tug of war among moves. Some pull toward a late departure and some toward an early
// one, and links tie them together. A move goes later, with all that it has to take along, for as
// long as their pulls add up to more than nothing.
//
// This is the primal-dual method for a flow of least cost. The flow along a link is its `load`.
import ./survey { Link }
import ./window { Window }

// Returns the times within the windows and links that make the sum of pull * time greatest. Where
// several do, it returns the earliest. Each window has to allow for the links already.
pub fn settle(windows: [Window], links: [Link], take pulls: List<Int>) -> List<Int> {
  times = windows.map(window => window.earliest)
  var tug = Tug { windows, links, times, pulls, loads: List.filled(links.size, 0) }
  for leader in 0..windows.size {
    while tug.pulls[leader] > 0 {
      train = tug.train_of(leader)
      if train.anchor is some(anchor) { tug.hold_back(train, anchor) } else { tug.delay(train) }
    }
  }

  take tug.times
}

type Tug {
  windows: [Window],
  links: [Link],
  times: List<Int>,
  pulls: List<Int>,  // What's left of each move's pull, that nothing has balanced yet.
  loads: List<Int>,  // How much pull each link passes on, from its earlier move to its later.
}

// The moves that have to go along if the first of them leaves later. It stops short at an anchor,
// which is a move that can't leave later, or pulls the other way.
data Train { moves: List<Int>, couplings: List<Coupling?>, anchor: Int? = none }

// How a move came to be in a train. A link with no slack pushes its later move, and one with a load
// also drags its earlier move.
type Coupling = leads | pushed(link: Int) | dragged(link: Int)

fn Tug.train_of(self, leader: Int) -> Train {
  var train = Train { moves: [], couplings: List<Coupling?>.filled(@times.size, none) }
  train.couple(leader, :leads)
  var done = 0
  while train.moves.get(done) is some(move) {
    if @room(move) == 0 or @pulls[move] < 0 {
      train.anchor = move
      break
    }

    for at, link in @links {
      if link.earlier == move and @slack(link) == 0 { train.couple(link.later, :pushed(at)) }
      if link.later == move and @loads[at] > 0 { train.couple(link.earlier, :dragged(at)) }
    }

    done += 1
  }

  train
}

fn Train.has(self, move: Int) -> Bool { @couplings[move] is not none }

fn Train.couple(edit self, move: Int, coupling: Coupling) {
  if @has(move) { return }
  @couplings[move] = coupling
  @moves.push(move)
}

// Makes a train with no anchor leave later, until it runs into a window's end or another move.
fn Tug.delay(edit self, train: Train) {
  var minutes = train.moves.map(move => @room(move)).min() else panic("a train has a leader")
  for link in @links {
    if train.has(link.earlier) and not train.has(link.later) {
      minutes = min(minutes, @slack(link))
    }
  }

  for move in train.moves { @times[move] += minutes }
}

// Passes as much of the leader's pull as it can to the anchor.
fn Tug.hold_back(edit self, train: Train, anchor: Int) {
  (leader, chain) = (train.moves[0], @chain_to(train, anchor))
  var amount = @pulls[leader]
  if @room(anchor) > 0 { amount = min(amount, -@pulls[anchor]) }
  for coupling in chain {
    if coupling is :dragged(link) { amount = min(amount, @loads[link]) }
  }

  for coupling in chain {
    if coupling is :pushed(link) { @loads[link] += amount }
    if coupling is :dragged(link) { @loads[link] -= amount }
  }

  @pulls[leader] -= amount
  if @room(anchor) > 0 { @pulls[anchor] += amount }
}

// Returns the couplings between the leader and one move of its train.
fn Tug.chain_to(self, train: Train, last: Int) -> List<Coupling> {
  var chain = List<Coupling>(), move = last
  loop {
    coupling = train.couplings[move] else panic("the move is in the train")
    move = match coupling {
      :leads => return chain
      :pushed(link) => @links[link].earlier
      :dragged(link) => @links[link].later
    }

    chain.push(coupling)
  }
}

fn Tug.room(self, move: Int) -> Int { @windows[move].latest - @times[move] }

fn Tug.slack(self, link: Link) -> Int { @times[link.later] - @times[link.earlier] - link.minutes }
