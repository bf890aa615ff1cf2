// The board, and what a bounce does to the teams on it.
import ./cards { Count, Diver, Seat, Team }

// A team on the board, and who played it. The board is a list of these, from first to last, which
// is also from lightest to heaviest.
pub data Dive { owner: Seat, team: Team }

pub type Landing = pool | home

// A team that's thrown. `force` is how much of the bounce was left when it reached that team.
pub data Flight { dive: Dive, force: Int, landing: Landing }

// The weight that the next play has to beat.
pub fn top_weight(board: [Dive]) -> Int {
  if board.last() is some(top) { top.team.weight() } else { 0 }
}

// The bounce that this team would set off. An empty board has nothing to throw.
pub fn bounce_from(board: [Dive], team: Team) -> Int {
  if board.is_empty() { 0 } else { team.weight() - top_weight(board) }
}

// What this much bounce does to one team, or none if the team is too heavy to throw.
pub fn throw(dive: Dive, force: Int) -> Flight? {
  weight = dive.team.weight()
  if force < weight { return none }
  Flight { dive, force, landing: if force >= 2 * weight { :home } else { :pool } }
}

// The rule of the bounce, for claims. Each team that's thrown uses up its own weight, and the first
// that's too heavy stops the rest.
pub spec fn flights_by_rule(board: [Dive], bounce: Int) -> [Flight] {
  claim result.size <= max(bounce, 0)

  lightest = board.first() else return []
  weight = lightest.team.diver * lightest.team.size
  if bounce < weight { return [] }
  landing: Landing = if bounce - weight < weight { :pool } else { :home }
  [Flight { dive: lightest, force: bounce, landing }] + flights_by_rule(board[1..], bounce - weight)
}

// Lists the teams that this bounce will throw, in the order that they'll go.
pub fn preview(board: [Dive], bounce: Int) -> List<Flight> {
  claim result == flights_by_rule(board, bounce)

  var flights = List<Flight>(), force = bounce
  for at, dive in board {
    // The flights so far, and those that the rest of the bounce will cause, are the whole bounce.
    invariant flights + flights_by_rule(board[at..], force) == flights_by_rule(board, bounce)

    flights.push(throw(dive, force) else return flights)
    force -= dive.team.weight()
  }

  flights
}

// How many of this diver the flight puts back in this seat's hand.
pub fn Flight.returns(self, seat: Seat, diver: Diver) -> Count {
  if @landing is :home and @dive.owner == seat { @dive.team.count(diver) } else { 0 }
}

// Whether any of these flights puts cards back in this seat's hand.
pub fn comes_back_to(seat: Seat, flights: [Flight]) -> Bool {
  flights.any(flight => flight.landing is :home and flight.dive.owner == seat)
}

// A team that outweighs the bounce isn't thrown, so a preview can leave out the team that's played.
pub proof fn heavier_team_stays(board: [Dive], top: Dive, bounce: Int) {
  require bounce < top.team.weight()
  claim flights_by_rule(board + [top], bounce) == flights_by_rule(board, bounce)

  if board.first() is some(lightest) and bounce >= lightest.team.weight() {
    heavier_team_stays(board[1..], top, bounce - lightest.team.weight())
  }
}
