// Draws the middle of the screen as it is at one moment, with whoever is in the air.
import extra/tui { Frame, Style }
import ./app { App }
import ./art { diver_column, put_centered, seat_style }
import ./bounce { Dive, Flight, preview }
import ./cards { Seat }
import ./game { your_seat }
import ./seats { hand_position }
import ./springboard {
  Spot, draw_board, draw_bunting, draw_pile, draw_pool, draw_standing, draw_team, draw_waiting,
  spots, standing_row, waiting_row, waiting_spot, water_row,
}

// A team's middle column, and the row of its feet.
type Point = (Int, Int)

const waiting_point: Point = (waiting_spot.middle, waiting_row)

// The share of an animation that's spent in the air. The rest shows the landing.
const air_time = 0.7

pub fn draw_scene(edit frame: Frame, app: App) {
  current = app.game.round
  progress = app.progress()
  flown = min(progress / air_time, 1.0)
  flights = if app.picked() is some(team) {
    current.preview(team)
  } else {
    preview(current.board, current.bounce)
  }

  draw_bunting(edit frame)
  if app.phase is :cheering(winner) { draw_confetti(edit frame, winner, app.ticks) }
  draw_pool(edit frame, current.pool)
  draw_board(edit frame, bent: bend(app, flown))
  match app.phase {
    :diving(dive) if flown < 1.0 => draw_arrival(edit frame, current.board, dive, flown)
    :throwing(flight) => {
      draw_pile(edit frame, current.board, flights, in_air: 1)
      draw_flight(edit frame, flight, spots(current.board)[0], flown)
    }
    :sweeping => for at, spot in spots(current.board) {
      draw_plunge(edit frame, current.board[at], spot, flown)
    }
    else => draw_pile(edit frame, current.board, flights)
  }

  if app.picked() is some(team) { draw_waiting(edit frame, Dive { owner: your_seat, team }) }
}

// A bigger bounce presses down more of the board.
fn bend(app: App, flown: F64) -> Size {
  if app.phase is :diving(_) and flown == 1.0 { 10 + app.game.round.bounce } else { 0 }
}

// The team that was just played jumps to the tip, while the others shuffle along to make room.
fn draw_arrival(edit frame: Frame, board: [Dive], newest: Dive, flown: F64) {
  placed = spots(board)
  for at, before in spots(board[..board.size - 1]) {
    middle = between(before.middle, placed[at].middle, flown)
    draw_standing(edit frame, board[at], Spot { ..placed[at], middle })
  }

  spot = placed[board.size - 1]
  start = if newest.owner == your_seat {
    waiting_point
  } else {
    hand_position(newest.owner, newest.team.diver)
  }

  draw_in_air(edit frame, newest, spot, arc(start, (spot.middle, standing_row), 2.0, flown))
}

fn draw_flight(edit frame: Frame, flight: Flight, spot: Spot, flown: F64) {
  Dive { owner, team } = flight.dive
  if flight.landing is :pool { return draw_plunge(edit frame, flight.dive, spot, flown) }

  // Your hand is below the board, so your divers need a higher arc to be seen going up.
  height = if owner == your_seat { 8.0 } else { 2.0 }
  draw_in_air(
    edit frame,
    flight.dive,
    spot,
    arc((spot.middle, standing_row), hand_position(owner, team.diver), height, flown),
  )
}

// The team dives into its own lane of the pool.
fn draw_plunge(edit frame: Frame, dive: Dive, spot: Spot, flown: F64) {
  lane = diver_column(dive.team.diver) + 4
  if flown < 1.0 {
    return draw_in_air(
      edit frame,
      dive,
      spot,
      arc((spot.middle, standing_row), (lane, water_row), 5.0, flown),
    )
  }

  spray = Style { color: :numbered(159), bold: true }
  put_centered(edit frame, lane, water_row - 2, "° . ' . °", spray)
  put_centered(edit frame, lane, water_row - 1, "\\ \\|/ /", spray)
}

fn draw_in_air(edit frame: Frame, dive: Dive, spot: Spot, point: Point) {
  (middle, feet_row) = point
  legs = if feet_row % 2 == 0 { "< >" } else { "| |" }
  draw_team(edit frame, dive, Spot { ..spot, middle }, feet_row, legs)
}

// A point on the way from `start` to `end`, which at its middle is `height` rows above the straight
// line.
fn arc(start: Point, end: Point, height: F64, flown: F64) -> Point {
  lift = 4.0 * height * flown * (1.0 - flown)
  (between(start.0, end.0, flown), nearest(F64(start.1) + F64(end.1 - start.1) * flown - lift))
}

fn between(start: Int, end: Int, share: F64) -> Int { start + nearest(F64(end - start) * share) }

fn nearest(cells: F64) -> Int {
  cells.round().to_int() else panic("positions are near the screen")
}

fn draw_confetti(edit frame: Frame, winner: Seat, ticks: Size) {
  for piece in 0..26 {
    row = 4 + (piece * piece + ticks / 3) % 7
    frame.put(3 * piece + 1, row, if piece % 2 == 0 { "*" } else { "°" }, seat_style(winner))
  }
}
