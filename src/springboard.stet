// Draws the springboard, the teams on it, the bunting above and the pool below.
import extra/tui { Frame, Style }
import ./art {
  animal, bold, diver_column, faint, put_centered, screen_width, seat_name, seat_style,
}
import ./bounce { Dive, Flight, Landing }
import ./cards { Cards, copies_of_each, heaviest_diver, seat_count }

const bunting_row = 4
pub const board_row = 11
pub const water_row = 14

// The row of the feet of a team that stands on the board.
pub const standing_row = board_row - 1

// The board ends just before this column. A diver's four cards make at most two teams of different
// weights, so there's room for every team at three columns each.
pub const tip = 63
const standing_room = 60

// The columns of the bunting's flags.
const first_flag = 1
const flag_spacing = 4

pub const water = Style { color: :numbered(159), background: :numbered(24) }
const plank = Style { color: :yellow }

// Where a team stands. On a crowded board, its divers climb on each other's shoulders.
pub data Spot { middle: Int, width: Int, is_tower: Bool = false }

fn room_for(dive: Dive) -> Int { max(4 * dive.team.size + 1, 7) }

// The last team stands at the tip, so nobody has to move when the lightest is thrown.
pub fn spots(board: [Dive]) -> List<Spot> {
  is_tower = board.sum(room_for) > standing_room
  widths =
    board.map(dive => if is_tower { min(standing_room / board.size, 7) } else { room_for(dive) })
  List.filled_by(board.size, at => Spot {
    middle: tip - widths[at..].sum() + widths[at] / 2,
    width: widths[at],
    is_tower,
  })
}

// Where a team waits before it jumps, and the row of its feet there.
pub const waiting_spot = Spot { middle: 71, width: 16 }
pub const waiting_row = standing_row - 1

const standing_legs = "/ \\"

// Between the feet and the head is a row for each diver of a tower, or else just one.
fn head_row(dive: Dive, spot: Spot, feet_row: Int) -> Int {
  feet_row - 1 - if spot.is_tower { dive.team.size } else { 1 }
}

pub fn draw_team(edit frame: Frame, dive: Dive, spot: Spot, feet_row: Int, legs: Str) {
  style = seat_style(dive.owner)
  abreast = if spot.is_tower { 1 } else { dive.team.size }
  top = head_row(dive, spot, feet_row)
  for place in 0..abreast {
    left = spot.middle - 2 * abreast + 1 + 4 * place
    frame.put(left, top, animal(dive.team.diver).face, Style { ..style, bold: true })
    for row in top + 1..feet_row {
      frame.put(left, row, " {dive.team.diver}".pad_end(3), Style { ..style, reverse: true })
    }

    frame.put(left, feet_row, legs, style)
  }
}

pub fn draw_waiting(edit frame: Frame, dive: Dive) {
  draw_team(edit frame, dive, waiting_spot, waiting_row, standing_legs)
}

// Draws a team that stands on the board, with its weight and owner below.
pub fn draw_standing(edit frame: Frame, dive: Dive, spot: Spot) {
  draw_team(edit frame, dive, spot, standing_row, standing_legs)
  owner = seat_name(dive.owner).first_bytes(spot.width - 1)
  put_centered(edit frame, spot.middle, board_row + 1, "{dive.team.weight()}", bold)
  put_centered(edit frame, spot.middle, board_row + 2, owner, seat_style(dive.owner))
}

// A team that's going to be thrown is marked with an arrow for where it will land, and above that
// with how hard it will be hit. A tall tower pushes these into the bunting, where only a bare
// number fits between the flags.
type MarkLayout =
  | in_the_open
  | hit_in_bunting   // over a tower of three
  | both_in_bunting  // over a tower of four, where the opponents are just above the arrow

table mark_layout(rows_under_bunting: Int) -> MarkLayout {
  0    => :both_in_bunting
  1    => :hit_in_bunting
  else => :in_the_open
}

data Arrow { symbol: Str, style: Style }

table arrow_for(landing: Landing) -> Arrow {
  :home => Arrow { symbol: "↑", style: Style { color: :yellow, bold: true } }
  :pool => Arrow { symbol: "↓", style: Style { color: :numbered(39), bold: true } }
}

fn draw_marks(edit frame: Frame, flight: Flight, spot: Spot) {
  arrow_row = head_row(flight.dive, spot, standing_row) - 1
  number = "{flight.force}"
  match mark_layout(arrow_row - bunting_row) {
    :in_the_open => {
      draw_arrow(edit frame, flight.landing, spot, arrow_row)
      put_centered(edit frame, spot.middle, arrow_row - 1, spot.fit("hit {number}", number), faint)
    }
    :hit_in_bunting => {
      draw_arrow(edit frame, flight.landing, spot, arrow_row)
      left = between_flags(spot, spot.middle - number.size / 2, number.size)
      frame.put(left, bunting_row, number, faint)
    }
    :both_in_bunting => {
      arrow = arrow_for(flight.landing)
      left = between_flags(spot, spot.middle + 1, number.size)
      frame.put(left - 1, bunting_row, arrow.symbol, arrow.style)
      frame.put(left, bunting_row, number, faint)
    }
  }
}

// Such as "↑home".
fn draw_arrow(edit frame: Frame, landing: Landing, spot: Spot, row: Int) {
  Arrow { symbol, style } = arrow_for(landing)
  put_centered(edit frame, spot.middle, row, spot.fit("{symbol}{landing.name}", symbol), style)
}

// Chooses the full text if that leaves a column between this team's marks and the next team's.
fn Spot.fit(self, full: Str, short: Str) -> Str {
  if full.char_count() < @width { full } else { short }
}

// Moves a text that would begin at `left` just enough to fit between the two flags over this spot.
fn between_flags(spot: Spot, left: Int, width: Size) -> Int {
  flag = spot.middle - (spot.middle - first_flag) % flag_spacing
  left.clamp(flag + 1, flag + flag_spacing - width)
}

pub fn draw_bunting(edit frame: Frame) {
  for flag in 0..screen_width / flag_spacing {
    style = Style { ..seat_style(flag % seat_count), dim: true }
    frame.put(first_flag + flag_spacing * flag, bunting_row, "▾", style)
  }
}

// The flights are those of the lightest teams, in the same order as the board. The first `in_air`
// teams have taken off, so their places are left empty.
pub fn draw_pile(edit frame: Frame, board: [Dive], flights: [Flight], in_air: Size = 0) {
  for at, spot in spots(board) {
    if at < in_air { continue }
    draw_standing(edit frame, board[at], spot)
    if flights.get(at) is some(flight) { draw_marks(edit frame, flight, spot) }
  }
}

// The last `bent` columns of the board are pressed down.
pub fn draw_board(edit frame: Frame, bent: Size = 0) {
  frame.put(0, board_row, "▀".repeat(tip - bent) + "▄".repeat(bent), plank)
  for row in board_row..water_row { frame.put(0, row, "██", plank) }
}

// Shows how many of each diver's four cards are in the pool.
pub fn draw_pool(edit frame: Frame, pool: Cards) {
  frame.put(0, water_row, "~   ~~    ~ ~    ".repeat(5), water)
  frame.put(0, water_row, " Pool ", Style { ..water, bold: true })
  frame.put(0, water_row + 1, " ".repeat(screen_width), water)
  for diver in 1..=heaviest_diver {
    count = pool.count(diver)
    tally = "{diver}".pad_start(2) + " " + "●".repeat(count) + "·".repeat(copies_of_each - count)
    frame.put(diver_column(diver), water_row + 1, tally, water)
  }
}
