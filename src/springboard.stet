// Draws the springboard, the teams on it, the bunting above and the pool below.
import extra/tui { Frame, Style }
import ./art {
  animal, bold, diver_column, faint, put_centered, screen_width, seat_name, seat_style,
}
import ./bounce { Dive, Flight }
import ./cards { Cards, copies_of_each, heaviest_diver, seat_count }

const bunting_row = 4
pub const board_row = 11
pub const water_row = 14

// The board ends just before this column. A diver's four cards make at most two teams of different
// weights, so there's room for every team at three columns each.
pub const tip = 63
const standing_room = 60

// The columns of the bunting's flags.
const first_flag = 1
const flag_spacing = 4

pub const water = Style { color: :numbered(159), background: :numbered(24) }
const plank = Style { color: :yellow }

// Where a team stands. On a crowded board, its divers climb on each other's shoulders.
pub data Spot { middle: Int, width: Int, is_tower: Bool = false }

fn room_for(dive: Dive) -> Int { max(4 * dive.team.size + 1, 7) }

// The last team stands at the tip, so nobody has to move when the lightest is thrown.
pub fn spots(board: [Dive]) -> List<Spot> {
  is_tower = board.sum(room_for) > standing_room
  widths =
    board.map(dive => if is_tower { min(standing_room / board.size, 7) } else { room_for(dive) })
  List.filled_by(board.size, at => Spot {
    middle: tip - widths[at..].sum() + widths[at] / 2,
    width: widths[at],
    is_tower,
  })
}

// Where a team waits before it jumps.
pub const waiting_spot = Spot { middle: 71, width: 16 }

pub const standing_legs = "/ \\"

// Returns the row of the highest head.
pub fn draw_team(
  edit frame: Frame,
  dive: Dive,
  spot: Spot,
  feet_row: Int = board_row - 1,
  legs: Str = standing_legs,
) -> Int {
  style = seat_style(dive.owner)
  (abreast, high) = if spot.is_tower { (1, dive.team.size) } else { (dive.team.size, 1) }
  head_row = feet_row - high - 1
  for place in 0..abreast {
    left = spot.middle - 2 * abreast + 1 + 4 * place
    frame.put(left, head_row, animal(dive.team.diver).face, Style { ..style, bold: true })
    for row in head_row + 1..feet_row {
      frame.put(left, row, " {dive.team.diver}".pad_end(3), Style { ..style, reverse: true })
    }

    frame.put(left, feet_row, legs, style)
  }

  head_row
}

// Draws a team that stands on the board, with its weight and owner below. If it's going to be
// thrown, the place where it will land and how hard it will be hit are marked above.
pub fn draw_standing(edit frame: Frame, dive: Dive, spot: Spot, flight: Flight?) {
  head_row = draw_team(edit frame, dive, spot)
  owner = seat_name(dive.owner).first_bytes(spot.width - 1)
  put_centered(edit frame, spot.middle, board_row + 1, "{dive.team.weight()}", bold)
  put_centered(edit frame, spot.middle, board_row + 2, owner, seat_style(dive.owner))

  if flight is some(due) { draw_marks(edit frame, due, spot, head_row - 1) }
}

// Draws an arrow in this row, and its hit above it. The tallest towers reach the bunting, where
// only a bare number fits between the flags.
fn draw_marks(edit frame: Frame, flight: Flight, spot: Spot, row: Int) {
  (arrow, style) = match flight.landing {
    :home => ("↑", Style { color: :yellow, bold: true })
    :pool => ("↓", Style { color: :numbered(39), bold: true })
  }

  number = "{flight.force}"
  if row == bunting_row {
    // The opponents are just above, so the number goes beside the arrow.
    left = between_flags(spot, spot.middle + 1, number.size)
    frame.put(left - 1, row, arrow, style)
    frame.put(left, row, number, faint)
    return
  }

  mark = if spot.width > 5 { "{arrow}{flight.landing.name}" } else { arrow }
  put_centered(edit frame, spot.middle, row, mark, style)
  if row - 1 == bunting_row {
    left = between_flags(spot, spot.middle - number.size / 2, number.size)
    frame.put(left, row - 1, number, faint)
  } else {
    hit = "hit {number}"
    put_centered(
      edit frame,
      spot.middle,
      row - 1,
      if hit.size < spot.width { hit } else { number },
      faint,
    )
  }
}

// Moves a text that would begin at `left` just enough to fit between the two flags over this spot.
fn between_flags(spot: Spot, left: Int, width: Size) -> Int {
  flag = spot.middle - (spot.middle - first_flag) % flag_spacing
  left.clamp(flag + 1, flag + flag_spacing - width)
}

pub fn draw_bunting(edit frame: Frame) {
  for flag in 0..screen_width / flag_spacing {
    style = Style { ..seat_style(flag % seat_count), dim: true }
    frame.put(first_flag + flag_spacing * flag, bunting_row, "▾", style)
  }
}

// The flights are those of the lightest teams, in the same order as the board.
pub fn draw_pile(edit frame: Frame, board: [Dive], flights: [Flight]) {
  for at, spot in spots(board) { draw_standing(edit frame, board[at], spot, flights.get(at)) }
}

// The last `bent` columns of the board are pressed down.
pub fn draw_board(edit frame: Frame, bent: Size = 0) {
  frame.put(0, board_row, "▀".repeat(tip - bent) + "▄".repeat(bent), plank)
  for row in board_row..water_row { frame.put(0, row, "██", plank) }
}

// Shows how many of each diver's four cards are in the pool.
pub fn draw_pool(edit frame: Frame, pool: Cards) {
  frame.put(0, water_row, "~   ~~    ~ ~    ".repeat(5), water)
  frame.put(0, water_row, " Pool ", Style { ..water, bold: true })
  frame.put(0, water_row + 1, " ".repeat(screen_width), water)
  for diver in 1..=heaviest_diver {
    count = pool.count(diver)
    tally = "{diver}".pad_start(2) + " " + "●".repeat(count) + "·".repeat(copies_of_each - count)
    frame.put(diver_column(diver), water_row + 1, tally, water)
  }
}
