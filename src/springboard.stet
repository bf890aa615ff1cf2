// Draws the springboard, the teams on it and the pool below.
import extra/tui { Frame, Style }
import ./art {
  animal, bold, diver_column, faint, put_centered, screen_width, seat_name, seat_style,
}
import ./bounce { Dive, Flight }
import ./cards { Cards, copies_of_each, heaviest_diver }

pub const board_row = 11
pub const water_row = 14

// The board ends just before this column. A diver's four cards make at most two teams of different
// weights, so there's room for every team at three columns each.
pub const tip = 63
const standing_room = 60

pub const water = Style { color: :numbered(159), background: :numbered(24) }
const plank = Style { color: :yellow }

// Where a team stands. On a crowded board, its divers climb on each other's shoulders.
pub data Spot { middle: Int, width: Int, is_tower: Bool = false }

fn room_for(dive: Dive) -> Int { max(4 * dive.team.size + 1, 7) }

// The last team stands at the tip, so nobody has to move when the lightest is thrown.
pub fn spots(board: [Dive]) -> List<Spot> {
  is_tower = board.sum(room_for) > standing_room
  widths =
    board.map(dive => if is_tower { min(standing_room / board.size, 7) } else { room_for(dive) })
  List.filled_by(board.size, at => Spot {
    middle: tip - widths[at..].sum() + widths[at] / 2,
    width: widths[at],
    is_tower,
  })
}

// Where a team waits before it jumps.
pub const waiting_spot = Spot { middle: 71, width: 16 }

pub const standing_legs = "/ \\"

// Returns the row of the highest head.
pub fn draw_team(
  edit frame: Frame,
  dive: Dive,
  spot: Spot,
  feet_row: Int = board_row - 1,
  legs: Str = standing_legs,
) -> Int {
  style = seat_style(dive.owner)
  (abreast, high) = if spot.is_tower { (1, dive.team.size) } else { (dive.team.size, 1) }
  head_row = feet_row - high - 1
  for place in 0..abreast {
    left = spot.middle - 2 * abreast + 1 + 4 * place
    frame.put(left, head_row, animal(dive.team.diver).face, Style { ..style, bold: true })
    for row in head_row + 1..feet_row {
      frame.put(left, row, " {dive.team.diver}".pad_end(3), Style { ..style, reverse: true })
    }

    frame.put(left, feet_row, legs, style)
  }

  head_row
}

// Draws a team that stands on the board, with its weight and owner below. If it's going to be
// thrown, the place where it will land is marked above.
pub fn draw_standing(edit frame: Frame, dive: Dive, spot: Spot, flight: Flight?) {
  head_row = draw_team(edit frame, dive, spot)
  owner = seat_name(dive.owner).first_bytes(spot.width - 1)
  put_centered(edit frame, spot.middle, board_row + 1, "{dive.team.weight()}", bold)
  put_centered(edit frame, spot.middle, board_row + 2, owner, seat_style(dive.owner))

  Flight { force, landing, .. } = flight else return
  (arrow, style) = match landing {
    :home => ("↑", Style { color: :yellow, bold: true })
    :pool => ("↓", Style { color: :numbered(39), bold: true })
  }

  mark = if spot.width > 5 { "{arrow}{landing.name}" } else { arrow }
  put_centered(edit frame, spot.middle, head_row - 1, mark, style)
  if not spot.is_tower {
    put_centered(edit frame, spot.middle, head_row - 2, "hit {force}", faint)
  }
}

// The flights are those of the lightest teams, in the same order as the board.
pub fn draw_pile(edit frame: Frame, board: [Dive], flights: [Flight]) {
  for at, spot in spots(board) { draw_standing(edit frame, board[at], spot, flights.get(at)) }
}

// The last `bent` columns of the board are pressed down.
pub fn draw_board(edit frame: Frame, bent: Size = 0) {
  frame.put(0, board_row, "▀".repeat(tip - bent) + "▄".repeat(bent), plank)
  for row in board_row..water_row { frame.put(0, row, "██", plank) }
}

// Shows how many of each diver's four cards are in the pool.
pub fn draw_pool(edit frame: Frame, pool: Cards) {
  frame.put(0, water_row, "~   ~~    ~ ~    ".repeat(5), water)
  frame.put(0, water_row, " Pool ", Style { ..water, bold: true })
  frame.put(0, water_row + 1, " ".repeat(screen_width), water)
  for diver in 1..=heaviest_diver {
    count = pool.count(diver)
    tally = "{diver}".pad_start(2) + " " + "●".repeat(count) + "·".repeat(copies_of_each - count)
    frame.put(diver_column(diver), water_row + 1, tally, water)
  }
}
