// Draws the opponents along the top of the screen, and your hand along the bottom.
import extra/tui { Frame, Style }
import ./art {
  Area, animal, bold, diver_column, faint, plain, put_before, put_box, put_centered, seat_name,
  seat_style, short_label, team_label,
}
import ./cards { Cards, Diver, Seat, Team, heaviest_diver }
import ./game { your_seat }
import ./round { Move }

const panel_width = 26
const hand_row = 18

// What you may know about an opponent. Their hidden cards aren't here, so they can't be drawn by
// mistake.
pub data Panel {
  seat: Seat,
  hand_size: Size,
  face_up: Cards,
  points: Int,
  last_move: Move?,
  is_active: Bool,
}

fn panel_left(seat: Seat) -> Int { (seat - 1) * (panel_width + 1) }

// The column and row that this seat's cards fly from and to.
pub fn hand_position(seat: Seat, diver: Diver) -> (Int, Int) {
  if seat == your_seat {
    (diver_column(diver) + 4, hand_row + 3)
  } else {
    (panel_left(seat) + panel_width / 2, 3)
  }
}

// This shares the bottom of a panel with "10 cards", which leaves room for "played 9+9+9".
fn summary_of(move: Move) -> Text {
  :dive(team) = move else return "passed"
  label = team_label(team)
  "played {if label.size <= 5 { label } else { short_label(team) }}"
}

pub fn draw_panel(edit frame: Frame, panel: Panel) {
  style = Style { ..seat_style(panel.seat), bold: panel.is_active }
  left = panel_left(panel.seat)
  put_box(
    edit frame,
    Area { left, top: 1, width: panel_width, height: 3 },
    style,
    is_heavy: panel.is_active,
  )
  frame.put(left + 1, 1, " {seat_name(panel.seat)} ", Style { ..style, bold: true })
  put_before(
    edit frame,
    left + panel_width - 1,
    1,
    " {panel.points.with_noun("point", "points")} ",
    style,
  )
  frame.put(left + 1, 3, " {panel.hand_size.with_noun("card", "cards")} ", plain)
  if panel.last_move is some(move) {
    put_before(edit frame, left + panel_width - 1, 3, " {summary_of(move)} ", plain)
  }

  // Four Whales among ten cards leave no room for a margin.
  margin = if panel.face_up.count(heaviest_diver) == 4 { 1 } else { 2 }
  put_cards(edit frame, left + margin, 2, panel.face_up, panel.hand_size, style)
}

// Writes a hand in one row, with the cards that aren't face up last.
pub fn put_cards(
  edit frame: Frame,
  left: Int,
  row: Int,
  face_up: Cards,
  hand_size: Size,
  style: Style,
) {
  var column = left
  for diver in 1..=heaviest_diver {
    for _ in 0..face_up.count(diver) {
      label = "{diver}"
      frame.put(column, row, label, Style { ..style, reverse: true })
      frame.append(" ", style)
      column += label.size + 1
    }
  }

  frame.put(column, row, "▒ ".repeat(hand_size - face_up.size()).trim_end(), style)
}

// Divers that aren't in any of the `playable` teams are faint.
pub fn draw_hand(
  edit frame: Frame,
  hand: Cards,
  remembered: Cards,
  playable: [Team],
  selected: Team?,
) {
  for diver in 1..=heaviest_diver {
    left = diver_column(diver)
    count = hand.count(diver)
    if count == 0 {
      put_centered(edit frame, left + 4, hand_row + 2, "·", faint)
      continue
    }

    picked = selected?.count(diver) else 0
    style = if picked > 0 {
      Style { ..seat_style(your_seat), bold: true }
    } else if playable.any(team => team.diver == diver) {
      plain
    } else {
      faint
    }

    put_box(
      edit frame,
      Area { left, top: hand_row, width: 8, height: 5 },
      style,
      is_heavy: picked > 0,
    )
    frame.put(left + 1, hand_row, " {diver} ", Style { ..style, bold: not style.dim })
    put_centered(edit frame, left + 4, hand_row + 1, animal(diver).face, style)
    put_centered(edit frame, left + 4, hand_row + 2, animal(diver).name, style)
    put_centered(
      edit frame,
      left + 4,
      hand_row + 3,
      "●".repeat(picked) + "○".repeat(count - picked),
      style,
    )

    seen = remembered.count(diver)
    if seen > 0 {
      frame.put(left + 1, hand_row + 4, "{seen} seen", Style { color: :yellow })
    }
  }
}
