// Draws the log of one round, under the table as it stood just after the selected line.
import extra/tui { Frame, Style }
import ./art {
  bold, cards_label, faint, plain, put_before, put_heading, screen_width, seat_name, seat_style,
  short_cards_label, team_label,
}
import ./bookmark { Bookmark, page_size }
import ./bounce { Dive }
import ./cards { Cards, Seat, seat_count }
import ./commentary { describe_line, event_width }
import ./round_log { Line, RoundLog }
import ./seats { put_cards }

const board_row = 5
const pool_row = 8
const list_row = 10

// Each row of the table has a name, and then its contents from this column.
const indent = 8

const fresh = Style { color: :yellow, bold: true }

pub fn draw_log(edit frame: Frame, log: RoundLog, place: Bookmark) {
  status = "Line {place.line + 1} of {log.size()}"
  put_heading(edit frame, "THE LOG", place.round_index + 1, status, plain)

  selected = log.line(place.line)
  for seat in 0..seat_count { draw_hand_row(edit frame, seat, selected) }
  draw_board_rows(edit frame, selected.board)
  draw_pool_row(edit frame, selected.pool)

  frame.put(0, list_row - 1, "─".repeat(screen_width), faint)
  if log.line(log.size() - 1).stands_out {
    put_before(edit frame, screen_width - 2, list_row - 1, " • since your last choice ", bold)
  }

  for at in place.top..min(place.top + page_size, log.size()) {
    draw_line(edit frame, list_row + at - place.top, at + 1, log.line(at), at == place.line)
  }
}

fn draw_hand_row(edit frame: Frame, seat: Seat, line: Line) {
  row = 1 + seat
  size = line.hand_sizes[seat]
  frame.put(1, row, seat_name(seat), Style { ..seat_style(seat), bold: true })
  frame.put(indent, row, size.with_noun("card", "cards"), plain)
  put_cards(edit frame, indent + 10, row, line.face_up[seat], size, seat_style(seat))
  if line.remembered[seat].size() > 0 {
    frame.put(44, row, "seen: {cards_label(line.remembered[seat])}", Style { color: :yellow })
  }
}

// The teams go from lightest to heaviest. The most crowded board takes three rows.
fn draw_board_rows(edit frame: Frame, board: [Dive]) {
  frame.put(1, board_row, "Board", bold)
  if board.is_empty() { frame.put(indent, board_row, "empty", faint) }

  var column = indent, row = board_row
  for at, dive in board {
    comma = if at < board.size - 1 { "," } else { "" }
    label = "{seat_name(dive.owner)} {team_label(dive.team)}{comma}"
    if column + label.size > screen_width { (column, row) = (indent, row + 1) }
    frame.put(column, row, label, seat_style(dive.owner))
    column += label.size + 1
  }
}

fn draw_pool_row(edit frame: Frame, pool: Cards) {
  frame.put(1, pool_row, "Pool", bold)
  if pool.size() == 0 { return frame.put(indent, pool_row, "empty", faint) }

  in_full = cards_label(pool)
  does_fit = indent + in_full.size <= screen_width
  frame.put(indent, pool_row, if does_fit { in_full } else { short_cards_label(pool) }, plain)
}

// The marks are there for a terminal that has no colors or styles.
fn draw_line(edit frame: Frame, row: Int, number: Int, line: Line, is_selected: Bool) {
  style = Style { ..if line.stands_out { fresh } else { plain }, reverse: is_selected }
  frame.put(0, row, if is_selected { ">" } else { " " }, style)
  frame.append("{number}".pad_start(4), style)
  frame.append(if line.stands_out { " • " } else { "   " }, style)
  frame.append(describe_line(line).pad_end(event_width), style)
}
