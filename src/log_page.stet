// Draws the log of one round.
import extra/tui { Frame, Style }
import ./art { bold, faint, plain, put_before, screen_width }
import ./bookmark { Bookmark, page_size }
import ./commentary { describe_event, event_width }
import ./game { round_count }
import ./round_log { Line, RoundLog }

const list_row = 10
const fresh = Style { color: :yellow, bold: true }

pub fn draw_log(edit frame: Frame, log: RoundLog, place: Bookmark) {
  frame.put(1, 0, "THE LOG", Style { color: :yellow, bold: true })
  frame.put(34, 0, "Round {place.round_index + 1} of {round_count}", plain)
  put_before(edit frame, screen_width - 1, 0, "Line {place.line + 1} of {log.size()}", plain)

  frame.put(0, list_row - 1, "─".repeat(screen_width), faint)
  if log.line(log.size() - 1).stands_out {
    put_before(edit frame, screen_width - 2, list_row - 1, " • since you last chose ", bold)
  }

  for at in place.top..min(place.top + page_size, log.size()) {
    draw_line(edit frame, list_row + at - place.top, at + 1, log.line(at), at == place.line)
  }
}

// The marks are there for a terminal that has no colors or styles.
fn draw_line(edit frame: Frame, row: Int, number: Int, line: Line, is_selected: Bool) {
  style = Style { ..if line.stands_out { fresh } else { plain }, reverse: is_selected }
  frame.put(0, row, if is_selected { ">" } else { " " }, style)
  frame.append("{number}".pad_start(4), style)
  frame.append(if line.stands_out { " • " } else { "   " }, style)
  frame.append(describe_event(line.event).pad_end(event_width), style)
}
