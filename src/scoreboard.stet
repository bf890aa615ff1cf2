// Draws the scores between rounds, and the result of the game.
import extra/tui { Frame, Style }
import ./art {
  Area, bold, faint, plain, put_before, put_box, put_centered, screen_width, seat_name, seat_style,
}
import ./cards { Seat, seat_count }
import ./commentary { does }
import ./game { Game, round_count }

const box = Area { left: 12, top: 4, width: 56, height: 11 }

// Such as "Pip wins the game!" or "You and Marge share the lead."
fn verdict(leaders: [Seat], is_final: Bool) -> Text {
  if leaders is [leader] {
    return if is_final {
      "{does(leader, "win", "wins")} the game!"
    } else {
      "{does(leader, "are", "is")} in the lead."
    }
  }

  names = leaders.map(seat => seat_name(seat))
  "{names[..names.size - 1].join(", ")} and {names[names.size - 1]} share the {if is_final { "win!" } else { "lead." }}"
}

pub fn draw_scores(edit frame: Frame, played: Game) {
  put_box(edit frame, box, Style { color: :yellow }, is_heavy: played.is_over())
  title = if played.is_over() { " Final scores " } else { " After round {played.round_number()} " }
  put_centered(edit frame, screen_width / 2, box.top, title, bold)

  total_end = box.left + box.width - 5
  frame.put(box.left + 5, box.top + 2, "Round", faint)
  for at in 0..round_count {
    put_before(edit frame, column_end(at), box.top + 2, "{at + 1}", faint)
  }

  put_before(edit frame, total_end, box.top + 2, "Total", faint)

  for seat in 0..seat_count {
    row = box.top + 3 + seat
    if played.leaders().has(seat) { frame.put(box.left + 3, row, "★", Style { color: :yellow }) }
    frame.put(box.left + 5, row, seat_name(seat), seat_style(seat))
    for at, scores in played.score_sheet() {
      put_before(
        edit frame,
        column_end(at),
        row,
        if scores[seat] == 0 { "out" } else { "{scores[seat]}" },
        plain,
      )
    }

    put_before(edit frame, total_end, row, "{played.total(seat)}", bold)
  }

  put_centered(
    edit frame,
    screen_width / 2,
    box.top + 8,
    verdict(played.leaders(), played.is_over()),
    bold,
  )
  put_centered(
    edit frame,
    screen_width / 2,
    box.top + 9,
    "A point for each card left. Lowest total wins.",
    faint,
  )
}

fn column_end(round_index: Int) -> Int { box.left + 19 + 7 * round_index }
