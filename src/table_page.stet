// Draws the game as it's played: the seats, the springboard, the news and the scores.
import extra/tui { Frame }
import ./app { App }
import ./art { alert, bold, plain, put_heading, seat_style }
import ./cards { seat_count }
import ./commentary { describe_choice }
import ./game { your_seat }
import ./scene { draw_scene }
import ./scoreboard { draw_scores }
import ./seats { Panel, draw_hand, draw_panel }

const message_row = 16

pub fn draw_table(edit frame: Frame, app: App) {
  current = app.game.round
  draw_heading(edit frame, app)
  for seat in 1..seat_count {
    draw_panel(edit frame, Panel {
      seat,
      hand_size: current.hands[seat].size(),
      face_up: if app.phase is :scores { current.hands[seat] } else { current.remembered[seat] },
      points: app.game.total(seat),
      last_move: app.last_moves[seat],
      is_active: app.phase is :thinking and current.turn == seat,
    })
  }

  draw_hand(
    edit frame,
    current.hands[your_seat],
    current.remembered[your_seat],
    if app.phase is :your_turn(_) { app.playable_teams() } else { [] },
    app.picked(),
  )

  // Divers fly over the seats, but behind the news.
  draw_scene(edit frame, app)
  draw_messages(edit frame, app)
  if app.phase is :scores { draw_scores(edit frame, app.game) }
}

fn draw_heading(edit frame: Frame, app: App) {
  cards_left = app.game.round.hands[your_seat].size().with_noun("card", "cards")
  points = app.game.total(your_seat).with_noun("point", "points")
  status = "You: {cards_left}, {points}"
  put_heading(
    edit frame,
    "EVER HEAVIER DIVERS",
    app.game.round_number(),
    status,
    seat_style(your_seat),
  )
}

fn draw_messages(edit frame: Frame, app: App) {
  :your_turn(picked) = app.phase else return frame.put(1, message_row, app.news, plain)
  (headline, detail) =
    describe_choice(app.game.round.board, app.game.round.hands[your_seat], picked)
  frame.put(1, message_row, headline, bold)
  if app.warning.is_empty() {
    frame.put(1, message_row + 1, detail, plain)
  } else {
    frame.put(1, message_row + 1, app.warning, alert)
  }
}
