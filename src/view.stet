// What the screen shows, and what each key does.
import extra/term_ui as ui
import extra/tui { Frame, Run, Style }
import ./app { App }
import ./art { bold, faint, plain, put_before, screen_height, screen_width, seat_style }
import ./bookmark { Bookmark, page_size }
import ./cards { seat_count }
import ./commentary { describe_choice }
import ./game { Game, round_count, your_seat }
import ./log_page { draw_log }
import ./rules_page { draw_rules }
import ./scene { draw_scene }
import ./scoreboard { draw_scores }
import ./seats { Panel, draw_hand, draw_panel }

pub const tick = 40ms
const message_row = 16
const alert = Style { color: :red, bold: true }

// Whether a move has been made, and the scores of all four rounds have yet to appear.
spec fn has_something_to_lose(app: App) -> Bool {
  (app.game.earlier.size > 0 or app.game.log.size() > 1)
    and not (app.phase is :scores and app.game.earlier.size == 3)
}

// This runs again after every key or timer, so it changes the state only inside handlers.
pub fn show(edit app: App) {
  // Whatever is on the screen, only a y to the question gives up a game.
  claim before ui.quit() {
    if has_something_to_lose(old app) {
      old app.is_asking_to_quit and last ui.is_pressed(key: :char('y')) returned true
    }
  }

  ui.with_size((columns, rows) => {
    has_room = columns >= screen_width and rows >= screen_height
    if has_room {
      ui.canvas((edit frame) => draw_centered(edit frame, app))
    } else if app.is_asking_to_quit {
      ui.canvas((edit frame) => draw_question(edit frame, app))
    } else {
      ask_for_room(columns, rows)
    }

    handle_keys(edit app, has_room)
  })
}

fn ask_for_room(columns: Size, rows: Size) {
  ui.text(
    "The game needs {screen_width}×{screen_height}, and this terminal is {columns}×{rows}. Make it larger, or press q to quit."
  )
}

// Shows as much of the question about quitting as fits.
fn draw_question(edit frame: Frame, app: App) {
  for row, runs in tui.wrap(key_line(app), frame.columns) { frame.put_row(0, row, runs) }
}

spec fn is_same_moment(a: App, b: App) -> Bool {
  identical(a.game, b.game)
    and a.phase == b.phase
    and a.ticks == b.ticks
    and a.is_picked_by_number == b.is_picked_by_number
}

fn handle_keys(edit app: App, has_room: Bool) {
  // While the log is open, no key or timer changes the game, your pick or the animation.
  claim if old app.bookmark is not none { is_same_moment(app, old app) }

  // Nor does opening it.
  claim if app.bookmark is not none { is_same_moment(app, old app) }

  if app.is_asking_to_quit {
    if ui.is_pressed(:char('y')) { ui.quit() }
    if ui.is_pressed(:char('n')) or ui.is_pressed(:escape) { app.is_asking_to_quit = false }
    return
  }

  if ui.is_pressed(:char('q')) {
    if app.is_under_way() { app.is_asking_to_quit = true } else { ui.quit() }
  }

  // The game waits, since nobody could see their cards or the preview.
  if not has_room { return }

  if ui.is_pressed(:char('?')) { app.is_showing_rules = not app.is_showing_rules }
  if app.is_showing_rules {
    if ui.is_pressed(:enter) or ui.is_pressed(:escape) { app.is_showing_rules = false }
  } else if app.bookmark is some(place) {
    app.bookmark = handle_log_keys(app.game, place)
  } else if ui.is_pressed(:char('l')) {
    app.bookmark = Bookmark.at_newest(app.game)
  } else {
    handle_game_keys(edit app)
  }
}

// Returns your new place, or none if you've closed the log.
fn handle_log_keys(played: Game, place: Bookmark) -> Bookmark? {
  if ui.is_pressed(:char('l')) or ui.is_pressed(:escape) { return none }
  if ui.is_pressed(:up) { return place.moved(played, -1) }
  if ui.is_pressed(:down) { return place.moved(played, 1) }
  if ui.is_pressed(:page_up) { return place.moved(played, -page_size) }
  if ui.is_pressed(:page_down) { return place.moved(played, page_size) }
  if ui.is_pressed(:left) { return place.turned(played, -1) }
  if ui.is_pressed(:right) { return place.turned(played, 1) }
  place
}

fn handle_game_keys(edit app: App) {
  claim if old app.bookmark is none { app.bookmark is none }

  if app.is_animating() {
    if ui.every("tick", tick) { app.tick() }
    if ui.is_pressed(:char(' ')) { app.skip_ahead() }
  }

  if app.phase is :scores {
    // A new game has its own key, so that an extra Enter can't hide the final scores.
    if ui.is_pressed(if app.game.is_over() { :char('n') } else { :enter }) { app.deal_again() }
    return
  }

  if app.phase is not :your_turn(_) { return }
  for at, digit in "1234567890".char_list() {
    if ui.is_pressed(:char(digit)) { app.pick_diver(at + 1) }
  }

  if ui.is_pressed(:left) { app.pick_beside(-1) }
  if ui.is_pressed(:right) { app.pick_beside(1) }
  if ui.is_pressed(:up) { app.resize_team(1) }
  if ui.is_pressed(:down) { app.resize_team(-1) }
  if ui.is_pressed(:enter) { app.confirm() }
  if ui.is_pressed(:char('p')) { app.pass() }
}

fn draw_centered(edit frame: Frame, app: App) {
  var picture = Frame.new((screen_width, screen_height))
  if app.is_showing_rules {
    draw_rules(edit picture)
  } else if app.bookmark is some(place) {
    draw_log(edit picture, app.game.log_of(place.round_index), place)
  } else {
    draw_game(edit picture, app)
  }

  picture.put_row(1, screen_height - 1, key_line(app))
  frame.put_frame(
    max(frame.columns - screen_width, 0) / 2,
    max(frame.rows - screen_height, 0) / 2,
    picture,
  )
}

fn draw_game(edit frame: Frame, app: App) {
  current = app.game.round
  draw_heading(edit frame, app)
  for seat in 1..seat_count {
    draw_panel(edit frame, Panel {
      seat,
      hand_size: current.hands[seat].size(),
      face_up: if app.phase is :scores { current.hands[seat] } else { current.remembered[seat] },
      points: app.game.total(seat),
      last_move: app.last_moves[seat],
      is_active: app.phase is :thinking and current.turn == seat,
    })
  }

  draw_hand(
    edit frame,
    current.hands[your_seat],
    current.remembered[your_seat],
    if app.phase is :your_turn(_) { app.playable_teams() } else { [] },
    app.picked(),
  )

  // Divers fly over the seats, but behind the news.
  draw_scene(edit frame, app)
  draw_messages(edit frame, app)
  if app.phase is :scores { draw_scores(edit frame, app.game) }
}

fn draw_heading(edit frame: Frame, app: App) {
  frame.put(1, 0, "EVER HEAVIER DIVERS", Style { color: :yellow, bold: true })
  frame.put(34, 0, "Round {app.game.round_number()} of {round_count}", plain)
  cards_left = app.game.round.hands[your_seat].size().with_noun("card", "cards")
  points = app.game.total(your_seat).with_noun("point", "points")
  put_before(edit frame, screen_width - 1, 0, "You: {cards_left}, {points}", seat_style(your_seat))
}

fn draw_messages(edit frame: Frame, app: App) {
  :your_turn(picked) = app.phase else return frame.put(1, message_row, app.news, plain)
  (headline, detail) =
    describe_choice(app.game.round.board, app.game.round.hands[your_seat], picked)
  frame.put(1, message_row, headline, bold)
  if app.warning.is_empty() {
    frame.put(1, message_row + 1, detail, plain)
  } else {
    frame.put(1, message_row + 1, app.warning, alert)
  }
}

// The keys that work now, and what they do.
fn key_help(app: App) -> List<(Text, Text)> {
  if app.is_asking_to_quit { return [("y", "quit"), ("n", "keep playing")] }
  if app.is_showing_rules {
    return [("Enter", if app.bookmark is none { "play" } else { "back to the log" }), ("q", "quit")]
  }

  keys = if app.bookmark is some(place) {
    log_key_help(app.game, place)
  } else {
    game_key_help(app)
  }

  keys.filter(((key, _)) => not key.is_empty()) + [("?", "rules"), ("q", "quit")]
}

fn log_key_help(played: Game, place: Bookmark) -> List<(Text, Text)> {
  can_go_up = place.moved(played, -1) != place
  can_go_down = place.moved(played, 1) != place
  [
    (offer("↑", can_go_up) + offer("↓", can_go_down), "line"),
    ((offer("PgUp ", can_go_up) + offer("PgDn", can_go_down)).trim_end(), "page"),
    (
      offer("←", place.turned(played, -1) != place) + offer("→", place.turned(played, 1) != place),
      "round",
    ),
    ("l or Esc", "close"),
  ]
}

// A key that does nothing is left blank, and `key_help` drops an action that has no keys.
fn offer(key: Str, does_work: Bool) -> Text {
  if does_work { key } else { "" }
}

fn game_key_help(app: App) -> List<(Text, Text)> {
  diving_keys: List<(Text, Text)> = [
    (offer("←→ or 1-9,0", app.playable_divers().size > 1), "diver"),
    (
      offer("↑", app.resized_team(1) is not none) + offer("↓", app.resized_team(-1) is not none),
      "team size",
    ),
    ("Enter", "dive"),
  ]
  keys: List<(Text, Text)> = match app.phase {
    :your_turn(some(_)) if app.game.round.allows(:pass) => diving_keys + [("p", "pass")]
    :your_turn(some(_)) => diving_keys
    :your_turn(none) => [("Enter or p", "pass"), ("Space", "skip ahead")]
    :scores if app.game.is_over() => [("n", "new game")]
    :scores => [("Enter", "next round")]
    else => [("Space", "skip ahead")]
  }

  keys + [("l", "log")]
}

fn key_line(app: App) -> List<Run> {
  var runs = List<Run>()
  if app.is_asking_to_quit {
    runs.push(Run { text: "Give up this game?   ", style: alert })
  }

  for (key, action) in key_help(app) {
    runs.push(Run { text: key, style: bold })
    runs.push(Run { text: " {action}  ", style: faint })
  }

  runs
}
